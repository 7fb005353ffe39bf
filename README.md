# Crease Pattern Checker

`creases` is a command for paper folders who design on a grid. You give it your creases, and mark as
many as you like as mountains or valleys. It tests whether the paper around each meeting of creases
can fold flat, fills in the directions that you left out, and works out where each face lands.

These local tests look at one point at a time, so **passing them doesn't prove that the layers can't
collide.** To find that out, add `--layers`.

## Completing a design
Run these commands from the project's folder. They build the program, write a design, and complete it.

```sh
stet build
cat > tmp/design.txt <<'END'
sheet 4 4
M 0,0 4,4    # a mountain, from the top left corner to the bottom right
M 0,4 4,0
V 0,2 2,2    # a valley
? 2,2 4,2    # unmarked
END
tmp/main complete tmp/design.txt > tmp/completed.txt
```

The program prints a summary on standard error, which says that every meeting passes. The file
tmp/completed.txt then has your text as you wrote it, followed by the missing direction:

```text
sheet 4 4
M 0,0 4,4    # a mountain, from the top left corner to the bottom right
M 0,4 4,0
V 0,2 2,2    # a valley
? 2,2 4,2    # unmarked

# Filled in. Passing the local tests doesn't prove that the layers can't collide.
V 2,2 4,2
```

A design gives the sheet's width and height in squares, and then a crease on each line. A crease has
to follow a line of the grid or run at 45°. It ends at corners of squares, or at centers such as
`1.5,2.5`. There are more designs to try in designs/.

If some point can't fold flat, `check` says where and why. Mend that in your own file, and not in the
completed one, where the directions that were filled in count as yours.

## The commands
Each command takes a design's file, or `-` for standard input.

- `check` draws the folded silhouette in the terminal, with an X where each troublesome point lands,
  and lists those points with their reasons.
- `complete` prints the design with its missing directions added.
- `faces` lists each face, with the side that's up, its corners, and where those land.
- `draw` prints an SVG picture of the sheet and the silhouette, with the troublesome points marked.

The last three also print the summary on standard error. Wrong directions don't affect where the faces
land, but if some point's angles are wrong, there's no silhouette and no list of faces.

The exit code is 0 if every meeting passes, 1 if there's trouble or a collision, 2 if the input can't
be used, 3 if output was lost, and 4 if `--layers` gave up. A closed pipe, as with `| head`, gives
141.

## Stacking the layers
With `--layers`, any command also searches for directions for the unmarked creases, together with an
order of the layers. If the local tests find trouble, the option changes nothing. Otherwise one of
these verdicts replaces the warning about layers. Faces are numbered from 1, as `faces` lists them.

| Verdict | What else you get |
|-|-|
| The layers can be stacked without colliding. | `complete` adds the directions that were found. `faces` lists each pile from the bottom up, as in `pile 1 2 3`. `draw` shows the model from above, colored by the side that shows. |
| No order of the layers avoids a collision. | `check` lists a group of faces that collide even with the others cut away, and `draw` shades them. `complete` adds no direction. |
| The search for an order of the layers gave up. | The warning follows, and `complete` adds no direction. |

When `complete` adds directions, it puts the verdict, or the warning, in a comment above them. If you
run it again on that file, the last such comment is the one to go by.

## Marking one half
With `--mirror`, you only have to mark one half of a symmetric design. Each unmarked piece of a
crease, from one meeting to the next, takes the direction that you marked on its image. On a sheet W
wide, the image of x,y is W−x,y. This works with any command, and from either half to the other.

A mirrored direction gives way if it would make a point fail or, with `--layers`, make the layers
collide. That happens to a straight crease that crosses a fold down the middle, since it has to change
direction there. You're told of each one: `check` lists it, as in `Gave way: V 3,0 3,1`, `complete`
ends its line with `# gave way`, and the summary begins with the count.

Without `--layers`, the mirrored directions may collide where the usual ones wouldn't.

## Limits on size and work
A side of the sheet can be up to 1,000,000,000 squares. A 128 by 128 grid with every line and diagonal
unmarked takes about 0.1 s. One of 500 by 500, with 1.5 million creases, takes 2.5 s and 1.2 GB.

`--mirror` takes about a second on a 256 by 256 waterbomb or Yoshimura tessellation. The slowest
pattern of that size that was tried took 10 to 20 s, and so can a 500 by 500 grid.

**`--layers` gives up after 6 billion steps,** each about the work of comparing two faces. That takes
up to about 30 s and 1 GB. Steps are counted and not timed, so every run gives the same answer. A
marked design of 400 faces in one pile, or an unmarked one of 100, usually takes well under a second,
however large the sheet. But the search can give up on an unmarked box-pleated design of about 500
faces, or on a deep pile of 300 with only some creases marked. It gives up on any design with more
than about 2,500 faces in a pile, or 25,000 in all.

With both options, the mirrored directions get a head start, in which they're tried together for up to
a tenth of the limit. If that fails, the search for an order without them still gets the whole limit,
so the run can go a tenth over it. They're then added one at a time, with what's left of the 6 billion
steps. If that isn't enough, the order keeps those that were settled, and you're told
`The work ran out, so more might have stayed.` That's the only time that one gives way without need.

## How sure it is
The proofs cover the runs that give an answer, and are mostly about what the program finds. Unless a
line below says otherwise, how that's printed or drawn is only tested.

**These rules are proved.**
- Each crease is read with the mark and the ends that its line gives. Splitting the creases and
  filling them in never change a direction that you supplied, lose part of a crease, or make one up.
- A crease is only left unmarked if it ends at a troublesome point.
- `complete` prints your text unchanged. It then adds every direction that it filled in, or none if
  `--layers` found no order.
- No face is stretched.
- A command exits with 0 just when no trouble was found and, with `--layers`, an order was found.
- Unless `--layers` settled the layers, `check`'s report and the summary end with the warning.
- A verdict on the layers takes all your marks into account, and never blames a filled-in direction.
- `--mirror` asks for the directions that you marked on the images, and `complete` marks each line
  that got the other one. The option adds no crease, moves no face and changes no troublesome point.
  Wherever `--layers` alone finds an order, it finds one with `--mirror` too.

**These rules are checked on every run.** It's proved that no answer is given without its check.
- Every meeting that isn't trouble has all its directions, and passes the local test.
- Every route across the sheet gives a face the same folded position.
- An order of the layers keeps your marks, and has no ring of three faces over one spot, no face
  through a fold, and no two folds that interlock.
- When a collision is reported, every order of the blamed faces fails that check.

**These are only tested,** by examples or against slow models on small designs.
- The options, the file and the sheet's size are read rightly, and a comment hides no crease. A valid
  design is accepted, and never stops at one of those checks.
- The local test agrees with trying every order of the layers around a point, for all 65,535 ways that
  creases can meet there. The trouble that's reported is real.
- The faces tile the sheet. The two checks on layers are rightly told each face's folded shape, which
  faces lie across a fold, and which folds land on each other.
- A blamed group of up to 12 faces has no face to spare. A mirrored direction only gives way if it has
  to, or if you're told that the work ran out.
- The reports, lists and drawings show what was found, the last comment on the layers is up to date,
  and the summary reaches standard error.

`stet prove --list-claims` lists all that's proved. NOTES.md has the finer rules, and AGENTS.md is a
guide to the code.
