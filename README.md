# Crease Pattern Checker

`creases` checks a paper folding design that's drawn on a grid. It splits the creases where they
cross, tests whether the paper around each meeting can fold flat, fills in missing fold directions,
and works out where each face lands. Those tests look at one point at a time, so **passing them
doesn't prove that the layers can't collide.** To find that out, add `--layers`.

## Running it
Build it with `stet build`, which writes tmp/main.

    tmp/main check designs/trapped.txt          # the troublesome points, and the silhouette
    tmp/main complete designs/waterbomb.txt     # the design, with its missing directions added
    tmp/main faces designs/waterbomb.txt        # each face's side, corners and folded corners
    tmp/main draw designs/windmill.txt > tmp/windmill.svg

A file of `-` is standard input. The exit code is 0 if every meeting passes, 1 if there's trouble or
a collision, 2 if the input can't be used, 3 if output was lost, and 4 if `--layers` gave up. A
closed pipe, as with `| head`, gives 141.

A design gives the sheet's width and height in squares, and then a crease on each line:

    sheet 4 4
    M 0,0 4,4    # a mountain, from the top left corner to the bottom right
    M 0,4 4,0
    V 0,2 2,2    # a valley
    ? 2,2 4,2    # unmarked

A crease follows a line of the grid, or runs at 45°. It ends at corners of squares, or at centers
such as `1.5,2.5`. `check` draws that design, and would put an X where each troublesome point lands:

    Sheet     4 by 4
    Creases   6 (5 supplied, 1 filled in, 0 left unmarked)
    Meetings  1
    Faces     6
    Folded    4 by 2

      ▀██████████████████████████████▀
        ▀██████████████████████████▀
          ▀██████████████████████▀
            ▀██████████████████▀
              ▀██████████████▀
                ▀██████████▀
                  ▀██████▀
                    ▀██▀

    Every meeting passes the local tests.
    Passing the local tests doesn't prove that the layers can't collide.

If some point's angles are wrong, there's no silhouette. `check` then only lists the troublesome
points, and `draw` marks them on the unfolded sheet. Mend trouble in your own file, and not in what
`complete` printed, where the directions that it chose count as yours.

`complete` never alters your text. Above the directions that it adds, it puts a verdict comment:
`# Filled in. ` and what it can say of the layers. If it adds none, and the last verdict comment in
your file says something else, it adds `# Checked again. ` and this run's words. So the last such
comment is always the one to go by.

A 128 by 128 grid with every line and diagonal unmarked takes about 0.1 s. One of 500 by 500, with
1.5 million creases, takes 2.5 s and 1.2 GB.

## Stacking the layers
    tmp/main faces --layers designs/windmill.txt

With `--layers`, any command also searches for directions for the unmarked creases, together with an
order of the layers. If the local tests find trouble, it changes nothing. Otherwise one of these
verdicts replaces the warning about layers. Faces are numbered from 1, as `faces` lists them.

| Exit | Verdict | What else you get |
|-|-|-|
| 0 | The layers can be stacked without colliding. | `complete` adds the directions that were found. `faces` lists each pile from the bottom up, as in `pile 1 2 3`. `draw` shows the model from above, colored by the side that shows. |
| 1 | No order of the layers avoids a collision. | `check` lists a group of faces that collide even with the others cut away, and `draw` shades them. `complete` adds no direction. |
| 4 | The search for an order of the layers gave up. | The warning follows, and `complete` adds no direction. |

**The search stops after 6 billion steps,** each about the work of comparing two faces. That takes up
to about 30 s and 1 GB. Steps are counted and not timed, so every run gives the same answer.

A marked design of 400 faces in one pile, or an unmarked one of 100, usually takes well under a
second, however large the sheet. Deep piles with only some creases marked are the hardest, and 300
such faces can use up the limit. So does any design with more than about 2,500 faces in a pile, or
25,000 in all.

## Marking one half
    printf 'sheet 4 1\nM 1,0 1,1\n? 3,0 3,1\n' | tmp/main complete --mirror -    # adds M 3,0 3,1

With `--mirror`, any command fills in each unmarked piece of a crease, from one meeting to the next,
with the direction that you marked on its image. On a sheet W wide, the image of x,y is W−x,y. It
works from either half to the other, and with or without `--layers`.

- It's enough that your marks overlap a part of the image, but touching it at a point doesn't count.
  If they overlap it with both directions, the piece takes neither.
- The other pieces are filled in as usual, and needn't match their images. Nor need your marks.
- A mirrored direction counts as filled in, and not as supplied.
- **A mirrored direction gives way if it can't fold:** if it would make a point fail, or with
  `--layers`, make the layers collide. The others stay. This happens to a straight crease that
  crosses a fold down the middle, since it has to change direction there.
- **You're told of each one that gives way.** `check` lists it before the verdict, with the direction
  that it got, as in `Gave way: V 3,0 3,1`, and `complete` ends its line with `# gave way`. The
  summary of `complete`, `faces` and `draw` begins with the count. If `--layers` finds no order, these
  go by the directions from the local tests. Giving way changes no exit code.

So the option never makes a point fail, and never leads `--layers` to report a collision. Without
`--layers`, the mirrored directions may collide where the usual ones wouldn't.

With `--mirror`, a 256 by 256 waterbomb or Yoshimura tessellation takes about a second, even if
thousands of directions give way. The slowest pattern of that size that was tried took 10 to 20 s,
and so can a 500 by 500 grid.

**Wherever `--layers` alone finds an order, it finds one with `--mirror` too.** The mirrored directions
are first tried together, for up to a tenth of the limit on work, which usually settles them. If it
doesn't, the search finds an order without them, and then adds them one at a time, with what's left
of the 6 billion steps. The search without them always gets the whole limit, so a run in which it
needs nearly all of that can go over by the first tenth. If neither finds an order, it gives up.

**If the work runs out while they're being added,** you get an order that keeps those that were
settled. The rest may give way, and the list or the count is then followed by `The work ran out, so
more might have stayed.` That's the only time that one gives way without need.

## How sure it is
The proofs cover runs that give a verdict. That a valid design is accepted, and never stops at one
of the checks below, is only tested. So is reading the options.

They're mostly about what the program finds, and not how it's shown. Unless a rule below says
otherwise, what's printed or drawn is only tested. That includes the verdicts in `check`'s report and
in the picture, the troublesome points and the blamed faces that they show, and the list of faces.

**Proved**
- Each crease is read with the mark and the ends that its line gives. Splitting and filling in never
  change a supplied direction, lose no part of a crease, and make up no crease. Reading the file
  and the sheet's size, and that a comment hides no crease, are only tested.
- A mountain and a valley are only refused for overlapping if they do overlap.
- `complete` prints your text unchanged, and adds a comment and the directions that it filled in.
  None is left out, and no added line lies over a crease that you marked. If `--layers` finds no
  order, it adds no direction.
- Once they're split, creases only meet at their ends, and a point has just the creases that end
  there.
- A point inside the sheet that you marked fully is found to be trouble unless its mountains and
  valleys differ by two.
- A crease is only left unmarked if it ends at a troublesome point.
- The first face is held still. The paper is folded along every crease, and nowhere else, and each
  crease lies on the outlines of the two faces that it joins. This needs the last check below.
- A face is never stretched, and reflecting it over a crease leaves that crease in place.
- A command exits with 0 just when no trouble was found and, with `--layers`, an order was found. It
  exits with 4 just when the search gave up.
- Unless `--layers` settled the layers, `check`'s report ends with the warning about them.
- The other commands' summary ends with that warning too, or else with the answer that the search
  found. That the summary reaches standard error is only tested.
- An answer about the layers takes all your marks into account. A direction that was filled in is
  never to blame for a collision.
- `--mirror` adds no crease, moves no face, and changes no troublesome point.
- For an unmarked piece, `--mirror` asks for the direction that you marked on its image, and for none
  if you marked both or neither. If `complete` adds the other direction, its line ends with
  `# gave way`. That this only happens where it has to is only tested, and so are `check`'s list and
  the count.
- Wherever `--layers` alone finds an order, it finds one with `--mirror` too.

**Checked on every run**
- After filling in, every meeting that isn't trouble has all its directions, and passes the wedge
  test. It's proved that no verdict is given without that check, and that the meeting's mountains
  and valleys then differ by two.
- The faces on the two sides of every crease are mirror images over it. It's proved that no folded
  position is given without that check, and that it makes every route give a face the same position.
- An order of the layers keeps your marks, has no ring of three faces over one spot, has no face
  inside a fold that it lies across, and has no two folds that interlock. It's proved that you're
  never told that the layers can be stacked without that check, that the check misses none of these
  faults, and that the directions are the ones that this order gives.
- The search's argument for a collision holds, step by step. It's proved that no collision is
  reported without that check, and that every order of the blamed faces then has one of those
  faults, whichever way the unmarked creases fold.
- The first face starts the sheet's top edge, and outlines follow the edge in straight lines.

**Only tested**
- The wedge test agrees with trying every order of layers, for all 65,535 ways that marked and
  unmarked creases can meet at a point.
- Points on the sheet's edge need no test: some order of layers suits every way that creases can
  meet there.
- Reported trouble is real: on small random designs, an exhaustive search finds no directions that
  avoid it. Larger ones that are known to pass are filled in again after marks are erased.
- The last verdict comment that `complete` prints says what that run found, whatever comments a
  random design already has, and no comment is added without need.
- The faces tile the sheet, and there's a folded position whenever every route agrees.
- What `faces` lists, the terminal's drawing, and the marks in both drawings agree on random designs
  with a slow model that folds the sheet a quarter of a square at a time.
- The picture shows each crease that you marked in its color, and solid. Each filled-in piece that's
  long enough to be drawn has a gap, on a sheet of any size. Its shapes only match examples.
- The two checks on layers take as given each face's folded shape, which faces lie across a fold,
  and which folds land on each other. Those, and the piles that `faces` lists, agree on small random
  designs with a slow model that stacks the sheet a quarter of a square at a time.
- In that model, a blamed group of up to 12 faces collides, and has no face to spare.
- The edges that are drawn from above lie just where different faces show, and each number lies
  inside its face. The colors of the two sides and the shading only match examples.
- On small random designs, mirrored directions all stay if they can fold together. One only gives
  way if it can't stay beside the rest, going by an exhaustive search for the local tests, and by
  the search's own answer for the layers.
- While mirrored directions are added one at a time, more work loses none that was settled, and one
  only gives way without need if the work is said to have run out.
- What `check`, `complete` and the summary say gave way is just the pieces that didn't get their
  mirrored directions.
- `--mirror` takes seconds on those tessellations, marked in five ways.
- The search finishes on designs of the sizes above, and stops at its limit.
