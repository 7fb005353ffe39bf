# Reviews

## 2027-01-09, at 7cb7656
One small bug, in the picture. No wrong verdict, direction, folded position or pile was found.

### What was tried
- About 20,000 random designs of up to 7 by 4 squares, with and without `--mirror` and `--layers`,
  against a separately written model. It checked the verdicts, the reported points, the directions,
  the folded corners, the piles, the blamed groups, and that no mirrored direction gives way without
  need. Layers were compared for up to 45 faces.
- About 12,000 designs of up to 420 faces that are known to fold, marked fully, by half or not at
  all, with `--layers`. All were stacked, except with `--mirror`, as in question 2.
- Six kinds of grid at 300 by 300, and two at 500 by 500, with half, rim, scattered and wrong marks.
  None took over 6 s. Also crossing pleats of thousands of faces, and the largest sheet.
- Odd text (a byte order mark, CR LF, other line breaks, bad UTF-8, huge numbers, a second sheet,
  overlapping creases), a folder or no file as input, and piping `complete` into the other commands.
- The pictures were read as SVG text. None was rendered.

### Bugs
1. **On a fine grid, `draw` shows filled-in directions as if they were supplied.**
   - Input: `printf 'sheet 80 1\nM 1,0 1,1\n? 79,0 79,1\n' | tmp/main draw --mirror -`
   - Right answer: the crease at 79 can be told from the one at 1. The ticket says that `draw` dashes
     a mirrored direction, and the picture's key gives solid lines for the designer's own.
   - What it did: `<polyline points='514,301 514,307' stroke='#c62f3e' stroke-dasharray='6 3'/>`.
     The line is 6 long, and so is its first dash, so it's solid at any zoom.
   - It happens without `--mirror` too. With every line and diagonal unmarked, 16,384 of the 24,448
     filled-in pieces of a 64 by 64 grid are solid, and all 98,048 of README.md's 128 by 128 grid.

### For the owner to decide
README.md or NOTES.md allows each of these, but each could hurt.
1. **Should you be told when a mirrored direction gives way?** This is the open question in NOTES.md.
   On `sheet 5 1` with `M 2,0 2,1` and `? 3,0 3,1`, `complete --mirror --layers` adds `V 3,0 3,1`,
   exits with 0, and says that the layers can be stacked. Nothing says that the mountain you asked
   for collides, so you could take the symmetric design to be sound.
2. **Should `--layers --mirror` give up where `--layers` settles at once?** It did on 38 of 2,139
   half-marked designs of up to 420 faces, after 18 to 39 s each. The smallest case, from another
   batch, is this symmetric one of 82 faces, with its right half marked. Each `;` is a line break.

      sheet 4 8; ? 0,0 4,4; ? 0,1 4,5; ? 0,2 4,6; ? 0,3 2,1; ? 0,3 4,7; ? 0,3 4,3; ? 0,4 4,0;
      ? 0,4 4,8; ? 0,4 4,4; ? 0,5 4,1; ? 0,5 3,8; ? 0,5 4,5; ? 0,6 4,2; ? 0,7 4,3; ? 0,8 4,4;
      ? 1,2 1,6; ? 1,2 3,2; ? 1,6 3,6; ? 1,8 4,5; ? 2,0 2,8; ? 2,1 4,3; ? 3,2 3,6; M 2,2 4,0;
      M 2,2 2.5,2.5; M 2,3 2.5,3.5; M 2,4 4,6; M 2,4 4,4; M 2,5 4,7; M 2,5 4,5; M 2,6 3,6;
      M 2,7 2.5,6.5; M 2,7 3,8; M 2.5,1.5 3,2; M 2.5,4.5 4,3; M 2.5,5.5 3,5; M 3,2 3,4;
      M 3,3 3.5,3.5; M 3,6 3.5,5.5; M 3.5,2.5 4,3; M 3.5,4.5 4,4; V 2,1 2.5,1.5; V 2,2 3,2;
      V 2,3 4,1; V 2,3 4,3; V 2,4 4,2; V 2,5 2.5,4.5; V 2,6 2.5,5.5; V 2,6 4,8; V 2.5,2.5 3,3;
      V 2.5,3.5 4,5; V 2.5,6.5 3,6; V 3,2 3.5,2.5; V 3,4 3,6; V 3,5 3.5,4.5; V 3.5,3.5 4,4;
      V 3.5,5.5 4,5;

   `check --layers` stacks it in 0.01 s. With `--mirror` it exits with 4 after 18 s. With both halves
   marked by hand, it reports a collision in 0.05 s. README.md said that the search is about as hard
   as with both halves marked, and spoke only of 200 faces with scattered marks.
3. **Without `--layers`, `--mirror` can turn a design that folds into one that collides.** For the
   design in question 1, what `complete` prints passes `check --layers`, and what `complete --mirror`
   prints collides. That's what the ticket asks for, and the usual warning is given. But README.md
   said that the option never causes a collision.
4. **Should the file from `complete` mention trouble?** On `sheet 4 2` with `M 1,0 1,2`, `M 0,1 2,1`,
   `? 2,1 4,1` and `? 3,0 3,2`, the point 1,1 fails. The exit code and standard error say so, but the
   saved file's only comment is "Filled in. Passing the local tests doesn't prove…", as for a pass.

### What's called proved
The words of a verdict are less proved than README.md said. In a scratch copy, `check` was made to
print "The layers can be stacked" for a collision, to number the blamed faces wrongly, and to say
"Every meeting passes" with one point in trouble. The claims of `report.check`, `report.summary` and
`main.run` were all still proved, since `closing_lines` and `verdict` have no claims. The program as
committed prints these rightly. README.md is corrected, here and for questions 2 and 3.

## 2027-01-09, second review, at caf3026
One bug: `--mirror` can take minutes. No wrong answer was found. The bug in the picture, above, is
still there, since no code has changed.

### What was tried
- `--layers` on 190 larger designs of the kinds that people fold: box pleats, repeated simple folds,
  and Miura, Yoshimura, waterbomb and twist tessellations. For the 165 that were stacked, of up to
  3,456 faces, a separately written model checked the directions, the folded corners, every pile, and
  the side that `draw` shows at every spot. The other 25 gave up.
- 76 stacked box pleats again: fully marked, turned by 90°, and with only the diagonals marked.
- About 3,000 designs of up to 50 by 50 with wrong marks, against that model: the reported points,
  each pixel and X of the terminal's drawing, and the circles in both halves of the picture.
- About 1,000 designs with one wrong mark that gave a group of troublesome points. The largest group
  had 102 points, on a 16 by 16 sheet. No group of up to 40 had a point to spare.
- Speed, on tessellations of 128 and 256 squares a side, marked in 15 ways, with and without
  `--mirror`. Also a strip of 600,000 faces, and `--layers` on 20,000 faces in shallow piles.
- Options in any order, odd file names, links, a closed input or output, and odd ways to write numbers.
- The pictures still haven't been rendered, since there was nothing to do it with.

### Bugs
1. **`--mirror` takes minutes on a waterbomb tessellation that's checked in under a second without it.**
   - Input: this symmetric design of 256 by 256 squares, with `complete`'s own directions on its left
     quarter. Then run `tmp/main check --mirror tmp/quarter.txt`.

         awk -v n=256 'BEGIN { print "sheet", n, n
           for (i = 1; i < n; i++) { print "?", i ",0", i "," n; if (i % 2 == 0) print "?", "0," i, n "," i }
           for (y = 0; y < n; y++) for (x = 0; x < n; x++) { d = (x + y + int(y / 2)) % 2
             print "?", x + d "," y, x + 1 - d "," y + 1 } }' |
           tmp/main complete - | awk -F '[ ,]' '!/^[MV]/ || ($2 <= 64 && $4 <= 64)' > tmp/quarter.txt

   - Right answer: a pass, within seconds. It has 147,008 creases, and takes 0.3 s without the option.
     README.md gives about 15 s for ten times as many, with marks that clash all over the sheet.
   - What it did: it passed, after 150 to 170 s in which it printed nothing. `complete` is as slow.
     At 128 by 128 it takes 8 s, and at 200 by 200 a minute.
   - With the right half marked, it took 31 s, and 292 s when each crease was written a square at a
     time. A Yoshimura pattern of that size, with its left half and its right rim marked, took 55 s.
     With the waterbomb's usual symmetric directions, which can all be mirrored, it takes 0.5 s.

### For the owner to decide
1. **Is `--layers` meant to settle an unmarked box-pleated design on a 24 or 32 grid?** It gave up on
   19 of 34, after about 30 s each, and the smallest had 528 faces. They were tiled with square flaps
   of mixed sizes, each with its outline, its diagonals, and the grid's lines from each side in to the
   diagonals. It also gives up on `sheet 48 48` tiled with flaps of 8 by 8. README.md only warns of
   partly marked piles, and of those over 2,500 faces.
2. **Should `complete` repeat an old verdict that's no longer true?** Take `sheet 5 1` with
   `M 2,0 2,1` and `? 3,0 3,1`, save what `complete --layers` prints, and change its V to M. Run that
   again, and the file that it prints still says "The layers can be stacked without colliding",
   since your text is kept. Only the exit code and standard error tell of the collision.
3. **Is it a meeting where two lines of the file make one straight crease?** On `sheet 4 4`,
   `M 2,0 2,3` with `M 2,1 2,4` is counted as 3 creases and 2 meetings. The same fold, written as
   `M 2,0 2,4`, is 1 crease and no meeting.
