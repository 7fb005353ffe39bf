# Reviews

## 2027-01-09, at 7cb7656
One small bug, in the picture. No wrong verdict, direction, folded position or pile was found.

### What was tried
- About 20,000 random designs of up to 7 by 4 squares, with and without `--mirror` and `--layers`,
  against a separately written model. It checked the verdicts, the reported points, the directions,
  the folded corners, the piles, the blamed groups, and that no mirrored direction gives way without
  need. Layers were compared for up to 45 faces.
- About 12,000 designs of up to 420 faces that are known to fold, marked fully, by half or not at
  all, with `--layers`. All were stacked, except with `--mirror`, as in question 2.
- Six kinds of grid at 300 by 300, and two at 500 by 500, with half, rim, scattered and wrong marks.
  None took over 6 s. Also crossing pleats of thousands of faces, and the largest sheet.
- Odd text (a byte order mark, CR LF, other line breaks, bad UTF-8, huge numbers, a second sheet,
  overlapping creases), a folder or no file as input, and piping `complete` into the other commands.
- The pictures were read as SVG text. None was rendered.

### Bugs
1. **On a fine grid, `draw` shows filled-in directions as if they were supplied.**
   - Input: `printf 'sheet 80 1\nM 1,0 1,1\n? 79,0 79,1\n' | tmp/main draw --mirror -`
   - Right answer: the crease at 79 can be told from the one at 1. The ticket says that `draw` dashes
     a mirrored direction, and the picture's key gives solid lines for the designer's own.
   - What it did: `<polyline points='514,301 514,307' stroke='#c62f3e' stroke-dasharray='6 3'/>`.
     The line is 6 long, and so is its first dash, so it's solid at any zoom.
   - It happens without `--mirror` too. With every line and diagonal unmarked, 16,384 of the 24,448
     filled-in pieces of a 64 by 64 grid are solid, and all 98,048 of README.md's 128 by 128 grid.

### For the owner to decide
README.md or NOTES.md allows each of these, but each could hurt.
1. **Should you be told when a mirrored direction gives way?** This is the open question in NOTES.md.
   On `sheet 5 1` with `M 2,0 2,1` and `? 3,0 3,1`, `complete --mirror --layers` adds `V 3,0 3,1`,
   exits with 0, and says that the layers can be stacked. Nothing says that the mountain you asked
   for collides, so you could take the symmetric design to be sound.
2. **Should `--layers --mirror` give up where `--layers` settles at once?** It did on 38 of 2,139
   half-marked designs of up to 420 faces, after 18 to 39 s each. The smallest case, from another
   batch, is this symmetric one of 82 faces, with its right half marked. Each `;` is a line break.

      sheet 4 8; ? 0,0 4,4; ? 0,1 4,5; ? 0,2 4,6; ? 0,3 2,1; ? 0,3 4,7; ? 0,3 4,3; ? 0,4 4,0;
      ? 0,4 4,8; ? 0,4 4,4; ? 0,5 4,1; ? 0,5 3,8; ? 0,5 4,5; ? 0,6 4,2; ? 0,7 4,3; ? 0,8 4,4;
      ? 1,2 1,6; ? 1,2 3,2; ? 1,6 3,6; ? 1,8 4,5; ? 2,0 2,8; ? 2,1 4,3; ? 3,2 3,6; M 2,2 4,0;
      M 2,2 2.5,2.5; M 2,3 2.5,3.5; M 2,4 4,6; M 2,4 4,4; M 2,5 4,7; M 2,5 4,5; M 2,6 3,6;
      M 2,7 2.5,6.5; M 2,7 3,8; M 2.5,1.5 3,2; M 2.5,4.5 4,3; M 2.5,5.5 3,5; M 3,2 3,4;
      M 3,3 3.5,3.5; M 3,6 3.5,5.5; M 3.5,2.5 4,3; M 3.5,4.5 4,4; V 2,1 2.5,1.5; V 2,2 3,2;
      V 2,3 4,1; V 2,3 4,3; V 2,4 4,2; V 2,5 2.5,4.5; V 2,6 2.5,5.5; V 2,6 4,8; V 2.5,2.5 3,3;
      V 2.5,3.5 4,5; V 2.5,6.5 3,6; V 3,2 3.5,2.5; V 3,4 3,6; V 3,5 3.5,4.5; V 3.5,3.5 4,4;
      V 3.5,5.5 4,5;

   `check --layers` stacks it in 0.01 s. With `--mirror` it exits with 4 after 18 s. With both halves
   marked by hand, it reports a collision in 0.05 s. README.md said that the search is about as hard
   as with both halves marked, and spoke only of 200 faces with scattered marks.
3. **Without `--layers`, `--mirror` can turn a design that folds into one that collides.** For the
   design in question 1, what `complete` prints passes `check --layers`, and what `complete --mirror`
   prints collides. That's what the ticket asks for, and the usual warning is given. But README.md
   said that the option never causes a collision.
4. **Should the file from `complete` mention trouble?** On `sheet 4 2` with `M 1,0 1,2`, `M 0,1 2,1`,
   `? 2,1 4,1` and `? 3,0 3,2`, the point 1,1 fails. The exit code and standard error say so, but the
   saved file's only comment is "Filled in. Passing the local tests doesn't prove…", as for a pass.

### What's called proved
The words of a verdict are less proved than README.md said. In a scratch copy, `check` was made to
print "The layers can be stacked" for a collision, to number the blamed faces wrongly, and to say
"Every meeting passes" with one point in trouble. The claims of `report.check`, `report.summary` and
`main.run` were all still proved, since `closing_lines` and `verdict` have no claims. The program as
committed prints these rightly. README.md is corrected, here and for questions 2 and 3.
