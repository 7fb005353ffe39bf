# Notes

## Rules that must always hold
1. A fold direction that I supplied is never changed.
2. Every route across the sheet gives a face the same folded position. If the routes would
   disagree, I'm shown no folded position at all.
3. Passing the local tests is never presented as proof that the layers can't collide.
4. If a point isn't reported, the paper around it folds flat, with the directions that I was given.
5. I'm not sent after trouble that isn't there: if some choice for my unmarked creases lets every
   point pass, one is found.
6. The folded paper is neither torn nor stretched.
7. When I'm told that the layers can be stacked, the directions and the order that I'm shown keep my
   marks, and the paper never passes through itself.
8. I'm only told of a collision if no choice of directions and order avoids it. Giving up is never
   presented as either answer.
9. `--mirror` never adds a crease, or changes where a face lands.
10. The last verdict comment in a file that `complete` prints says what that run found.
11. With `--mirror`, a piece either gets its mirrored direction, or I'm told that it gave way.
12. Wherever `--layers` alone finds an order, it finds one with `--mirror` too.

## Other rules that a user would notice
Reading a design:
- Lines end with LF or CR LF. Any other line break within a line is refused, even in a comment,
  which would otherwise hide the crease that follows.
- Where a marked crease overlaps an unmarked one, the mark holds. A mountain that overlaps a valley
  is refused, and so is a crease along the sheet's edge.
- Where a line of the file ends along a straight crease, that counts as a meeting. So on `sheet 4 4`,
  `M 2,0 2,3` with `M 2,1 2,4` is 3 creases and 2 meetings, while `M 2,0 2,4` is 1 crease and none.

Testing and filling in:
- Every crease is folded. An unmarked one never stays flat, and each piece of it, from one meeting to
  the next, gets its own direction.
- Points on the sheet's edge aren't tested, since the paper doesn't have to close up around them.
- Points that can each pass, but not all together, are reported as a group. It may not be the
  smallest such group.
- Trouble doesn't stop the rest of the sheet from being filled in or mirrored. A piece stays unmarked
  only if it ends at a troublesome point and at no sound meeting, and has no mirrored direction.
- Where there's a choice, of directions, of an order or of which mirrored direction gives way, it's
  the same on every run and in every command. A crease that nothing constrains becomes a valley,
  though `--layers` may fold it either way.

What's shown:
- The face that starts the sheet's top edge is held still, and folded positions are relative to it.
  "Above" is where its front looks, and a valley brings front sides together.
- The terminal's drawing fills a pixel if paper covers any part of it.
- The picture dashes a filled-in piece. One under 15 pixels long gets shorter dashes, with a gap in
  its middle. Ends are placed to a hundredth of a pixel, so a shorter piece may not be drawn.
- All the creases are drawn thinner, down to 0.3 pixels, so as not to cover the gap in a short piece
  that they meet. They can still cover it if the piece is under half a pixel, and so can a crease
  that runs closer beside it than a line's width.
- The file that `complete` prints doesn't mention troublesome points.
- `complete` puts a verdict comment above the directions that it adds: `# Filled in. ` and what it can
  say of the layers. If it adds none, and the file's last verdict comment says something else, it adds
  `# Checked again. ` and this run's words.
- A verdict comment has to start its line, or follow the file's byte order mark. Its words are
  compared exactly, so even a space after them makes it stale.
- The counts of troublesome points and of directions that gave way have commas from 1,000 on.

With `--layers`:
- Paper has no thickness. No face passes through a fold, and folds that land on each other nest or
  lie apart.
- Two faces keep one order wherever they overlap, and touching isn't overlapping. The faces that
  cover a spot form a pile, but the whole model needn't have one order.
- The limit on work covers checking the answer and finding the piles too.
- If no order is found, `check` and `draw` show the directions from the local tests, and what gave
  way goes by those.
- The group that's blamed for a collision is judged without the creases to the other faces. It has no
  face to spare, unless the work runs out while it's being narrowed. Another group may be smaller.
- Each different pile is listed once, in the order of its numbers.
- A face is numbered in the picture if its number fits inside it.

With `--mirror`:
- Only my marks are mirrored, and never a direction that was filled in. The other pieces are filled in
  as usual, and needn't match their images. Nor need my marks.
- It's enough that my marks overlap a part of a piece's image, but touching it at a point doesn't
  count. If they overlap it with both directions, the piece takes neither, and isn't said to give way.
- A mirrored direction counts as filled in, and not as supplied.
- `check` lists each one that gave way, with the direction that it got, before it says whether the
  meetings pass. Any word that the work ran out follows that list, or the summary's count. Giving way
  changes no exit code.
- A mirrored direction gives way with need if no choice for the other pieces lets it stay, beside my
  marks and the mirrored directions that do stay. Another choice of those may keep more of them.
- A mirrored direction is settled once an order that has it has passed its check. If the search gives
  up with no order, that's all that I'm told of the work.
