# Notes

## Open questions about the spec
- **May `--mirror` go a tenth over the limit on work?** Some large half-marked designs, such as a 27
  by 27 map, are stacked at once with the mirrored directions tried first, while `--layers` alone
  gives up on them. To keep that, they get a head start of a tenth of the limit. It can't be taken
  from the search without them, which has to find all that `--layers` alone does. So if the head
  start fails, and that search needs over nine tenths of the limit, the total is up to 6.6 billion
  steps. Dropping the head start would make the limit exact, and those designs would give up.

## Rules that must always hold
1. A fold direction that I supplied is never changed.
2. Every route across the sheet gives a face the same folded position. If the routes would
   disagree, I'm shown no folded position at all.
3. Passing the local tests is never presented as proof that the layers can't collide.
4. If a point isn't reported, the paper around it folds flat, with the directions that I was given.
5. I'm not sent after trouble that isn't there: if some choice for my unmarked creases lets every
   point pass, one is found.
6. The folded paper is neither torn nor stretched.
7. When I'm told that the layers can be stacked, the directions and the order that I'm shown keep my
   marks, and the paper never passes through itself.
8. I'm only told of a collision if no choice of directions and order avoids it. Giving up is never
   presented as either answer.
9. `--mirror` never adds a crease, or changes where a face lands.
10. The last verdict comment in a file that `complete` prints says what that run found.
11. With `--mirror`, a piece either gets its mirrored direction, or I'm told that it gave way.
12. Wherever `--layers` alone finds an order, it finds one with `--mirror` too.

## Other rules that a user would notice
- A diagonal is at 45°, and any other slope is refused.
- Every crease is folded. An unmarked one only lacks its direction, and never stays flat.
- Each piece of an unmarked crease, from one meeting to the next, gets its own direction.
- Where several choices of directions pass, one is taken, and it's the same on every run. A crease
  that nothing constrains becomes a valley. Only `--layers` tries to keep layers apart, and it may
  fold such a crease either way.
- Where a marked crease overlaps an unmarked one, the mark holds. A mountain that overlaps a valley
  is refused, and so is a crease along the sheet's edge.
- Lines end with LF or CR LF. Any other line break within a line is refused, even in a comment,
  which would otherwise hide the crease that follows.
- Points on the sheet's edge aren't tested, since the paper doesn't have to close up around them.
- Points that can each pass, but not all together, are reported as a group. It may not be the
  smallest such group.
- Trouble doesn't stop the rest of the sheet from being filled in. A crease stays unmarked only if
  it ends at a troublesome point and at no sound meeting. The file that `complete` prints doesn't
  mention the trouble.
- The face that starts the sheet's top edge is held still, and folded positions are relative to it.
- Wrong directions don't affect where faces land, so such a design still has a silhouette.
- The terminal's drawing fills a pixel if paper covers any part of it.
- The picture dashes a filled-in piece. One under 15 pixels long gets shorter dashes, with a gap in
  its middle. Ends are placed to a hundredth of a pixel, so a shorter piece may not be drawn.
- All the creases are drawn thinner, down to 0.3 pixels, so as not to cover the gap in a short piece
  that they meet. They can still cover it if the piece is under half a pixel, and so can a crease
  that runs closer beside it than a line's width.
- A side of the sheet is at most 1,000,000,000 squares, which keeps the arithmetic exact.
- `complete`, `faces` and `draw` print their verdict on standard error.
- A verdict comment has to start its line, or follow the file's byte order mark. Its words are
  compared exactly, so even a space after them makes it stale.

With `--layers`:
- If the local tests find trouble, the option changes nothing.
- Paper has no thickness. "Above" is where the still face's front looks, and a valley brings front
  sides together.
- Two faces keep one order wherever they overlap, and touching isn't overlapping. The faces that
  cover a spot form a pile, but the whole model needn't have one order.
- No face passes through a fold. Folds that land on each other nest or lie apart.
- The answer is the same on every run and in every command, so work is counted and never timed. The
  limit covers checking the answer and finding the piles too.
- If no order is found, `check` and `draw` keep the directions from the local tests.
- The verdict takes the place of the warning about layers, which only follows giving up.
- The group that's blamed for a collision can't be stacked even with the other faces cut away, and
  the creases to them. It has no face to spare, unless the work runs out while it's being narrowed.
  Another group may be smaller.
- Each different pile is listed once, in the order of its numbers.
- A face is numbered in the picture if its number fits inside it.

With `--mirror`:
- An unmarked piece takes the direction that I marked on any stretch of its image. Touching at a point
  doesn't count, and if both directions are marked there, it takes neither. Only my marks are
  mirrored, and never a direction that was filled in.
- A mirrored direction is filled in, and not supplied. So the troublesome points are the same as
  without the option, and only my own marks can be to blame for a collision.
- A mirrored direction only gives way if no choice for the other pieces lets it stay, beside my marks
  and the mirrored directions that do stay, or if I'm told that the work ran out. Where one of several
  has to give way, it's the same one on every run. Another choice may keep more of them.
- A piece is mirrored even if it ends at a troublesome point.
- A piece whose image has both directions has no mirrored one, so it isn't said to give way.
- The count of those that gave way has commas from 1,000 on, as the count of troublesome points does.
- A mirrored direction is settled once an order that has it has passed its check. If the search gives
  up with no order, that's all that I'm told of the work.
