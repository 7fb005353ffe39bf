# Notes

## Open questions about the spec
- **Is "diagonally" only 45°?** It's taken to be, as in box pleating. Any other slope is refused.
- **May an unmarked crease stay flat?** It's taken that it may not: every crease is folded, and
  only its direction is missing.
- **What is the silhouette of a pattern whose angles are wrong?** Routes around such a point
  disagree, so there's taken to be none. `draw` marks the point on the unfolded sheet instead, and
  `check` only lists it.
- **Should `complete` fill in a design that has trouble?** It does, and the file that it prints
  doesn't mention the trouble. Its choices can then get in the way of a repair: a mark that mends
  the original may fail in that file. It could leave the creases near trouble unmarked instead.
- **Should filling in try to keep layers apart?** It only looks at the local tests. So on
  `sheet 5 1`, `? 2,0 2,1` and `? 3,0 3,1` both become valleys, which collide, though a mountain and
  a valley would fold. Only the usual warning is given.

## Rules that must always hold
1. A fold direction that I supplied is never changed.
2. Every route across the sheet gives a face the same folded position. If the routes would
   disagree, I'm shown no folded position at all.
3. Passing the local tests is never presented as proof that the layers can't collide.
4. If a point isn't reported, the paper around it folds flat, with the directions that I was given.
5. I'm not sent after trouble that isn't there: if some choice for my unmarked creases lets every
   point pass, one is found.
6. The folded paper is neither torn nor stretched.

## Other rules that a user would notice
- Each piece of an unmarked crease, from one meeting to the next, gets its own direction.
- Where several choices of directions pass, one is taken, and it's the same on every run. A crease
  that nothing constrains becomes a valley.
- Where a marked crease overlaps an unmarked one, the mark holds. A mountain that overlaps a valley
  is refused, and so is a crease along the sheet's edge.
- Lines end with LF or CR LF. Any other line break within a line is refused, even in a comment,
  which would otherwise hide the crease that follows.
- Points on the sheet's edge aren't tested, since the paper doesn't have to close up around them.
- Points that can each pass, but not all together, are reported as a group. It may not be the
  smallest such group.
- Trouble doesn't stop the rest of the sheet from being filled in. A crease stays unmarked only if
  it ends at a troublesome point and at no sound meeting.
- The face that starts the sheet's top edge is held still, and folded positions are relative to it.
- Wrong directions don't affect where faces land, so such a design still has a silhouette.
- The terminal's drawing fills a pixel if paper covers any part of it.
- A side of the sheet is at most 1,000,000,000 squares, which keeps the arithmetic exact.
- `complete`, `faces` and `draw` print their verdict on standard error.
