# Notes

## Open questions about the spec
- **Is "diagonally" only 45°?** It's taken to be, as in box pleating. Any other slope is refused.
- **May an unmarked crease stay flat?** It's taken that it may not: every crease is folded, and
  only its direction is missing.
- **What is the silhouette of a pattern whose angles are wrong?** Routes around such a point
  disagree, so there's taken to be none. The point is marked on the unfolded sheet instead.

## Rules that must always hold
1. A fold direction that I supplied is never changed.
2. Every route across the sheet gives a face the same folded position. If the routes would
   disagree, I'm shown no folded position at all.
3. Passing the local tests is never presented as proof that the layers can't collide.
4. If a point isn't reported, the paper around it folds flat, with the directions that I was given.
5. I'm not sent after trouble that isn't there: if some choice for my unmarked creases lets every
   point pass, one is found.
6. The folded paper is neither torn nor stretched.
