# Crease Pattern Checker

`creases` checks a grid-based paper folding design. SPEC.md describes it.
