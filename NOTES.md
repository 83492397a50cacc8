# Notes

## Open questions
SPEC.md is a short brief, so these were decided without the owner.

- **What is a limit a percentage of?** Here, the weight of the blend on the sheet. To check a
  diluted product, put its carrier in the formula.
- **Which limit "binds first"?** Here, the one with the largest part of its allowance used. The room
  for an oil also names the limit that stops that oil, which may be another.
- **Does more oil make the batch heavier, or replace something?** Here it's poured on top, so the
  batch grows.
- **Is a base weighed as one ingredient?** Here it is, and it's taken to match its formula exactly.
  If a base was rounded when it was mixed, write its formula with the weights that went in.
- **Should a substance with no limit stop a blend?** Here it doesn't, since suppliers list many. The
  report names each one, so that a misspelling can be seen.

## Rules that must always hold
1. The weights on my sheet add up to exactly the batch weight, and my scale can show each of them.
2. A blend passes only if the weights on the sheet, and not the formula's ideal ones, keep every
   limit with every supplier's range at its top.
3. A substance is counted in full, however deep it lies and by however many routes it arrives.
4. A blend with a material that has no composition data never passes, however little there is of it.
5. If I add the room that's printed, or less, the blend still passes. One step of the scale more
   and it doesn't.
6. No other limit is closer to being broken than the one that's said to bind first.
