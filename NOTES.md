# Notes

## Open questions
- SPEC.md says that a damaged or foreign file is refused, but not what becomes of the good files beside it. For now the whole command stops and names the file, so that a player can't miss it.

## Rules that must always hold
1. Any collection that meets the Katz criterion restores the picture exactly.
2. However few shadows I have, every pixel that I'm shown is right, and the rest are marked unknown.
3. I'm told that my collection is enough exactly when it is. A second copy of a shadow adds nothing.
4. A file that's damaged, or belongs to another puzzle, is refused.
5. When I set a puzzle that needs some number of shadows, any that many restore it, and no fewer do.
6. The program never overwrites a shadow.
7. A million pixels with a dozen shadows come back in seconds.
