# Notes

## Open questions
- **What is the real table's protocol?** SPEC.md gives none, so the commands and the instrument's figures are made up here. A script will need a thin adapter to drive the real table.
- **Does "the light remains" mean any light, or too much?** Here it means too much: a detector restarts once its light is back within the limit, without needing darkness.
- **Do students share one table?** Here callers share a bench unless they ask for another by name. Nobody signs in, so anyone who can reach the port can use any bench.

## Rules that must always hold
1. No detection is counted in two pairs, and the two detections of a pair are within the window.
2. A histogram's bins add up to exactly the pairs that it includes.
3. If a polarizer moved at any time during my count, the count is marked invalid.
4. Too much light turns a detector off, and it stays off until someone restarts it. Nobody can restart it while the light remains.
5. A detector sees nothing just after a hit.
6. The same seed and settings give me the same numbers.
