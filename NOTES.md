# Notes

## Open questions
- **What is the real table's protocol?** SPEC.md gives none, so the commands and the instrument's figures are made up here. A script will need a thin adapter to drive the real table.
- **Does "the light remains" mean any light, or too much?** Here it means too much: a detector restarts once its light is back within the limit, without needing darkness.
- **Do students share one table?** Here callers share a bench unless they ask for another by name. Nobody signs in, so anyone who can reach the port can use any bench. At a shared bench, another caller's `count` discards a result that hasn't been read yet. The alternative is a new bench for each connection.
- **Should a change of light make a count invalid?** SPEC.md names only a moving polarizer. Here, if someone sends `source 0` halfway through a count, it has half the pairs and says `valid=yes`, and its result doesn't show the light. The alternative is a third mark.
- **Should one caller's share of the server be limited?** SPEC.md gives no limits, and here callers are trusted. The alternative is a quota for each address, which a class behind one address would share. Today one caller can:
  - take all 1000 benches at once, which keeps new names out for 24 hours.
  - slow everyone's results. Each connection works a result out for itself, and carries on if its caller hangs up. Behind 100 requests for the longest, brightest count, a result that takes 0.4 s took 45 s on four cores.
  - use hundreds of MB, by adjusting every bench throughout a 60 s count.

## Rules that must always hold
1. No detection is counted in two pairs, and the two detections of a pair are within the window.
2. A histogram's bins add up to exactly the pairs that it includes.
3. If a polarizer moved at any time during my count, the count is marked invalid.
4. Too much light turns a detector off, and it stays off until someone restarts it. Nobody can restart it while the light remains, and the light remains until a caller sets it again.
5. A detector sees nothing just after a hit.
6. The same seed and settings give me the same numbers.

## Other rules
- A detection pairs with the earliest free one on the other channel that's within the window, even if a later one is nearer. So a wide window under bright light skews the histogram.
- A count keeps the window, delays and seed that it started with. Changing them affects the next count.
- A move, a change of light or a restart reaches a running count's numbers within 10 ms. Its marks are exact to the microsecond. So a count can include up to 10 ms of detections after a trip. Changing the light without a trip leaves a count valid, but a seed won't repeat it exactly.
- A bench runs one count at a time, and it can't be stopped early. Starting the next discards the last one's result. Counts are independent, so add several to measure for over 60 s.
- A polarizer doesn't take the short way around: 350° to 0° takes 7 s. A new `rotate` redirects it from where it is, and one to the angle that it's resting at isn't a move.
- During a move, the angle that's shown is rounded away from the target, so it only reads as the target once the polarizer has stopped.
- Restarting a detector that's already on does nothing. A tripped detector gives no dark counts either.
- `wait` doesn't wait for anything that another client starts after it.
- A bench outlives its connections, but not the server. There's room for 1000. When they're all taken, those unused for 24 hours are cleared away, apart from `main`.
- A line has at most 256 bytes, and a blank one gets no reply. A last line without a newline isn't run. A connection is closed after 30 idle minutes, or sooner if the server is full.
