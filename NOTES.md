# Notes

## Open questions
- **Should a count number over 2⁵⁶ give `no_count`?** For now it gives `usage`, since the ticket on `result -1` said that anything else that gave `usage` still does. `table` gives `no_scan` for any 64-bit number.

The owner has settled these:
- **The protocol is our own,** and needn't match the real table's.
- **"The light remains" means that it's still over the trip limit.** A detector restarts without needing darkness.
- **Callers are trusted,** so there's no sign-in and there are no quotas.
- **Connections start at the shared bench `main`.**
- **`reset` gives `busy` while a scan runs, and leaves a tripped detector off.**
- **A comma in a list of angles always separates two angles.**

## Rules that must always hold
1. No detection is counted in two pairs, and the two detections of a pair are within the window.
2. A histogram's bins add up to exactly the pairs that it includes.
3. If a polarizer moved at any time during my count, the count is marked invalid.
4. Too much light turns a detector off, and it stays off until someone restarts it. Nobody can restart it while the light remains, and the light remains until a caller sets it again.
5. A detector sees nothing just after a hit.
6. The same seed and settings give me the same numbers.
7. If the source or the stray light changed at any time during my count, the count is marked invalid.
8. Once my count has finished, its replies stay the same, word for word, for as long as it's kept, whatever anyone does at the bench.
9. Each point of my scan is counted with both polarizers at rest at its angles. In steady light, it gives exactly the numbers that the same seed gives by hand.
10. My table never says `valid=yes` if a point is missing, the light changed or a detector was off at any time during the scan.
11. Once my scan has ended, its table stays the same for as long as it's kept.
12. Once `reset` has replied `ok` and the polarizers have come to rest, the source, the stray light, the delays, the window, the seed, its place in its series and the angles don't depend on what anyone set before it.
13. My `reset` changes nothing at any other bench.
14. Two valid results that show the same settings, angles, seed and place have the same totals and pairs. So do two valid tables.
15. Whatever anyone else does at its bench, the Bell example prints S = 2.75 or stops with an error.
16. Once its count and scan are over and the polarizers stay at rest, my `wait` replies within half a second.

## Other rules
- A detection pairs with the earliest free one on the other channel that's within the window, even if a later one is nearer. So a wide window under bright light skews the histogram.
- A count keeps the window, delays and seed that it started with. Changing them affects the next count.
- A move, a change of light or a restart reaches a running count's numbers within 10 ms. Its marks are exact to the microsecond. So a count can include up to 10 ms of detections after a trip.
- A count is marked `light_changed` if `source`, `light` or `reset` sets a rate other than the one in force while it runs, even too briefly or too late to reach its numbers. Putting the old rate back doesn't clear the mark, and a refused command doesn't set it. A change that also trips a detector gives both marks.
- A `reset` doesn't stop a running count, and only marks it if it turns a polarizer or changes the light. The next count is the first of seed 1's series.
- A `reset` sets the source and the stray light together, so it never trips a detector.
- A result or a table shows the settings, the light, the seed and the place as they were when its `count` or `scan` was accepted, even if they changed in that same microsecond. A scan that's stopped before its first count shows a place, but doesn't use it up.
- A bench runs one count at a time. Counts are independent, so add several to measure for over 60 s.
- A bench keeps the counts with its 100 highest numbers, including one that's running. Any connection there can read a finished one, even while a later one runs. The running one gives `busy`, a stopped one gives `stopped`, and any other whole number from -2⁶³ to 2⁵⁶ gives `no_count`, even on a connection that has read it before. A refused `count` discards nothing.
- A polarizer doesn't take the short way around: 350° to 0° takes 7 s. A new `rotate` redirects it from where it is, and one to the angle that it's resting at isn't a move.
- During a move, the angle that's shown is rounded away from the target, so it only reads as the target once the polarizer has stopped.
- Restarting a detector that's already on does nothing. A tripped detector gives no dark counts either.
- `wait` doesn't wait for anything that another client starts after it. So after a `stop`, a pending `wait` lasts for the moves that were under way when it was sent, and for any that its scan had begun.
- Once a pending `wait` is done with a polarizer, a new move of that polarizer doesn't hold it up. It may overlook a rest of under half a second.
- A scan's step comes before a command in the same microsecond. So a scan at the angles where the polarizers are resting has started its first count by the time it replies, and a `stop` just as a count ends leaves that point finished.
- A scan that's accepted while a polarizer is turning redirects it.
- A range's FROM and TO are both angles from -360 to 360, even if no step reaches TO. A list has to fit in the line. A bad `scan` or `reset` gives `usage` even when the bench is busy.
- A stopped count is one of its scan's counts, so discarding it drops the scan. A scan that was stopped before its first count is only dropped by 10 newer scans. `table` gives `no_scan` for a negative number too.
- A table shows the scan as it was when `table` was run, however long its numbers take to work out.
- A bench outlives its connections, but not the server. There's room for 1000. When they're all taken, those unused for 24 hours are cleared away with their counts, apart from `main`.
- A line has at most 256 bytes, and a blank one gets no reply. A last line without a newline isn't run. A connection is closed after 30 idle minutes, between lines or within one, or sooner if the server is full. A shutdown waits under 4 s for a line that's half sent.
