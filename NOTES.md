# Notes

There are no open questions.

## Rules that must always hold
1. No detection is counted in two pairs, and the two detections of a pair are within the window.
2. A histogram's bins add up to exactly the pairs that it includes.
3. If a polarizer moved, or the source or the stray light changed, at any time during my count, the count is marked invalid.
4. Too much light turns a detector off, and it stays off until someone restarts it. Nobody can restart it while the light remains over the trip limit, and the light remains until a caller sets it again.
5. A detector sees nothing just after a hit.
6. The same seed and settings give me the same numbers. So two valid results, or two valid tables, that show the same settings, angles, seed and place have the same totals and pairs.
7. Once my count has finished or my scan has ended, its replies stay the same, word for word, for as long as it's kept, whatever anyone does at the bench.
8. Each point of my scan is counted with both polarizers at rest at its angles. In steady light, it gives exactly the numbers that the same seed gives by hand.
9. My table never says `valid=yes` if a point is missing, the light changed or a detector was off at any time during the scan.
10. Once my `reset` has replied `ok` and the polarizers have come to rest, the source, the stray light, the delays, the window, the seed, its place in its series and the angles don't depend on what anyone set before it. It changes nothing at any other bench.
11. Whatever anyone else does at its bench, the Bell example prints S = 2.75 or stops with an error.
12. Once its count and scan are over and the polarizers stay at rest, my `wait` replies within half a second.

## Other rules
### Polarizers and detectors
- A polarizer doesn't take the short way around: 350° to 0° takes 7 s. A new `rotate` or `scan` redirects it from where it is, and a turn to the angle that it's resting at isn't a move.
- During a move, the angle that's shown is rounded away from the target, so it only reads as the target once the polarizer has stopped.
- Restarting a detector that's already on does nothing. A tripped detector gives no dark counts either.

### Counts
- A detection pairs with the earliest free one on the other channel that's within the window, even if a later one is nearer. So a wide window under bright light skews the histogram.
- A move, a change of light or a restart reaches a running count's numbers within 10 ms. Its marks are exact to the microsecond. So a count can include up to 10 ms of detections after a trip.
- A change of light marks a count even if it's too brief or too late to reach its numbers. A refused command sets no mark, and a change that also trips a detector sets both. A `reset` only marks a count if it turns a polarizer or changes the light.
- A result or a table shows the settings, the light, the seed and the place as they were when its `count` or `scan` was accepted, even if they changed in that same microsecond.
- Reading the running count gives `busy`, and reading a stopped one gives `stopped`. Any whole number from -2⁶³ to 2⁵⁶ that isn't a kept count's gives `no_count`, even on a connection that has read it before. A count number over 2⁵⁶ gives `usage`.

### Scans
- A range's FROM and TO are both angles from -360 to 360, even if no step reaches TO. A list has to fit in the line.
- A scan's step comes before a command in the same microsecond. So a scan at the angles where the polarizers are resting has started its first count by the time it replies, and a `stop` just as a count ends leaves that point finished.
- A stopped count is one of its scan's counts, so discarding it drops the scan. A scan that was stopped before its first count doesn't use up the place that it shows, and is only dropped by 10 newer scans.
- A table shows the scan as it was when `table` was run, however long its numbers take to work out. Any 64-bit number that isn't a kept scan's gives `no_scan`, even a negative one.

### Waiting
- `wait` doesn't wait for anything that another client starts after it. So after a `stop`, a pending `wait` lasts for the moves that were under way when it was sent, and for any that its scan had begun. That has one limit: once 10 more scans have been started, it no longer lasts for a move that its scan began after the `wait` was sent.
- Once a pending `wait` is done with a polarizer, a new move of that polarizer doesn't hold it up. It may overlook a rest of under half a second.

### Benches and connections
- A bench outlives its connections, but not the server. When all 1000 are taken, those unused for 24 hours are cleared away with their counts, apart from `main`.
- A line has at most 256 bytes, and a blank one gets no reply. A last line without a newline isn't run. A bad `scan` or `reset` gives `usage` even when the bench is busy.
- A connection is closed after 30 idle minutes, between lines or within one, or sooner if the server is full. A shutdown waits under 4 s for a line that's half sent.
