# Photon Coincidence Counter

A TCP server that stands in for an optics table, so that students can write their measurement scripts while the real one is busy. A source sends entangled photon pairs through two motorized polarizers to two imperfect detectors, `a` and `b`. You turn the polarizers and take timed counts, singly or over a grid of angles, and get totals, matched pairs and delay histograms.

    stet build
    tmp/main --listen 127.0.0.1:5025

In another terminal, `python3 examples/bell.py 5025` finds the cable delay and runs a Bell test as a scan, in about half a minute. It takes a new bench, unless you name one after the port. If a scan wasn't taken with what the example had set, it names the settings that differ and stops with an error.

Nobody signs in, there are no quotas and nothing is saved, so keep the server on a network that you trust. One caller can use up its:
- **benches,** by taking all 1000, which keeps new names out for 24 hours.
- **time,** by asking for long, bright results or tables, which slows everyone else's.
- **memory,** by adjusting benches throughout their counts. A bench that keeps 100 counts of 60 s, each adjusted every 10 ms, holds about 65 MB.

## A session
Send one command on each line, and get one line back. A reply is `ok` with any NAME=VALUE fields, or `err` with a code and a sentence.

    > bench ada
    ok
    > seed 42
    ok
    > count 1
    ok count=1
    > wait
    ok
    > result 1
    ok count=1 valid=yes moved=no tripped=no light_changed=no seconds=1.000 angle_a=0.00 angle_b=0.00 delay_a=0.0 delay_b=0.0 window=20.0 singles_a=6255 singles_b=5911 pairs=3201 source=20000 light_a=0 light_b=0 seed=42 place=1
    > histogram 1 5 0.5 9
    ok count=1 valid=yes moved=no tripped=no light_changed=no start=5.0 width=0.5 included=3199 below=2 above=0 bins=0,5,141,666,1141,921,297,28,0
    > light a 2000000
    ok
    > restart a
    err too_bright over 1000000 photons a second still reach detector a

## Commands
Angles are in degrees, in steps of 0.01. Delays, windows and bins are in nanoseconds, in steps of 0.1. A pair's delay is b's time less a's, after the channel delays are added.

| Command | What it does |
|-|-|
| `bench NAME` | Moves this connection to a table of its own, or to the one that others opened by that name. A connection starts at `main`. A name is up to 32 of a-z, 0-9, - and _. |
| `status` | Shows the settings, each polarizer's angle, and what's moving, counting, tripped or scanning. |
| `rotate a\|b ANGLE` | Starts turning a polarizer to an angle from -360 to 360, at 50° a second. Both start at 0. |
| `source RATE` | Sets the pairs emitted per second, up to 10⁹. It starts at 20000. |
| `light a\|b RATE` | Sets the stray photons that reach a detector per second, up to 10⁹. It starts at 0. |
| `restart a\|b` | Turns a tripped detector back on, unless it still has too much light. |
| `delay a\|b NS` | Adds -1000 to 1000 ns to a channel's times. Both start at 0. |
| `window NS` | Pairs detections that are at most this far apart, in either order. It's 0 to 500, and starts at 20. |
| `seed NUMBER` | Restarts the random numbers. The same seed and settings give the same series of counts. It starts at 1. |
| `count SECONDS` | Starts a count of 0.001 to 60 s, in real time, and returns its number at once. |
| `wait` | Replies when the moves, the count and the whole scan that are under way have ended. If someone else redirects a polarizer, it waits until that move was due to end, or at most half a second after the polarizer comes to rest, whichever is first. |
| `result COUNT` | Gives a finished count's settings, each channel's total, its number of pairs, the source and stray light at its start, and its `seed` and `place`. |
| `pairs COUNT` | Lists the times of its first 1000 pairs as `A:B`, in ns from the count's start. |
| `histogram COUNT START WIDTH BINS` | Sorts its pairs by delay into up to 10001 bins. A bin includes its lower edge. Pairs outside the bins are totaled in `below` and `above`. |
| `scan SECONDS ANGLES_A ANGLES_B` | Starts a count at each of b's angles for each of a's, and returns the scan's number at once. A scan has up to 100 points, and up to 600 s of counting. |
| `table SCAN` | Lists the count numbers, angles, totals and pairs of a scan's finished points, and then what the scan was taken with. |
| `stop` | Ends the bench's running count and scan, if any. Moves carry on, and a pending `wait` then waits only for them. |
| `reset` | Puts the source, the stray light, the delays, the window and the seed back to their starting values, restarts the seed's series, and starts turning both polarizers to 0. |

A count has `valid=no` if, at any time during it, a polarizer `moved`, a detector was `tripped`, or `source`, `light` or `reset` set a rate other than the one in force (`light_changed`). You still get its numbers.

A count's `place` is its place in its seed's series. It's 1 for the first count at a new bench, or after `seed` or `reset`.

A bench keeps its latest 100 counts, including one that's running. Any connection at that bench can read a finished one, even while a later one runs, so scripts can take turns at a bench without losing results. A stopped count keeps its number, its place among the 100 and its place in the seed's series, but can't be read.

A bench is as its last user left it, so begin a script with `reset` and `wait`. A reset keeps the bench's counts and scans, and their numbering. It doesn't end a running count, gives `busy` while a scan runs, and leaves a tripped detector off. To take over a bench in any state, send `stop`, `reset`, `restart a`, `restart b` and `wait`.

The error codes are `usage`, `busy`, `no_count`, `stopped`, `no_scan`, `too_bright` and `lab_full`, and three that close the connection: `unknown`, `too_long` and `full`.

## Scans
    > seed 42
    ok
    > scan 0.2 0 0:90:30
    ok scan=1 points=4
    > wait
    ok
    > table 1
    ok scan=1 state=done valid=yes tripped=no light_changed=no points=4 counts=1,2,3,4 angle_a=0.00,0.00,0.00,0.00 angle_b=0.00,30.00,60.00,90.00 singles_a=1226,1268,1287,1234 singles_b=1175,1169,1204,1183 pairs=635,488,161,12 seconds=0.200 delay_a=0.0 delay_b=0.0 window=20.0 source=20000 light_a=0 light_b=0 seed=42 place=1

A list of angles is either `0,45,0` or `FROM:TO:STEP`, which goes up or down in steps of 0.01 to 720, and never passes TO. Decimals take a point, and a comma always separates two angles, so `22,5` is 22° and 5°. For each point both polarizers turn together, and an ordinary count starts as soon as they're at rest. The scan goes on if you disconnect, or if a detector trips. While it runs, `scan`, `count`, `rotate`, `delay`, `window`, `seed` and `reset` give `busy`, and so does `scan` while a count runs.

A table's state is `running`, `done` or `stopped`. It's marked `tripped` or `light_changed` as a count is, but over the whole scan, moves included. It has `valid=yes` only when it's done and has neither mark.

In every state, a table ends with the length, delays, window, light and seed that its scan was accepted with, and the `place` of its first point, even if that never began. Someone else's change before your scan leaves it valid, so at a shared bench, check those against what you set.

A bench keeps its latest 10 scans, but drops one as soon as any of its counts is discarded. So read a 100-point table before you count again.

## The instrument
| | a | b |
|-|-|-|
| Efficiency | 60% | 55% |
| Dark counts per second | 300 | 450 |
| Cable delay | 0 | 7.3 ns |
| Jitter | up to 0.8 ns | up to 0.8 ns |
| Blind after a hit for | 50 ns | 50 ns |

Both photons of a pair pass with probability (1 + 0.97 cos 2(α − β)) / 4, and each alone with probability ½. A detector trips when half the source's rate plus its stray light is over 1,000,000 a second.

## What's proved and what's tested
The rules below are proved for all inputs. They share three gaps, which are only tested:
- **Commands.** That a line is read correctly, is carried out, and finds its bench as it was left.
- **Numbers.** That a count's seed, angles and light give the right photons, that each photon goes through its channel's detector, and that each detection is offered for pairing once, with its channel's delay added.
- **Replies.** That a reply shows the right count or scan, with the same words each time and on any connection. Three parts of the wording are proved: `result`, `pairs`, `histogram` and `table` begin with the right marks and `valid`, `result` ends with the light, the seed and the place that its count started with, and `table` ends with all that its scan was accepted with, from `seconds` to `place`.

The rules:
- **Pairs.** No detection is in two pairs. Each pair is one detection from each channel, within the count's window, and the listed pairs are the first that were counted. Finding as many pairs as possible is only tested.
- **Histograms.** Each bin has exactly the pairs whose delay is in it. The bins total `included`, `below` has the pairs before them, and `above` has the rest.
- **Marks.** A count is marked `moved` exactly when a polarizer turned during it, `tripped` exactly when a detector was off, and `light_changed` exactly when the source or the stray light changed. A mark is never cleared. A count is valid exactly when it has none, and then it had its starting angles and light throughout.
- **Kept counts.** A bench keeps exactly its latest 100 counts, and any of them can be read unless it's running or was stopped. Nothing changes a finished count while it's kept. A refused `count` changes nothing.
- **A scan's points.** A scan has the grid that its two lists give, with at most 100 points and 600 s of counting. Each finished point was counted for the scan's SECONDS, with both polarizers at rest at its angles. It has the window, delays and seed that the scan began with, and the next place in the seed's series. It's only tested that each step comes on time, and that the numbers equal those taken by hand.
- **During a scan.** `scan`, `count`, `rotate`, `delay`, `window`, `seed` and `reset` are refused and change nothing. `source`, `light` and `restart` never give `busy`.
- **Tables.** A scan is marked `tripped` exactly when a detector was off during it, and `light_changed` exactly when the source or the stray light changed. Its table has the finished points in order, from the same counts that `result` reads. It's valid exactly when the scan is done and has neither mark, and then it has every point, each a valid count in the same light.
- **Kept scans.** A bench keeps exactly those of its latest 10 scans that have lost no count. Nothing changes a scan that has ended, or its counts, while it's kept.
- **Stopping.** After `stop`, no count or scan is running. It leaves the moves, the settings and the finished points alone, and uses up no number. If nothing was running, it changes nothing.
- **Resetting.** After an accepted `reset`, the source, the stray light, the delays, the window, the seed and its place in its series are those of a new bench, whatever they were before. Each polarizer turns from where it is, and comes to rest at 0°. A reset neither trips nor restarts a detector.
- **Waiting.** Each time that a pending `wait` looks at its bench, it goes on if its count or its scan is running, and it ends if nothing is turning, counting or scanning. It's only tested that it keeps track of the right count and scan, looks often enough, replies once it has ended, and lasts the right time for a polarizer that's turning.
- **Trips.** A detector trips exactly when the source and its stray light are too much for it. Only its own `restart` turns it back on, and that's refused exactly while there's too much light.
- **Dead time.** A detector misses a photon exactly when it arrives less than 50 ns after the last one that it detected. Jitter is added afterward.
- **Settings.** The source, the stray light, the window, the delays and the seed stay as they were last set or reset. A count keeps the window, delays and seed that it started with. A polarizer only turns when it's told to, and nears its target at 50° a second, however often it's redirected.
- **Changes during a count.** Each 10 ms of a count is worked out from the angles, the light and the detectors as they were at the start of that 10 ms.
- **Benches.** Only `bench` reaches a bench other than yours, or moves you there. Using one bench doesn't change another, except that a new name may clear some away in a full lab. It's only tested which ones are cleared.
- **Nothing unasked.** A command changes no setting, and starts or stops nothing, other than what it asks for. A running scan makes its own moves and counts. One part is only tested: that a running count isn't stopped by `reset`, `restart`, `rotate` or a change of setting.

Checked at run time: the proofs about time rely on the clock never going back at a bench. That's checked at each command, and at each move and count of a scan.

Also only tested:
- The physics, against textbook formulas and a Bell test.
- That a seed repeats its counts, at any bench, and that two valid results or tables which show the same settings, angles, seed and place have the same numbers. The two sessions above are tested word for word.
- A count's totals and pairs under generated moves and trips, against a plain version that shares the photon generator. Another test has a pair right on the boundary between two 10 ms slices.
- The replies to generated commands, against a plain version of a bench.
- That the Bell example prints S = 2.75 or stops with an error, when someone else changes its bench before or during a scan.
- The limits on lines and idle time, and clients that race or take turns.

`slow/longest_count.py tmp/main` tries the longest and brightest count, whose result takes about 3 s to work out, and reads it again as the oldest of 100. `slow/longest_scan.py tmp/main` takes 12 minutes to do the longest and brightest scan, whose table takes about half a minute to work out while other callers are served.
