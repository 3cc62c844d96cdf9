# Photon Coincidence Counter

This is a TCP server that simulates a photon coincidence experiment, so that students can write their measurement scripts while the lab's real instrument is busy. A source sends pairs of entangled photons through two motorized polarizers to two imperfect detectors, `a` and `b`. Each polarizer and its detector make up a *channel*. You turn the polarizers and count for a set time. The server then tells you how many photons each detector saw, which of them arrived together as pairs, and how far apart they were.

The server holds many copies of the instrument. Each copy is called a *bench*, and has a name. Every connection starts at the shared bench `main`, so choose a name of your own if you want to work undisturbed.

## Taking a first count
Build the server and start it, from the top of this project:

```sh
stet build
tmp/main --listen 127.0.0.1:5025
```

A client connects to that port, sends one command on each line, and gets one line back. In another terminal, run this one. It moves to a bench called `ada`, counts for a second, and reads the result.

```sh
python3 - <<'END'
import socket

server = socket.create_connection(("127.0.0.1", 5025)).makefile("rw")
for command in ["bench ada", "seed 42", "count 1", "wait", "result 1", "histogram 1 5 0.5 9"]:
    print(">", command)
    print(command, file=server, flush=True)
    print(server.readline(), end="")
END
```

The first time that you run it, it prints this:

```
> bench ada
ok
> seed 42
ok
> count 1
ok count=1
> wait
ok
> result 1
ok count=1 valid=yes moved=no tripped=no light_changed=no seconds=1.000 angle_a=0.00 angle_b=0.00 delay_a=0.0 delay_b=0.0 window=20.0 singles_a=6255 singles_b=5911 pairs=3201 source=20000 light_a=0 light_b=0 seed=42 place=1
> histogram 1 5 0.5 9
ok count=1 valid=yes moved=no tripped=no light_changed=no start=5.0 width=0.5 included=3199 below=2 above=0 bins=0,5,141,666,1141,921,297,28,0
```

`seed 42` fixes the random numbers, so that you get the same ones as here. `count 1` starts a count of 1 s, and replies at once with the count's number. `wait` replies when the count has ended. The result says that detector `a` saw 6255 photons and `b` saw 5911, and that these made 3201 pairs. Two detections make a pair if they're within the *window* of each other, which here is 20 ns. `valid=yes` means that nothing disturbed the count. The histogram sorts the pairs by how much later `b` was than `a`, into 9 bins of 0.5 ns that start at 5 ns.

You can also type commands by hand in any TCP client, such as `nc 127.0.0.1 5025`. For a whole experiment, run `python3 examples/bell.py 5025`, which finds the delay in `b`'s cable and runs a Bell test in about half a minute. It takes a new bench, unless you name one after the port. If someone else changes its settings, it names the ones that differ and stops with an error.

## Too much light
Too much light *trips* a detector, which means that it turns itself off. It stays off until you turn the light down and restart it. Here `light` shines stray light on detector `a`.

```
> bench eve
ok
> light a 2000000
ok
> restart a
err too_bright over 1000000 photons a second still reach detector a
> light a 0
ok
> restart a
ok
```

## Scans
A *scan* takes a count at each point of a grid of angles, and its *table* lists the numbers from those counts. This scan leaves `a` at 0°, and counts for 0.2 s with `b` at each of 0°, 30°, 60° and 90°.

```
> bench max
ok
> seed 42
ok
> scan 0.2 0 0:90:30
ok scan=1 points=4
> wait
ok
> table 1
ok scan=1 state=done valid=yes tripped=no light_changed=no points=4 counts=1,2,3,4 angle_a=0.00,0.00,0.00,0.00 angle_b=0.00,30.00,60.00,90.00 singles_a=1226,1268,1287,1234 singles_b=1175,1169,1204,1183 pairs=635,488,161,12 seconds=0.200 delay_a=0.0 delay_b=0.0 window=20.0 source=20000 light_a=0 light_b=0 seed=42 place=1
```

A list of angles is either `0,45,0` or `FROM:TO:STEP`, which goes up or down in steps of 0.01 to 720, and never passes TO. Decimals take a point, and a comma always separates two angles, so `22,5` is 22° and 5°. For each point both polarizers turn together, and an ordinary count starts as soon as they're at rest. The scan goes on if you disconnect, or if a detector trips. While it runs, `scan`, `count`, `rotate`, `delay`, `window`, `seed` and `reset` give `busy`, and so does `scan` while a count runs.

A table's state is `running`, `done` or `stopped`. It says `tripped=yes` if a detector was off, and `light_changed=yes` if the source or the stray light changed, at any time during the scan, including its moves. It has `valid=yes` only when it's done and has neither mark.

In every state, a table ends with the length, delays, window, light and seed that its scan was accepted with, and the place of its first point in the seed's series, even if that point never began. Someone else's change before your scan leaves it valid, so at a shared bench, check those against what you set.

A bench keeps its latest 10 scans, but drops one as soon as any of its counts is discarded. So read a 100-point table before you count again.

## Commands
A reply is either `ok` with any NAME=VALUE fields, or `err` with a code and a sentence. The error codes are `usage`, `busy`, `no_count`, `stopped`, `no_scan`, `too_bright` and `lab_full`, and three that close the connection: `unknown`, `too_long` and `full`.

Angles are in degrees, in steps of 0.01. Delays, windows and bins are in nanoseconds, in steps of 0.1. A pair's delay is b's time less a's, after the channel delays are added.

| Command | What it does |
|-|-|
| `bench NAME` | Moves this connection to the bench with that name, which is set up if it's new. A name is up to 32 of a-z, 0-9, - and _. |
| `status` | Shows the settings, each polarizer's angle, and what's moving, counting, tripped or scanning. |
| `rotate a\|b ANGLE` | Starts turning a polarizer to an angle from -360 to 360, at 50° a second. Both start at 0. |
| `source RATE` | Sets the pairs emitted per second, up to 10⁹. It starts at 20000. |
| `light a\|b RATE` | Sets the stray photons that reach a detector per second, up to 10⁹. It starts at 0. |
| `restart a\|b` | Turns a tripped detector back on, unless it still has too much light. |
| `delay a\|b NS` | Adds -1000 to 1000 ns to a channel's times. Both start at 0. |
| `window NS` | Pairs detections that are at most this far apart, in either order. It's 0 to 500, and starts at 20. |
| `seed NUMBER` | Restarts the random numbers. The same seed and settings give the same series of counts. It starts at 1. |
| `count SECONDS` | Starts a count of 0.001 to 60 s, in real time, and returns its number at once. |
| `wait` | Replies when the moves, the count and the whole scan that are under way have ended. If someone else redirects a polarizer, it waits until that move was due to end, or at most half a second after the polarizer comes to rest, whichever is first. |
| `result COUNT` | Gives a finished count's settings, each channel's total, its number of pairs, the source and stray light at its start, and its `seed` and `place`. |
| `pairs COUNT` | Lists the times of its first 1000 pairs as `A:B`, in ns from the count's start. |
| `histogram COUNT START WIDTH BINS` | Sorts its pairs by delay into up to 10001 bins. A bin includes its lower edge. Pairs outside the bins are totaled in `below` and `above`. |
| `scan SECONDS ANGLES_A ANGLES_B` | Starts a count at each of b's angles for each of a's, and returns the scan's number at once. A scan has up to 100 points, and up to 600 s of counting. |
| `table SCAN` | Lists the count numbers, angles, totals and pairs of a scan's finished points, and then what the scan was taken with. |
| `stop` | Ends the bench's running count and scan, if any. Moves carry on, and a pending `wait` then waits only for them. |
| `reset` | Puts the source, the stray light, the delays, the window and the seed back to their starting values, restarts the seed's series, and starts turning both polarizers to 0. |

## Counts
A bench runs one count at a time. Counts are independent, so add several together to measure for over 60 s. A count keeps the window, delays and seed that it started with, so changing those affects the next one.

Three marks say what disturbed a count. It has `moved=yes` if a polarizer turned at any time during it, and `tripped=yes` if a detector was off. It has `light_changed=yes` if `source`, `light` or `reset` set a rate other than the one in force. Any mark gives it `valid=no`, but you still get its numbers.

A seed gives a series of counts, and a count's `place` is its position in that series. It's 1 for the first count at a new bench, or after `seed` or `reset`.

A bench keeps its latest 100 counts, including one that's running. Any connection at that bench can read a finished one, even while a later one runs, so scripts can take turns at a bench without losing results. A stopped count keeps its number, its place among the 100 and its place in the seed's series, but can't be read.

## Sharing the server
A bench is as its last user left it, so begin a script with `reset` and `wait`. A reset keeps the bench's counts and scans, and their numbering. It doesn't end a running count, gives `busy` while a scan runs, and leaves a tripped detector off. To take over a bench in any state, send `stop`, `reset`, `restart a`, `restart b` and `wait`.

Nobody signs in, there are no quotas and nothing is saved, so keep the server on a network that you trust. One caller can take all 1000 benches, which keeps new names out for 24 hours. A caller who asks for long, bright results or tables slows everyone else's. Adjusting benches throughout their counts uses up memory: a bench that keeps 100 counts of 60 s, each adjusted every 10 ms, holds about 65 MB. If memory runs out, callers are cut off without an error line.

## The instrument
| | a | b |
|-|-|-|
| Efficiency | 60% | 55% |
| Dark counts per second | 300 | 450 |
| Cable delay | 0 | 7.3 ns |
| Jitter | up to 0.8 ns | up to 0.8 ns |
| Blind after a hit for | 50 ns | 50 ns |

Both photons of a pair pass with probability (1 + 0.97 cos 2(α − β)) / 4, and each alone with probability ½. A detector trips when half the source's rate plus its stray light is over 1,000,000 a second.

## What's proved
`stet prove` shows that these rules hold for all inputs. They don't cover every step from a command to its reply, and the next section lists the steps that are only tested.

### Counts
- **Pairs.** No detection is in two pairs. Each pair is one detection from each channel, within the count's window, and the listed pairs are the first that were counted.
- **Histograms.** Each bin has exactly the pairs whose delay is in it. The bins total `included`, `below` has the pairs before them, and `above` has the rest.
- **Marks.** A count is marked `moved` exactly when a polarizer turned during it, `tripped` exactly when a detector was off, and `light_changed` exactly when the source or the stray light changed. A mark is never cleared. A count is valid exactly when it has none, and then it had its starting angles and light throughout.
- **Changes during a count.** Each 10 ms of a count is worked out from the angles, the light and the detectors as they were at the start of that 10 ms.
- **Kept counts.** A bench keeps exactly its latest 100 counts, and any of them can be read unless it's running or was stopped. Nothing changes a finished count while it's kept. A refused `count` changes nothing.

### Scans
- **Points.** A scan has the grid that its two lists give, with at most 100 points and 600 s of counting. Each finished point was counted for the scan's SECONDS, with both polarizers at rest at its angles. It has the window, delays and seed that the scan began with, and the next place in the seed's series.
- **During a scan.** `scan`, `count`, `rotate`, `delay`, `window`, `seed` and `reset` are refused and change nothing. `source`, `light` and `restart` never give `busy`.
- **Tables.** A scan is marked `tripped` exactly when a detector was off during it, and `light_changed` exactly when the source or the stray light changed. Its table has the finished points in order, from the same counts that `result` reads. It's valid exactly when the scan is done and has neither mark, and then it has every point, each a valid count in the same light.
- **Kept scans.** A bench keeps exactly those of its latest 10 scans that have lost no count. Nothing changes a scan that has ended, or its counts, while it's kept.

### The instrument's parts
- **Trips.** A detector trips exactly when the source and its stray light are too much for it. Only its own `restart` turns it back on, and that's refused exactly while there's too much light.
- **Dead time.** A detector misses a photon exactly when it arrives less than 50 ns after the last one that it detected. Jitter is added afterward.
- **Settings.** The source, the stray light, the window, the delays and the seed stay as they were last set or reset. A count keeps the window, delays and seed that it started with. A polarizer only turns when it's told to, and nears its target at 50° a second, however often it's redirected.

### Commands and replies
- **Stopping.** After `stop`, no count or scan is running. It leaves the moves, the settings and the finished points alone, and uses up no number. If nothing was running, it changes nothing.
- **Resetting.** After an accepted `reset`, the source, the stray light, the delays, the window, the seed and its place in its series are those of a new bench, whatever they were before. Each polarizer turns from where it is, and comes to rest at 0°. A reset neither trips nor restarts a detector.
- **Waiting.** Each time that a pending `wait` looks at its bench, it goes on if its count or its scan is running, and it ends if nothing is turning, counting or scanning.
- **Benches.** Only `bench` reaches a bench other than yours, or moves you there. Using one bench doesn't change another, except that a new name may clear some away when all 1000 are taken.
- **Nothing unasked.** A command changes no setting and starts nothing, other than what it asks for, and only `stop` stops a scan. A running scan makes its own moves and counts.
- **Wording.** `result`, `pairs`, `histogram` and `table` begin with the right marks and `valid`. `result` ends with the light, the seed and the place that its count started with. `table` ends with all that its scan was accepted with, from `seconds` to `place`.

The proofs about time rely on the clock never going back at a bench. The server checks that as it runs, at each command and at each move and count of a scan.

## What's only tested
- **Commands.** Tests check that a line is read correctly, is carried out, and finds its bench as it was left. They compare the replies to generated commands with those of a plain version of a bench. They also cover the limits on lines and idle time, clients that race or take turns, and which benches are cleared away.
- **Replies.** Tests check that a reply shows the right count or scan, with the same words each time and on any connection. The sessions on this page are tested word for word.
- **Physics.** Tests check that a count's seed, angles and light give the right photons, against textbook formulas and a Bell test, and that each photon goes through its channel's detector.
- **Pairing.** Tests check that each detection is offered for pairing once, with its channel's delay added, and that as many pairs as possible are found. They compare a count's totals and pairs under generated moves and trips with a plain version that shares the photon generator. One has a pair right on the boundary between two of a count's 10 ms slices.
- **Seeds.** Tests check that a seed repeats its counts at any bench, and that two valid results or tables which show the same settings, angles, seed and place have the same numbers.
- **Running counts and scans.** Tests check that `reset`, `restart`, `rotate` and a change of setting don't stop a running count. They also check that each step of a scan comes on time, and that its numbers equal those taken by hand.
- **Waiting.** Tests check that a `wait` keeps track of the right count and scan, looks often enough, replies once it has ended, and lasts the right time for a polarizer that's turning.
- **The Bell example.** Tests check that it prints S = 2.75 or stops with an error, when someone else changes its bench before or during a scan.

`stet test --scripts` runs the tests, apart from two slow ones. `slow/longest_count.py tmp/main` takes the longest and brightest count, whose result takes about 3 s to work out, and reads it again as the oldest of 100. `slow/longest_scan.py tmp/main` takes 12 minutes to do the longest and brightest scan, whose table takes about half a minute to work out while other callers are served.
