# Reviews

## 2027-01-07, at 022a647
**No bug found.**

### What I tried, on the built server
- The ticket's resets, and resets during a move, a count and a scan, after a trip, and with the light at the trip limit.
- Oddly spelled and huge numbers, bad lists of angles, lines of 255 to 257 bytes, and commands sent all at once on a half-closed connection.
- Three callers racing at each of six benches, for about 69,000 random commands. No finished result or table changed, tables agreed with `result`, and a take-over with `reset` then gave a new bench's numbers. I took 150 of the valid counts again at another bench, and got the same numbers.
- Histograms against the listed pairs at windows of 0, 0.1 and 500 ns, and a fringe against README.md's formula.
- The Bell example at seven used benches, and in pairs at one bench. It printed S = 2.75 or stopped with an error, and never gave another answer.
- The largest inputs: three scans of about 600 s with the light changed every 5 ms, a 34-minute scan under one `wait`, and 40 of the brightest 60 s results in a row. With 20 such results being worked out at once, another bench still answered at once.
- A full lab, and a shutdown and restart during a `wait`.

### For the owner to decide
All of these were seen. README.md or NOTES.md names or implies each, apart from the last.
1. **Someone else's `reset` can change my numbers without a mark.** I sent `seed 42`, `delay a 7.3` and `window 1`, a second connection sent `reset`, and I sent `scan 0.2 0 0`. The table said `valid=yes`, with seed 1's numbers at a window of 20. A table shows no window or delays, and neither it nor `result` shows the seed. Any other setting can be changed in that way too, but scripts are now told to begin with `reset`, and they start at the shared bench `main`.
2. **`reset` alone doesn't make a used bench ready.** It gives `busy` during a scan, which can last 34 minutes, though the ticket only speaks of `ok`. It leaves a running count, so the next `count` gives `busy`. It leaves a tripped detector off, so after `light b 2000000` the Bell example stops with "the scan is invalid". The first and the last are NOTES.md's open questions.
3. **A pending `wait` doesn't follow someone else's `reset`.** After `rotate a 360` and `wait`, a reset 0.5 s later had the polarizer at rest at 1.0 s, but the `wait` replied at 7.2 s. After a move from 100° to 110° and `wait`, a reset made the move longer, and the `wait` replied with `moving_a=yes`. A count taken then would be marked.
4. **Each run of the Bell example takes up a bench for 24 hours,** unless it's given a name. Once all 1000 are taken, it stops with `lab_full`, and so does any student with a new name.
5. **`result -1` gives `usage`,** as do `pairs` and `histogram`. NOTES.md says that "any other number gives `no_count`", and `table -1` does give `no_scan`. It's refused either way.

### What README.md called proved
I made these slips in a scratch copy, and the claims of the functions that I changed were all still proved. The program has none of them, and README.md now calls each only tested.
- `reset`, or any other adjustment, stops a running count. README.md had called it proved that this can't happen.
- A channel's delay is subtracted instead of added.
- A bench is replaced by a new one after an idle hour.

## 2027-01-07, second review, at bd6406c
**No bug found.** The program hasn't changed since the review above, so its five points still stand.

### What I tried, on the built server
- **Random numbers.** 8,300 counts from 83 seeds, including neighbors and the largest. No two began with the same pairs, and their pair totals had Poisson's mean and variance.
- **Known answers.** Dark counts, dead-time losses, accidental pairs, a count during a move, and a count with a trip and a restart in it, each against a formula.
- **One setting changed,** for 120 random counts. Adding the same delay to both channels only shifted the times, and a wider window never lost pairs or changed the totals.
- **The most that a connection has to hold.** Seven scans of up to 600 s, with the light changed about every 4 ms. Their tables were read during and after them, mixed with results, histograms and other benches' tables.
- **Crowds.** 3,000 callers asking for one result, and 100 asking for the brightest. Each group got one answer. Also a full server, a caller that sent 4,000 requests before reading any, and callers that hung up during a `wait` or a `result`.
- **Text.** CRLF at the line limit, tabs, a byte order mark, no-break spaces, decimal commas, exponents, HTTP, and commands queued behind a line that closes the connection.
- **The process.** Suspending it for 6 s in a scan, which gave the same table, a low memory limit, and odd `--listen` values.

### For the owner to decide
All of these were seen. README.md names the limits behind 8 and 9.

6. **The Bell example isn't safe at a bench that someone else is using.** This follows from point 1. When another connection sent `wait` and `reset` during its first scan, it printed `S = 2.74` instead of 2.75 with no warning, 5 times out of 5. When a second run started 0.2 s later at the same bench, the first stopped with `busy`, 150 times out of 150. Without a bench name, it has neither problem.
7. **A half-sent line closes the connection after 60 s, with no message.** I sent `rotate a ` and paused, as a student might at a terminal that sends each key. NOTES.md only mentions 30 idle minutes and a full server. The bench is kept, but a new connection starts at `main`.
8. **One caller's long results can hold up everyone's short ones.** With 100 of the brightest 60 s results being worked out on 4 cores, the `result` of a 0.01 s count at another bench took 57 s. `status` still answered at once.
9. **When memory runs out, callers are cut off with no error line.** With `STET_MEMORY=128M`, changing the light throughout scans at 200 benches filled it in 73 s. That caller was cut off, and so was a newcomer who sent `bench fresh`. Each left a panic in the log, which is the server library's way of refusing. The server stayed up, and an earlier bench could still count and read its results.
10. **A decimal comma in a scan is read as two angles.** `scan 0.001 0 22,5` counts at 22° and 5°, and says `valid=yes`. That follows README.md, and the replies show `points=2` and the angles, but students in Vienna may mean 22.5. `window 1,5` gives `usage`.
