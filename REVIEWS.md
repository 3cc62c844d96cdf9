# Reviews

## 2027-01-07, at 022a647
**No bug found.**

### What I tried, on the built server
- The ticket's resets, and resets during a move, a count and a scan, after a trip, and with the light at the trip limit.
- Oddly spelled and huge numbers, bad lists of angles, lines of 255 to 257 bytes, and commands sent all at once on a half-closed connection.
- Three callers racing at each of six benches, for about 69,000 random commands. No finished result or table changed, tables agreed with `result`, and a take-over with `reset` then gave a new bench's numbers. I took 150 of the valid counts again at another bench, and got the same numbers.
- Histograms against the listed pairs at windows of 0, 0.1 and 500 ns, and a fringe against README.md's formula.
- The Bell example at seven used benches, and in pairs at one bench. It printed S = 2.75 or stopped with an error, and never gave another answer.
- The largest inputs: three scans of about 600 s with the light changed every 5 ms, a 34-minute scan under one `wait`, and 40 of the brightest 60 s results in a row. With 20 such results being worked out at once, another bench still answered at once.
- A full lab, and a shutdown and restart during a `wait`.

### For the owner to decide
All of these were seen. README.md or NOTES.md names or implies each, apart from the last.
1. **Someone else's `reset` can change my numbers without a mark.** I sent `seed 42`, `delay a 7.3` and `window 1`, a second connection sent `reset`, and I sent `scan 0.2 0 0`. The table said `valid=yes`, with seed 1's numbers at a window of 20. A table shows no window or delays, and neither it nor `result` shows the seed. Any other setting can be changed in that way too, but scripts are now told to begin with `reset`, and they start at the shared bench `main`.
2. **`reset` alone doesn't make a used bench ready.** It gives `busy` during a scan, which can last 34 minutes, though the ticket only speaks of `ok`. It leaves a running count, so the next `count` gives `busy`. It leaves a tripped detector off, so after `light b 2000000` the Bell example stops with "the scan is invalid". The first and the last are NOTES.md's open questions.
3. **A pending `wait` doesn't follow someone else's `reset`.** After `rotate a 360` and `wait`, a reset 0.5 s later had the polarizer at rest at 1.0 s, but the `wait` replied at 7.2 s. After a move from 100° to 110° and `wait`, a reset made the move longer, and the `wait` replied with `moving_a=yes`. A count taken then would be marked.
4. **Each run of the Bell example takes up a bench for 24 hours,** unless it's given a name. Once all 1000 are taken, it stops with `lab_full`, and so does any student with a new name.
5. **`result -1` gives `usage`,** as do `pairs` and `histogram`. NOTES.md says that "any other number gives `no_count`", and `table -1` does give `no_scan`. It's refused either way.

### What README.md called proved
I made these slips in a scratch copy, and the claims of the functions that I changed were all still proved. The program has none of them, and README.md now calls each only tested.
- `reset`, or any other adjustment, stops a running count. README.md had called it proved that this can't happen.
- A channel's delay is subtracted instead of added.
- A bench is replaced by a new one after an idle hour.
