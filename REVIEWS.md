# Reviews

## 2027-01-08, of 3c0cd30
**No bug found.**

### What was tried
All of it was on the built program.
- 6,000 random recordings, against a separate model in exact fractions that follows README.md's rules. They had missed markers, drift, events at one tick, recursion, shared and restarted tails, `start=on`, `--max-events` and `--max-excess`. The charges, counts, unassigned samples and episodes agreed, apart from rounding. With `--top`, the tables and the JSON kept the full report's rows, and the tables added up.
- The edges of each `profile` option. Names with control characters, wide characters or spaces, and names such as `total` and `(2 more)`.
- Files that were swapped, doubled, cut short, replaced while in use or piped, a report as input, and output that's full or closed. `simulate` through links, to a folder or a pipe, and at 1 Hz and 10 MHz.
- A stack a million deep, 500,000 routines and as many causes, 200 devices, and a name of 1 MB. Each took under 4 s.

### For the owner to decide
README.md or NOTES.md allows each of these, but each could hurt a user. The worst is first. In 1 to 5 there's no warning, and the exit code is 0. The small recordings have a 3,000 mV supply, `clock_hz=1000 awake_ua=4000 asleep_ua=8`, and a radio with `on_ua=120000 tail_ua=15000`.

1. **Lost samples pass for drift, if they're under 0.1% of a span.** Take two markers 60 s apart at 1,000 Hz, with the board asleep but for 20 ms at 30 s, when `send` has the radio on, with no tail. `send` is charged 7.44 mJ, which is 83.8%. Delete the first 50 samples, and it's charged 480 nJ, `(asleep)` has 100.0%, and nothing is unassigned. `--max-drift 100` catches it. Should the default allow 60 ms in a span, or should the report show the largest difference that it accepted?
2. **A burst that's shorter than a sample is charged to its neighbors.** Take one sample of 16000 at 100 Hz, in which `send` has the radio on for 1 ms, with no tail, and then `blink` runs for 9 ms. The declarations are exactly right, and by them `send` used 372 µJ and `blink` 108 µJ. The report has 48 µJ for `send`, and 432 µJ as `blink`'s own code. That follows README.md's step 1, but not rule 2 of NOTES.md. Should a sample be divided by usual current as well as by time?
3. **A tail that's declared too long takes energy from others, even with `--max-excess`.** In the default simulated recording, change `tail_ms=8000` to `80000`, and use `--max-excess 20`. `take_fix` falls from 5.45 J to 3.53 J, below `check_messages`, and `send_position` rises from 8.31 J to 10.2 J. `(unexplained)` is 0.0%. README.md tells the user to raise `tail_ms` until the large episodes are gone, and nothing shows when that's gone too far.
4. **Files that don't belong together give a report that looks right.** The samples of `simulate --seed 1` with the trace of `--seed 2` have the same 587 shared markers and unassigned samples as the true pair, but `draw_screen` has 16.0 mJ in place of 55.8 mJ. And with only the first 2,400,000 lines of the samples, 0.0% is unassigned, and `send_position` shows all 5 of its calls beside the energy of 2. The signs are the shorter time, and "365 only in the trace".
5. **A tail that began before the trace goes to a bystander.** If `blink` runs for a second of readings of 19000 during such a tail, it's charged 57 mJ as its own code, of which it used 12 mJ. A declaration can't say that a device starts in its tail.
6. **A much shared device takes minutes.** Take an hour with 1,000 uses a second of a device with an 8 s tail, each by one of 300 routines under one of 20 causes, at random (a trace of 347 MB). It took 142 s, and 2.4 s with `tail_ms=0`. Each pair of a path and a cause is a user, so hundreds of routines are enough for the "thousands" in NOTES.md.
7. **One writer for two named pipes hangs,** with no message, as README.md warns.
