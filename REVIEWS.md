# Reviews

## 2027-01-08, of 3c0cd30
**No bug found.**

### What was tried
All of it was on the built program.
- 6,000 random recordings, against a separate model in exact fractions that follows README.md's rules. They had missed markers, drift, events at one tick, recursion, shared and restarted tails, `start=on`, `--max-events` and `--max-excess`. The charges, counts, unassigned samples and episodes agreed, apart from rounding. With `--top`, the tables and the JSON kept the full report's rows, and the tables added up.
- The edges of each `profile` option. Names with control characters, wide characters or spaces, and names such as `total` and `(2 more)`.
- Files that were swapped, doubled, cut short, replaced while in use or piped, a report as input, and output that's full or closed. `simulate` through links, to a folder or a pipe, and at 1 Hz and 10 MHz.
- A stack a million deep, 500,000 routines and as many causes, 200 devices, and a name of 1 MB. Each took under 4 s.

### For the owner to decide
README.md or NOTES.md allows each of these, but each could hurt a user. The worst is first. In 1 to 5 there's no warning, and the exit code is 0. The small recordings have a 3,000 mV supply, `clock_hz=1000 awake_ua=4000 asleep_ua=8`, and a radio with `on_ua=120000 tail_ua=15000`.

1. **Lost samples pass for drift, if they're under 0.1% of a span.** Take two markers 60 s apart at 1,000 Hz, with the board asleep but for 20 ms at 30 s, when `send` has the radio on, with no tail. `send` is charged 7.44 mJ, which is 83.8%. Delete the first 50 samples, and it's charged 480 nJ, `(asleep)` has 100.0%, and nothing is unassigned. `--max-drift 100` catches it. Should the default allow 60 ms in a span, or should the report show the largest difference that it accepted?
2. **A burst that's shorter than a sample is charged to its neighbors.** Take one sample of 16000 at 100 Hz, in which `send` has the radio on for 1 ms, with no tail, and then `blink` runs for 9 ms. The declarations are exactly right, and by them `send` used 372 µJ and `blink` 108 µJ. The report has 48 µJ for `send`, and 432 µJ as `blink`'s own code. That follows README.md's step 1, but not rule 2 of NOTES.md. Should a sample be divided by usual current as well as by time?
3. **A tail that's declared too long takes energy from others, even with `--max-excess`.** In the default simulated recording, change `tail_ms=8000` to `80000`, and use `--max-excess 20`. `take_fix` falls from 5.45 J to 3.53 J, below `check_messages`, and `send_position` rises from 8.31 J to 10.2 J. `(unexplained)` is 0.0%. README.md tells the user to raise `tail_ms` until the large episodes are gone, and nothing shows when that's gone too far.
4. **Files that don't belong together give a report that looks right.** The samples of `simulate --seed 1` with the trace of `--seed 2` have the same 587 shared markers and unassigned samples as the true pair, but `draw_screen` has 16.0 mJ in place of 55.8 mJ. And with only the first 2,400,000 lines of the samples, 0.0% is unassigned, and `send_position` shows all 5 of its calls beside the energy of 2. The signs are the shorter time, and "365 only in the trace".
5. **A tail that began before the trace goes to a bystander.** If `blink` runs for a second of readings of 19000 during such a tail, it's charged 57 mJ as its own code, of which it used 12 mJ. A declaration can't say that a device starts in its tail.
6. **A much shared device takes minutes.** Take an hour with 1,000 uses a second of a device with an 8 s tail, each by one of 300 routines under one of 20 causes, at random (a trace of 347 MB). It took 142 s, and 2.4 s with `tail_ms=0`. Each pair of a path and a cause is a user, so hundreds of routines are enough for the "thousands" in NOTES.md.
7. **One writer for two named pipes hangs,** with no message, as README.md warns.

## 2027-01-08, of e9b84b1
**No bug found.** The code is the same as above, so this review looked where that one didn't.

### What was tried
All of it was on the built program.
- 20,000 random recordings with extreme numbers: rates, voltages, currents and tails up to 4294967295, and ticks and markers near 2^63. None crashed. The JSON's total was exact, also above 2^53 pJ, both rankings added up to it, and just those over 9.2 MJ were refused. Each warning had the right device and line. The accepted ones' text and JSON were the same as c31d523's, from before `--top`.
- 4,000 more, rewritten in ways that should change nothing: mixed line endings, a byte order mark, leading zeros, tabs, long comments, no last newline, ticks shifted by 2^62, and a non-blocking pipe fed in small pieces. Some routines had names such as `mark 3`, `device x` and `# y`. With one line then spoiled, each was refused with the right file and line.
- README.md's simulated examples, a warning with standard error full or closed, and standard input closed or named twice.
- The simulated tracker at seven rates from 7 Hz to 999,983 Hz. From 50 Hz up, its three big drains agreed within 0.2%. Thirty days of it at 20 Hz took 2 s and 13 MB, and 100 million comment lines took no more.
- `simulate` interrupted, killed, over a limit on file size, given hard links, and run twice at once.

### For the owner to decide
These are in addition to the seven above. README.md and NOTES.md allow each, or don't rule it out. The worst is first. In 1 to 4 there's no warning, and the exit code is 0. The small recordings have the settings above, 1,000 samples a second, a marker at each end, and no tail.

1. **Numbering bare pulses by counting them gives a wrong ranking.** NOTES.md says that they have to be numbered first, but not that a missed pulse has to skip a number. Renumber the default simulated samples by `awk '/^mark/{print "mark " n++; next}1'`. `(asleep)` rises from 0.1% to first place, with 43.1%, and `send_position` falls from 8.31 J to 4.31 J. The line of marker counts is unchanged, and only 4.3% is unassigned, since evenly spaced pulses still fit when they're paired wrongly. `--max-excess 20` shows 49.2% as unexplained, but its worst episodes look like a tail that's declared too short. Should README.md say how to number pulses, and to space them unevenly?
2. **An interrupt takes over the wakeup cause, and never gives it back.** Take 10 readings of 4000 and 990 of 124000, with `0 wake report`, `0 enter send`, `5 wake tick`, `5 enter isr`, `6 exit isr`, `10 on radio` and `1000 off radio`. `tick` ran for 1 ms and is charged 368 mJ, which is 100.0%, while `report` has 60 µJ. Any firmware that logs `wake` in each interrupt handler would see this. Logging `wake report` again would count as a second wakeup. Should a `wake` while awake leave the cause alone?
3. **One lost `off` moves other code's energy to the radio's user, though the readings show that the radio is off.** Let `send` have the radio on for 10 ms (124000), the board sleep for 990 ms (8), and `draw` run for 9 s (4000). `draw` has 108 mJ and `send` 3.72 mJ. Delete the `off`, as a full trace buffer might, and `send` has 108 mJ and `draw` 3.48 mJ. `--max-excess 20` finds nothing. As with 3 above, should the report show stretches that drew far less than declared?
4. **A trace can't say that it starts asleep, except by a `sleep` line before its first marker.** Without that, take a device with `on_ua=2000 start=on`, 50 s of sleep (2008), and then a wakeup that runs for 1 s (6000). `(no routine)` has 201 mJ of "own code" and 106 mJ of "devices on". Really the device used 306 mJ, and the sleep 1.2 mJ. README.md doesn't mention it.
5. **A routine whose `exit` is never logged makes a small trace slow.** Take 30 minutes of `enter poll` and `on radio`, 100 times a second, with no `exit` or `off` (8 MB). Each call is a new path, and so a new user of the radio. It took 104 s, against 0.05 s with the exits, and twice the length takes four times as long. So one routine is enough for 6 above.
6. **Memory can be far over README.md's 13 MB.** Two routines that call each other at random, 30 deep and 20 times a second, keep making new call paths: 6 minutes took 25 MB, and an hour 189 MB. And 60 s of samples at 10 MHz after the last marker took 4.6 GB, though all were unassigned.
7. **`simulate` can leave files from two different runs,** which `profile` doesn't notice (4 above). If the samples' last write fails, as with `--seconds 1` under `ulimit -f 20` with SIGXFSZ ignored, it exits with 3 and keeps the old samples, but has replaced the trace. Two runs at once with the same names and different seeds left a mixed pair 14 times in 100, and both exited with 0. Ctrl-C keeps both old files, but leaves hidden `.saving~` files (115 MB after half a second) until the next run with those names.
