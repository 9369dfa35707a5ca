# drain

Finds out which code drains a battery. It lines up an instrument's current samples with a board's trace by their marker pulses, and in one pass charges the energy to the running code, or to whoever kept a device awake. It then ranks routines and wakeup causes.

## Running it
`stet build` writes the program to tmp/main. To profile the small recording in example/:

    tmp/main profile example/samples.txt example/trace.txt

```
routine           energy (pJ)   share  own code  devices on  idle tails  with callees  calls
send_position  42,000,000,000   97.2%   1.20 mJ     28.8 mJ     12.0 mJ       42.0 mJ      1
blink           1,200,000,000    2.8%   1.20 mJ           -           -       1.20 mJ      1
(asleep)            6,000,000    0.0%   6.00 µJ           -           -       6.00 µJ      -
(unassigned)        6,000,000    0.0%
total          43,212,000,000  100.0%
```

That's the first table of [the report](example/report.txt). `blink` ran during the radio's tail, but `send_position` pays for it. The first column of numbers is exact, and the others are rounded. "With callees" adds all that a routine called, so look there if a driver switches the radio on for its callers.

Either file may be a named pipe. Two pipes need separate writers, since one program that writes both can wait forever.

To record ten minutes of a simulated ocean tracker, and profile that:

    tmp/main simulate tmp/samples.txt tmp/trace.txt
    tmp/main profile tmp/samples.txt tmp/trace.txt

| Command | Options |
|-|-|
| `profile SAMPLES TRACE` | `--json` prints every energy exactly, in picojoules. `--max-span TIME` (60s), `--max-drift PPM` (1000) and `--max-events N` (4000000, from 1 to 4294967295) say what can be aligned. `--max-excess PERCENT` (from 0 to 1000000) sets apart the energy that the trace doesn't explain. `--top N` (from 1 to 4294967295) names only the first N routines and the first N wakeup causes. Either file may be `-`, for standard input. |
| `simulate SAMPLES TRACE` | `--seconds N` (600), `--rate HZ` (10000), `--seed N` (1) |

In the JSON, each row of `routines` and `causes` has a `cost` in three parts, `code`, `device_on` and `idle_tail`. Those, with each `energy` in `unassigned` and that of any `unexplained`, and of any `other_routines` or `other_causes` for that ranking, add up to `measured`.

It exits with 1 for a mistake in a file, 2 for a wrong command line or a file that can't be read, and 3 if it can't write.

## A short report
With `--top N`, each ranking names only its first N, in the places and with the numbers that they have in the full report:

    tmp/main profile example/samples.txt example/trace.txt --top 1

```
routine           energy (pJ)   share  own code  devices on  idle tails  with callees  calls
send_position  42,000,000,000   97.2%   1.20 mJ     28.8 mJ     12.0 mJ       42.0 mJ      1
(2 more)        1,206,000,000    2.8%
(unassigned)        6,000,000    0.0%
total          43,212,000,000  100.0%
```

The row `(2 more)` has the energy of those that are left out, so the table still adds up. There's no such row if they were charged nothing. In the JSON, `routines` and `causes` have just the named rows, and that row is `other_routines` or `other_causes`, with `row_count` and `energy`.

`(asleep)`, `(no routine)` and `(unknown)` count towards N, but `(unexplained)`, `(unassigned)` and `total` don't. Of two that tie at the cut, the earlier name stays. "With callees" still includes callees that aren't named. The rest of the report is unchanged, so an episode may name a routine that the ranking doesn't.

## Finding a tail that's declared too short
Without `--max-excess`, the report trusts the trace's declarations. If the simulated modem's 8 s tail is declared as 5 s, then `(asleep)` is charged 1.5 J more, and `draw_screen` 87.0 mJ in place of 55.8 mJ. To see that:

    sed 's/tail_ms=8000/tail_ms=5000/' tmp/trace.txt > tmp/short.txt
    tmp/main profile tmp/samples.txt tmp/short.txt --max-excess 20

Whatever is more than 20% over the usual currents now goes to a row `(unexplained)` in both rankings, and `draw_screen` is back to 56.9 mJ. A last table lists the five worst episodes, each under the routine that was running when it began:

```
unexplained      energy (pJ)  share  excess (µA)    from tick    lasts   first at
(asleep)     306,963,615,377   1.8%       25,137  86902370764  3.700 s  502.250 s
(asleep)     306,942,805,389   1.8%       25,139  86662342287  3.700 s  262.300 s
(asleep)     306,934,173,478   1.8%       25,138  86777354099  3.700 s  377.300 s
(asleep)     306,694,312,763   1.8%       25,113  86422304455  3.701 s   22.300 s
(asleep)     306,679,853,397   1.8%       29,038  86537325692  3.200 s  137.300 s
(486 more)        30,691,456   0.0%
```

Look up each `from tick` in the trace. There's no line at 86902370764, but there's an `off modem` exactly 5 s earlier, where the declared tail began. So raise the modem's `tail_ms` until the large episodes are gone. `lasts` is only a guide to how far, since an episode runs to the end of its last stretch, which is usually the next event. `excess (µA)` is the average over all that time.

With the option, the JSON ends with `unexplained`, which has `energy`, `episode_count` and `worst`. That lists the same five at most, each with `routine`, `energy`, `from_tick`, `to_tick`, `first_sample` (counted from 0) and `excess_ua`. Unexplained energy doesn't change the exit code.

It has two limits:
- It doesn't notice a device that draws less than declared, or a tail that's declared too long. Only the warning below does, and only if the shortfall is large.
- A stretch that's shorter than a sample can show its neighbor's current as an excess. So can a longer one that shares a sample with a much stronger neighbor. Small episodes remain even when the declarations are right.

## When the readings contradict the trace
A lost `off`, a `tail_ms` that's too long, or a burst that's shorter than a sample moves energy to the wrong routine. Each can leave a device's users paying far less than its declaration says that it draws. With `tail_ms=80000` for the simulated modem, there's a warning on the line of its declaration:

    drain: tmp/long.txt:2: warning: modem drew 15% of its tail_ua; look for a lost off, a tail_ms that's too long, or too low a sample rate

For each device, all that its users are charged for its being on is compared with what `on_ua` would use in the aligned time that it was on, by the instrument's clock. If it's under half, apart from rounding, there's one warning, with the percentage rounded down. The same goes, separately, for `tail_ua` and the aligned time that the device was off with a tail running. Unassigned samples count on neither side, and unexplained energy isn't charged. A current of 0, or no such time, gives no warning.

Smaller shortfalls go unnoticed. The sums are over the whole recording, so one lost `off` among many good uses can too.

## The files
Both are text. Blank lines, and lines that start with `#`, are skipped. A file with a 0x00 or 0xFF byte anywhere, as a power cut can leave, is refused as damaged.

    samples rate_hz=100000 supply_mv=3300
    4012
    mark 7

Each number is one sample's average current, in whole microamps. `mark N` is a pulse between two samples. Marker numbers rise, and either file may miss some.

A reading from -4294967295 to -1 counts as a sample of 0, wherever it is, and `-0` is plain 0. That overstates a noisy sleep, since the noise above zero is kept. Anything lower, or any other negative number in either file, is refused. There's one warning, with the first negative reading's line and their count:

    drain: samples.txt:5: warning: negative readings count as 0; found 3

The trace begins with a header too:

    trace clock_hz=32768 awake_ua=4000 asleep_ua=8
    device radio on_ua=120000 tail_ua=15000 tail_ms=2000 start=off
    100 mark 7

The `_ua` settings are the usual currents of the processor and of each device, as a data sheet gives them. Each event starts with its time in ticks, which never goes back:

| Event | Meaning |
|-|-|
| `mark N` | The board sent marker pulse N. |
| `enter NAME`, `exit NAME` | A routine was called, or returned. |
| `wake CAUSE`, `sleep` | The processor woke for that cause, or went to sleep. |
| `on DEVICE`, `off DEVICE` | The running routine switched a device on, or someone switched it off. |

A `wake` while awake is an interrupt. It counts as a wakeup, and its cause takes over until the first `exit` that leaves the stack no deeper than at that `wake`, even an `exit` with nothing on the stack. The cause that it interrupted is then back, with no wakeup counted. Interrupts nest, one `exit` may end several, and a `sleep` ends them all. A `wake` with nothing on the stack while the cause is `(unknown)` is no interrupt, so its cause stays.

So log `wake` before the handler's `enter`. Work that's done after the handler returns goes to the earlier cause, even if the interrupt asked for it.

A device's declaration may end with `start=on` or `start=off`, and with neither it's taken to start off. With `start=on` it's on from its declaration, and its user is `(no routine)`, for the cause `(unknown)`, whatever is running then, and even if the board is asleep. That user shares the device, and pays its tail, like any other.

With neither, a device whose first switch is `off` gets one warning on standard error, with the line of that `off`:

    drain: trace.txt:6: warning: radio may have been on already; declare it with start=on or start=off

Warnings come before the report, with or without `--json`, and never when a file is refused. The samples' comes first, and then the trace's in order of line, with `on_ua` before `tail_ua`. They change neither the report nor the exit code.

A tail that began before the trace goes unnoticed, and so does a device that's on throughout without `start=on`. Their energy is divided among whatever else is drawing current, so it can show as the running code's own.

## How energy is charged
1. Between two markers that both files have, the board's time is stretched evenly over the samples. An event inside a sample divides it by time, so the picture is only as sharp as the sample rate.
2. Samples are unassigned if they aren't between two such markers, if those are more than `--max-span` apart, or if the clocks differ there by more than `--max-drift`, one sample and one tick. So are samples between two markers at the same tick. Any other span's samples are unassigned, as `too many events` (`too_many_events` in JSON), if the trace has more than `--max-events` events between the lines of its two markers. Every line counts, declarations too, except marks, comments and blank lines.
3. What was measured is divided between the processor and the devices that are awake, in proportion to their usual currents.
4. The processor's part goes to the running routine and to the current wakeup cause, or to `(asleep)`.
5. While a device is on, those who switched it on pay equal shares. When it's switched off, each of them goes on paying for `tail_ms`, sharing equally with any others whose tails are still running. Tails cost nothing while the device is on again. There's a share for each call path and wakeup cause, so a routine that switched it on by two paths pays two.

With `--max-excess`, this comes before step 3:
- Each aligned span is cut into stretches at every event's tick, and wherever a user's tail runs out, even if the device is on again. Events are as step 2 counts them. A tail that was restarted runs out only at its new end.
- A stretch's allowance is the energy of its usual currents, processor and devices together, plus PERCENT percent, rounded down to a picojoule. Its length is by the instrument's clock, counting parts of samples.
- Its excess is its energy above the allowance, unless that's 2 pJ or less. So a spike that the stretch's average absorbs is no excess. Nobody pays an excess, in "with callees" either, and only the rest is divided.
- An episode is a longest run of stretches with an excess, each starting at the tick where the last ended, with no unassigned sample between. Of two with the same excess, the earlier is listed first.

On one core it reads about 150 million samples or 9 million events a second. An hour at 100 kHz (1.3 GB) took 2 s and 13 MB, and one in which half the readings were negative took 8 s. Memory grows with the samples and events between two markers, up to `--max-span` and `--max-events`, whatever either clock does. An event takes 32 bytes, so the default limit allows about 130 MB of them. Memory also grows with the number of distinct names and call paths, but not with the number of episodes, interrupts or negative readings. `--max-excess` adds about 30% to the time of a trace that's dense with events. On average, each switch of a device takes time in proportion to the number of users that share it.

## What's proved
These hold for every report that's made. A *span* runs from one marker that both files have to the next. A *stretch* is a part of a span in which nothing on the board changes.

- **The total.** The measured total is the energy of every reading in the samples file, with 0 for a negative one, rounded down once, if the file doesn't change while it's read. That's proved from the file's bytes.
- **The sums.** Each ranking adds up to exactly that total, counting what's unassigned, what's unexplained and what `--top` leaves out. Its named rows are in order, biggest first.
- **A short report.** With `--top N`, each ranking names exactly the first N rows of the full one, unchanged, or all of them if there are no more. The row for the rest has their number and their energy, and is there just when that energy isn't zero. Without the option, no row is cut. That the rest of the report stays the same is only tested.
- **What's unassigned.** The energy of the spans that step 2 above accepts is charged or unexplained, and all the rest is unassigned. How that's split by reason is only tested.
- **The alignment.** Each stretch has the energy of the samples that step 1 puts at its ticks, to within 2 pJ.
- **Who pays.** In each stretch, any excess is set apart, and the rest is divided as steps 3 to 5 say. So a device's part goes in equal shares to those who are holding it on, or else to those whose tails are still running, and the running code pays what's left. Every routine's and cause's own code, devices and tails are the sums of those amounts. In each stretch, a device's part is rounded down, and a user's share may be rounded either way.
- **Bystanders.** A routine or a cause that never switched a device on has nothing under "devices on" or "idle tails". A device with `start=on` counts as switched on by `(no routine)` and `(unknown)` alone. But that's only as sharp as the sample rate, and a device's energy can still show as a bystander's own code, up to any limit that `--max-excess` sets. That happens if the device draws more than the trace declares, or for longer, and even with the right declarations if it's switched partway through a sample.
- **With callees.** That column is what was charged to the routine and to all that ran inside its calls, counted once even in a recursion. It has their devices and tails, even after they return. That it leaves out a sleep inside the call is only tested.
- **What's unexplained.** It's the sum of the stretches' excesses, each exactly as defined above, and it's nothing without `--max-excess`. Stretches are cut wherever the board changes. That they're cut at just the places listed above is only tested.
- **Own code.** With `--max-excess`, a stretch adds no more to "own code" than the processor's usual current, plus PERCENT, would use in it, whatever was measured. Rounding may add 2 pJ, and 1 pJ for each declared device, in each stretch.
- **The worst episodes.** Of the episodes that are found, the five with the most excess are kept, biggest first. Finding them, including one that lasts to the end of the recording, and making their rows, is only tested.
- **Events in memory.** No more than `--max-events` events are ever waiting for a marker. The program's memory as a whole is only tested.

Those rules take these steps on trust, and they're only tested:
- Reading the options, both files' headers and markers, and the trace's lines. That includes the rates, the voltage, the usual currents, `start=`, and a tail's length in ticks.
- Following `enter`, `exit`, `wake` and `sleep` lines, to know which routine is running, for which cause, and whether the board is asleep. Parts of that are proved, but not the whole.
- Printing the report, as text or JSON.

The order of ties, the warnings, and the counts of calls, wakeups, markers and unassigned samples are only tested too. The proofs say nothing of a run that fails or crashes.

The compiler also checks that reading the two files changes no file, and never seeks back in either.

The claims are on `read_report` in src/main.stet, `Report` in report.stet, `Episodes` in episodes.stet and `Pass` in profile.stet. Most of their terms are defined in spans.stet, history.stet, shares.stet and fairness.stet, none of which is ever run.

## What's only tested
- The whole profile, from the files' text to the rankings, is compared with a slow model on random recordings, which have interrupts, devices that start on and spans over `--max-events`. That's done with and without `--max-excess`, and includes the episodes and the trace's warnings. On such recordings, the printed report with `--top` is compared with the full one. Several printed reports are compared with ones that can be checked by hand.
- On the simulated tracker, the radios' users are charged within 1% of what those really drew. If the modem's tail is declared too short, `--max-excess` finds the missing energy within 1%.
- Valid files are accepted, even with the largest numbers. Malformed or wiped ones are refused with their line, and don't crash it. Damage that leaves valid lines, such as a changed digit or a file that's cut short, isn't noticed. Overflow and indexes are checked at run time.
- test/memory.py fails if a recording that's 31 times as long needs over 1 MB more, whether its markers are shared, missing or too far apart, whether the board's clock is steady, stops or crawls, and if the instrument's stops. It also compares 12 million events at one tick with 4.2 million, under the default limit, and 31 times as many episodes, interrupts or negative readings. test/large.py checks the totals of large recordings, and that default. Speed was measured by hand.
