# drain

`drain` finds out which code drains a battery. It reads an instrument's current samples and a board's trace, and lines them up by the marker pulses that both recorded. It charges the energy to the running code, or to whoever kept a device awake, and then ranks routines and wakeup causes.

## Profiling a recording
Build the program, and profile the small recording in example/:

    stet build
    tmp/main profile example/samples.txt example/trace.txt

```
routine           energy (pJ)   share  own code  devices on  idle tails  with callees  calls
send_position  42,000,000,000   97.2%   1.20 mJ     28.8 mJ     12.0 mJ       42.0 mJ      1
blink           1,200,000,000    2.8%   1.20 mJ           -           -       1.20 mJ      1
(asleep)            6,000,000    0.0%   6.00 µJ           -           -       6.00 µJ      -
(unassigned)        6,000,000    0.0%
total          43,212,000,000  100.0%
```

That's the first table of [the report](example/report.txt). A device's *tail* is the time that it goes on drawing current after it's switched off. `blink` ran during the radio's tail, but `send_position` used the radio, so it pays. `(unassigned)` has the samples that couldn't be lined up with the trace.

The first column of numbers is exact, in whole picojoules, and the others are rounded. "With callees" adds all that a routine called, so look there if a driver switches the radio on for its callers.

For a larger example, record ten minutes of a simulated ocean tracker, and profile that:

    tmp/main simulate tmp/samples.txt tmp/trace.txt
    tmp/main profile tmp/samples.txt tmp/trace.txt

It's proved that the rankings add up to exactly what was measured, and that a device's share goes to its users. Reading the trace's lines and printing the report are only tested. [The last two sections](#whats-proved) say more.

## Making a recording
Both files are text. Blank lines, and lines that start with `#`, are skipped.

### The samples

    samples rate_hz=100000 supply_mv=3300
    4012
    mark 7

Each number is one sample's average current, in whole microamps. A negative one counts as 0, which overstates a noisy sleep.

`mark N` is a pulse between two samples. Marker numbers rise, and either file may miss some. If your instrument records bare pulses, give each the number that the board gave it, so that **a missed pulse skips a number.** Just counting them pairs every later pulse with the wrong marker, and can give a wrong ranking with no warning.

### The trace

    trace clock_hz=32768 awake_ua=4000 asleep_ua=8
    device radio on_ua=120000 tail_ua=15000 tail_ms=2000 start=off
    100 mark 7

The `_ua` settings are the *usual currents* of the processor and of each device, as a data sheet gives them. Each later line declares a device, or starts with its time in ticks, which never goes back:

| Line | Meaning |
|-|-|
| `mark N` | The board sent marker pulse N. |
| `enter NAME`, `exit NAME` | A routine was called, or returned. |
| `wake CAUSE`, `sleep` | The processor woke for that cause, or went to sleep. |
| `on DEVICE`, `off DEVICE` | The running routine switched a device on, or someone switched it off. |

A `wake` while awake is an interrupt, and its cause takes over until its handler returns. So log `wake` before the handler's `enter`. Later work goes to the earlier cause, even if the interrupt asked for it.

### How the board starts
A trace starts awake, with its devices off, unless it says otherwise. Energy that it leaves out can show as the running code's own.
- To start asleep, put a `sleep` line before the first marker.
- For a device that's already on, declare it with `start=on`. Its user is `(no routine)`.
- For a tail that began earlier, declare `start=on`, and log an `off` at once. That gives it a whole `tail_ms`, however little was really left.

This trace starts asleep, in the radio's tail:

    trace clock_hz=1000 awake_ua=4000 asleep_ua=10
    device radio on_ua=96000 tail_ua=20000 tail_ms=200 start=on
    5000 off radio
    5000 sleep
    5000 mark 1

## How energy is charged
An *event* is any of the trace's lines after the header, except a mark. A *span* runs from one marker that both files have to the next. It's cut into *stretches* at every event and wherever a tail runs out, so nothing on the board changes during a stretch.

1. A span's ticks are spread evenly over its samples. An event inside a sample divides it by time, so the picture is only as sharp as the sample rate.
2. Samples are unassigned if they aren't in a span. They're also unassigned if their span is longer than `--max-span`, lasts no ticks, or has more than `--max-events` events, or if the clocks differ there by more than `--max-drift`, one sample and one tick.
3. With `--max-excess`, a stretch is allowed the energy of its usual currents, plus that percentage. Anything more is its *excess*, which nobody pays.
4. The rest is divided between the processor and the devices that are awake, in proportion to their usual currents.
5. The processor's part goes to the running routine and to the current wakeup cause, or to `(asleep)`.
6. While a device is on, those who switched it on pay equal shares. When it's switched off, each of them goes on paying for `tail_ms`, sharing equally with any others whose tails are still running. Tails cost nothing while the device is on again. There's a share for each call path and wakeup cause, so a routine that switched it on by two paths pays two.

[NOTES.md](NOTES.md) has the finer rules.

## Commands and options
`profile SAMPLES TRACE` prints the report. Either file may be a named pipe, and one may be `-`, for standard input. Two pipes need separate writers, since one program that writes both can wait forever.

| Option | What it does |
|-|-|
| `--json` | It prints JSON, with every energy exact, in picojoules. |
| `--top N` | It names only the first N routines and the first N wakeup causes. One row, such as `(2 more)`, has the energy of the rest. |
| `--max-excess PERCENT` | It sets each excess apart, in a row `(unexplained)`. |
| `--max-span TIME` | It limits a span's length, by default to 60s. |
| `--max-drift PPM` | It limits how far the clocks may differ, by default to 1000 parts per million. |
| `--max-events N` | It limits a span's events, by default to 4000000. |

`simulate SAMPLES TRACE` writes a recording. Its options, with their defaults, are `--seconds 600`, `--rate 10000` and `--seed 1`.

The exit code is 1 for a mistake in a file, 2 for a wrong command line or a file that can't be read, and 3 if it can't write. Warnings, unassigned samples and unexplained energy leave it at 0.

## When the readings contradict the trace
These examples use the simulated recording from above, whose modem has a tail of 8 s.

### A device draws less than declared
A lost `off`, a `tail_ms` that's too long, or a burst that's shorter than a sample moves energy to the wrong routine. There's a warning if a device's users pay under half of what its `on_ua` or its `tail_ua` would use:

    sed 's/tail_ms=8000/tail_ms=80000/' tmp/trace.txt > tmp/long.txt
    tmp/main profile tmp/samples.txt tmp/long.txt

```
drain: tmp/long.txt:2: warning: modem drew 15% of its tail_ua; look for a lost off, a tail_ms that's too long, or too low a sample rate
```

Smaller shortfalls go unnoticed. The sums are over the whole recording, so one lost `off` among many good uses can too.

### A device draws more than declared
If the tail is declared as 5 s, then `(asleep)` and `draw_screen` pay for the rest of it, with no warning. `--max-excess` finds that:

    sed 's/tail_ms=8000/tail_ms=5000/' tmp/trace.txt > tmp/short.txt
    tmp/main profile tmp/samples.txt tmp/short.txt --max-excess 20

An *episode* is a run of stretches that have an excess. The report's last table lists the five worst, each under the routine that was running when it began. It starts:

```
unexplained      energy (pJ)  share  excess (µA)    from tick    lasts   first at
(asleep)     306,963,615,377   1.8%       25,137  86902370764  3.700 s  502.250 s
```

Look up `from tick` in the trace. There's an `off modem` exactly 5 s earlier, where the declared tail began. So raise the modem's `tail_ms` until the large episodes are gone, and no further, since `--max-excess` doesn't notice a tail that's too long. `lasts` is only a guide, because an episode runs to the end of its last stretch, and `excess (µA)` is the average over all that time.

Small episodes remain even when the declarations are right, since a stretch that shares a sample with a stronger neighbor can show that one's current as an excess.

## Limits
- Lost samples within `--max-drift` pass for drift. By default that's 60 ms in a span of a minute, which can move a short burst's energy to other code. Lower the option, or send markers more often.
- A routine that switches a device on, and whose `exit` is never logged, is a new user of it at each call. That's slow, since each switch of a device takes time in proportion to its users.
- A `simulate` that fails can replace the trace and keep the old samples. `profile` doesn't notice that files are from different runs.
- Damage that leaves valid lines, such as a changed digit or a file that's cut short, isn't noticed.

On one core it reads about 150 million samples or 9 million events a second. An hour at 100 kHz (1.3 GB) took 2 s and 13 MB, or 8 s if half the readings were negative. `--max-excess` adds about 30% to the time of a trace that's dense with events.

Memory grows with the number of distinct names and call paths, and with one span's samples and events, up to `--max-span` and `--max-events`. The default limit allows about 130 MB of events.

## What's proved
These hold for every report that's made. The steps are those of [How energy is charged](#how-energy-is-charged).

- **The total** is the energy of every reading in the samples file, with 0 for a negative one, rounded down once, if the file doesn't change while it's read.
- **Each ranking** adds up to exactly that total, counting what's unassigned, unexplained or left out by `--top`. Its named rows are in order, biggest first.
- **A short report** names exactly the first N rows of each full ranking, unchanged, or all of them if there are no more. The row for the rest has their number and their energy, and is there just when that energy isn't zero. Without `--top`, no row is cut.
- **The alignment** gives each stretch the energy of the samples that step 1 puts at its ticks, to within 2 pJ. The energy of the spans that step 2 accepts is charged or unexplained, and all the rest is unassigned.
- **Who pays** is as steps 3 to 6 say, in each stretch, and each row's own code, devices and tails are the sums of those amounts. A device's part is rounded down, and a user's share may be rounded either way.
- **A bystander,** which never switched a device on, has nothing under "devices on" or "idle tails". A device with `start=on` counts as switched on by `(no routine)` and `(unknown)` alone. A device's energy can still show as a bystander's own code, if the device draws more or for longer than declared, or is switched partway through a sample.
- **"With callees"** is what was charged to the routine and to all that ran inside its calls, with their devices and tails, counted once even in a recursion.
- **What's unexplained** is the sum of the stretches' excesses, as NOTES.md defines them, and is nothing without `--max-excess`. Of the episodes that are found, the five with the most excess are kept, biggest first.
- **Own code,** with `--max-excess`, gains no more in a stretch than the processor's usual current, plus the percentage, would use. Rounding may add 2 pJ, and 1 pJ for each declared device.
- **No more than `--max-events` events** are ever waiting for a marker.

The compiler also checks that reading the two files changes no file, and never seeks back in either. The proofs say nothing of a run that fails or crashes.

The claims are on `read_report` in src/main.stet, `Report` in report.stet, `Episodes` in episodes.stet and `Pass` in profile.stet. Most of their terms are defined in spans.stet, history.stet, shares.stet and fairness.stet, none of which is ever run.

## What's only tested
The proofs take these on trust, or leave them out:
- Reading the options, both files' headers and markers, and the trace's lines is only tested, and so is printing the report.
- Following `enter`, `exit`, `wake` and `sleep`, to know what's running and for which cause, is only partly proved. That "with callees" leaves out a sleep is tested.
- Stretches are proved to be cut wherever the board changes. The exact places are only tested, as are finding the episodes and making their rows.
- The warnings, the order of ties, the reasons for unassigned samples, and the counts of calls, wakeups, markers and unassigned samples are only tested. So are that `--top` changes nothing else, and the program's memory as a whole.

`stet test --scripts` runs the tests:
- src/model.tests compares the profile and the trace's warnings with a slow model on random recordings, and each short report with the full one.
- src/end_to_end/ runs the command on recordings that can be checked by hand, including malformed ones. Overflow and indexes are checked at run time.
- src/tracker.tests checks that the simulated radios' users are charged within 1% of what those really drew, and that `--max-excess` finds a missing tail within 1%.
- test/memory.py fails if a recording that's 31 times as long needs over 1 MB more, even if its markers go missing, a clock stops, or it is full of episodes, interrupts or negative readings. test/large.py checks the totals of large recordings. Speed was measured by hand.
