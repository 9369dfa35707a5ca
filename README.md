# drain

Finds out which code drains a battery. It lines up an instrument's current samples with a board's trace by their marker pulses, and in one pass charges the energy to the running code, or to whoever kept a device awake. It then ranks routines and wakeup causes.

## Running it
`stet build` writes the program to tmp/main. To profile the small recording in example/:

    tmp/main profile example/samples.txt example/trace.txt

```
routine           energy (pJ)   share  own code  devices on  idle tails  with callees  calls
send_position  42,000,000,000   97.2%   1.20 mJ     28.8 mJ     12.0 mJ       42.0 mJ      1
blink           1,200,000,000    2.8%   1.20 mJ           -           -       1.20 mJ      1
(asleep)            6,000,000    0.0%   6.00 µJ           -           -       6.00 µJ      -
(unassigned)        6,000,000    0.0%
total          43,212,000,000  100.0%
```

That's the first table of [the report](example/report.txt). `blink` ran during the radio's tail, but `send_position` pays for it. The first column of numbers is exact, and the others are rounded. "With callees" adds all that a routine called, so look there if a driver switches the radio on for its callers.

Either file may be a named pipe. Two pipes need separate writers, since one program that writes both can wait forever.

To record ten minutes of a simulated ocean tracker, and profile that:

    tmp/main simulate tmp/samples.txt tmp/trace.txt
    tmp/main profile tmp/samples.txt tmp/trace.txt

| Command | Options |
|-|-|
| `profile SAMPLES TRACE` | `--json` prints every energy exactly, in picojoules. `--max-span TIME` (60s), `--max-drift PPM` (1000) and `--max-events N` (4000000, from 1 to 4294967295) say what can be aligned. Either file may be `-`, for standard input. |
| `simulate SAMPLES TRACE` | `--seconds N` (600), `--rate HZ` (10000), `--seed N` (1) |

In the JSON, each row of `routines` and `causes` has a `cost` in three parts, `code`, `device_on` and `idle_tail`. Those, with each `energy` in `unassigned`, add up to `measured`.

It exits with 1 for a mistake in a file, 2 for a wrong command line or a file that can't be read, and 3 if it can't write.

## The files
Both are text. Blank lines, and lines that start with `#`, are skipped. A file with a 0x00 or 0xFF byte anywhere, as a power cut can leave, is refused as damaged.

    samples rate_hz=100000 supply_mv=3300
    4012
    mark 7

Each number is one sample's average current, in whole microamps. `mark N` is a pulse between two samples. Marker numbers rise, and either file may miss some.

    trace clock_hz=32768 awake_ua=4000 asleep_ua=8
    device radio on_ua=120000 tail_ua=15000 tail_ms=2000 start=off
    100 mark 7

The `_ua` settings are the usual currents of the processor and of each device, as a data sheet gives them. Each event starts with its time in ticks, which never goes back:

| Event | Meaning |
|-|-|
| `mark N` | The board sent marker pulse N. |
| `enter NAME`, `exit NAME` | A routine was called, or returned. |
| `wake CAUSE`, `sleep` | The processor woke for that cause, or went to sleep. |
| `on DEVICE`, `off DEVICE` | The running routine switched a device on, or someone switched it off. |

A device's declaration may end with `start=on` or `start=off`, and with neither it's taken to start off. With `start=on` it's on from its declaration, and its user is `(no routine)`, for the cause `(unknown)`, whatever is running then, and even if the board is asleep. That user shares the device, and pays its tail, like any other.

With neither, a device whose first switch is `off` gets one warning on standard error, with the line of that `off`:

    drain: trace.txt:6: warning: radio may have been on already; declare it with start=on or start=off

Warnings come before the report, in order of line, with or without `--json`, and never when a file is refused. They change neither the report nor the exit code.

A tail that began before the trace goes unnoticed, and so does a device that's on throughout without `start=on`. Their energy is divided among whatever else is drawing current, so it can show as the running code's own.

## How energy is charged
1. Between two markers that both files have, the board's time is stretched evenly over the samples. An event inside a sample divides it by time, so the picture is only as sharp as the sample rate.
2. Samples are unassigned if they aren't between two such markers, if those are more than `--max-span` apart, or if the clocks differ there by more than `--max-drift`, one sample and one tick. So are samples between two markers at the same tick. Any other span's samples are unassigned, as `too many events` (`too_many_events` in JSON), if the trace has more than `--max-events` events between the lines of its two markers. Every line counts, declarations too, except marks, comments and blank lines.
3. What was measured is divided between the processor and the devices that are awake, in proportion to their usual currents.
4. The processor's part goes to the running routine and to the latest wakeup cause, or to `(asleep)`.
5. While a device is on, those who switched it on pay equal shares. When it's switched off, each of them goes on paying for `tail_ms`, sharing equally with any others whose tails are still running. Tails cost nothing while the device is on again. There's a share for each call path and wakeup cause, so a routine that switched it on by two paths pays two.

On one core it reads about 150 million samples or 9 million events a second. An hour at 100 kHz (1.3 GB) took 2 s and 13 MB. Memory grows with the samples and events between two markers, up to `--max-span` and `--max-events`, whatever either clock does. An event takes 32 bytes, so the default limit allows about 130 MB of them. Memory also grows with the number of distinct names and call paths. On average, each switch of a device takes time in proportion to the number of users that share it.

## What's proved
These hold for every report that's made, before it's printed. The claims are on `Report` and on `read_report` in src/main.stet. The terms that they use are defined in src/spans.stet, history.stet, shares.stet and fairness.stet, none of which is ever run.

- **The total.** The measured total is the energy of every reading in the samples file, rounded down once, if the file doesn't change while it's read. That goes down to the file's bytes, and includes the fast parser. Reading the rate and the voltage from the header is only tested.
- **The sums.** Each ranking, with the unassigned energy, adds up to exactly that total, and has its biggest row first.
- **What's unassigned.** The energy that's charged is exactly that of the spans that step 2 above accepts, from each marker that both files have to the next. All the rest is unassigned. How it's split by reason, and the counts of unassigned samples and of markers, are only tested.
- **Events in memory.** No more than `--max-events` events are ever waiting for a marker. That claim is on `Pass` in src/profile.stet. The program's memory as a whole is only tested.
- **The alignment.** Those spans are cut into stretches in which nothing on the board changes. Each stretch has the energy of the samples that step 1 puts at its ticks, to within 2 pJ.
- **Who pays.** In each stretch, each device's part goes in equal shares to those who are holding it on, or else to those whose own tails haven't ended, and to nobody else. The running code pays the rest. Every row's own code, devices and tails are the sums of those amounts, for routines and for wakeup causes alike. Each device's part is rounded down, and a user's share of it may be rounded either way, in each stretch.
- **Bystanders.** A routine or a cause that never switched a device on pays for no device and no tail. A device with `start=on` counts as switched on by `(no routine)` and `(unknown)` alone. But if a device draws more than the trace declares, or for longer, some or all of the extra shows as the running code's own.
- **With callees.** That column is what was charged to the routine and to all that ran inside its calls, counted once even in a recursion. It has their devices and tails, even after they return. It leaves out the energy of a sleep, even one inside the call.

The proofs start from the trace's events and both files' markers, as they were parsed. Turning lines into those is only tested, which includes finding the routine or device that a line means, a device's `start=`, and a tail's length in ticks. So are the warnings, the counts of calls and wakeups, and printing the report, as text or JSON. The proofs say nothing of a run that fails or crashes.

The compiler also checks that reading the two files changes no file, and never seeks back in its reader.

## What's only tested
- The whole profile, from the files' text to the rankings, is compared with a slow model on random recordings, which have devices that start on and spans over `--max-events`. Several printed reports are compared with ones that can be checked by hand.
- On the simulated tracker, the radios' users are charged within 1% of what those really drew.
- Valid files are accepted, even with the largest numbers. Malformed or wiped ones are refused with their line, and don't crash it. Damage that leaves valid lines, such as a changed digit or a file that's cut short, isn't noticed. Overflow and indexes are checked at run time.
- test/memory.py fails if a recording that's 31 times as long needs over 1 MB more, whether its markers are shared, missing or too far apart, whether the board's clock is steady, stops or crawls, and if the instrument's stops. It also compares 12 million events at one tick with 4.2 million, under the default limit. test/large.py checks the totals of large recordings, and that default. Speed was measured by hand.
