# Notes

## Open questions about the spec
None.

## Rules that must always hold
1. The energy that is charged, with what is unassigned and what is unexplained, adds up to exactly the measured total. That goes for the ranking of routines and for the ranking of wakeup causes, with or without `--top`.
2. A device's energy, with its idle tail, goes to the routines that used it. Code that merely runs meanwhile pays none of the device's share, also when it's declared to start on. That's only as sharp as the sample rate. With `--max-excess`, nobody pays what's unexplained.
3. A sample that can't be aligned is shown as unassigned, and nobody is charged for it. It's never unexplained.
4. A sample that can be aligned is charged to what the board was doing at that time, though the clocks start apart and drift. Only `--max-excess` sets any of its energy apart, as unexplained.
5. The biggest drain is listed first.
6. A damaged file is refused, with its name and line. It never gives a crash or half a report.
7. Each file is read once, front to back, and a longer recording needs no more memory, once its spans reach the limits, whatever either clock does and however many episodes, interrupts or negative readings it has. Only new names and call paths add to it.
8. A warning changes neither the report nor the exit code.
9. With `--max-excess`, nobody's own code is charged more than the processor's usual current, plus that percentage, would use in its time, apart from rounding, whatever the devices really draw.
10. With `--top N`, each ranking names just its first N routines or causes, each in the same place and with the same numbers as in the full report, and nothing outside the two rankings is cut. If the rest were charged anything, they get one row such as `(1,200 more)`, which is `other_routines` or `other_causes` in the JSON. That row follows the named ones however big it is, has only an energy and a share, and counts every name that's left out, even those that were charged nothing.
11. Once an interrupt has ended, its cause pays only for devices that were switched on during it.

## Other rules

### The files
- A file with a 0x00 or 0xFF byte anywhere, as a power cut can leave, is refused as damaged. But the files have no end line and no recording id, so rule 6 covers neither a file that's cut short, even inside its last line, so long as that's still valid, nor files from two different runs.
- A line may be 1 MiB with its ending, and a setting is at most 4294967295. A reading is from -4294967295 to 4294967295, and `-0` is plain 0. Any other negative number in either file is refused. So is a recording of over 9.2 MJ, since 64 bits can't count it in picojoules.
- A device's name is one word. The name of a routine or a cause is the rest of its line, in UTF-8. `(no routine)`, `(unknown)`, `(asleep)`, `(unassigned)` and `(unexplained)` are always refused in the rankings where they can appear. `total` and `(12 more)` aren't reserved, so only a table's last row is its total, and a routine or a cause with such a name has all the columns.

### The processor
- A trace starts with the cause `(unknown)`. Time with nothing on the stack goes to `(no routine)`.
- An `exit` with nothing on the stack only ends interrupts, since its call began before the trace. Any other `exit` has to name the running routine.
- The stack is kept through a sleep. An `enter`, an `exit` or a `sleep` while asleep is refused.
- An interrupt counts as a wakeup, and lasts until the first `exit` that leaves the stack no deeper than at its `wake`. The cause that it interrupted is then back, with no wakeup counted. Interrupts nest, one `exit` may end several, and a `sleep` ends them all. A `wake` with nothing on the stack while the cause is `(unknown)` is no interrupt, so its cause stays.

### Devices
- A device has to be declared before it's used, and only once. A declaration takes effect at the time of the event or mark before it, or at tick 0 if there's none. Any word after its settings but one `start=on` or `start=off` is refused. Its tail is rounded down to whole ticks.
- With `start=on`, a device is on from its declaration, and its user is `(no routine)` for the cause `(unknown)`, whatever is running then, and even if the board is asleep. That user shares the device, and pays its tail, like any other.
- One `off` switches a device off for all its users, and an `off` for a device that's off does nothing. A device that's switched on during a sleep is charged to `(asleep)`.
- Any number of users may share a device, though thousands make it slow.

### Spans, stretches and episodes
- A span's events are those between the lines of its two markers. It's unassigned as `too many events` only if there's no other reason. Events where the samples are unassigned still take effect, and count as calls and wakeups.
- A span with no samples adds nothing to the unassigned table, even if it has too many events. It ends an episode only if it lasts a tick or more.
- A stretch is cut even by a line that changes nothing, such as an `off` for a device that's off, and by the end of a tail that draws no current, but not by a marker that only one file has. A user's tail is restarted by the next `off`, and then runs out only at its new end. The `on` before that doesn't restart it, so its old end still cuts a stretch if the device is on then. Several events at one tick make one cut, so they don't end an episode, and an episode's routine is the one that's running after them all.
- A stretch's allowance is for the processor and the devices together, and is rounded down to a picojoule. Its length is by the instrument's clock, counting parts of samples. Its excess is its energy above the allowance, unless that's 2 pJ or less, so a spike that its average absorbs is no excess. An excess isn't in "with callees" either.
- An episode is a longest run of stretches with an excess, each starting at the tick where the last ended, with no unassigned sample between. Of two with the same excess, the earlier is listed first. Those after the worst five get one row, such as `(486 more)`.

### The report
- Routines are ranked by what they were charged themselves, without their callees. Ties are in order of name, also at the cut that `--top` makes.
- `(asleep)`, `(no routine)` and `(unknown)` count towards `--top`, but `(unexplained)`, `(unassigned)` and `total` don't. "With callees" still includes callees that aren't named, and an episode may name a routine that the ranking doesn't.
- In the JSON, each row of `routines` and `causes` has a `cost` in three parts, `code`, `device_on` and `idle_tail`. `other_routines` and `other_causes` have `row_count` and `energy`. Each entry of `unassigned` has an `energy` and a `reason`, such as `too_many_events`, and the total is `measured`.
- With `--max-excess`, the JSON ends with `unexplained`, which has `energy`, `episode_count` and `worst`. That lists five episodes at most, each with `routine`, `energy`, `from_tick`, `to_tick`, `first_sample` (counted from 0) and `excess_ua`.

### Warnings
- Warnings go to standard error before the report, with or without `--json`, and never when a file is refused. The samples' comes first, and then the trace's in order of line, with `on_ua` before `tail_ua`.
- Negative readings get one warning, wherever they are, with the first one's line and their count.
- A device with no `start=`, whose first switch is `off`, gets one warning that it may have been on already, with the line of that `off`.
- A shortfall gets one warning for each of `on_ua` and `tail_ua`, with the line of the declaration. It compares what the users were charged with what that current would use in the aligned time that the device was on, or off with a tail running, by the instrument's clock. Unexplained energy isn't charged, and a current of 0, or no such time, gives no warning. What was charged, plus 3 pJ for each stretch in that time, has to be under half, since that's the most that rounding can take. The percentage is rounded down, and leaves those picojoules out.

### The command line
- `--max-events` and `--top` are from 1 to 4294967295, and `--max-excess` is from 0 to 1000000.
- `simulate` replaces its two files, and takes at most 10 million samples a second. Two names for one file are refused, but if that file is new, only after the samples have been written to it.
