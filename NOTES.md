# Notes

## Open questions about the spec
None.

## Rules that must always hold
1. The energy that is charged, with what is unassigned and what is unexplained, adds up to exactly the measured total. That goes for the ranking of routines and for the ranking of wakeup causes, with or without `--top`.
2. A device's energy, with its idle tail, goes to the routines that used it. Code that merely runs meanwhile pays none of the device's share, also when it's declared to start on. That's only as sharp as the sample rate. With `--max-excess`, nobody pays what's unexplained.
3. A sample that can't be aligned is shown as unassigned, and nobody is charged for it. It's never unexplained.
4. A sample that can be aligned is charged to what the board was doing at that time, though the clocks start apart and drift. Only `--max-excess` sets any of its energy apart, as unexplained.
5. The biggest drain is listed first.
6. A damaged file is refused, with its name and line. It never gives a crash or half a report.
7. Each file is read once, front to back, and a longer recording needs no more memory, once its spans reach the limits, whatever either clock does and however many episodes, interrupts or negative readings it has. Only new names and call paths add to it.
8. A warning changes neither the report nor the exit code.
9. With `--max-excess`, nobody's own code is charged more than the processor's usual current, plus that percentage, would use in its time, apart from rounding, whatever the devices really draw.
10. With `--top N`, each ranking names just its first N routines or causes, each in the same place and with the same numbers as in the full report, and nothing outside the two rankings is cut. If the rest were charged anything, they get one row such as `(1,200 more)`, which is `other_routines` or `other_causes` in the JSON. That row follows the named ones however big it is, has only an energy and a share, and counts every name that's left out, even those that were charged nothing.
11. Once an interrupt has ended, its cause pays only for devices that were switched on during it.

## Other rules

### The files
- Each marker carries its number in both files, so an instrument's bare pulses have to be numbered first.
- The files have no end line and no recording id. One that's cut short is taken as whole, even inside its last line, so long as that's still valid. Files from two different runs aren't told apart. Rule 6 covers neither.
- A line may be 1 MiB with its ending, and a reading or a setting is at most 4294967295. A recording of over 9.2 MJ is refused, since 64 bits can't count it in picojoules.
- A device's name is one word. The name of a routine or a cause is the rest of its line, in UTF-8. `(no routine)`, `(unknown)`, `(asleep)`, `(unassigned)` and `(unexplained)` are always refused in the rankings where they can appear. `total` and `(12 more)` aren't reserved, so only a table's last row is its total, and a routine or a cause with such a name has all the columns.
- `simulate` replaces its two files, and takes at most 10 million samples a second. Two names for one file are refused, but if that file is new, only after the samples have been written to it.

### The processor
- A trace starts with the board awake, for the cause `(unknown)`. Time with nothing on the stack goes to `(no routine)`.
- An `exit` with nothing on the stack only ends interrupts, since its call began before the trace. Any other `exit` has to name the running routine.
- The stack is kept through a sleep. An `enter`, an `exit` or a `sleep` while asleep is refused.
- Events where the samples are unassigned still take effect, and count as calls and wakeups.

### Devices
- A device has to be declared before it's used, and only once. A declaration takes effect at the time of the event or mark before it, or at tick 0 if there's none. Any word after its settings but one `start=on` or `start=off` is refused. Its tail is rounded down to whole ticks.
- One `off` switches a device off for all its users, and an `off` for a device that's off does nothing. A device that's switched on during a sleep is charged to `(asleep)`.
- Any number of users may share a device, though thousands make it slow.
- A device is warned of only if what its users were charged, plus 3 pJ for each stretch that it drew that current in, is under half of the usual energy. That's the most that rounding can take. The percentage is of what was charged, without those picojoules.

### The report
- Routines are ranked by what they were charged themselves, without their callees. Ties are in order of name.
- A span with no samples adds nothing to the unassigned table, even if it has too many events. It ends an episode only if it lasts a tick or more.
- A stretch is cut even by a line that changes nothing, such as an `off` for a device that's off, and by the end of a tail that draws no current, but not by a marker that only one file has. A user's tail is restarted by the next `off`, and not by the `on` before it, so its old end still cuts a stretch if the device is on then. Several events at one tick make one cut, so they don't end an episode, and an episode's routine is the one that's running after them all.
- Unassigned samples aren't an error: the exit code is 0.
