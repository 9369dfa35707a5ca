# Notes

## Open questions about the spec
None.

## Rules that must always hold
1. The energy that is charged, with what is unassigned and what is unexplained, adds up to exactly the measured total. That goes for the ranking of routines and for the ranking of wakeup causes, with or without `--top`.
2. A device's energy, with its idle tail, goes to the routines that used it. Code that merely runs meanwhile pays none of the device's share, also when it's declared to start on. That's only as sharp as the sample rate. With `--max-excess`, nobody pays what's unexplained.
3. A sample that can't be aligned is shown as unassigned, and nobody is charged for it. It's never unexplained.
4. A sample that can be aligned is charged to what the board was doing at that time, though the clocks start apart and drift. Only `--max-excess` sets any of its energy apart, as unexplained.
5. The biggest drain is listed first.
6. A damaged file is refused, with its name and line. It never gives a crash or half a report.
7. Each file is read once, front to back, and a longer recording needs no more memory, once its spans reach the limits, whatever either clock does and however many episodes, interrupts or negative readings it has. Only new names and call paths add to it.
8. `--max-events` changes nothing in the report of a recording with no span over it. A warning changes neither the report nor the exit code.
9. With `--max-excess`, nobody's own code is charged more than the processor's usual current, plus that percentage, would use in its time, apart from rounding, whatever the devices really draw.
10. With `--top N`, each ranking names just its first N routines or causes, each in the same place and with the same numbers as in the full report. If the rest were charged anything, they get one row such as `(12 more)`, which is `other_routines` or `other_causes` in the JSON. Nothing outside the two rankings changes.
11. Once an interrupt has ended, its cause pays only for devices that were switched on during it.

## Other rules
- The whole unit of energy is the picojoule.
- Each marker carries its number in both files, so an instrument's bare pulses have to be numbered first.
- The files have no end line and no recording id. One that's cut short is taken as whole, even inside its last line, so long as that's still valid. Files from two different runs aren't told apart. Rule 6 covers neither.
- A line may be 1 MiB with its ending, in either file.
- Routines are ranked by what they were charged themselves, without their callees. Ties are in order of name.
- A trace starts with the board awake, for the cause `(unknown)`. Time with nothing on the stack goes to `(no routine)`.
- Those two names, `(asleep)`, `(unassigned)` and `(unexplained)` can't be used in the rankings where they appear, with or without `--max-excess`. Any other name of a routine or a cause is the rest of its line, in UTF-8. A device's name is one word. A routine or a cause may be called `total`, so only a table's last row is its total.
- An `exit` with nothing on the stack only ends interrupts, since its call began before the trace. Any other `exit` has to name the running routine.
- The stack is kept through a sleep. An `enter`, an `exit` or a `sleep` while asleep is refused.
- A device has to be declared before it's used, and only once. A declaration takes effect at the time of the event or mark before it, or at tick 0 if there's none. Any word after its settings but one `start=on` or `start=off` is refused. Its tail is rounded down to whole ticks.
- One `off` switches a device off for all its users, and an `off` for a device that's off does nothing. A device that's switched on during a sleep is charged to `(asleep)`.
- A device's user is a call path together with a wakeup cause, and each has a share. So a routine that uses a device in two ways pays twice what another does.
- A device is warned of only if what its users were charged, plus 3 pJ for each stretch that it drew that current in, is under half of the usual energy. That's the most that rounding can take. The percentage is of what was charged, without those picojoules.
- Any number of users may share a device, though thousands make it slow.
- Events where the samples are unassigned still take effect, and count as calls and wakeups.
- A span with no samples adds nothing to the unassigned table, even if it has too many events.
- A line that changes nothing, such as an `off` for a device that's off, still cuts a stretch. So does the end of a tail that draws no current. A marker that only one file has doesn't.
- A user's tail is restarted by the next `off`, and not by the `on` before it. So its old end still cuts a stretch if the device is on then.
- Several events at one tick make one cut, so they don't end an episode, and an episode's routine is the one that's running after them all. A span with no samples ends an episode only if it lasts a tick or more.
- A ranking's row such as `(12 more)` counts every name that's left out, even those that were charged nothing. It follows the named rows however big it is. Its label isn't reserved: a routine or a cause with such a name has all the columns, where that row has only an energy and a share.
- The count in a row such as `(1,200 more)` has commas, like the other counts in the tables.
- A recording of over 9.2 MJ is refused, since 64 bits can't count it in picojoules. Readings and settings are at most 4294967295.
- Unassigned samples and unexplained energy aren't errors: the exit code is 0.
- The files are read in turn, so two pipes need separate writers.
- `simulate` replaces its two files, and takes at most 10 million samples a second. Two names for one file are refused, but if that file is new, only after the samples have been written to it.
