# Notes

## Open questions about the spec
SPEC.md is a brief, so these were decided here. Each is the owner's to overrule.

- **What do the files look like?** The spec gives no format. Both are lines of text, which any simulator can write.
- **How is a pulse matched with its place in the trace?** Each marker carries a rising number, on both sides. An instrument that records bare pulses would need its pulses numbered first.
- **When can't samples be aligned?** When they aren't between two markers that both files have, when those markers are over a minute apart, or when the two clocks differ by over 0.1% between them. Options change both figures.
- **How is one current shared, when code runs while a device is on?** In proportion to the usual currents that the trace declares for the processor and for each device.
- **Who pays for a tail that several routines caused?** At each moment, those whose own use would still have kept the device awake, in equal shares. Some profilers charge only the last user. A user is a call path together with a wakeup cause, so a routine that uses a device in two ways pays twice what another does. The alternative is one share for each routine.
- **Should the files say where they end, and which recording they're from?** They don't. A file that's cut short is taken as whole, even inside its last line, so rule 6 can't catch that. Files from two runs with the same marker numbers and timing give a report that looks right.
- **Must one program be able to feed both files through pipes?** It can't now, since each file is read in turn and both programs end up waiting. That would need both read at once, with a buffer for whichever is ahead.
- **How many users may share a device?** Any number, but it gets slow. Ten minutes at 1,000 uses a second took 0.5 s with 100 call paths, 3 s with 1,000 and 17 s with 10,000.
- **What is the whole unit?** The picojoule.
- **How long may a line be?** 1 MiB with its ending, in either file. Rules 6 and 7 need some limit, since a damaged file may have no line endings.

## Rules that must always hold
1. The energy that is charged, with what is unassigned, adds up to exactly the measured total. That goes for the ranking of routines and for the ranking of wakeup causes.
2. A device's energy, with its idle tail, goes to the routines that used it. Code that merely runs meanwhile pays none of the device's share, also when it's declared to start on.
3. A sample that can't be aligned is shown as unassigned, and nobody is charged for it.
4. A sample that can be aligned is charged to what the board was doing at that time, though the clocks start apart and drift.
5. The biggest drain is listed first.
6. A damaged file is refused, with its name and line. It never gives a crash or half a report.
7. Each file is read once, front to back, and a longer recording needs no more memory, once its spans reach the limits, whatever either clock does. Only new names and call paths add to it.

## Other rules
- Routines are ranked by what they were charged themselves, without their callees. Ties are in order of name.
- A trace starts with the board awake, for the cause `(unknown)`. Time with nothing on the stack goes to `(no routine)`.
- Those two names, `(asleep)` and `(unassigned)` can't be used in the rankings where they appear. Any other name of a routine or a cause is the rest of its line, in UTF-8. A device's name is one word. A routine or a cause may be called `total`, so only a table's last row is its total.
- An `exit` with nothing on the stack is ignored, since its call began before the trace. Any other `exit` has to name the running routine.
- The stack is kept through a sleep. An `enter`, an `exit` or a `sleep` while asleep is refused. A `wake` while awake changes the cause, and counts as a wakeup.
- A device has to be declared before it's used, and only once. A declaration takes effect at the time of the event or mark before it, or at tick 0 if there's none. Any word after its settings but one `start=on` or `start=off` is refused. Its tail is rounded down to whole ticks.
- One `off` switches a device off for all its users, and an `off` for a device that's off does nothing. A device that's switched on during a sleep is charged to `(asleep)`.
- Events where the samples are unassigned still take effect, and count as calls and wakeups.
- A span with no samples adds nothing to the unassigned table, even if it has too many events.
- A negative reading is refused, and so is a recording of over 9.2 MJ, which 64 bits can't count in picojoules. Readings and settings are at most 4294967295.
- Unassigned samples aren't an error: the exit code is 0.
- `simulate` replaces its two files, and takes at most 10 million samples a second. Two names for one file are refused, but if that file is new, only after the samples have been written to it.
