# Notes

## Open questions about the spec
SPEC.md is a brief, so these were decided here. Each is the owner's to overrule.

- **What do the files look like?** The spec gives no format. Both are lines of text, which any simulator can write.
- **How is a pulse matched with its place in the trace?** Each marker carries a rising number, on both sides. An instrument that records bare pulses would need its pulses numbered first.
- **When can't samples be aligned?** When they aren't between two markers that both files have, when those markers are over a minute apart, or when the two clocks differ by over 0.1% between them. Options change both figures.
- **How is one current shared, when code runs while a device is on?** In proportion to the usual currents that the trace declares for the processor and for each device.
- **Who pays for a tail that several routines caused?** At each moment, those whose own use would still have kept the device awake, in equal shares. Some profilers charge only the last user.
- **What is the whole unit?** The picojoule.

## Rules that must always hold
1. The energy that is charged, with what is unassigned, adds up to exactly the measured total. That goes for the ranking of routines and for the ranking of wakeup causes.
2. A device's energy, with its idle tail, goes to the routines that used it. Code that merely runs meanwhile pays none of the device's share.
3. A sample that can't be aligned is shown as unassigned, and nobody is charged for it.
4. A sample that can be aligned is charged to what the board was doing at that time, though the clocks start apart and drift.
5. The biggest drain is listed first.
6. A damaged file is refused, with its name and line. It never gives a crash or half a report.
7. Each file is read once, front to back, and a longer recording needs no more memory.
