#!/usr/bin/env python3
# Checks that a longer recording needs no more memory, in the built program.
import contextlib
import json
import os
import socket
import subprocess
import sys

PROGRAM = os.environ["PROGRAM"]

# The long recording has this many more seconds, so keeping 4 bytes for each would be noticed.
SHORT, LONG = 10_000, 310_000
SLACK_KB = 1024

SAMPLES_HEADER = "samples rate_hz=10 supply_mv=3000\n"
TRACE_HEADER = (
    "trace clock_hz=100 awake_ua=4000 asleep_ua=8\n"
    "device radio on_ua=90000 tail_ua=15000 tail_ms=2500\n"
    "device lamp on_ua=5000 tail_ua=0 tail_ms=0\n"
    # This name makes the report too long for its socket, so the program waits to be measured.
    f"0 wake {'x' * 100_000}\n"
)


def around_silence(second):
    """Leaves a gap that's longer in the long recording."""
    return second in (0, 1, SHORT - 1, LONG - 1)


# For each kind of recording: whether a second has a marker in the samples, whether it has one in
# the trace, how many samples it has, and why some samples should be unassigned.
KINDS = {
    "aligned": (lambda s: True, lambda s: True, 10, "after_last_marker"),
    "pulses stop": (lambda s: s < 2, lambda s: True, 10, "after_last_marker"),
    "all markers stop": (lambda s: s < 2, lambda s: s < 2, 10, "after_last_marker"),
    "long silence": (around_silence, around_silence, 10, "markers_too_far"),
    "nothing shared": (lambda s: s % 2 == 0, lambda s: s % 2 == 1, 10, "no_shared_marker"),
    "far apart": (lambda s: s % 100 == 0, lambda s: s % 100 == 0, 10, "markers_too_far"),
    "samples lost": (lambda s: True, lambda s: True, 5, "clocks_disagree"),
}

# In these the samples don't rule the open span out. So if the board's clock doesn't either, only
# --max-events ends the wait.
OPEN_KINDS = {
    "marks stop": (lambda s: True, lambda s: s < 2, 10, "after_last_marker"),
    "marks pause": (lambda s: True, around_silence, 10, "markers_too_far"),
    "the instrument's clock stops": (around_silence, lambda s: True, 0, None),
}

# What the board's clock shows when a perfect one would show `tick`.
CLOCKS = {
    "steady": lambda tick: tick,
    "stops": lambda tick: min(tick, 150),
    "crawls": lambda tick: tick // 1000,
}


@contextlib.contextmanager
def new_recording():
    """Opens the two files that `profile` reads, with their headers written."""
    with open("s", "w") as samples, open("t", "w") as trace:
        samples.write(SAMPLES_HEADER)
        trace.write(TRACE_HEADER)
        yield samples, trace


def record(seconds, in_samples, in_trace, sample_count, clock):
    # The reading with a space before it takes the slow parser.
    readings = "4000\n" * (sample_count - 1) + " 4000\n" if sample_count else ""
    with new_recording() as (samples, trace):
        for second in range(seconds):
            t, off, done = (clock(second * 100 + ticks) for ticks in (0, 10, 20))
            routine = f"task{second % 7}"
            samples.write(f"mark {second}\n" * in_samples(second) + readings)
            trace.write(
                f"{t} mark {second}\n" * in_trace(second)
                + f"{t} wake cause{second % 3}\n{t} enter {routine}\n{t} on radio\n{t} on lamp\n"
                + f"{off} off radio\n{done} exit {routine}\n{done} sleep\n"
            )


def profile(*options):
    """Returns the report, and the most memory that the program had used by the time it printed."""
    ours, theirs = socket.socketpair()
    theirs.setsockopt(socket.SOL_SOCKET, socket.SO_SNDBUF, 4096)
    command = [PROGRAM, "profile", "s", "t", "--json", *options]
    with subprocess.Popen(command, stdout=theirs) as program, ours, ours.makefile("rb") as output:
        theirs.close()
        start = output.read(1)

        # The figure from wait4 wouldn't do, since it's never less than this script's own.
        with open(f"/proc/{program.pid}/status") as status:
            [peak_kb] = [int(line.split()[1]) for line in status if line.startswith("VmHWM:")]
        report = json.loads(start + output.read())
    assert program.returncode == 0
    return report, peak_kb


def expect_no_growth(measure, *arguments, lengths=(SHORT, LONG)):
    """`measure` profiles a recording of some length, checks its report, and returns the peak."""
    short_kb, long_kb = (measure(length, *arguments) for length in lengths)
    assert long_kb <= short_kb + SLACK_KB, (measure.__name__, arguments, short_kb, long_kb)


def a_kind_of_recording(seconds, kind, clock, *options):
    in_samples, in_trace, sample_count, reason = (KINDS | OPEN_KINDS)[kind]
    record(seconds, in_samples, in_trace, sample_count, CLOCKS[clock])
    report, peak_kb = profile(*options)
    assert report["sample_count"] == seconds * sample_count, kind
    reasons = [each["reason"] for each in report["unassigned"]]
    assert (reason in reasons) if reason else (reasons == []), kind
    return peak_kb


def an_episode_in_every_second(seconds):
    with new_recording() as (samples, trace):
        for second in range(seconds):  # Each episode is worse than the last.
            samples.write(f"mark {second}\n{5000 + second}\n" + "4000\n" * 9)
            trace.write(f"{second * 100} mark {second}\n{second * 100 + 10} wake tick\n")
    report, peak_kb = profile("--max-excess=0")
    assert report["unexplained"]["episode_count"] == seconds - 1
    assert report["unexplained"]["worst"][0]["from_tick"] == (seconds - 2) * 100
    return peak_kb


def interrupts_that_never_end(count):
    with new_recording() as (_, trace):
        trace.write("0 enter main\n")
        trace.write("0 wake tick\n0 wake uart\n" * count + "0 enter isr\n")
        trace.write("0 wake dma\n0 enter copy\n0 wake tick\n0 exit copy\n" * count)
    report, peak_kb = profile()
    assert {row["name"]: row["count"] for row in report["causes"]}["tick"] == 2 * count
    return peak_kb


def negative_readings(seconds):
    with new_recording() as (samples, trace):
        for second in range(seconds):
            samples.write(f"mark {second}\n" + "-2\n3\n" * 5)
            trace.write(f"{second * 100} mark {second}\n")
    report, peak_kb = profile()
    assert (report["sample_count"], report["measured"]) == (seconds * 10, seconds * 15 * 300_000)
    return peak_kb


def a_board_that_hangs_while_its_pulses_go_on(calls):
    with new_recording() as (samples, trace):
        samples.writelines(f"mark {second}\n" + "4000\n" * 10 for second in range(1, 100))
        trace.write("0 mark 1\n")
        trace.writelines(["500 enter f\n500 exit f\n" * 1000] * (calls // 1000))
    report, peak_kb = profile()
    assert [(row["name"], row["count"]) for row in report["routines"]] == [("f", calls)]
    assert [each["reason"] for each in report["unassigned"]] == ["after_last_marker"]
    return peak_kb


if not os.path.exists("/proc/self/status"):
    with open(os.environ["SKIP_FILE"], "w") as skip:
        skip.write("measuring memory needs /proc")
    sys.exit()

expect_no_growth(an_episode_in_every_second)
expect_no_growth(interrupts_that_never_end)
expect_no_growth(negative_readings)

# Both lengths have more events than the default limit.
expect_no_growth(a_board_that_hangs_while_its_pulses_go_on, lengths=(2_100_000, 6_000_000))

for clock in CLOCKS:
    for kind in KINDS:
        expect_no_growth(a_kind_of_recording, kind, clock)

    options = [] if clock == "steady" else ["--max-events=1000"]
    for kind in OPEN_KINDS:
        expect_no_growth(a_kind_of_recording, kind, clock, *options)
