#!/usr/bin/env python3
# Runs large recordings through the built program, and checks the totals with Python's integers.
import json
import os
import subprocess

PROGRAM = os.environ["PROGRAM"]


def energy(row):
    return sum(row["cost"].values())


def profile(samples, trace, expected_total, options=""):
    """Profiles two files, with the samples coming through a pipe."""
    output = subprocess.run(
        f'cat {samples} | "$PROGRAM" profile - {trace} --json {options}',
        shell=True, check=True, capture_output=True,
    ).stdout
    report = json.loads(output)
    assert report["measured"] == expected_total, (report["measured"], expected_total)
    unassigned = sum(each["energy"] for each in report["unassigned"])
    unexplained = report["unexplained"]["energy"] if "--max-excess" in options else 0
    for ranking in ("routines", "causes"):
        energies = [energy(row) for row in report[ranking]]
        others = report.get(f"other_{ranking}", {"energy": 0})["energy"] if "--top" in options else 0
        assert sum(energies) + others + unexplained + unassigned == expected_total, ranking
        assert energies == sorted(energies, reverse=True), ranking
    return report


def test_an_hour_of_the_tracker():
    subprocess.run([PROGRAM, "simulate", "s", "t", "--seconds=3600", "--rate=3001"], check=True)
    with open("s", "rb") as lines:
        microamps = sum(int(line) for line in lines if line[:1].isdigit())
    report = profile("s", "t", microamps * 3300 * 1000 // 3001)
    assert [row["name"] for row in report["routines"][:2]] == ["send_position", "take_fix"]
    assert report["causes"][0]["name"] == "report_timer"

    # The sleeping bench draws 20% more than it declares. So at 0 its episodes run together.
    for percent, least_count in ((0, 100), (20, 1000)):
        found = profile("s", "t", report["measured"], f"--max-excess={percent}")["unexplained"]
        assert found["episode_count"] > least_count and len(found["worst"]) == 5, percent


def test_a_deep_stack():
    depth = 500_000
    with open("s", "w") as samples:
        samples.write("samples rate_hz=100000 supply_mv=100\nmark 1\n" + "7\n" * depth + "mark 2\n")
    with open("t", "w") as trace:
        trace.write("trace clock_hz=100000 awake_ua=1 asleep_ua=1\n0 mark 1\n")
        trace.writelines(f"{tick} enter walk\n" for tick in range(depth))
        trace.write(f"{depth} mark 2\n")
    [row] = profile("s", "t", 7 * depth)["routines"]
    assert (row["count"], energy(row), row["with_callees"]) == (depth, 7 * depth, 7 * depth)


def test_the_top_of_many_names():
    count = 200_000
    with open("s", "w") as samples:
        samples.write("samples rate_hz=100000 supply_mv=100\nmark 1\n")
        samples.writelines(f"{tick % 1000}\n" for tick in range(count))
        samples.write("mark 2\n")
    with open("t", "w") as trace:
        trace.write("trace clock_hz=100000 awake_ua=1 asleep_ua=1\n0 mark 1\n")
        for tick in range(count):
            trace.write(f"{tick} wake c{tick}\n{tick} enter r{tick}\n{tick + 1} exit r{tick}\n")
        trace.write(f"{count} mark 2\n")
    full = profile("s", "t", sum(tick % 1000 for tick in range(count)))
    short = profile("s", "t", full["measured"], "--top=300")  # The cut falls among 200 that tie.
    for ranking in ("routines", "causes"):
        assert short[ranking] == full[ranking][:300], ranking
        assert short[f"other_{ranking}"]["row_count"] == count - 300, ranking
    text = subprocess.check_output([PROGRAM, "profile", "s", "t", "--top=300"])
    assert text.count(b"\n(199,700 more) ") == 2


def test_the_default_limit_on_events():
    with open("s", "w") as samples:
        samples.write("samples rate_hz=1000 supply_mv=1\nmark 1\n7\nmark 2\n20\nmark 3\n")
    with open("t", "w") as trace:
        trace.write("trace clock_hz=1000 awake_ua=1 asleep_ua=1\n0 mark 1\n")
        trace.write("0 wake a\n" * 4_000_001 + "1 mark 2\n")
        trace.write("1 wake b\n" * 4_000_000 + "2 mark 3\n")
    report = profile("s", "t", 27)
    causes = [(row["name"], row["count"], energy(row)) for row in report["causes"]]
    assert causes == [("b", 4_000_000, 20), ("a", 4_000_001, 0)], causes
    assert [each["reason"] for each in report["unassigned"]] == ["too_many_events"]


test_an_hour_of_the_tracker()
test_a_deep_stack()
test_the_top_of_many_names()
test_the_default_limit_on_events()
