#!/usr/bin/env python3
"""Runs the built program on 4,000 flags and then on 10,000 poles, many times what a runway has."""
import csv
import math
import os
import random
import subprocess

FLAGS_PER_ROW = 2000
rng = random.Random(1)

markers = [("1", -50, -20), ("2", -50, 80)]
markers += [("", 50 * i + rng.gauss(0, 0.3), y) for y in (0, 60) for i in range(FLAGS_PER_ROW)]
kept = [index for index, (pole, _, _) in enumerate(markers) if pole or rng.random() > 0.02]
rng.shuffle(kept)


def carried(pole, x, y):
    # The stretch is under the limit, but adds up to two spacings by the far end.
    x *= 1.001
    cos, sin = math.cos(0.3), math.sin(0.3)
    return pole, x * cos - y * sin + 400, x * sin + y * cos - 900


def save(name, survey):
    with open(name, "w") as file:
        file.write("pole,east,north\n")
        file.writelines("%s,%.3f,%.3f\n" % marker for marker in survey)


def run(*options):
    command = [os.environ["PROGRAM"], "before.csv", "after.csv", *options]
    return subprocess.run(command, check=True, stdout=subprocess.PIPE, text=True).stdout


save("before.csv", markers)
save("after.csv", [carried(*markers[index]) for index in kept])

after_lines = {index: str(position + 2) for position, index in enumerate(kept)}
pairs = list(csv.DictReader(run("--show", "pairs").splitlines()))
assert len(pairs) == len(markers)
for index, pair in enumerate(pairs):
    expected = ("paired", after_lines[index]) if index in after_lines else ("missing", "")
    assert (pair["status"], pair["after_line"]) == expected, pair

report = run()
for line in ["Ambiguous rows: none", "Out of line: none", "Unusual strain: none", "rows  +0.10%"]:
    assert line in report, line
assert report.endswith("Sideways slip: none\n")

# A crack slips 5 m halfway along, and one row slides 2.4 m past the other.
slipped = [(pole, x + 2.4 * (y > 30), y + 5 * (x > 49_975)) for pole, x, y in markers]
save("after.csv", [carried(*marker) for marker in slipped])
report = run()
assert "Out of line: none" in report
amounts = [line.strip() for line in report.split("Sideways slip\n")[1].splitlines()[1::3]]
assert amounts == [
    "slipped 5.00 m to the left",
    "slipped 5.00 m to the left",
    f"slipped up to 2.40 m to the right, in {FLAGS_PER_ROW} lengths",
], amounts

# Both poles are at one end. The brief counts the 2,000 lengths between the rows as one entry.
verdict, *sections = run("--show", "brief").split("\n\n")
assert verdict == "To check: 2 beyond the poles, 2 strained, 3 slipped", verdict
assert len(sections) == 4 and all(section in report for section in sections)

# Flags stand four abreast, or in two staggered rows, and pole 1 is replanted a runway's width away.
abreast = [("", 120 * i, y) for y in (-15, -10, -5, 0, 50, 55, 60, 65) for i in range(500)]
staggered = [("", 150 * i + x, y) for x, y in ((0, 0), (75, 30)) for i in range(FLAGS_PER_ROW)]
for flags, rows, width in ((abreast, 8, 50), (staggered, 2, 30)):
    others = [("2", flags[-1][1] + 50, 25), ("3", 660, 300)] + flags
    save("before.csv", [("1", -50, 25)] + others)
    save("after.csv", [carried(*marker) for marker in [("1", -50, 25 + width)] + others])
    pairs = list(csv.DictReader(run("--show", "pairs").splitlines()))
    for pair in pairs:
        assert (pair["status"], pair["after_line"]) == ("paired", pair["before_line"]), pair
    assert len({pair["row"] for pair in pairs[3:]}) == rows

# There are 50 million exchanges to try here, so a new fit for each would never finish.
poles = [(i, 50 * (i // 50), 50 * (i % 50)) for i in range(10_000)]
save("before.csv", poles)
save("after.csv", [carried({3: 9000, 9000: 3}.get(pole, pole), x, y) for pole, x, y in poles])
command = [os.environ["PROGRAM"], "before.csv", "after.csv"]
refused = subprocess.run(command, capture_output=True, text=True, timeout=60)
assert (refused.returncode, refused.stdout) == (1, "")
assert refused.stderr.endswith("mixed up: check poles 3 and 9000\n"), refused.stderr
