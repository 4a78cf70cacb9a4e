#!/usr/bin/env python3
"""Runs the built program on large batteries, greenhouses and seasons, and the largest numbers allowed."""
import json
import os
import random
import subprocess
import time

SAMPLE = os.path.join(os.path.dirname(__file__), "..", "greenhouses", "glasshouse.json")
DAILY = os.path.join(os.path.dirname(__file__), "data", "daily.json")


def run(greenhouse, *options):
    """Checks that the report adds up, and returns a function that looks up a row's two figures."""
    with open("greenhouse.json", "w") as file:
        json.dump(greenhouse, file)
    report = subprocess.check_output([os.environ["PROGRAM"], "greenhouse.json", *options], text=True)

    def row(label):
        line = next(line for line in report.splitlines() if line.startswith(f"  {label} "))
        return [int(word.replace(",", "")) for word in line[len(label) + 2 :].split()[:2]]

    def total(*labels):
        return [sum(column) for column in zip(*map(row, labels))]

    charge = sum(sensor["charge"] for sensor in greenhouse["sensors"])
    assert row("starting charge") == [charge, charge]
    went_to = ["sensing", "whispering", "listening", "uploading", "remaining"]
    if "--visit-every" in options:
        assert total(*went_to, "thrown away") == total("starting charge", "new batteries")
    else:
        assert total(*went_to) == [charge, charge]
    assert total("reached the house", "still waiting", "stranded in dead sensors") == row("taken")
    return row


with open(SAMPLE) as file:
    greenhouse = json.load(file)

for sensor in greenhouse["sensors"]:
    sensor["charge"] *= 100
row = run(greenhouse)
assert row("all sensors heard until") == [213_975, 40_560]
assert row("rounds run") == [214_434, 3_263_938]

luck = random.Random(1)
greenhouse["sensors"] = [
    {
        "name": f"s{number}",
        "x": luck.randrange(2400) / 100,
        "y": luck.randrange(2400) / 100,
        "charge": luck.randrange(1_800_000, 2_000_000),
        "breaks_in_round": luck.randrange(1, 2000) if number % 10 == 0 else None,
    }
    for number in range(200)
]
turns, fixed = run(greenhouse)("all sensors heard until")
assert turns > 3 * fixed > 0, (turns, fixed)

greenhouse["house"] = {"x": -10_000, "y": -10_000}
greenhouse["radio"]["whisper_range"] = 30_000
greenhouse["costs"] = {job: 10**9 for job in greenhouse["costs"]}
greenhouse["sensors"] = [
    {"name": f"s{number}", "x": place, "y": place, "charge": 10**12}
    for number, place in enumerate([-10_000, -10_000, 0, 10_000])
]
greenhouse["costs"]["upload_per_square_meter"] = 10**6
assert min(run(greenhouse, "--seed", str(-(2**63)))("reached the house")) > 0

# The weak sensor is flat at every visit, and takes readings faster than it can send them. This takes
# a second or two, but would take minutes if each report went through all its stretches.
free = {job: 0 for job in greenhouse["costs"]}
greenhouse = {
    "house": {"x": 0, "y": 0},
    "radio": {"whisper_range": 5},
    "costs": {**free, "sense": 10, "whisper": 1, "whisper_per_item": 5, "upload": 100},
    "sensors": [
        {"name": "strong", "x": 0, "y": 0, "charge": 10**6},
        {"name": "weak", "x": 1, "y": 0, "charge": 38},
    ],
}
start = time.monotonic()
row = run(greenhouse, "--rounds", "2000000", "--visit-every", "4")
assert row("times a sensor went flat") == [500_000, 500_000]
assert time.monotonic() - start < 60

# The new batteries add up to more than an Int can hold.
greenhouse["costs"] = {**free, "sense": 1}
greenhouse["sensors"] = [{"name": "lone", "x": 0, "y": 0, "charge": 10**12}]
row = run(greenhouse, "--rounds", "10000001", "--visit-every", "1", "--change-below", "100")
assert row("new batteries") == [10**19, 10**19]
assert row("thrown away") == [10**19 - 10**7, 10**19 - 10**7]

# So do the largest spares, in a sensor that starts with no charge.
greenhouse["sensors"][0]["charge"] = 0
row = run(
    greenhouse,
    *["--rounds", "10000001", "--visit-every", "1", "--change-below", "100"],
    *["--spare-charge", str(10**12)],
)
assert row("new batteries") == [10**19, 10**19]
assert row("thrown away") == [10**19 - 10**12 - (10**7 - 1)] * 2


def seconds_to_run(upload_every):
    with open(DAILY) as file:
        greenhouse = {**json.load(file), "upload_every": upload_every}
    start = os.times().children_user
    assert run(greenhouse, "--rounds", "200000")("handovers") == [199_999, 0]
    return os.times().children_user - start


# Rare uploads take at most about twice as long. The half second is for a busy machine.
often = seconds_to_run(1440)
for period in [86_400, 1_000_000]:
    rarely = seconds_to_run(period)
    assert rarely < 2 * often + 0.5, (period, rarely, often)
