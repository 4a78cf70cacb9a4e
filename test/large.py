#!/usr/bin/env python3
"""Runs the built program on large batteries, a large greenhouse and the largest numbers allowed."""
import json
import os
import random
import subprocess

SAMPLE = os.path.join(os.path.dirname(__file__), "..", "greenhouses", "glasshouse.json")


def run(greenhouse, *options):
    """Checks that the report adds up, and returns a function that looks up a row's two figures."""
    with open("greenhouse.json", "w") as file:
        json.dump(greenhouse, file)
    report = subprocess.check_output([os.environ["PROGRAM"], "greenhouse.json", *options], text=True)

    def row(label):
        line = next(line for line in report.splitlines() if line.startswith(f"  {label} "))
        return [int(word.replace(",", "")) for word in line[len(label) + 2 :].split()[:2]]

    def total(*labels):
        return [sum(column) for column in zip(*map(row, labels))]

    charge = sum(sensor["charge"] for sensor in greenhouse["sensors"])
    assert row("starting charge") == [charge, charge]
    assert total("sensing", "whispering", "listening", "uploading", "remaining") == [charge, charge]
    assert total("reached the house", "still waiting", "stranded in dead sensors") == row("taken")
    return row


with open(SAMPLE) as file:
    greenhouse = json.load(file)

for sensor in greenhouse["sensors"]:
    sensor["charge"] *= 100
row = run(greenhouse)
assert row("all sensors heard until") == [214_107, 40_560]
assert row("rounds run") == [214_613, 3_263_938]

luck = random.Random(1)
greenhouse["sensors"] = [
    {
        "name": f"s{number}",
        "x": luck.randrange(2400) / 100,
        "y": luck.randrange(2400) / 100,
        "charge": luck.randrange(1_800_000, 2_000_000),
        "breaks_in_round": luck.randrange(1, 2000) if number % 10 == 0 else None,
    }
    for number in range(200)
]
turns, fixed = run(greenhouse)("all sensors heard until")
assert turns > 3 * fixed > 0, (turns, fixed)

greenhouse["house"] = {"x": -10_000, "y": -10_000}
greenhouse["radio"]["whisper_range"] = 30_000
greenhouse["costs"] = {job: 10**9 for job in greenhouse["costs"]}
greenhouse["sensors"] = [
    {"name": f"s{number}", "x": place, "y": place, "charge": 10**12}
    for number, place in enumerate([-10_000, -10_000, 0, 10_000])
]
greenhouse["costs"]["upload_per_square_meter"] = 10**6
assert min(run(greenhouse, "--seed", str(-(2**63)))("reached the house")) > 0
