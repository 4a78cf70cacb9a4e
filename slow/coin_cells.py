#!/usr/bin/env python3
"""Runs $PROGRAM to the end on the sample with a coin cell's charge, which takes up to a minute."""
import json
import os
import resource
import subprocess
import tempfile

SAMPLE = os.path.join(os.path.dirname(__file__), "..", "greenhouses", "glasshouse.json")

with open(SAMPLE) as file:
    greenhouse = json.load(file)
for sensor in greenhouse["sensors"]:
    sensor["charge"] *= 1000

with tempfile.NamedTemporaryFile("w") as file:
    json.dump(greenhouse, file)
    file.flush()
    report = subprocess.check_output([os.environ["PROGRAM"], file.name], text=True)

rows = [" ".join(line.split()) for line in report.splitlines()]
assert "all sensors heard until 2,131,502 406,112 5.25" in rows, report
assert "rounds run 2,131,946 32,639,597 0.07" in rows, report
assert "stranded in dead sensors 3,123 248,800,593" in rows, report

# Linux gives this in kilobytes, and counts the copy of Python that started the program.
peak = resource.getrusage(resource.RUSAGE_CHILDREN).ru_maxrss
assert peak < 50_000, peak
