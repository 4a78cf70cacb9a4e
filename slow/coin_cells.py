#!/usr/bin/env python3
"""Runs $PROGRAM to the end on the sample with a coin cell's charge, which takes up to a minute."""
import os
import resource
import sys

sys.path.append(os.path.join(os.path.dirname(__file__), "..", "test"))
from harness import run, sample

report = run(sample(times_the_charge=1000))
assert report.cells("all sensors heard until") == ["2,131,502", "406,112", "5.25"], report.text
assert report.cells("rounds run") == ["2,131,946", "32,639,597", "0.07"], report.text
assert report.cells("stranded in dead sensors") == ["3,123", "248,800,593"], report.text

# Linux gives this in kilobytes, and counts the copy of Python that started the program.
peak = resource.getrusage(resource.RUSAGE_CHILDREN).ru_maxrss
assert peak < 50_000, peak
