#!/usr/bin/env python3
"""Times $PROGRAM to the end on three coin cells, with daily uploads and with 60 times as many."""
import json
import os
import subprocess
import tempfile

DAILY = os.path.join(os.path.dirname(__file__), "..", "test", "data", "daily.json")


def seconds_to_run(upload_every):
    with open(DAILY) as file:
        greenhouse = {**json.load(file), "upload_every": upload_every}
    with tempfile.NamedTemporaryFile("w") as file:
        json.dump(greenhouse, file)
        file.flush()
        start = os.times().children_user
        subprocess.check_output([os.environ["PROGRAM"], file.name])
    return os.times().children_user - start


often, rarely = seconds_to_run(1440), seconds_to_run(86_400)
print(f"{often:.1f} s at 1,440, and {rarely:.1f} s at 86,400")
assert rarely < 2 * often
