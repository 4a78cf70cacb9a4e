#!/usr/bin/env python3
"""Times $PROGRAM to the end on three coin cells, with daily uploads and with 60 times as many."""
import os
import sys

sys.path.append(os.path.join(os.path.dirname(__file__), "..", "test"))
from harness import time_three_coin_cells

often, _ = time_three_coin_cells(1440)
rarely, _ = time_three_coin_cells(86_400)
print(f"{often:.1f} s at 1,440, and {rarely:.1f} s at 86,400")
assert rarely < 2 * often
