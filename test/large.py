#!/usr/bin/env python3
"""Runs the built program on large batteries, greenhouses and seasons, and the largest numbers allowed."""
import random
import time

from harness import run, sample, time_three_coin_cells

FREE = {job: 0 for job in sample()["costs"]}
A_CHANGE_AFTER_EVERY_ROUND = ["--rounds", "10000001", "--visit-every", "1", "--change-below", "100"]


def lossless(costs, sensors):
    """Returns a greenhouse where only these jobs cost anything."""
    return {
        "house": {"x": 0, "y": 0},
        "radio": {"whisper_range": 5},
        "costs": {**FREE, **costs},
        "sensors": sensors,
    }


def lone_sensor(charge):
    return lossless({"sense": 1}, [{"name": "lone", "x": 0, "y": 0, "charge": charge}])


def check_large_batteries():
    report = run(sample(times_the_charge=100))
    assert report.row("all sensors heard until") == [213_975, 40_560]
    assert report.row("rounds run") == [214_434, 3_263_938]


def check_two_hundred_sensors():
    luck = random.Random(1)
    sensors = [
        {
            "name": f"s{number}",
            "x": luck.randrange(2400) / 100,
            "y": luck.randrange(2400) / 100,
            "charge": luck.randrange(1_800_000, 2_000_000),
            "breaks_in_round": luck.randrange(1, 2000) if number % 10 == 0 else None,
        }
        for number in range(200)
    ]
    turns, fixed = run({**sample(), "sensors": sensors}).row("all sensors heard until")
    assert turns > 3 * fixed > 0, (turns, fixed)


def check_the_largest_numbers():
    greenhouse = {
        "house": {"x": -10_000, "y": -10_000},
        "radio": {**sample()["radio"], "whisper_range": 30_000},
        "costs": {**{job: 10**9 for job in FREE}, "upload_per_square_meter": 10**6},
        "sensors": [
            {"name": f"s{number}", "x": place, "y": place, "charge": 10**12}
            for number, place in enumerate([-10_000, -10_000, 0, 10_000])
        ],
    }
    assert min(run(greenhouse, "--seed", str(-(2**63))).row("reached the house")) > 0


def check_a_sensor_that_is_flat_at_every_visit():
    # The weak sensor takes readings faster than it can send them. This takes a second or two, but
    # would take minutes if each report went through all its stretches.
    greenhouse = lossless(
        {"sense": 10, "whisper": 1, "whisper_per_item": 5, "upload": 100},
        [
            {"name": "strong", "x": 0, "y": 0, "charge": 10**6},
            {"name": "weak", "x": 1, "y": 0, "charge": 38},
        ],
    )
    start = time.monotonic()
    report = run(greenhouse, "--rounds", "2000000", "--visit-every", "4")
    assert report.row("times a sensor went flat") == [500_000, 500_000]
    assert time.monotonic() - start < 60


def check_new_batteries_that_add_up_to_more_than_an_int():
    report = run(lone_sensor(10**12), *A_CHANGE_AFTER_EVERY_ROUND)
    assert report.row("new batteries") == [10**19, 10**19]
    assert report.row("thrown away") == [10**19 - 10**7, 10**19 - 10**7]


def check_the_largest_spares_in_a_sensor_with_no_charge():
    report = run(lone_sensor(0), *A_CHANGE_AFTER_EVERY_ROUND, "--spare-charge", str(10**12))
    assert report.row("new batteries") == [10**19, 10**19]
    assert report.row("thrown away") == [10**19 - 10**12 - (10**7 - 1)] * 2


def check_that_rare_uploads_take_at_most_twice_as_long():
    seconds = {}
    for period in [1440, 86_400, 1_000_000]:
        seconds[period], report = time_three_coin_cells(period, "--rounds", "200000")
        assert report.row("handovers") == [199_999, 0]
        assert seconds[period] < 2 * seconds[1440] + 0.5, seconds  # The half is for a busy machine.


check_large_batteries()
check_two_hundred_sensors()
check_the_largest_numbers()
check_a_sensor_that_is_flat_at_every_visit()
check_new_batteries_that_add_up_to_more_than_an_int()
check_the_largest_spares_in_a_sensor_with_no_charge()
check_that_rare_uploads_take_at_most_twice_as_long()
