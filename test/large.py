#!/usr/bin/env python3
"""Plans ten years for a farm that's far larger than a real one, with a regrouping on most days."""
import json
import os
import subprocess
import tempfile
from datetime import date, timedelta

START, DAYS, PADDOCKS, HERDS, HEAD, REST_DAYS = date(2027, 1, 1), 3650, 1000, 50, 400, 60


def day(number):
    return (START + timedelta(number)).isoformat()


regroupings = []
for number in range(0, DAYS - 2, 3):
    herd = f"H{number % HERDS}"
    regroupings += [
        {"date": day(number), "type": "split", "herd": herd, "head": 90, "into": "Spare"},
        {"date": day(number + 2), "type": "merge", "herds": [herd, "Spare"], "into": herd},
    ]

farm = {
    "start": day(0),
    "end": day(DAYS - 1),
    "paddocks": [
        {"name": f"P{n}", "area": 2 + n % 17, "forage": 600 + n % 900, "growth": 10 + n % 29,
         "rest_days": REST_DAYS, "regrowth": 900}
        for n in range(PADDOCKS)
    ],
    "herds": [{"name": f"H{n}", "head": HEAD, "appetite": 12.5} for n in range(HERDS)],
    "regroupings": regroupings,
}


def check_plan():
    with tempfile.NamedTemporaryFile("w", suffix=".json") as file:
        json.dump(farm, file)
        file.flush()
        run = subprocess.run([os.environ["PROGRAM"], file.name], capture_output=True, text=True, timeout=60)

    assert run.returncode == 1, f"the farm is overstocked, so it should run short: {run.stderr}"

    paddocks = {paddock["name"]: paddock for paddock in farm["paddocks"]}
    animal_days, last_grazed, days_in_a_row, grazed = 0, {}, {}, set()
    for row in run.stdout.split("\n\n")[1].splitlines()[1:]:
        first, last, days, herd, head, *move = row.split()
        animal_days += int(days) * int(head)
        if move[-1] == "yard":
            continue
        name = move[-3]
        first_day = (date.fromisoformat(first) - START).days
        grazed.update((day(first_day + n), herd, name) for n in range(int(days)))
        if name in last_grazed:
            rested = (date.fromisoformat(first) - last_grazed[name]).days - 1
            assert rested >= REST_DAYS if move[0] == "to" else rested == 0, row
        last_grazed[name] = date.fromisoformat(last)

        paddock = paddocks[name]
        days_in_a_row[name] = int(days) + (0 if move[0] == "to" else days_in_a_row[name])
        if "max_stay" in paddock:
            assert days_in_a_row[name] <= paddock["max_stay"], row
        if "max_forage" in paddock:
            assert int(move[-2].replace(",", "")) <= paddock["max_forage"] * paddock["area"], row

    assert animal_days == DAYS * HERDS * HEAD

    missing = [move for move in farm.get("moves", []) if tuple(move.values()) not in grazed]
    warnings = run.stderr.splitlines()
    assert len(warnings) == len(missing)
    for move, warning in zip(missing, warnings):
        assert '"{herd}" to "{paddock}" on {date}'.format(**move) in warning, warning


check_plan()

# The same farm, with a new season every day, a ceiling and a longest stay.
farm["seasons"] = [{"from": day(n), "percent": abs(n % 365 - 182)} for n in range(-DAYS, DAYS)]
for n, paddock in enumerate(farm["paddocks"]):
    paddock.update(max_forage=2000, max_stay=2 + n % 5, last_grazed=day(-DAYS))

check_plan()

# And with a move for every herd on every day, most of which can't be made.
farm["moves"] = [
    {"date": day(n), "herd": f"H{herd}", "paddock": f"P{(211 * n + 7 * herd) % PADDOCKS}"}
    for n in range(DAYS) for herd in range(HERDS)
]

check_plan()
