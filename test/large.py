#!/usr/bin/env python3
"""Runs the longest record and the largest volumes through the built program, $PROGRAM, and checks
in exact arithmetic that the three reports balance and agree."""
import csv
import json
import os
import random
import subprocess

MAX_VOLUME = 10**18


def write_study(party_count, month_count):
    rng = random.Random(1)
    portion = MAX_VOLUME // (party_count + 1)
    parties = [
        {
            "name": f"p{i}",
            "capacity": rng.randint(portion // 2, portion),
            "inflow_share": rng.randint(1, portion),
            "borrow_limit": rng.choice([0, portion // 4, MAX_VOLUME]),
        }
        for i in range(party_count)
    ]
    agreement = {
        "capacity": MAX_VOLUME,
        "reserve": {"capacity": MAX_VOLUME - sum(party["capacity"] for party in parties)},
        "parties": parties,
        "curve": [{"volume": 0, "area": 0}, {"volume": MAX_VOLUME, "area": 9 * 10**15}],
        "area_depth_per_volume": 12,
    }
    with open("agreement.json", "w") as file:
        json.dump(agreement, file)

    with open("months.csv", "w") as file:
        requests = ",".join(f"request:{party['name']}" for party in parties)
        print(f"month,inflow,evaporation_depth,outlet_limit,environmental_request,{requests}", file=file)
        for month in range(month_count):
            row = [
                f"{month // 12:04}-{month % 12 + 1:02}",
                rng.choice([0, MAX_VOLUME, rng.randint(0, MAX_VOLUME // 3)]),
                rng.choice([9 * 10**15] + [rng.randint(0, 200)] * 20),
                rng.choice([MAX_VOLUME, rng.randint(0, MAX_VOLUME // 3)]),
                rng.randint(0, MAX_VOLUME // 5),
            ] + [rng.choice([0, MAX_VOLUME, rng.randint(0, portion // 4)]) for _ in parties]
            print(",".join(map(str, row)), file=file)


def report(name):
    command = [os.environ["PROGRAM"], "agreement.json", "months.csv", "--report", name]
    return subprocess.run(command, check=True, capture_output=True, text=True).stdout.splitlines()


def figures(name):
    for row in csv.DictReader(report(name)):
        yield {column: int(cell) for column, cell in row.items() if column not in ("month", "party")}


def check(party_count, month_count):
    write_study(party_count, month_count)
    accounts = figures("parties")
    months = contents = spilled = 0
    for month in figures("reservoir"):
        outflow = month["to_environment"] + month["released"] + month["spilled"]
        contents += month["inflow"] - month["evaporated"] - outflow
        held = sum(next(accounts)["closing"] for _ in range(party_count))
        assert held + month["reserve"] == month["closing"] == contents, month
        spilled += month["spilled"]
        months += 1

    assert months == month_count and next(accounts, None) is None
    [spills] = [line for line in report("summary") if line.startswith("- spills")]
    assert int(spills.split()[-1]) == spilled > 0


check(party_count=3, month_count=120_000)  # This is every month from 0000-01 to 9999-12.
check(party_count=5000, month_count=60)
