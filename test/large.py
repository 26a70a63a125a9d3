#!/usr/bin/env python3
"""Runs the longest record and the largest volumes through the built program, $PROGRAM, and checks
in exact arithmetic that the three reports balance and agree."""
import csv
import json
import os
import random
import re
import subprocess
from collections import Counter

MAX_VOLUME = 10**18
GAINS = ["inflow", "overflow_received"]
LOSSES = ["evaporated", "to_environment", "released", "overflow_given", "spilled"]

# The rows of the summary that add up a column of the parties' sheet.
SUMMED_ROWS = {
    "+ inflow": "inflow",
    "+ overflow received": "overflow_received",
    "- overflow given": "overflow_given",
    "- evaporation": "evaporated",
    "- environmental release": "to_environment",
    "- releases": "released",
    "- spills": "spilled",
    "Shortage": "shortage",
    "due to outlet limits": "outlet_shortage",
}


def write_study(party_count, month_count):
    rng = random.Random(1)
    portion = MAX_VOLUME // (party_count + 1)
    parties = [
        {
            "name": f"p{i}",
            "capacity": rng.randint(portion // 2, portion),
            "inflow_share": rng.randint(1, portion),
            "borrow_limit": rng.choice([0, portion // 4, MAX_VOLUME]),
        }
        for i in range(party_count)
    ]
    agreement = {
        "capacity": MAX_VOLUME,
        "reserve": {"capacity": MAX_VOLUME - sum(party["capacity"] for party in parties)},
        "parties": parties,
        "curve": [{"volume": 0, "area": 0}, {"volume": MAX_VOLUME, "area": 9 * 10**15}],
        "area_depth_per_volume": 12,
    }
    with open("agreement.json", "w") as file:
        json.dump(agreement, file)

    with open("months.csv", "w") as file:
        requests = ",".join(f"request:{party['name']}" for party in parties)
        print(f"month,inflow,evaporation_depth,outlet_limit,environmental_request,{requests}", file=file)
        for month in range(month_count):
            row = [
                f"{month // 12:04}-{month % 12 + 1:02}",
                rng.choice([0, MAX_VOLUME, rng.randint(0, MAX_VOLUME // 3)]),
                rng.choice([9 * 10**15] + [rng.randint(0, 200)] * 20),
                rng.choice([MAX_VOLUME, rng.randint(0, MAX_VOLUME // 3)]),
                rng.randint(0, MAX_VOLUME // 5),
            ] + [rng.choice([0, MAX_VOLUME, rng.randint(0, portion // 4)]) for _ in parties]
            print(",".join(map(str, row)), file=file)


def report(name):
    command = [os.environ["PROGRAM"], "agreement.json", "months.csv", "--report", name]
    return subprocess.run(command, check=True, capture_output=True, text=True).stdout.splitlines()


def figures(name):
    for row in csv.DictReader(report(name)):
        yield {column: int(cell) for column, cell in row.items() if column not in ("month", "party")}


def check_account(account):
    change = sum(account[gain] for gain in GAINS) - sum(account[loss] for loss in LOSSES)
    assert account["closing"] == account["opening"] + change, account
    water = account["opening"] + account["inflow"] - account["evaporated"] - account["to_environment"]
    lacked = max(account["requested"] - water - account["overflow_received"], 0)
    assert account["shortage"] == account["requested"] - account["released"], account
    assert account["shortage"] == lacked + account["outlet_shortage"], account


def check_summary(tallies, whole, last_accounts, last_month):
    _, _, _, *table, _, environment = report("summary")
    cells = (re.split(" {2,}", line.strip()) for line in table)
    rows = {label: [int(amount) for amount in amounts] for label, *amounts in cells}
    for label, column in SUMMED_ROWS.items():
        parties = [tally[column] for tally in tallies]
        total = whole.get(column, sum(parties))  # The reservoir's sheet includes the reserve's part.
        assert total > 0 and rows[label] == parties + [total - sum(parties), total], label

    closing = [account["closing"] for account in last_accounts]
    assert rows["Closing storage"] == closing + [last_month["reserve"], last_month["closing"]]
    assert rows["Months short"] == [tally["months_short"] for tally in tallies]
    assert environment == (
        f"The environment received {whole['to_environment']}, and was short by "
        f"{whole['environmental_shortage']} over {whole['months_short']:,} months."
    )


def check(party_count, month_count):
    write_study(party_count, month_count)
    rows = figures("parties")
    tallies = [Counter() for _ in range(party_count)]
    whole = Counter()
    contents = 0
    for month in figures("reservoir"):
        accounts = [next(rows) for _ in range(party_count)]
        outflow = month["to_environment"] + month["released"] + month["spilled"]
        contents += month["inflow"] - month["evaporated"] - outflow
        held = sum(account["closing"] for account in accounts)
        assert held + month["reserve"] == month["closing"] == contents, month
        whole.update(month, months=1, months_short=int(month["environmental_shortage"] > 0))
        for tally, account in zip(tallies, accounts):
            check_account(account)
            tally.update(account, months_short=int(account["shortage"] > 0))

    assert whole["months"] == month_count and next(rows, None) is None
    check_summary(tallies, whole, accounts, month)


check(party_count=3, month_count=120_000)  # This is every month from 0000-01 to 9999-12.
check(party_count=5000, month_count=60)
