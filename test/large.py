#!/usr/bin/env python3
"""Runs the longest record and the largest volumes through the built program, $PROGRAM, and checks
in exact arithmetic that the three reports balance and agree, and follow the curve and any drought
plans."""
import csv
import json
import os
import random
import re
import subprocess
import tempfile
from collections import Counter
from concurrent.futures import ProcessPoolExecutor
from fractions import Fraction
from itertools import groupby

MAX_VOLUME = 10**18
FULL_AREA = 9 * 10**15
AREA_DEPTH_PER_VOLUME = 12
GAINS = ["inflow", "overflow_received"]
LOSSES = ["evaporated", "to_environment", "released", "overflow_given", "spilled"]

# The rows of the summary that add up a column of the parties' sheet.
SUMMED_ROWS = {
    "+ inflow": "inflow",
    "+ overflow received": "overflow_received",
    "- overflow given": "overflow_given",
    "- evaporation": "evaporated",
    "- environmental release": "to_environment",
    "- releases": "released",
    "- spills": "spilled",
    "Shortage": "shortage",
    "due to outlet limits": "outlet_shortage",
}


def draw_plan(rng, capacity, stage_count):
    margin = rng.randint(0, capacity // 10)
    seasons = [rng.randint(0, capacity // 10) for _ in range(12)]
    levels = sorted((rng.randint(0, capacity * 7 // 10) for _ in range(stage_count)), reverse=True)
    percents = sorted(rng.sample(range(1, 101), stage_count))
    is_seasonal = rng.random() < 0.5
    stages = [
        {"below": [level + extra for extra in seasons] if is_seasonal else level, "cut_percent": percent}
        for level, percent in zip(levels, percents)
    ]
    return {"essential_use": rng.randint(0, capacity // 8), "lift_margin": margin, "stages": stages}


def draw_depth(rng, has_rain):
    if has_rain and rng.random() < 0.5:
        depth = rng.choice(["-9223372036854775.808"] + [f"-{rng.uniform(0, 2000):.3f}"] * 10)
        is_code = depth.startswith("-999.")  # The command refuses this as a missing reading.
        return draw_depth(rng, has_rain) if is_code else depth
    return rng.choice([9 * 10**15] + [rng.randint(0, 200)] * 20)


def write_study(party_count, month_count, stage_count, has_rain):
    """Every other party gets a plan with `stage_count` stages, unless that's 0. Returns the plans."""
    rng = random.Random(1)
    portion = MAX_VOLUME // (party_count + 1)
    parties = [
        {
            "name": f"p{i}",
            "capacity": rng.randint(portion // 2, portion),
            "inflow_share": rng.randint(1, portion),
            "borrow_limit": rng.choice([0, portion // 4, MAX_VOLUME]),
        }
        for i in range(party_count)
    ]
    if stage_count > 0:
        for party in parties[::2]:
            party["drought_plan"] = draw_plan(rng, party["capacity"], stage_count)

    agreement = {
        "capacity": MAX_VOLUME,
        "reserve": {"capacity": MAX_VOLUME - sum(party["capacity"] for party in parties)},
        "parties": parties,
        "curve": [{"volume": 0, "area": 0}, {"volume": MAX_VOLUME, "area": FULL_AREA}],
        "area_depth_per_volume": AREA_DEPTH_PER_VOLUME,
    }
    with open("agreement.json", "w") as file:
        json.dump(agreement, file)

    with open("months.csv", "w") as file:
        requests = ",".join(f"request:{party['name']}" for party in parties)
        print(f"month,inflow,evaporation_depth,outlet_limit,environmental_request,{requests}", file=file)
        for month in range(month_count):
            row = [
                f"{month // 12:04}-{month % 12 + 1:02}",
                rng.choice([0, MAX_VOLUME, rng.randint(0, MAX_VOLUME // 3)]),
                draw_depth(rng, has_rain),
                rng.choice([MAX_VOLUME, rng.randint(0, MAX_VOLUME // 3)]),
                rng.randint(0, MAX_VOLUME // 5),
            ] + [rng.choice([0, MAX_VOLUME, rng.randint(0, portion // 4)]) for _ in parties]
            print(",".join(map(str, row)), file=file)

    return [party.get("drought_plan") for party in parties]


def report(name):
    command = [os.environ["PROGRAM"], "agreement.json", "months.csv", "--report", name]
    return subprocess.run(command, check=True, capture_output=True, text=True).stdout.splitlines()


def figures(name):
    for row in csv.DictReader(report(name)):
        yield {column: int(cell) for column, cell in row.items() if column not in ("month", "party")}


def check_account(account):
    change = sum(account[gain] for gain in GAINS) - sum(account[loss] for loss in LOSSES)
    assert account["closing"] == account["opening"] + change, account
    water = account["opening"] + account["inflow"] - account["evaporated"] - account["to_environment"]
    lacked = max(account["requested"] - account["cut"] - water - account["overflow_received"], 0)
    assert account["requested"] == account["released"] + account["cut"] + account["shortage"], account
    assert account["shortage"] == lacked + account["outlet_shortage"], account


def check_evaporation(depth, month, accounts):
    area = Fraction(FULL_AREA * month["opening"], MAX_VOLUME)
    exact = round(area * depth / AREA_DEPTH_PER_VOLUME)  # A half goes to the even one.
    assert month["evaporated"] == max(min(exact, month["opening"]), month["inflow"] - MAX_VOLUME), month

    # What the parties don't bear is the reserve's, and all of it has the reservoir's sign.
    parts = [account["evaporated"] for account in accounts]
    parts.append(month["evaporated"] - sum(parts))
    assert sum(map(abs, parts)) == abs(month["evaporated"]), month
    assert month["spilled"] == 0 or month["closing"] == MAX_VOLUME, month


def check_plan(plan, account, previous, month_index):
    stage = cut = 0
    for number, each in enumerate(plan["stages"] if plan else [], 1):
        below = each["below"]
        trigger = below[month_index % 12] if isinstance(below, list) else below
        if account["opening"] < trigger + (plan["lift_margin"] if previous >= number else 0):
            stage = number
            cut = max(account["requested"] - plan["essential_use"], 0) * each["cut_percent"] // 100

    assert (account["stage"], account["cut"]) == (stage, cut), account


def drought_rows(tallies, histories, stage_count):
    cuts = [tally["cut"] for tally in tallies]
    counts = [Counter(stages) for stages in histories]
    runs = [[len(list(run)) for is_on, run in groupby(stages, bool) if is_on] for stages in histories]
    assert sum(cuts) > 0
    return {
        "Cut by drought plan": cuts + [0, sum(cuts)],
        **{f"Months in stage {n}": [count[n] for count in counts] for n in range(1, stage_count + 1)},
        "Times restricted": [len(lengths) for lengths in runs],
        "Longest restriction": [max(lengths, default=0) for lengths in runs],
        "Lowest storage": [0] * len(tallies),  # Every party starts empty.
    }


def check_summary(tallies, whole, last_accounts, last_month, last_rows, has_rain):
    _, _, _, *table, _, environment = report("summary")
    cells = (re.split(" {2,}", line.strip()) for line in table)
    rows = {label: [int(amount) for amount in amounts] for label, *amounts in cells}
    for label, column in SUMMED_ROWS.items():
        parties = [tally[column] for tally in tallies]
        total = whole.get(column, sum(parties))  # The reservoir's sheet includes the reserve's part.
        assert (total < 0 if has_rain and column == "evaporated" else total > 0), label
        assert rows[label] == parties + [total - sum(parties), total], label

    closing = [account["closing"] for account in last_accounts]
    assert rows["Closing storage"] == closing + [last_month["reserve"], last_month["closing"]]
    assert rows["Months short"] == [tally["months_short"] for tally in tallies]
    assert list(rows.items())[list(rows).index("Months short") + 1 :] == list(last_rows.items())
    assert environment == (
        f"The environment received {whole['to_environment']}, and was short by "
        f"{whole['environmental_shortage']} over {whole['months_short']:,} months."
    )


def check(party_count, month_count, stage_count=0, has_rain=False):
    plans = write_study(party_count, month_count, stage_count, has_rain)
    with open("months.csv") as file:
        depths = [Fraction(row["evaporation_depth"]) for row in csv.DictReader(file)]

    rows = figures("parties")
    tallies = [Counter() for _ in range(party_count)]
    histories = [[0] for _ in range(party_count)]  # Each party's stages, from before the first month.
    whole = Counter()
    contents = 0
    for month_index, month in enumerate(figures("reservoir")):
        accounts = [next(rows) for _ in range(party_count)]
        outflow = month["to_environment"] + month["released"] + month["spilled"]
        contents += month["inflow"] - month["evaporated"] - outflow
        held = sum(account["closing"] for account in accounts)
        assert held + month["reserve"] == month["closing"] == contents, month
        check_evaporation(depths[month_index], month, accounts)
        whole.update(month, months=1, months_short=int(month["environmental_shortage"] > 0))
        for plan, tally, stages, account in zip(plans, tallies, histories, accounts):
            check_account(account)
            check_plan(plan, account, stages[-1], month_index)
            stages.append(account["stage"])
            tally.update(account, months_short=int(account["shortage"] > 0))

    assert whole["months"] == month_count and next(rows, None) is None
    last_rows = drought_rows(tallies, histories, stage_count) if stage_count > 0 else {}
    check_summary(tallies, whole, accounts, month, last_rows, has_rain)


STUDIES = [
    dict(party_count=3, month_count=120_000),  # This is every month from 0000-01 to 9999-12.
    dict(party_count=5000, month_count=60),
    dict(party_count=3, month_count=120_000, stage_count=100),  # No plan can have more stages.
    dict(party_count=5000, month_count=60, stage_count=5),
    dict(party_count=3, month_count=120_000, stage_count=2, has_rain=True),
    dict(party_count=5000, month_count=60, has_rain=True),
]


def check_in_own_folder(study):
    with tempfile.TemporaryDirectory() as folder:
        os.chdir(folder)
        check(**study)


# One after another, the studies would take over a minute.
if __name__ == "__main__":
    with ProcessPoolExecutor(max_workers=3) as pool:
        list(pool.map(check_in_own_folder, STUDIES))
