#!/usr/bin/env python3
"""Runs the built program on large dossiers, and checks what it prints."""
import json
import os
import subprocess
from decimal import Decimal

SIZE = int(os.environ.get("SIZE", 20_000))
FEE = 1_000_003
TABLE = [
    {"when": {"form": "sung"}, "composer": 37.5, "lyricist": 37.5, "publisher": 25},
    {"when": {"form": "arrangement"}, "arranger": 0.001, "sources": 99.999},
    {"when": {"form": "medley"}, "arranger": 10, "sources": 90},
]


def song(number):
    return {"id": f"w{number}", "kind": "song"}


def segments(numbers):
    return [{"work": f"w{n}", "seconds": 120 + n % 97} for n in numbers]


def claim(claimant, work, role):
    return {"id": f"{claimant} w{work}", "claimant": claimant, "work": f"w{work}", "role": role,
            "percent": 100, "region": "world", "from": "2000-01-01"}


def distribute(works, claims, set_lists):
    """Returns the summary, after checking that it and both kinds of output account for the fees."""
    performances = [
        {"id": f"p{n}", "date": "2026-06-15", "territory": "AR", "fee": FEE,
         "set_list": segments(played)}
        for n, played in enumerate(set_lists)
    ]
    with open("table.json", "w") as file:
        json.dump(TABLE, file)
    with open("dossier.json", "w") as file:
        json.dump({"works": works, "claims": claims, "performances": performances}, file)

    command = [os.environ["PROGRAM"], "table.json", "dossier.json"]
    document = json.loads(subprocess.check_output(command + ["--json"]), parse_float=Decimal)
    summary = document["summary"]
    totals = {
        "paid": sum(payout["amount"] for payout in summary["payouts"]),
        "frozen": sum(dispute["frozen"] for dispute in summary["disputes"]),
        "unclaimed": sum(entry["amount"] for entry in summary["unclaimed"]),
    }
    assert totals == document["statement"]["totals"]
    assert sum(totals.values()) == FEE * len(performances)

    lines = subprocess.check_output(command, text=True).splitlines()
    assert [line.split() for line in lines[1:4]] == [[k, f"{v:,.2f}"] for k, v in totals.items()]
    return summary


def many_performances():
    claims = [claim("Carlos", n, "composer") for n in range(SIZE)]
    claims += [claim("Ana", n, "lyricist") for n in range(SIZE)]
    claims += [claim("Bea", n, "lyricist") for n in range(0, SIZE, 10)]
    set_lists = [[(first + n) % SIZE for n in range(20)] for first in range(0, SIZE, 10)]
    summary = distribute([song(n) for n in range(SIZE)], claims, set_lists)
    assert [dispute["role"] for dispute in summary["disputes"]] == ["lyricist"] * (SIZE // 10)


def separate_publishers():
    works = [song(n) | {"is_published_separately": True} for n in range(SIZE)]
    claims = [claim("Sur", n, "music_publisher") for n in range(SIZE)]
    for rival in ["Norte", "Oeste"]:
        claims += [claim(rival, n, "lyrics_publisher") for n in range(SIZE)]
    summary = distribute(works, claims, [range(first, first + 10) for first in range(0, SIZE, 10)])
    [payout] = summary["payouts"]
    assert payout["claimant"] == "Sur" and len(payout["earnings"]) == SIZE
    assert [dispute["role"] for dispute in summary["disputes"]] == ["lyrics_publisher"] * SIZE


def long_chain_of_arrangements():
    works = [{"id": f"w{n}", "kind": {"arrangement": f"w{n + 1}"}} for n in range(SIZE)]
    summary = distribute(works + [song(SIZE)], [claim("Carlos", SIZE, "composer")], [[0]])
    exact = FEE * Decimal("0.99999") ** SIZE * Decimal("0.375")
    # Each arrangement rounds by at most half a cent, and the song by less than one.
    assert abs(summary["payouts"][0]["amount"] - exact) < Decimal("0.005") * (SIZE + 2)


def wide_medley():
    medley = {"id": f"w{SIZE}", "kind": {"medley": segments(range(SIZE))}}
    claims = [claim("Carlos", n, "composer") for n in range(SIZE)]
    summary = distribute([medley] + [song(n) for n in range(SIZE)], claims, [[SIZE]])
    assert len(summary["payouts"][0]["earnings"]) == SIZE


def crowded_dispute():
    claims = [claim(f"heir {n}", 0, "lyricist") for n in range(SIZE)]
    summary = distribute([song(0)], claims, [[0]])
    assert [dispute["claims"] for dispute in summary["disputes"]] == [claims]


many_performances()
separate_publishers()
long_chain_of_arrangements()
wide_medley()
crowded_dispute()
