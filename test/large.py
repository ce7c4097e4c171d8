#!/usr/bin/env python3
"""Runs the built program on large dossiers, and checks what it prints."""
import json
import os
import subprocess
from decimal import ROUND_CEILING, Decimal

SIZE = int(os.environ.get("SIZE", 20_000))
FEE = 1_000_003
TABLE = [
    {"when": {"form": "sung"}, "composer": 37.5, "lyricist": 37.5, "publisher": 25},
    {"when": {"form": "arrangement"}, "arranger": 0.001, "sources": 99.999},
    {"when": {"form": "medley"}, "arranger": 10, "sources": 90},
]


def song(number):
    return {"id": f"w{number}", "kind": "song"}


def segments(numbers):
    return [{"work": f"w{n}", "seconds": 120 + n % 97} for n in numbers]


def claim(claimant, work, role):
    return {"id": f"{claimant} w{work}", "claimant": claimant, "work": f"w{work}", "role": role,
            "percent": 100, "region": "world", "from": "2000-01-01"}


def write_input(works, claims, set_lists):
    """Writes the table and the dossier, and returns the command that reads them."""
    performances = [
        {"id": f"p{n}", "date": "2026-06-15", "territory": "AR", "fee": FEE,
         "set_list": segments(played)}
        for n, played in enumerate(set_lists)
    ]
    with open("table.json", "w") as file:
        json.dump(TABLE, file)
    with open("dossier.json", "w") as file:
        json.dump({"works": works, "claims": claims, "performances": performances}, file)

    return [os.environ["PROGRAM"], "table.json", "dossier.json"]


def distribute(works, claims, set_lists):
    """Returns the summary, after checking that it and both kinds of output account for the fees."""
    command = write_input(works, claims, set_lists)
    document = json.loads(subprocess.check_output(command + ["--json"]), parse_float=Decimal)
    summary = document["summary"]
    totals = {
        "paid": sum(payout["amount"] for payout in summary["payouts"]),
        "frozen": sum(dispute["frozen"] for dispute in summary["disputes"]),
        "unclaimed": sum(entry["amount"] for entry in summary["unclaimed"]),
    }
    assert totals == document["statement"]["totals"]
    assert sum(totals.values()) == FEE * len(set_lists)

    lines = subprocess.check_output(command, text=True).splitlines()
    assert [line.split() for line in lines[1:4]] == [[k, f"{v:,.2f}"] for k, v in totals.items()]
    return summary


def many_performances():
    claims = [claim("Carlos", n, "composer") for n in range(SIZE)]
    claims += [claim("Ana", n, "lyricist") for n in range(SIZE)]
    claims += [claim("Bea", n, "lyricist") for n in range(0, SIZE, 10)]
    set_lists = [[(first + n) % SIZE for n in range(20)] for first in range(0, SIZE, 10)]
    summary = distribute([song(n) for n in range(SIZE)], claims, set_lists)
    assert [dispute["role"] for dispute in summary["disputes"]] == ["lyricist"] * (SIZE // 10)


def separate_publishers():
    works = [song(n) | {"is_published_separately": True} for n in range(SIZE)]
    claims = [claim("Sur", n, "music_publisher") for n in range(SIZE)]
    for rival in ["Norte", "Oeste"]:
        claims += [claim(rival, n, "lyrics_publisher") for n in range(SIZE)]
    summary = distribute(works, claims, [range(first, first + 10) for first in range(0, SIZE, 10)])
    [payout] = summary["payouts"]
    assert payout["claimant"] == "Sur" and len(payout["earnings"]) == SIZE
    assert [dispute["role"] for dispute in summary["disputes"]] == ["lyrics_publisher"] * SIZE


def long_chain_of_arrangements():
    works = [{"id": f"w{n}", "kind": {"arrangement": f"w{n + 1}"}} for n in range(SIZE)]
    summary = distribute(works + [song(SIZE)], [claim("Carlos", SIZE, "composer")], [[0]])
    exact = FEE * Decimal("0.99999") ** SIZE * Decimal("0.375")
    # Each arrangement rounds by at most half a cent, and the song by less than one.
    assert abs(summary["payouts"][0]["amount"] - exact) < Decimal("0.005") * (SIZE + 2)


def wide_medley():
    medley = {"id": f"w{SIZE}", "kind": {"medley": segments(range(SIZE))}}
    claims = [claim("Carlos", n, "composer") for n in range(SIZE)]
    summary = distribute([medley] + [song(n) for n in range(SIZE)], claims, [[SIZE]])
    assert len(summary["payouts"][0]["earnings"]) == SIZE


def crowded_dispute():
    claims = [claim(f"heir {n}", 0, "lyricist") for n in range(SIZE)]
    summary = distribute([song(0)], claims, [[0]])
    assert [dispute["claims"] for dispute in summary["disputes"]] == [claims]


def entry(claimant, performance, work, amount):
    return {"performance": f"p{performance}", "work": f"w{work}", "role": "lyricist",
            "claimant": claimant, "amount": amount}


def total(items):
    return sum(item["amount"] for item in items)


def pay(works, claims, set_lists, record, flags=()):
    """Returns a payment run, after checking that its new record leaves nothing to pay."""
    command = write_input(works, claims, set_lists) + ["--paid", "record.json", *flags]
    with open("record.json", "w") as file:
        json.dump(record, file)
    run = json.loads(subprocess.check_output(command + ["--json"]), parse_float=Decimal)
    to_pay = total(run["transfers"])
    assert subprocess.check_output(command, text=True).startswith(f"To pay now  {to_pay:,.2f}\n")

    new_record = subprocess.check_output(command + ["--new-record", f"--sent={to_pay}"], text=True)
    assert total(json.loads(new_record, parse_float=Decimal)) == total(record) + to_pay
    with open("record.json", "w") as file:
        file.write(new_record)
    assert "There's nothing to pay." in subprocess.check_output(command, text=True)
    return run


def many_accounts():
    claims = [claim(f"writer {n}", n, "lyricist") for n in range(SIZE)]
    set_lists = [range(first, first + 10) for first in range(0, SIZE, 10)]
    record = [entry(f"writer {n}", n // 10, n, 1) for n in range(SIZE)]
    run = pay([song(n) for n in range(SIZE)], claims, set_lists, record)
    assert [item["claimant"] for item in run["transfers"]] == sorted(c["claimant"] for c in claims)


def long_season():
    record = [entry(name, n, 0, 1) for n in range(SIZE) for name in ["Ana", "Zoe"]]
    run = pay([song(0)], [claim("Ana", 0, "lyricist")], [[0]] * SIZE, record)
    ana, zoe = run["balances"]
    assert ana["waiting"] == zoe["overpaid"] == SIZE


def crowded_account():
    claims = [claim(f"heir {n}", 0, "lyricist") | {"percent": 100 / SIZE} for n in range(SIZE)]
    record = [entry(f"stranger {n}", 0, 0, 1) for n in range(SIZE - 1)]
    run = pay([song(0)], claims, [[0]], record)
    assert sum(balance["waiting"] for balance in run["balances"]) == SIZE - 1


def crowded_contest():
    """Every heir claims twice their part, and was sent more than that asks for."""
    claims = [claim(f"heir {n}", 0, "lyricist") | {"percent": 200 / SIZE} for n in range(SIZE)]
    record = [entry(f"heir {n}", 0, 0, FEE) for n in range(SIZE)]
    run = pay([song(0)], claims, [[0]], record)
    share = FEE * Decimal("0.375")
    asked = (share * 2 / SIZE).quantize(Decimal("0.01"), ROUND_CEILING)
    figures = [(balance["contested"], balance["overpaid"]) for balance in run["balances"]]
    assert figures == [(asked, FEE - asked)] * SIZE


def many_small_debts():
    """Each heir has one song, and Sur has a ten-thousandth of every song's music."""
    claims = [claim(f"heir {n}", n, "lyricist") | {"percent": 1 + n % 2} for n in range(SIZE)]
    claims += [claim("Sur", n, "composer") | {"percent": 0.01} for n in range(SIZE)]
    set_lists = [range(first, first + 10) for first in range(0, SIZE, 10)]
    run = pay([song(n) for n in range(SIZE)], claims, set_lists, [], ["--minimum", "500"])
    assert any(balance["carried"] for balance in run["balances"])
    for balance in run["balances"]:
        is_carried = balance["claimant"] != "Sur" and balance["earned"] < 500
        assert balance["carried" if is_carried else "pay"] == balance["earned"]


many_performances()
separate_publishers()
long_chain_of_arrangements()
wide_medley()
crowded_dispute()
many_accounts()
long_season()
crowded_account()
crowded_contest()
many_small_debts()
