#!/usr/bin/env python3
"""Adds the library to a new project, as a user would, and calls it from there."""
import subprocess
from pathlib import Path

PROJECT = Path(__file__).resolve().parent.parent
CALLER = """\
import json
import me/tango { Claim, Dossier, Entry, Problem, Row, Table, distribute, plan_payments, summarize }

const example_table: Str = embed "table.json"
const example_dossier: Str = embed "orchestra.json"

fn main() {
  society = Table.new(json.decode_strict<List<Row>>(example_table))
  var dossier = json.decode_strict<Dossier>(example_dossier)
  for dispute in summarize(distribute(dossier, society)).disputes {
    Console.print("{dispute.frozen} {dispute.claims.map(filed => filed.id).join(" ")}")
  }

  entry = Entry {
    performance: "Madrid",
    work: "Farol de Barracas",
    role: :lyricist,
    claimant: "Ana Quiroga",
    amount: 100,
  }

  run = plan_payments(dossier, society, [entry])
  Console.print("{run.transfers[0].claimant} {run.transfers[0].amount}")
  Console.print("{plan_payments(dossier, society, run.new_record).transfers.size} left")
  held = plan_payments(dossier, society, [entry], minimum: 5).balances
  Console.print("{held.filter(balance => balance.carried > 0).map(balance => balance.carried)}")
  _ = plan_payments(dossier, society, [entry, entry]) catch :repeated_entry(repeated) {
    Console.print("twice at {repeated.performance}")
  }

  retyped = Entry { ..entry, claimant: "Herederos de Mun\\u{303}oz" }
  _ = plan_payments(dossier, society, [retyped]) catch :two_spellings(_, :in_claim(id), _) {
    Console.print("retyped from {id}")
  }

  dossier.claims.push(Claim { ..dossier.claims[0], role: :publisher })
  _ = distribute(dossier, society) catch Problem(problem) { Console.print("{problem}") }

  dossier.claims = [Claim { ..dossier.claims[0], region: :except(["UK"]) }]
  _ = distribute(dossier, society) catch :unknown_territory(:in_claim(id), code) {
    Console.print("{id} {code}")
  }
}
"""


def stet(*arguments):
    done = subprocess.run(["stet", *arguments], capture_output=True, text=True)
    assert done.returncode == 0, done.stdout + done.stderr
    return done.stdout


stet("new", ".", "tool", "empty")
stet("add", PROJECT, "me/tango")
Path("src/main.stet").write_text(CALLER)
for name in ["table.json", "orchestra.json"]:
    Path("src", name).write_bytes((PROJECT / "example" / name).read_bytes())

output = stet("run")
assert output == """\
177.00 c2 c3
Ana Quiroga 4.17
0 left
[4.17]
twice at Madrid
retyped from c3
two claims have the id 'c1'
c1 UK
""", output
