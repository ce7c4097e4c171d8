import json
import ./allocation { Performance }
import ./claims { Claim }
import ./samples { claim_by, disputed_at_home, june, march, played, season, sent, song }
import ./sharing { Row }

const example_table: Str = embed "../example/table.json"

// With this table, Farol's composer and lyricist each have 375.00 of a fee of 1,000.00.
fn plan(dossier: Dossier, record: [Entry]) -> PaymentRun {
  plan_payments(dossier, Table.new(json.decode_strict<List<Row>>(example_table)), record)
}

fn PaymentRun.transfer_lines(self) -> List<Text> {
  @transfers.map(transfer => "{transfer.claimant} {transfer.amount}")
}

// Each balance, with its figures that aren't 0.
fn PaymentRun.balance_lines(self) -> List<Text> {
  @balances.map(balance => {
    figures = [
      ("earned", balance.earned),
      ("received", balance.received),
      ("contested", balance.contested),
      ("pay", balance.pay),
      ("waiting", balance.waiting),
      ("overpaid", balance.overpaid),
    ]

    var line = "{balance.claimant} {balance.role.name}"
    for (name, amount) in figures {
      if amount > 0 { line += " {name} {amount}" }
    }

    line
  })
}

test "once a dispute is settled, only what's newly owed is paid" {
  var dossier = season([
    claim_by("Carlos", :composer, 100),
    claim_by("Ana", :lyricist, 100),
    claim_by("Muñoz", :lyricist, 50),
  ])

  first = plan(dossier, [])
  expect first.transfer_lines() == ["Carlos 375.00"]
  expect first.new_record == [sent("Carlos", 375, role: :composer)]

  dossier.claims[1] = Claim { ..dossier.claims[1], percent: 50 }
  second = plan(dossier, first.new_record)
  expect second.transfer_lines() == ["Ana 187.50", "Muñoz 187.50"]
  expect second.new_record == first.new_record + [sent("Ana", 187.50), sent("Muñoz", 187.50)]

  third = plan(dossier, second.new_record)
  expect third.transfers == [] and third.new_record == second.new_record
}

test "an overpayment isn't recovered from another account" {
  claims = [
    claim_by("Ana", :lyricist, 50),
    claim_by("Muñoz", :lyricist, 50),
    claim_by("Ana", :composer, 100),
  ]
  run = plan(season(claims), [sent("Ana", 375)])
  expect run.transfer_lines() == ["Ana 375.00"]
  expect run.balance_lines() == [
    "Ana composer earned 375.00 pay 375.00",
    "Ana lyricist earned 187.50 received 375.00 overpaid 187.50",
    "Muñoz lyricist earned 187.50 waiting 187.50",
  ]
}

test "later earnings wear an overpayment down" {
  claims = [claim_by("Ana", :lyricist, 50), claim_by("Muñoz", :lyricist, 50)]
  run = plan(season(claims, [march(), june()]), [sent("Ana", 375)])
  expect run.transfer_lines() == ["Muñoz 375.00"]
  expect run.new_record == [sent("Ana", 375), sent("Muñoz", 187.50), sent("Muñoz", 187.50, "June")]
  expect run.balance_lines()
    == ["Ana lyricist earned 375.00 received 375.00", "Muñoz lyricist earned 375.00 pay 375.00"]
}

test "an entry on a frozen share is contested, and holds nobody else up" {
  run = plan(season(disputed_at_home(), [march(), june()]), [sent("Ana", 375)])
  expect run.transfer_lines() == ["Beto 375.00"]
  expect run.balance_lines()
    == ["Ana lyricist contested 375.00", "Beto lyricist earned 375.00 pay 375.00"]
}

test "frozen money doesn't make up for an overpayment" {
  run = plan(season(disputed_at_home(), [march(), june()]), [sent("Ana", 375, "June")])
  expect run.transfers == [] and run.overdrawn == 0
  expect run.balance_lines() == [
    "Ana lyricist received 375.00 overpaid 375.00",
    "Beto lyricist earned 375.00 waiting 375.00",
  ]
}

test "too little is divided in proportion, with a spare cent for the first name" {
  claims = [claim_by("Muñoz", :lyricist, 50), claim_by("Ana", :lyricist, 50)]
  run = plan(season(claims), [sent("Zoe", 274.99)])
  expect run.transfer_lines() == ["Ana 50.01", "Muñoz 50.00"]
  expect run.balance_lines() == [
    "Ana lyricist earned 187.50 pay 50.01 waiting 137.49",
    "Muñoz lyricist earned 187.50 pay 50.00 waiting 137.50",
    "Zoe lyricist received 274.99 overpaid 274.99",
  ]
}

test "a corrected fee overdraws one account, and leaves the others whole" {
  claims = [claim_by("Carlos", :composer, 100), claim_by("Ana", :lyricist, 100)]
  run = plan(season(claims, [march(800)]), [sent("Carlos", 375, role: :composer)])
  expect run.transfer_lines() == ["Ana 300.00"]
  expect run.balance_lines() == [
    "Ana lyricist earned 300.00 pay 300.00",
    "Carlos composer earned 300.00 received 375.00 overpaid 75.00",
  ]
  expect run.overdrafts == [Overdraft { work: "Farol", role: :composer, amount: 75 }]
  expect run.overdrawn == 75
}

test "a work that's struck from its only set list is overdrawn, and has no dispute" {
  corrected = season(disputed_at_home(), [Performance { ..march(), set_list: [played("Sur")] }])
  dossier = Dossier { ..corrected, works: [song("Farol"), song("Sur")] }
  run = plan(dossier, [sent("Ana", 375), sent("Ana", 10, role: :composer)])
  expect run.transfers == [] and run.overdrawn == 385
  expect run.balance_lines() == [
    "Ana composer received 10.00 overpaid 10.00",
    "Ana lyricist received 375.00 overpaid 375.00",
  ]
}

test "a record is refused only if a figure would overflow" {
  most = Money.units(Int.max_value())
  dossier = season([claim_by("Carlos", :composer, 100)])
  expect plan(dossier, [sent("Ana", most), sent("Bea", 0.01)]) fails :record_too_large
  expect plan(dossier, [
    sent("Ana", most),
    sent("Bea", most, role: :composer),
  ]) fails :record_too_large
  expect plan(dossier, [sent("Ana", most), sent("Carlos", 375, role: :composer)]).overdrawn
    == most - 375
}

test "a payment fills a claimant's performances in the dossier's order, and not by date" {
  dossier = season(
    [claim_by("Ana", :lyricist, 100)],
    [june(), march(), Performance { ..march(), id: "April" }],
  )
  run = plan(dossier, [sent("Ana", 5), sent("Zoe", 700), sent("Ana", 100, "June")])
  expect run.transfer_lines() == ["Ana 320.00"]
  expect run.new_record == [sent("Ana", 50), sent("Zoe", 700), sent("Ana", 375, "June")]
}

test "a new record is accepted even if its grand total overflows" {
  dossier = season([claim_by("Carlos", :composer, 100)])
  run = plan(dossier, [sent("Ana", Money.units(Int.max_value()))])
  expect run.transfer_lines() == ["Carlos 375.00"]
  expect plan(dossier, run.new_record).transfers == []
}
