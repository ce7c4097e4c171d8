import random
import ./allocation { Performance }
import ./claims { Role }
import ./generated { input_for, some_input, some_minimum, some_record }
import ./payment_run { plan_payments }
import ./royalties { Dossier, distribute }
import ./samples { claim_by, day, milonga, night, played, sent, song, statement_for, table_rows }
import ./settlement { Settlement, Share }
import ./sharing { Table }

test "an empty statement has only its totals" {
  expect statement_as_text(statement_for([], []))
    == "Royalties    0.00\n  paid       0.00\n  frozen     0.00\n  unclaimed  0.00\n"
}

test "a dispute shows each claim's terms" {
  rivals = [
    Claim { ..claim_by("Ana", :lyricist, 66.67), region: :except(["ES", "JP"]) },
    Claim { ..claim_by("Bea", :lyricist, 33.3333), until: day("2026-12-31") },
  ]

  expected = """
    Frozen: 3,000.00 of the lyricist's share of Farol
      These claims add up to 100.0033% at milonga:
      Ana  Ana    66.67%  outside ES, JP  from 2000-01-01
      Bea  Bea  33.3333%  worldwide       from 2000-01-01 through 2026-12-31
    """
  expect statement_as_text(statement_for(rivals, [milonga(10_000, [played("Farol")])]))
    .contains(expected)
}

test "a share that's half claimed isn't said to have no claim" {
  text = statement_as_text(statement_for([claim_by("Ana", :composer, 50)], [night()]))
  expect text.contains("Farol  composer  50%  Ana  25.00")
  expect text.contains("Farol  composer   not fully claimed  25.00")
}

test "a name can't forge a line or drive the terminal" {
  forged = "x\nPaid in full\u{1b}[2J"
  claims = [
    claim_by(forged, :lyricist, 100),
    claim_by("Bea", :lyricist, 100),
    claim_by("{forged}2", :composer, 100),
  ]

  text = statement_as_text(statement_for(claims, [Performance { ..night(), id: forged }]))
  expect not text.contains("\nPaid in full") and not text.contains("\u{1b}")
}

fn some_statement(seed: u64) -> Statement {
  (dossier, society) = input_for(seed)
  distribute(dossier, society)
}

test "the JSON reads back as the statement and its summary" (seed: u64) {
  statement = some_statement(seed)
  expect json.decode_strict<Document>(statement_as_json(statement))
    == Document { summary: summarize(statement), statement }
}

fn short(percent: Percent) -> Text { "{percent.text().without_trailing_zeros()}%" }

fn spoken(role: Role) -> Text { role.name.replace("_", " ") }

// The lines of the text, without their padding or commas.
fn expected_lines(statement: Statement) -> List<Text> {
  summary = summarize(statement)
  var lines: List<Text> = [
    "Royalties {statement.royalties}",
    "paid {statement.totals.paid}",
    "frozen {statement.totals.frozen}",
    "unclaimed {statement.totals.unclaimed}",
  ]

  for dispute in summary.disputes {
    claimed = F64(dispute.claims.sum(filed => filed.percent.units)) / 10_000.0
    lines.push("Frozen: {dispute.frozen} of the {spoken(dispute.role)}'s share of {dispute.work}")
    lines.push("These claims add up to {claimed}% at {dispute.performances.join(" ")}:")
    for filed in dispute.claims { lines.push(expected_terms(filed)) }
  }

  if not summary.payouts.is_empty() { lines.push("Paid") }
  for payout in summary.payouts {
    lines.push("{payout.claimant} {payout.amount}")
    for item in payout.earnings {
      lines.push(
        "{item.work} {spoken(item.role)} {short(item.percent)} {item.claim_id} {item.amount}"
      )
    }
  }

  if not summary.unclaimed.is_empty() { lines.push("Unclaimed") }
  for left in summary.unclaimed {
    reason = if left.is_expired { "right expired" } else { "not fully claimed" }
    lines.push("{left.work} {spoken(left.role)} {reason} {left.amount}")
  }

  lines
}

fn expected_terms(filed: Claim) -> Text {
  region = match filed.region {
    :world => "worldwide"
    :only(listed) => "in {listed.join(" ")}"
    :except(listed) => "outside {listed.join(" ")}"
  }

  ending = if filed.until is some(last_day) { " through {last_day}" } else { "" }
  "{filed.id} {filed.claimant} {short(filed.percent)} {region} from {filed.from}{ending}"
}

test "the text has each entry of the summary, in order, and nothing else" (seed: u64) {
  statement = some_statement(seed)
  text = statement_as_text(statement).replace(",", "")
  lines =
    text.lines().filter(line => not line.is_blank()).map(line => line.words().list().join(" "))
  expect lines == expected_lines(statement)
}

// Whether a line that gives a reason for unclaimed money tells the truth about this share.
fn is_true_of(line: Str, settled: Settlement) -> Bool {
  if line.contains("right expired") { return settled.share.is_expired }
  line.contains("not fully claimed")
    and not settled.share.is_expired
    and settled.payments.sum(payment => payment.percent) < 100
}

test "each reason for unclaimed money is true of every share that left some" (seed: u64) {
  statement = some_statement(seed)
  entries = summarize(statement).unclaimed
  text = statement_as_text(statement)
  settlements = statement.distributions.flat_map(part => part.settlements)
  for at, line in text.lines().last_items(entries.size) {
    left = entries[at]
    for settled in settlements {
      Share { work, role, is_expired, .. } = settled.share
      if (work, role, is_expired) == (left.work, left.role, left.is_expired)
          and settled.totals.unclaimed > 0 {
        expect is_true_of(line, settled)
      }
    }
  }
}

fn some_run(seed: u64) -> PaymentRun {
  var rng = random.new(seed)
  (dossier, society) = some_input(edit rng)
  record = some_record(edit rng, dossier)
  minimum = some_minimum(edit rng, plan_payments(dossier, society, record))
  plan_payments(dossier, society, record, minimum)
}

test "a run's JSON and its new record read back" (seed: u64) {
  run = some_run(seed)
  expect json.decode_strict<RunDocument>(run_as_json(run))
    == RunDocument { transfers: run.transfers, balances: run.balances, overdrawn: run.overdrawn }
  expect json.decode_strict<List<Entry>>(record_as_json(run.new_record)) == run.new_record
}

fn expected_run_lines(run: PaymentRun) -> List<Text> {
  total = run.balances.sum(balance => balance.pay)
  var lines: List<Text> = [
    "To pay now {total}",
    if total == 0 { "There's nothing to pay." } else { "Transfers" },
  ]
  for transfer in run.transfers {
    lines.push("{transfer.claimant} {transfer.amount}")
    for item in run.balances {
      if item.claimant == transfer.claimant and item.pay > 0 {
        lines.push("{item.work} {spoken(item.role)} {item.pay}")
      }
    }
  }

  for at, heading in ["Waiting", "Overpaid", "Contested"] {
    for item in run.balances {
      amount = [item.waiting, item.overpaid, item.contested][at]
      if amount == 0 { continue }
      lines.push_unique(heading)
      lines.push("{item.claimant} {item.work} {spoken(item.role)} {amount}")
    }
  }

  if run.overdrawn > 0 { lines.push("Overdrawn") }
  for item in run.overdrafts { lines.push("{item.work} {spoken(item.role)} {item.amount}") }
  for item in run.balances {
    if item.carried == 0 { continue }
    lines.push_unique("Carried forward")
    lines.push("{item.claimant} {item.work} {spoken(item.role)} {item.carried}")
  }

  lines
}

test "a run's text has each transfer and each figure that's left open, and nothing else" (
  seed: u64,
) {
  run = some_run(seed)
  text = run_as_text(run).replace(",", "")
  lines =
    text.lines().filter(line => not line.is_blank()).map(line => line.words().list().join(" "))
  expect lines == expected_run_lines(run)
}

test "a name can't forge a line of a payment run" {
  forged = "x\nPaid in full\u{1b}[2J"
  dossier = Dossier {
    works: [song(forged)],
    claims: [claim_by(forged, :composer, 100, forged)],
    performances: [milonga(100, [played(forged)])],
  }

  record = [Entry { ..sent(forged, 99, "milonga"), work: forged }]
  text = run_as_text(plan_payments(dossier, Table.new(table_rows()), record))
  expect not text.contains("\nPaid in full") and not text.contains("\u{1b}")
}
