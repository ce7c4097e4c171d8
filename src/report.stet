// Writes a statement or a payment run out, for people or for programs.

part run_report

import json { Json }
import printf { replace_control_chars }
import unicode { format_table }
import ./accounts { Balance }
import ./amounts { Money, Percent }
import ./claims { Claim }
import ./payment_run { Overdraft, PaymentRun, Transfer }
import ./places { Region }
import ./record { Entry }
import ./royalties { Statement }
import ./summary { Dispute, Payout, Summary, Unclaimed, summarize }

data Document is Json { summary: Summary, statement: Statement }

pub fn statement_as_json(take statement: Statement) -> Text {
  json.pretty(json.encode(Document { summary: summarize(statement), statement })) + "\n"
}

pub fn statement_as_text(statement: Statement) -> Text {
  Summary { payouts, disputes, unclaimed } = summarize(statement)
  var sections: List<Text> = [totals_section(statement)]
  for dispute in disputes { sections.push(dispute_section(dispute)) }
  if not payouts.is_empty() { sections.push(paid_section(payouts)) }
  if not unclaimed.is_empty() { sections.push(unclaimed_section(unclaimed)) }
  sections.join("\n")
}

fn totals_section(statement: Statement) -> Text {
  rows: List<List<Text>> = [
    ["Royalties", money_text(statement.royalties)],
    ["  paid", money_text(statement.totals.paid)],
    ["  frozen", money_text(statement.totals.frozen)],
    ["  unclaimed", money_text(statement.totals.unclaimed)],
  ]

  format_table(rows, [:left, :right])
}

fn dispute_section(dispute: Dispute) -> Text {
  claimed = dispute.claims.sum(filed => filed.percent).text().without_trailing_zeros()
  heading =
    "Frozen: {money_text(dispute.frozen)} of the {dispute.role.in_words}'s share of {dispute.work}"
  reason = "  These claims add up to {claimed}% at {dispute.performances.join(", ")}:"
  var rows = List<List<Text>>()
  for filed in dispute.claims {
    rows.push([
      "  {filed.id}",
      filed.claimant,
      percent_text(filed.percent),
      region_text(filed.region),
      dates_text(filed),
    ])
  }

  listing = format_table(rows, [:left, :left, :right])
  "{replace_control_chars(heading)}\n{replace_control_chars(reason)}\n{listing}"
}

fn paid_section(payouts: [Payout]) -> Text {
  var rows = List<List<Text>>()
  for payout in payouts {
    rows.push(["  {payout.claimant}", "", "", "", "", money_text(payout.amount)])
    for earning in payout.earnings {
      rows.push([
        "    {earning.work}",
        earning.role.in_words,
        percent_text(earning.percent),
        earning.claim_id,
        money_text(earning.amount),
      ])
    }
  }

  "Paid\n" + format_table(rows, [:left, :left, :right, :left, :right, :right])
}

fn unclaimed_section(entries: [Unclaimed]) -> Text {
  var rows = List<List<Text>>()
  for entry in entries {
    reason = if entry.is_expired { "right expired" } else { "not fully claimed" }
    rows.push(["  {entry.work}", entry.role.in_words, reason, money_text(entry.amount)])
  }

  "Unclaimed\n" + format_table(rows, [:left, :left, :left, :right])
}

fn money_text(amount: Money) -> Text { amount.text().with_commas() }

fn percent_text(percent: Percent) -> Text { "{percent.text().without_trailing_zeros()}%" }

fn region_text(region: Region) -> Text {
  match region {
    :world | :except([]) => "worldwide"
    :only(listed) => "in {listed.join(", ")}"
    :except(listed) => "outside {listed.join(", ")}"
  }
}

fn dates_text(filed: Claim) -> Text {
  last_day = filed.until else return "from {filed.from}"
  "from {filed.from} through {last_day}"
}
