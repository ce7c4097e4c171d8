// People are paid from the summary, so these follow the rules all the way from a dossier to it.
// Each requires of the summary just what `summarize` claims.

part of summary

// What's listed as paid, frozen and unclaimed is what the statement has, and equals the fees.
pub proof fn the_summary_equals_the_fees(
  dossier: Dossier,
  society: Table,
  statement: Statement,
  summary: Summary,
) {
  require distribute(dossier, society) returns made and identical(made, statement)
  require summary.adds_up(lines_in(statement.distributions))

  spec paid = summary.payouts.sum(payout => payout.amount.units)
  spec frozen = summary.disputes.sum(dispute => dispute.frozen.units)
  spec unclaimed = summary.unclaimed.sum(entry => entry.amount.units)
  claim paid == statement.totals.paid.units
  claim frozen == statement.totals.frozen.units
  claim unclaimed == statement.totals.unclaimed.units
  claim paid + frozen + unclaimed == dossier.performances.sum(performance => performance.fee.units)

  lines_follow_the_dossier(dossier, society, statement)
  lines_have_the_totals(statement.distributions)
  spec lines = lines_in(statement.distributions)
  prove every line in lines {
    if line.settled.colliding.is_empty() { line.settled.totals.frozen == 0 }
  }
}

// Each earning is on a claim that its payee filed, and every cent of it comes from performances at
// which that claim was in force, on a protected right that wasn't overclaimed.
pub proof fn every_cent_paid_out_was_earned(
  dossier: Dossier,
  society: Table,
  statement: Statement,
  summary: Summary,
) {
  spec lines = lines_in(statement.distributions)

  require distribute(dossier, society) returns made and identical(made, statement)
  require summary.adds_up(lines)

  claim every payout in summary.payouts {
    every earning in payout.earnings { earning.was_earned(payout.claimant, dossier, lines) }
  } by {
    lines_follow_the_dossier(dossier, society, statement)
    earning_was_earned(earning, payout.claimant, dossier, lines)
  }
}

// At each performance that a dispute names, its claims are exactly those in force, and exceed 100%.
pub proof fn every_dispute_is_real(
  dossier: Dossier,
  society: Table,
  statement: Statement,
  summary: Summary,
) {
  spec lines = lines_in(statement.distributions)

  require distribute(dossier, society) returns made and identical(made, statement)
  require summary.adds_up(lines)

  claim every dispute in summary.disputes {
    every id in dispute.performances { dispute.is_real_at(id, dossier) }
  } by {
    lines_follow_the_dossier(dossier, society, statement)
    dispute_is_real(dispute, id, dossier, lines)
  }
}

spec fn Earning.was_earned(self, claimant: Text, dossier: Dossier, lines: [Line]) -> Bool {
  any filed in dossier.claims {
    (filed.id, filed.claimant, filed.work, filed.role, filed.percent)
        == (@claim_id, claimant, @work, @role, @percent)
      and @amount.units == rightly_paid_on(filed, dossier, lines)
  }
}

spec fn rightly_paid_on(filed: Claim, dossier: Dossier, lines: [Line]) -> Int {
  lines.sum(line => if line.may_pay(filed, dossier) {
    paid_on(receipts_for(line.settled), filed.claimant, filed.id)
  } else {
    0
  })
}

spec fn Line.may_pay(self, filed: Claim, dossier: Dossier) -> Bool {
  opaque
  @settled.share.work == filed.work
    and @settled.share.role == filed.role
    and any night in dossier.performances {
      night.id == @performance
        and is_within_terms(filed, night.occasion())
        and not is_overclaimed(standing(dossier.claims, filed.work, filed.role, night.occasion()))
        and any work in dossier.works {
          work.id == filed.work and work.protects_role(filed.role, night.occasion())
        }
    }
}

spec fn Dispute.is_real_at(self, id: Text, dossier: Dossier) -> Bool {
  is_overclaimed(@claims) and any night in dossier.performances {
    night.id == id and @claims == standing(dossier.claims, @work, @role, night.occasion())
  }
}
