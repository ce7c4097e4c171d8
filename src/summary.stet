// Adds a statement up across its performances: who is paid, what's in dispute and what's left over.

import ./amounts { Money, Percent }
import ./claims { Claim, Role }
import ./royalties { Statement }
import ./settlement { Settlement }

// What one claim earned.
pub data Earning { claim_id: Text, work: Text, role: Role, percent: Percent, amount: Money = 0 }

pub data Payout { claimant: Text, amount: Money, earnings: List<Earning> }

// A set of claims that collide, and the performances at which exactly that set did.
pub data Dispute {
  work: Text,
  role: Role,
  claims: List<Claim>,
  frozen: Money = 0,
  performances: List<Text> = [],
}

pub data Unclaimed { work: Text, role: Role, is_expired: Bool, amount: Money }

pub data Summary { payouts: List<Payout>, disputes: List<Dispute>, unclaimed: List<Unclaimed> }

// Each list has its largest amounts first.
pub fn summarize(statement: Statement) -> Summary {
  Summary {
    payouts: payouts_in(statement),
    disputes: disputes_in(statement),
    unclaimed: unclaimed_in(statement),
  }
}

// `visit` is given each settlement after its performance's id.
fn each_settlement(statement: Statement, visit: fn(Text, Settlement)) {
  for distribution in statement.distributions {
    for settled in distribution.settlements { visit(distribution.performance, settled) }
  }
}

fn payouts_in(statement: Statement) -> List<Payout> {
  var by_claimant = Map<Text, Map<Text, Earning>>()
  each_settlement(statement, (_, settled) => {
    share = settled.share
    for payment in settled.payments {
      edit by_claim = by_claimant.get_or_insert(payment.claimant, Map())
      edit earning = by_claim.get_or_insert_by(payment.claim_id, () => Earning {
        claim_id: payment.claim_id,
        work: share.work,
        role: share.role,
        percent: payment.percent,
      })

      earning.amount += payment.amount
    }
  })

  payouts = by_claimant.map((claimant, by_claim) => {
    earnings = by_claim.values().sorted_by(earning => -earning.amount.units)
    Payout { claimant, amount: earnings.sum(earning => earning.amount), earnings }
  })

  payouts.sorted_by(payout => -payout.amount.units)
}

fn disputes_in(statement: Statement) -> List<Dispute> {
  var by_claim_ids = Map<List<Text>, Dispute>()
  each_settlement(statement, (performance, settled) => {
    if settled.colliding.is_empty() { return }
    edit dispute = by_claim_ids.get_or_insert_by(
      settled.colliding.map(filed => filed.id),
      () => Dispute {
        work: settled.share.work,
        role: settled.share.role,
        claims: settled.colliding,
      },
    )

    dispute.frozen += settled.totals.frozen

    // A song that's played both with and without its lyrics is settled twice in one performance.
    if dispute.performances.last() != performance { dispute.performances.push(performance) }
  })

  by_claim_ids.values().sorted_by(dispute => -dispute.frozen.units)
}

fn unclaimed_in(statement: Statement) -> List<Unclaimed> {
  var by_share = Map<(Text, Role, Bool), Money>()
  each_settlement(statement, (_, settled) => {
    if settled.totals.unclaimed == 0 { return }
    share = settled.share
    by_share.get_or_insert(
      (share.work, share.role, share.is_expired),
      0,
    ) += settled.totals.unclaimed
  })

  entries =
    by_share.map(((work, role, is_expired), amount) => Unclaimed { work, role, is_expired, amount })
  entries.sorted_by(entry => -entry.amount.units)
}
