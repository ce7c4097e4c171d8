// Adds a statement up across its performances: who is paid, what's in dispute and what's left over.

part payouts

import ./amounts { Money, Percent }
import ./claims { Claim, Role }
import ./royalties { Distribution, Statement }
import ./settlement { Payment, Settlement, Share }

// A set of claims that collide, and the performances at which exactly that set did.
pub data Dispute {
  work: Text,
  role: Role,
  claims: List<Claim>,
  frozen: Money = 0,
  performances: List<Text> = [],
}

pub data Unclaimed { work: Text, role: Role, is_expired: Bool, amount: Money }

pub data Summary { payouts: List<Payout>, disputes: List<Dispute>, unclaimed: List<Unclaimed> }

// One of a statement's settlements, with its performance's id.
pub spec data Line { performance: Text, settled: Settlement }

spec fn lines_for(distribution: Distribution) -> [Line] {
  distribution.settlements.map(settled => Line { performance: distribution.performance, settled })
}

pub spec fn lines_in(distributions: [Distribution]) -> [Line] {
  distributions.flat_map(distribution => lines_for(distribution))
}

// Each list has its largest amounts first.
pub fn summarize(statement: Statement) -> Summary {
  spec lines = lines_in(statement.distributions)
  claim payouts_add_up(result.payouts, receipts_in(lines))

  Summary {
    payouts: payouts_in(statement),
    disputes: disputes_in(statement),
    unclaimed: unclaimed_in(statement),
  }
}

// `visit` is given each settlement after its performance's id.
fn each_settlement(statement: Statement, visit: fn(Text, Settlement)) {
  for distribution in statement.distributions {
    for settled in distribution.settlements { visit(distribution.performance, settled) }
  }
}

fn disputes_in(statement: Statement) -> List<Dispute> {
  var by_claim_ids = Map<List<Text>, Dispute>()
  each_settlement(statement, (performance, settled) => {
    if settled.colliding.is_empty() { return }
    edit dispute = by_claim_ids.get_or_insert_by(
      settled.colliding.map(filed => filed.id),
      () => Dispute {
        work: settled.share.work,
        role: settled.share.role,
        claims: settled.colliding,
      },
    )

    dispute.frozen += settled.totals.frozen

    // A song that's played both with and without its lyrics is settled twice in one performance.
    if dispute.performances.last() != performance { dispute.performances.push(performance) }
  })

  by_claim_ids.values().sorted_by(dispute => -dispute.frozen.units)
}

fn unclaimed_in(statement: Statement) -> List<Unclaimed> {
  var by_share = Map<(Text, Role, Bool), Money>()
  each_settlement(statement, (_, settled) => {
    if settled.totals.unclaimed == 0 { return }
    share = settled.share
    by_share.get_or_insert(
      (share.work, share.role, share.is_expired),
      0,
    ) += settled.totals.unclaimed
  })

  entries =
    by_share.map(((work, role, is_expired), amount) => Unclaimed { work, role, is_expired, amount })
  entries.sorted_by(entry => -entry.amount.units)
}
