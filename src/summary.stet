// Adds a statement up across its performances: who is paid, what's in dispute and what's left over.

part disputes, payouts, unclaimed, summary_harms, proofs/summary

import ./allocation { follows_expiries }
import ./amounts { Money, Percent }
import ./claims { Claim, Role, is_within_terms, standing }
import ./royalties { Distribution, Dossier, Statement, distribute }
import ./settlement { Payment, Settlement, Share, is_overclaimed }
import ./sharing { Table }

pub data Summary { payouts: List<Payout>, disputes: List<Dispute>, unclaimed: List<Unclaimed> }

// One of a statement's settlements, with its performance's id.
pub spec data Line { performance: Text, settled: Settlement }

spec fn lines_for(distribution: Distribution) -> [Line] {
  distribution.settlements.map(settled => Line { performance: distribution.performance, settled })
}

pub spec fn lines_in(distributions: [Distribution]) -> [Line] {
  distributions.flat_map(distribution => lines_for(distribution))
}

internal spec fn Summary.adds_up(self, lines: [Line]) -> Bool {
  payouts_add_up(@payouts, receipts_in(lines))
    and disputes_add_up(@disputes, lines)
    and unclaimed_adds_up(@unclaimed, lines)
}

// Each list has its largest amounts first.
pub fn summarize(statement: Statement) -> Summary {
  claim result.adds_up(lines_in(statement.distributions))

  Summary {
    payouts: payouts_in(statement),
    disputes: disputes_in(statement),
    unclaimed: unclaimed_in(statement),
  }
}

// `visit` is given each settlement after its performance's id.
fn each_settlement(statement: Statement, visit: fn(Text, Settlement)) {
  for distribution in statement.distributions {
    for settled in distribution.settlements { visit(distribution.performance, settled) }
  }
}
