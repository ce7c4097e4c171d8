// Sorts a statement's shares and a record's entries into accounts, one for each work and role.

part account_rules, balances, bookings, proofs/accounts

import ./amounts {
  Money, divide, is_in_proportion, subtotals, sum_by_key, sums_agree_by_key, without_repeats,
}
import ./claims { Role }
import ./record { Entry }
import ./royalties { Distribution, Statement }
import ./settlement { Settlement }

// A work and a role.
pub type AccountId = (Text, Role)

// What one claim earned from a share.
pub data Due { performance: Text, claimant: Text, amount: Money }

// One of a statement's shares. A work that's both sung and not at a performance has two for a role.
pub data Deposit {
  account: AccountId,
  performance: Text,
  amount: Money,
  is_frozen: Bool,
  dues: List<Due>,
}

// An account is worked out from nothing but these fields, so no money can move between two.
pub data Account { work: Text, role: Role, deposits: List<Deposit>, entries: List<Entry> }

fn deposit_of(performance: Text, settled: Settlement) -> Deposit {
  Deposit {
    account: (settled.share.work, settled.share.role),
    performance,
    amount: settled.share.amount,
    is_frozen: not settled.colliding.is_empty(),
    dues: settled.payments.map(payment => Due {
      performance,
      claimant: payment.claimant,
      amount: payment.amount,
    }),
  }
}

fn deposits_in(statement: Statement) -> List<Deposit> {
  statement.distributions.flat_map(
    part => part.settlements.map(settled => deposit_of(part.performance, settled))
  )
}

// Each account that has a share or an entry, sorted by work and role.
pub fn accounts_in(statement: Statement, record: [Entry]) -> List<Account> {
  deposits = deposits_in(statement).group_by(deposit => deposit.account)
  entries = record.group_by(entry => (entry.work, entry.role))
  ids = Set.of(deposits.keys() + entries.keys()).keys().sorted_by(id => (id.0[..], Int(id.1)))
  ids.map(id => Account {
    work: id.0,
    role: id.1,
    deposits: deposits.get(id) else [],
    entries: entries.get(id) else [],
  })
}
