// Sorts a statement's shares and a record's entries into accounts, one for each work and role.

part account_rules, balances, bookings, proofs/accounts

import ./allocation { Performance }
import ./amounts {
  Money, Percent, divide, is_in_proportion, subtotals, sum_by_key, sums_agree_by_key, whole,
  without_repeats,
}
import ./claims { Role, standing }
import ./record { Entry }
import ./royalties { Distribution, Dossier, Statement, distribute }
import ./settlement { Settlement, is_overclaimed }
import ./sharing { Table }

// A work and a role.
pub type AccountId = (Text, Role)

// A claimant at a performance. An account has at most one entry for each slot.
pub data Slot { performance: Text, claimant: Text }

// What one claim earned from a share.
pub data Due { slot: Slot, amount: Money }

// What one of the claims that collide on a share asks for.
pub data Demand { claimant: Text, percent: Percent }

// One of a statement's shares. A work that's both sung and not at a performance has two for a role.
pub data Deposit {
  account: AccountId,
  performance: Text,
  amount: Money,
  dues: List<Due>,
  demands: List<Demand>,
}

fn Deposit.is_frozen(self) -> Bool { not @demands.is_empty() }

// An account is worked out from nothing but these fields, so no money can move between two.
pub data Account { work: Text, role: Role, deposits: List<Deposit>, entries: List<Entry> }

pub spec fn Account.id(self) -> AccountId { (@work, @role) }

pub spec fn deposits_at(distribution: Distribution) -> [Deposit] {
  distribution.settlements.map(settled => deposit_of(distribution.performance, settled))
}

pub spec fn deposits_to(id: AccountId, statement: Statement) -> [Deposit] {
  statement.distributions
    .flat_map(part => deposits_at(part))
    .filter(deposit => deposit.account == id)
}

pub spec fn entries_of(id: AccountId, record: [Entry]) -> [Entry] {
  record.filter(entry => (entry.work, entry.role) == id)
}

// Each account has exactly its own shares and entries, and each of those is in an account.
pub spec fn are_accounts_of(accounts: [Account], statement: Statement, record: [Entry]) -> Bool {
  accounts.all_distinct(account => account.id())
    and (every account in accounts {
      account.deposits == deposits_to(account.id(), statement)
        and account.entries == entries_of(account.id(), record)
    })
    and every id: AccountId {
      (any account in accounts { account.id() == id })
        == (deposits_to(id, statement).size > 0 or entries_of(id, record).size > 0)
    }
}

fn entry_slot(entry: Entry) -> Slot {
  // The rules about accounts have their own version, so that they can catch a slip in this one.
  claim result == slot_of(entry)

  Slot { performance: entry.performance, claimant: entry.claimant }
}

fn deposit_of(performance: Text, settled: Settlement) -> Deposit {
  // The rules about accounts call this too, so they can't catch a slip in it.
  claim result.account == (settled.share.work, settled.share.role)
    and result.performance == performance
    and result.amount == settled.share.amount
  claim result.dues.map(due => (due.slot.performance, due.slot.claimant, due.amount))
    == settled.payments.map(payment => (performance, payment.claimant, payment.amount))
  claim result.demands.map(demand => (demand.claimant, demand.percent))
    == settled.colliding.map(filed => (Text(filed.claimant), filed.percent))

  Deposit {
    account: (settled.share.work, settled.share.role),
    performance,
    amount: settled.share.amount,
    dues: settled.payments.map(payment => Due {
      slot: Slot { performance, claimant: payment.claimant },
      amount: payment.amount,
    }),
    demands: settled.colliding.map(filed => Demand {
      claimant: filed.claimant,
      percent: filed.percent,
    }),
  }
}

fn deposits_in(statement: Statement) -> List<Deposit> {
  claim result == statement.distributions.flat_map(part => deposits_at(part))

  statement.distributions.flat_map(
    part => part.settlements.map(settled => deposit_of(part.performance, settled))
  )
}

// Each account that has a share or an entry, sorted by work and role.
pub fn accounts_in(statement: Statement, record: [Entry]) -> List<Account> {
  claim are_accounts_of(result, statement, record)

  deposits = deposits_in(statement).group_by(deposit => deposit.account)
  entries = record.group_by(entry => (entry.work, entry.role))
  ids = Set.of(deposits.keys() + entries.keys()).keys().sorted_by(id => (id.0[..], Int(id.1)))
  prove ids.all_distinct(id => id)
  prove every id: AccountId { (deposits.get(id) else []) == deposits_to(id, statement) }
  prove every id: AccountId { (entries.get(id) else []) == entries_of(id, record) }
  prove every id: AccountId {
    ids.has(id) == (deposits_to(id, statement).size > 0 or entries_of(id, record).size > 0)
  }

  ids.map(id => Account {
    work: id.0,
    role: id.1,
    deposits: deposits.get(id) else [],
    entries: entries.get(id) else [],
  })
}
