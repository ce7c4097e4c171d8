// Says what to pay now, given what has already been sent.

import ./accounts { Account, Balance, accounts_in }
import ./amounts { Money, subtotals }
import ./claims { Role }
import ./problems { Problem }
import ./record { Entry, check_record, with_bookings }
import ./royalties { Dossier, distribute }
import ./sharing { Table }

// All that one claimant is to be sent now, from all of their accounts.
pub data Transfer { claimant: Text, amount: Money }

// How far an account's entries are above its shares.
pub data Overdraft { work: Text, role: Role, amount: Money }

pub data PaymentRun {
  transfers: List<Transfer>,    // sorted by claimant
  balances: List<Balance>,      // sorted by claimant, work and role
  overdrafts: List<Overdraft>,  // sorted by work and role
  overdrawn: Money,             // the total of the overdrafts
  new_record: List<Entry>,      // the record once the transfers have been sent
}

pub fn plan_payments(dossier: Dossier, society: Table, record: [Entry]) -> PaymentRun
    fails Problem {
  statement = distribute(dossier, society)
  check_record(record, dossier)
  accounts = accounts_in(statement, record)

  // Each of an account's figures is a part of this total or of the fees, so none can overflow.
  for account in accounts {
    _ = checked_total(account.entries.map(entry => entry.amount))
  }

  var balances = List<Balance>(), bookings = List<Entry>()
  for account in accounts {
    own = account.balances()
    bookings.append(account.bookings(own))
    balances.append(own)
  }

  balances.sort_by(balance => balance.claimant[..])
  overdrafts = overdrafts_in(accounts)
  PaymentRun {
    transfers: transfers_for(balances),
    balances,
    overdrawn: checked_total(overdrafts.map(overdraft => overdraft.amount)),
    overdrafts,
    new_record: with_bookings(record, bookings),
  }
}

fn checked_total(amounts: [Money]) -> Money {
  var total: Money = 0
  for amount in amounts {
    total = total.checked_add(amount) else fail Problem.record_too_large
  }

  total
}

fn transfers_for(balances: [Balance]) -> List<Transfer> {
  payable = balances.filter(balance => balance.pay > 0)
  subtotals(payable, balance => balance.claimant, balance => balance.pay)
    .map((claimant, amount) => Transfer { claimant, amount })
}

fn overdrafts_in(accounts: [Account]) -> List<Overdraft> {
  accounts
    .map(account => Overdraft {
      work: account.work,
      role: account.role,
      amount: account.overdrawn(),
    })
    .filter(overdraft => overdraft.amount > 0)
}
