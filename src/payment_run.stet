// Says what to pay now, given what has already been sent.

part run_rules, run_harms, proofs/payment_run

import ./accounts {
  Account, AccountId, Balance, Deposit, Slot, accounts_in, bookings_add_up, bookings_are_received,
  deposits_at, deposits_to, entries_of, no_more_is_contested_than_asked,
  nothing_is_earned_where_frozen, nothing_is_left_to_pay, order_is_ignored, pay_for, raised_for,
  reserve_covers_frozen_money, same_names_same_balances, sent_in, sent_to,
}
import ./amounts { Money, subtotals, sum_by_key, sums_agree_by_key }
import ./claims { Role }
import ./minimum { BelowMinimum, below_minimum, owed_in_all, owed_no_more, owed_on, owed_toward }
import ./problems { Problem }
import ./record {
  Entry, Names, are_spelled_one_way, cents_in, check_record, check_spellings, claimants_in, fits,
  sent_under, with_bookings,
}
import ./royalties {
  Distribution, Dossier, Statement, differ_only_in_lyrics, distribute, is_for_lyrics,
  lyrics_never_touch_another_share,
}
import ./sharing { Table }

// All that one claimant is to be sent now, from all of their accounts.
pub data Transfer { claimant: Text, amount: Money }

// How far an account's entries are above its shares.
pub data Overdraft { work: Text, role: Role, amount: Money }

pub data PaymentRun {
  transfers: List<Transfer>,    // sorted by claimant
  balances: List<Balance>,      // sorted by claimant, work and role
  overdrafts: List<Overdraft>,  // sorted by work and role
  overdrawn: Money,             // the total of the overdrafts
  new_record: List<Entry>,      // the record once the transfers have been sent
}

pub fn plan_payments(
  dossier: Dossier,
  society: Table,
  record: [Entry],
  minimum: Money = 0,
) -> PaymentRun fails Problem {
  claim if succeeds {
    distribute(dossier, society) returns statement
      and follows_from(result, statement, record, minimum)
  }

  claim if succeeds { transfers_add_up(result.transfers, result.balances) }
  claim if succeeds {
    fits(record, dossier) and result.new_record.all_distinct(entry => entry.names())
  }

  claim if succeeds {
    cents_in(result.new_record)
      == cents_in(record) + result.transfers.sum(transfer => transfer.amount.units)
  }

  claim if succeeds { are_spelled_one_way(claimants_in(dossier.claims, record)) }

  statement = distribute(dossier, society)
  check_record(record, dossier)
  check_spellings(dossier.claims, record)
  accounts = accounts_in(statement, record)
  prove every account in accounts { account.is_consistent() } by {
    nothing_is_earned_where_frozen(dossier, society, statement, account)
  }

  // Each of an account's figures is a part of this total or of the fees, so none can overflow.
  // The record's grand total isn't checked, since a run could take that past the limit.
  for account in accounts {
    _ = checked_total(account.entries.map(entry => entry.amount))
  }

  run_for(accounts, record, below_minimum(accounts, minimum))
}

fn run_for(accounts: [Account], record: [Entry], below: BelowMinimum) -> PaymentRun {
  proved require accounts.all_distinct(account => account.id())
  proved require every account in accounts { account.entries == entries_of(account.id(), record) }
  proved require every account in accounts { account.is_consistent() }

  claim if succeeds { settles_all(result, accounts, below) }
  claim if succeeds { transfers_add_up(result.transfers, result.balances) }
  claim if succeeds { result.new_record.all_distinct(entry => entry.names()) }
  claim if succeeds {
    cents_in(result.new_record)
      == cents_in(record) + result.transfers.sum(transfer => transfer.amount.units)
  }

  (by_account, bookings) = balances_and_bookings(accounts, below)

  // The sort is stable, so each claimant's balances stay in the order of the accounts.
  balances = by_account.sorted_by(balance => balance.claimant[..])
  new_record = with_bookings(record, bookings)

  prove every id: AccountId {
    every slot: Slot {
      sent_in(entries_of(id, new_record), slot)
        == sent_in(entries_of(id, record), slot) + sent_in(entries_of(id, bookings), slot)
    }
  } by {
    slot_and_account_are_names(new_record, id, slot)
  }

  overdrafts = overdrafts_in(accounts)
  PaymentRun {
    transfers: transfers_for(balances),
    balances,
    overdrawn: checked_total(overdrafts.map(overdraft => overdraft.amount)),
    overdrafts,
    new_record,
  }
}

fn balances_and_bookings(accounts: [Account], below: BelowMinimum) -> (List<Balance>, List<Entry>) {
  proved require accounts.all_distinct(account => account.id())
  proved require every account in accounts { account.is_consistent() }

  claim every account in accounts { are_its_own(account, below, result.0, result.1) }
  claim are_all_from(result.0, accounts)
  claim cents_in(result.1) == result.0.sum(balance => balance.pay.units)

  var balances = List<Balance>(), bookings = List<Entry>()
  for at, account in accounts {
    invariant are_all_from(balances, accounts[..at])
    invariant cents_in(bookings) == balances.sum(balance => balance.pay.units)
    invariant every booking in bookings {
      any done in accounts[..at] { done.id() == (booking.work, booking.role) }
    }

    invariant every done in accounts[..at] { are_its_own(done, below, balances, bookings) }

    own = account.balances(below.carried_for(account.role))
    booked = account.bookings(own)
    proof bookings_add_up(account, own, booked)
    prove balances_of(account.id(), balances) == [] and entries_of(account.id(), bookings) == []
    prove balances_of(account.id(), own) == own and entries_of(account.id(), booked) == booked
    prove every done in accounts[..at] {
      are_its_own(done, below, balances + own, bookings + booked)
    } by {
      prove balances_of(done.id(), own) == [] and entries_of(done.id(), booked) == []
    }

    bookings.append(booked)
    balances.append(own)
  }

  (balances, bookings)
}

fn checked_total(amounts: [Money]) -> Money {
  claim if succeeds { result.units == amounts.sum(amount => amount.units) }

  var total: Money = 0
  for amount in amounts {
    total = total.checked_add(amount) else fail Problem.record_too_large
  }

  total
}

fn transfers_for(balances: [Balance]) -> List<Transfer> {
  claim transfers_add_up(result, balances)
  claim result.sum(transfer => transfer.amount.units)
      == balances.sum(balance => balance.pay.units) by {
    transfers_have_the_same_total(result, balances)
  }

  totals = subtotals(balances, balance => balance.claimant, balance => balance.pay)
  prove every claimant, amount in totals { amount.units == pay_for(balances, claimant) }
  prove every balance in balances { balance.pay.units <= pay_for(balances, balance.claimant) }
  totals
    .map((claimant, amount) => Transfer { claimant, amount })
    .filter(transfer => transfer.amount > 0)
}

fn overdrafts_in(accounts: [Account]) -> List<Overdraft> {
  claim result.sum(overdraft => overdraft.amount.units)
    == accounts.sum(account => max(-account.holds(), 0))

  accounts
    .map(account => Overdraft {
      work: account.work,
      role: account.role,
      amount: account.overdrawn(),
    })
    .filter(overdraft => overdraft.amount > 0)
}
