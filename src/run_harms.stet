// The harms that a payment run must never do. Where one requires something of an account,
// `plan_payments` claims that of every account.

part of payment_run

pub proof fn nobody_is_paid_too_much_or_kept_waiting(
  run: PaymentRun,
  account: Account,
  carried_for: Set<Text>,
) {
  require settles(run, account, carried_for)

  spec own = balances_of(account.id(), run.balances)
  spec paid = own.sum(balance => balance.pay.units)
  spec left = account.holds() - paid
  claim account.is_listed_in(own) and account.is_paid_out_by(own)
  claim every balance in own {
    balance.pay == 0
      or account.received_by(balance.claimant) + balance.pay.units
        <= account.earned_by(balance.claimant)
  }

  // After a payment, all frozen money is either still in the account, or sent and contested.
  claim paid == 0 or (left >= 0 and left + account.all_contested() >= account.all_frozen())

  claim every balance in own { balance.waiting == 0 or left <= account.reserve() }

  order_is_ignored(account, account.balances(carried_for), own)
  reserve_covers_frozen_money(account)
}

// No dispute protects more of a claimant's money than they ask for in it. So nobody is sent more
// once they've had all that they'd earn by winning every dispute.
pub proof fn a_dispute_protects_no_more_than_is_asked(
  run: PaymentRun,
  account: Account,
  carried_for: Set<Text>,
) {
  require settles(run, account, carried_for) and account.is_consistent()

  claim every balance in balances_of(account.id(), run.balances) {
    asked = account.deposits.sum(deposit => deposit.asked_by(balance.claimant))
    in_all = sent_to(account.entries, balance.claimant) + balance.pay.units
    balance.contested.units <= asked
      and (balance.pay == 0 or in_all <= account.earned_by(balance.claimant) + asked)
  } by {
    no_more_is_contested_than_asked(account, balance.claimant)
  }
}

// A debt is carried whole if its claimant is below the minimum, and otherwise not at all.
pub proof fn just_small_debts_are_carried_and_none_is_lost(
  run: PaymentRun,
  accounts: [Account],
  minimum: Money,
  below: BelowMinimum,
  account: Account,
) {
  require below.is_true_of(accounts, minimum) and settles_all(run, accounts, below)
  require accounts.has(account)

  claim every balance in balances_of(account.id(), run.balances) {
    owed = account.owed_to(balance.claimant)
    is_small = owed_toward(account.role, accounts, balance.claimant) < minimum.units
    balance.pay.units + balance.waiting.units + balance.carried.units == owed
      and balance.carried.units == if is_small { owed } else { 0 }
  }

  spec carried_for = below.carried_for(account.role)
  spec own = balances_of(account.id(), run.balances)
  prove settles(run, account, carried_for)
  prove account.carries_just(carried_for, own)
    and every balance in own { account.agrees_with(balance) }
}

pub proof fn nobody_below_the_minimum_gets_a_transfer(
  dossier: Dossier,
  society: Table,
  record: [Entry],
  minimum: Money,
  statement: Statement,
  run: PaymentRun,
) {
  require distribute(dossier, society) returns stated and identical(stated, statement)
  require plan_payments(dossier, society, record, minimum) returns made and identical(made, run)

  claim every transfer in run.transfers {
    owed_in_all(accounts_in(statement, record), transfer.claimant) >= minimum.units
  }

  spec accounts = accounts_in(statement, record)
  spec below = below_minimum(accounts, minimum)
  prove every account in accounts {
    every balance in balances_of(account.id(), run.balances) {
      balance.pay == 0 or owed_in_all(accounts, balance.claimant) >= minimum.units
    }
  } by {
    just_small_debts_are_carried_and_none_is_lost(run, accounts, minimum, below, account)
    prove every name: Text {
      owed_toward(account.role, accounts, name) <= owed_in_all(accounts, name)
    }
  }

  prove every balance in run.balances {
    balance.pay == 0 or owed_in_all(accounts, balance.claimant) >= minimum.units
  }
}

pub proof fn a_transfer_is_small_only_if_its_claimant_waits(
  dossier: Dossier,
  society: Table,
  record: [Entry],
  minimum: Money,
  run: PaymentRun,
) {
  require plan_payments(dossier, society, record, minimum) returns made and identical(made, run)

  claim every transfer in run.transfers {
    transfer.amount >= minimum or any balance in run.balances {
      balance.claimant == transfer.claimant and balance.waiting > 0
    }
  }

  if distribute(dossier, society) returns statement {
    spec accounts = accounts_in(statement, record)
    prove every transfer in run.transfers {
      if every balance in run.balances {
        balance.claimant != transfer.claimant or balance.waiting == 0
      } {
        transfer.amount >= minimum
      }
    } by {
      paid_the_minimum_unless_waiting(
        run,
        accounts,
        minimum,
        below_minimum(accounts, minimum),
        transfer.claimant,
      )
    }
  }
}

// No entry is lowered, or raised above what was earned there, and each claimant's entries in an
// account rise by just what it pays them.
pub proof fn the_new_record_is_what_was_sent(
  run: PaymentRun,
  account: Account,
  carried_for: Set<Text>,
) {
  require settles(run, account, carried_for) and account.is_consistent()

  spec own = balances_of(account.id(), run.balances)
  spec earlier = account.entries
  spec later = entries_of(account.id(), run.new_record)
  claim every slot: Slot {
    sent_in(earlier, slot)
      <= sent_in(later, slot)
      <= max(sent_in(earlier, slot), account.earned_in(slot))
  }

  claim every name: Text {
    sent_to(later, name) == sent_to(earlier, name) + pay_for(own, name)
  }

  spec booked = account.bookings(account.balances(carried_for))
  prove every name: Text {
    sent_to(later, name) == sent_to(earlier, name) + pay_for(own, name)
  } by {
    raised_for(earlier, booked, later, name)
  }
}

pub proof fn nothing_is_paid_twice(
  dossier: Dossier,
  society: Table,
  record: [Entry],
  minimum: Money,
  statement: Statement,
  first: PaymentRun,
  second: PaymentRun,
) {
  require distribute(dossier, society) returns stated and identical(stated, statement)
  require plan_payments(dossier, society, record, minimum) returns made and identical(made, first)
  require plan_payments(dossier, society, first.new_record, minimum) returns remade
    and identical(remade, second)

  claim second.transfers.is_empty()

  second_run_pays_nothing(statement, record, minimum, first, second)
}

spec fn entries_without_lyrics(record: [Entry]) -> [Entry] {
  record.filter(entry => not is_for_lyrics(entry.role))
}

// Two runs differ only in claims and entries for lyrics. Any other account has the same balances.
pub proof fn lyrics_never_change_another_payment(
  dossier: Dossier,
  other: Dossier,
  society: Table,
  record: [Entry],
  other_record: [Entry],
  minimum: Money,
  statement: Statement,
  other_statement: Statement,
  run: PaymentRun,
  other_run: PaymentRun,
  id: AccountId,
) {
  require differ_only_in_lyrics(dossier, other)
  require entries_without_lyrics(record) == entries_without_lyrics(other_record)
  require not is_for_lyrics(id.1)
  require distribute(dossier, society) returns made and identical(made, statement)
  require distribute(other, society) returns made and identical(made, other_statement)
  require plan_payments(dossier, society, record, minimum) returns made and identical(made, run)
  require plan_payments(other, society, other_record, minimum) returns made
    and identical(made, other_run)

  claim is_permutation(balances_of(id, run.balances), balances_of(id, other_run.balances))

  // Every account that counts toward this one's minimum is the same in both runs.
  accounts_ignore_lyrics(dossier, other, society, statement, other_statement, record, other_record)
  same_account_same_balances(
    statement, other_statement, record, other_record, minimum, run, other_run, id,
  )
}
