// The steps behind the claims on a payment run.

part of payment_run

proof fn place_and_account_are_names(entries: [Entry], id: AccountId, place: (Text, Text)) {
  claim sent_in(entries_of(id, entries), place)
    == sent_under(entries, (place.0, id.0, id.1, place.1))
}

spec fn are_its_own(account: Account, balances: [Balance], bookings: [Entry]) -> Bool {
  account.balances() returns _
    and balances_of(account.id(), balances) == account.balances()
    and account.bookings(account.balances()) returns _
    and entries_of(account.id(), bookings) == account.bookings(account.balances())
}

proof fn second_run_pays_nothing(
  statement: Statement,
  record: [Entry],
  first: PaymentRun,
  second: PaymentRun,
) {
  require follows_from(first, statement, record)
    and follows_from(second, statement, first.new_record)
  require transfers_add_up(second.transfers, second.balances)

  claim second.transfers.is_empty()

  spec earlier = accounts_in(statement, record)
  spec later = accounts_in(statement, first.new_record)
  prove every after in later { pays_nothing_from(second, after) } by {
    nobody_is_paid_too_much_or_kept_waiting(second, after)
    prove if after.deposits.is_empty() { pays_nothing_from(second, after) }
    prove every before in earlier {
      if before.id() == after.id() { pays_nothing_from(second, after) }
    } by {
      account_pays_once(first, before, second, after)
    }
  }

  prove every balance in second.balances { balance.pay == 0 }
  prove if second.transfers.first() is some(transfer) {
    pay_for(second.balances, transfer.claimant) == 0
  }
}

spec fn pays_nothing_from(run: PaymentRun, account: Account) -> Bool {
  every balance in balances_of(account.id(), run.balances) { balance.pay == 0 }
}

proof fn account_pays_once(first: PaymentRun, before: Account, second: PaymentRun, after: Account) {
  require settles(first, before) and before.is_consistent() and settles(second, after)
  require after.deposits == before.deposits
    and after.entries == entries_of(before.id(), first.new_record)

  claim pays_nothing_from(second, after)

  nothing_is_left_to_pay(before, before.balances(), before.bookings(before.balances()), after)
  nobody_is_paid_too_much_or_kept_waiting(second, after)
}
