// The steps behind the claims on a payment run.

part of payment_run

proof fn place_and_account_are_names(entries: [Entry], id: AccountId, place: (Text, Text)) {
  claim sent_in(entries_of(id, entries), place)
    == sent_under(entries, (place.0, id.0, id.1, place.1))
}

spec fn are_its_own(account: Account, balances: [Balance], bookings: [Entry]) -> Bool {
  account.balances() returns _
    and balances_of(account.id(), balances) == account.balances()
    and account.bookings(account.balances()) returns _
    and entries_of(account.id(), bookings) == account.bookings(account.balances())
}
