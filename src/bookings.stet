// Which performances an account's payments are recorded under.

part of accounts

// What each claimant's entry for each performance could be raised by, in the dossier's order.
fn Account.room(self) -> List<Due> {
  earned = subtotals(
    @deposits.flat_map(deposit => deposit.dues),
    due => (due.performance, due.claimant),
    due => due.amount,
  )
  sent =
    subtotals(@entries, entry => (entry.performance, Text(entry.claimant)), entry => entry.amount)
  earned.map((key, amount) => Due {
    performance: key.0,
    claimant: key.1,
    amount: excess(amount, sent.get(key) else 0),
  })
}

// What has to be added to the record once the account's `balances` have been paid.
pub fn Account.bookings(self, balances: [Balance]) -> List<Entry> {
  var unbooked = subtotals(balances, balance => balance.claimant, balance => balance.pay)
  var bookings = List<Entry>()
  room = @room()
  for due in room {
    left = unbooked.get(due.claimant) else 0
    amount = min(left, due.amount)
    if amount == 0 { continue }
    unbooked[due.claimant] = left - amount
    bookings.push(Entry {
      performance: due.performance,
      work: @work,
      role: @role,
      claimant: due.claimant,
      amount,
    })
  }

  bookings
}
