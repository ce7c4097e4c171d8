// How a payment run has to follow from its accounts. Only claims use these.

part of payment_run

spec fn balances_of(id: AccountId, balances: [Balance]) -> [Balance] {
  balances.filter(balance => (balance.work, balance.role) == id)
}

// The run has the account's own balances, and its new record has added the account's own bookings.
spec fn settles(run: PaymentRun, account: Account, carried_for: Set<Text>) -> Bool {
  account.balances(carried_for) returns _
    and is_permutation(balances_of(account.id(), run.balances), account.balances(carried_for))
    and account.bookings(account.balances(carried_for)) returns _
    and every slot: Slot {
      sent_in(entries_of(account.id(), run.new_record), slot)
        == sent_in(account.entries, slot)
          + sent_in(account.bookings(account.balances(carried_for)), slot)
    }
}

// Each account is settled from its own shares and entries, and the run has no other balance.
spec fn settles_all(run: PaymentRun, accounts: [Account], below: BelowMinimum) -> Bool {
  (every account in accounts { settles(run, account, below.carried_for(account.role)) })
    and are_all_from(run.balances, accounts)
    and run.overdrawn.units == accounts.sum(account => max(-account.holds(), 0))
}

spec fn follows_from(
  run: PaymentRun,
  statement: Statement,
  record: [Entry],
  minimum: Money,
) -> Bool {
  accounts_in(statement, record) returns _
    and below_minimum(accounts_in(statement, record), minimum) returns _
    and settles_all(
      run,
      accounts_in(statement, record),
      below_minimum(accounts_in(statement, record), minimum),
    )
    and every account in accounts_in(statement, record) { account.is_consistent() }
}

spec fn are_all_from(balances: [Balance], accounts: [Account]) -> Bool {
  every balance in balances {
    any account in accounts { account.id() == (balance.work, balance.role) }
  }
}

// Each claimant who has anything to be paid has one transfer, of exactly that much.
spec fn transfers_add_up(transfers: [Transfer], balances: [Balance]) -> Bool {
  transfers.all_distinct(transfer => transfer.claimant)
    and (every transfer in transfers {
      transfer.amount > 0 and transfer.amount.units == pay_for(balances, transfer.claimant)
    })
    and every balance in balances {
      balance.pay == 0 or any transfer in transfers { transfer.claimant == balance.claimant }
    }
}
