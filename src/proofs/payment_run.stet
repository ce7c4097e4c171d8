// The steps behind the claims on a payment run.

part of payment_run

proof fn slot_and_account_are_names(entries: [Entry], id: AccountId, slot: Slot) {
  claim sent_in(entries_of(id, entries), slot)
    == sent_under(entries, (slot.performance, id.0, id.1, slot.claimant))
}

proof fn transfers_have_the_same_total(transfers: [Transfer], balances: [Balance]) {
  require transfers_add_up(transfers, balances)

  claim transfers.sum(transfer => transfer.amount.units)
    == balances.sum(balance => balance.pay.units)

  sums_agree_by_key(
    transfers,
    transfer => transfer.claimant,
    transfer => transfer.amount.units,
    balances,
    balance => balance.claimant,
    balance => balance.pay.units,
  )
}

spec fn are_its_own(
  account: Account,
  below: BelowMinimum,
  balances: [Balance],
  bookings: [Entry],
) -> Bool {
  carried_for = below.carried_for(account.role)
  account.balances(carried_for) returns _
    and balances_of(account.id(), balances) == account.balances(carried_for)
    and account.bookings(account.balances(carried_for)) returns _
    and entries_of(account.id(), bookings) == account.bookings(account.balances(carried_for))
}

// Whatever made one of the claimant's debts worth paying is paid in full along with it.
proof fn paid_the_minimum_unless_waiting(
  run: PaymentRun,
  accounts: [Account],
  minimum: Money,
  below: BelowMinimum,
  name: Text,
) {
  require below.is_true_of(accounts, minimum) and settles_all(run, accounts, below)
  require accounts.all_distinct(account => account.id())
  require every balance in run.balances { balance.claimant != name or balance.waiting == 0 }

  claim pay_for(run.balances, name) == 0 or pay_for(run.balances, name) >= minimum.units

  prove every account in accounts {
    pay_for(balances_of(account.id(), run.balances), name)
      == if owed_toward(account.role, accounts, name) < minimum.units {
        0
      } else {
        account.owed_to(name)
      }
  } by {
    just_small_debts_are_carried_and_none_is_lost(run, accounts, minimum, below, account)
    nobody_is_paid_too_much_or_kept_waiting(run, account, below.carried_for(account.role))
    paid_in_full(
      account,
      balances_of(account.id(), run.balances),
      name,
      owed_toward(account.role, accounts, name) < minimum.units,
    )
  }

  pay_by_account(run.balances, accounts, name)
  spec paid = accounts.sum(account => pay_for(balances_of(account.id(), run.balances), name))
  if owed_on(:other_roles, accounts, name) >= minimum.units {
    prove paid >= owed_on(:other_roles, accounts, name)  // Nothing is carried.
  } else if owed_on(:lyrics, accounts, name) >= minimum.units {
    prove paid >= owed_on(:lyrics, accounts, name)  // Only the other roles are carried.
  } else {
    prove paid == 0  // Everything is carried.
  }
}

proof fn paid_in_full(account: Account, own: [Balance], name: Text, is_carried: Bool) {
  require account.is_listed_in(own)
  require every balance in own {
    if balance.claimant == name {
      balance.waiting == 0
        and balance.carried.units == if is_carried { account.owed_to(name) } else { 0 }
    }
  }

  claim pay_for(own, name) == if is_carried { 0 } else { account.owed_to(name) }
}

proof fn pay_by_account(balances: [Balance], accounts: [Account], name: Text) {
  require accounts.all_distinct(account => account.id()) and are_all_from(balances, accounts)

  claim pay_for(balances, name)
    == accounts.sum(account => pay_for(balances_of(account.id(), balances), name))

  sum_by_key(
    balances,
    balance => (balance.work, balance.role),
    balance => if balance.claimant == name { balance.pay.units } else { 0 },
    accounts.map(account => account.id()),
  )
  prove every balance in balances {
    accounts.map(account => account.id()).has((balance.work, balance.role))
  }

  prove every account in accounts {
    pay_for(balances_of(account.id(), balances), name)
      == balances.sum(balance => if (balance.work, balance.role) == account.id() {
        if balance.claimant == name { balance.pay.units } else { 0 }
      } else {
        0
      })
  }
}

proof fn second_run_pays_nothing(
  statement: Statement,
  record: [Entry],
  minimum: Money,
  first: PaymentRun,
  second: PaymentRun,
) {
  require follows_from(first, statement, record, minimum)
    and follows_from(second, statement, first.new_record, minimum)
  require transfers_add_up(second.transfers, second.balances)

  claim second.transfers.is_empty()

  spec earlier = accounts_in(statement, record)
  spec later = accounts_in(statement, first.new_record)
  spec was_below = below_minimum(earlier, minimum)
  spec is_below = below_minimum(later, minimum)

  // Nobody is owed more than before, so whoever was below the minimum still is.
  prove every role: Role {
    every name: Text {
      owed_toward(role, later, name) <= owed_toward(role, earlier, name)
    }
  } by {
    debts_only_shrink(statement, record, minimum, first, role, name)
  }

  prove every after in later { pays_nothing_from(second, after) } by {
    spec carried_before = was_below.carried_for(after.role)
    spec carried_after = is_below.carried_for(after.role)
    nobody_is_paid_too_much_or_kept_waiting(second, after, carried_after)
    prove every name: Text { after.owed_to(name) <= owed_toward(after.role, later, name) }

    // An account with no share holds nothing, and any other was in the first run too.
    prove if after.deposits.is_empty() { pays_nothing_from(second, after) }
    prove every before in earlier {
      if before.id() == after.id() { pays_nothing_from(second, after) }
    } by {
      account_pays_once(first, before, carried_before, second, after, carried_after)
    }
  }

  prove every balance in second.balances { balance.pay == 0 }
}

proof fn debts_only_shrink(
  statement: Statement,
  record: [Entry],
  minimum: Money,
  run: PaymentRun,
  role: Role,
  name: Text,
) {
  require follows_from(run, statement, record, minimum)
  require accounts_in(statement, run.new_record) returns _
    and every account in accounts_in(statement, run.new_record) { account.is_consistent() }

  spec earlier = accounts_in(statement, record)
  spec later = accounts_in(statement, run.new_record)
  claim owed_toward(role, later, name) <= owed_toward(role, earlier, name)

  spec below = below_minimum(earlier, minimum)
  prove every after in later {
    after.owed_to(name) == 0 or any before in earlier {
      before.id() == after.id() and after.owed_to(name) <= before.owed_to(name)
    }
  } by {
    prove every before in earlier {
      if before.id() == after.id() { after.owed_to(name) <= before.owed_to(name) }
    } by {
      bookings_are_received(
        before,
        before.bookings(before.balances(below.carried_for(before.role))),
        after,
        name,
      )
    }
  }

  owed_no_more(:lyrics, later, earlier, name)
  owed_no_more(:other_roles, later, earlier, name)
}

spec fn pays_nothing_from(run: PaymentRun, account: Account) -> Bool {
  every balance in balances_of(account.id(), run.balances) { balance.pay == 0 }
}

proof fn account_pays_once(
  first: PaymentRun,
  before: Account,
  carried_before: Set<Text>,
  second: PaymentRun,
  after: Account,
  carried_after: Set<Text>,
) {
  require settles(first, before, carried_before)
    and before.is_consistent()
    and settles(second, after, carried_after)
    and after.is_consistent()
  require after.deposits == before.deposits
    and after.entries == entries_of(before.id(), first.new_record)
  require every name: Text {
    if carried_before.has(name) and after.owed_to(name) > 0 { carried_after.has(name) }
  }

  claim pays_nothing_from(second, after)

  nothing_is_left_to_pay(
    before,
    carried_before,
    before.balances(carried_before),
    before.bookings(before.balances(carried_before)),
    after,
  )
}

proof fn entries_ignore_lyrics(record: [Entry], id: AccountId) {
  require not is_for_lyrics(id.1)

  claim entries_of(id, record) == entries_of(id, entries_without_lyrics(record))
}

proof fn deposits_ignore_lyrics(
  dossier: Dossier,
  other: Dossier,
  society: Table,
  first: Statement,
  second: Statement,
  id: AccountId,
) {
  require differ_only_in_lyrics(dossier, other)
  require not is_for_lyrics(id.1)
  require distribute(dossier, society) returns made and identical(made, first)
  require distribute(other, society) returns made and identical(made, second)

  claim deposits_to(id, first) == deposits_to(id, second)

  lyrics_never_touch_another_share(dossier, other, society)
  prove every i in 0..first.distributions.size {
    identical(own_deposits(id, first.distributions[i]), own_deposits(id, second.distributions[i]))
  } by {
    settled_alike_for(id, first.distributions[i], second.distributions[i])
  }

  flat_map_same(
    first.distributions,
    part => own_deposits(id, part),
    second.distributions,
    part => own_deposits(id, part),
  )
  deposits_by_performance(id, first.distributions)
}

spec fn own_deposits(id: AccountId, distribution: Distribution) -> [Deposit] {
  deposits_at(distribution).filter(deposit => deposit.account == id)
}

proof fn deposits_by_performance(id: AccountId, distributions: [Distribution]) {
  claim distributions.flat_map(part => deposits_at(part)).filter(deposit => deposit.account == id)
    == distributions.flat_map(part => own_deposits(id, part))
}

proof fn settled_alike_for(id: AccountId, first: Distribution, second: Distribution) {
  require not is_for_lyrics(id.1)
  require first.performance == second.performance and first.shares() == second.shares()
  require first.settles_other_roles_like(second)

  claim identical(own_deposits(id, first), own_deposits(id, second))

  filtered_alike(id, deposits_at(first), deposits_at(second))
}

proof fn filtered_alike(id: AccountId, first: [Deposit], second: [Deposit]) {
  require first.size == second.size
  require every at, deposit in first {
    deposit.account == second[at].account and (deposit.account != id or deposit == second[at])
  }

  claim first.filter(deposit => deposit.account == id)
    == second.filter(deposit => deposit.account == id)

  if first.size > 0 {
    filtered_alike(id, first[..first.size - 1], second[..first.size - 1])
  }
}

spec fn have_same_accounts_for_other_roles(
  statement: Statement,
  other_statement: Statement,
  record: [Entry],
  other_record: [Entry],
) -> Bool {
  every id: AccountId {
    if not is_for_lyrics(id.1) {
      deposits_to(id, statement) == deposits_to(id, other_statement)
        and entries_of(id, record) == entries_of(id, other_record)
    }
  }
}

proof fn accounts_ignore_lyrics(
  dossier: Dossier,
  other: Dossier,
  society: Table,
  statement: Statement,
  other_statement: Statement,
  record: [Entry],
  other_record: [Entry],
) {
  require differ_only_in_lyrics(dossier, other)
  require entries_without_lyrics(record) == entries_without_lyrics(other_record)
  require distribute(dossier, society) returns made and identical(made, statement)
  require distribute(other, society) returns made and identical(made, other_statement)

  claim have_same_accounts_for_other_roles(statement, other_statement, record, other_record)

  prove every id: AccountId {
    is_for_lyrics(id.1) or deposits_to(id, statement) == deposits_to(id, other_statement)
  } by {
    deposits_ignore_lyrics(dossier, other, society, statement, other_statement, id)
  }

  prove every id: AccountId {
    is_for_lyrics(id.1) or entries_of(id, record) == entries_of(id, other_record)
  } by {
    entries_ignore_lyrics(record, id)
    entries_ignore_lyrics(other_record, id)  // The records are alike once lyrics are left out.
  }
}

proof fn same_account_same_balances(
  statement: Statement,
  other_statement: Statement,
  record: [Entry],
  other_record: [Entry],
  minimum: Money,
  run: PaymentRun,
  other_run: PaymentRun,
  id: AccountId,
) {
  require follows_from(run, statement, record, minimum)
    and follows_from(other_run, other_statement, other_record, minimum)
  require have_same_accounts_for_other_roles(statement, other_statement, record, other_record)
  require not is_for_lyrics(id.1)

  claim is_permutation(balances_of(id, run.balances), balances_of(id, other_run.balances))

  spec accounts = accounts_in(statement, record)
  spec others = accounts_in(other_statement, other_record)

  // Both runs have the same accounts for other roles, so the same claimants are carried there.
  prove every account in accounts { is_for_lyrics(account.role) or others.has(account) }
  prove every other in others { is_for_lyrics(other.role) or accounts.has(other) }
  prove every name: Text {
    owed_toward(id.1, accounts, name) == owed_toward(id.1, others, name)
  } by {
    owed_no_more(:other_roles, accounts, others, name)
    owed_no_more(:other_roles, others, accounts, name)
  }

  spec carried_for = below_minimum(accounts, minimum).carried_for(id.1)
  spec same = below_minimum(others, minimum).carried_for(id.1)
  prove every account in accounts {
    if account.id() == id { account.balances(carried_for) == account.balances(same) }
  } by {
    same_names_same_balances(account, carried_for, same)
  }
}
