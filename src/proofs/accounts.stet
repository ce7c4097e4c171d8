// The steps behind the claims on an account.

part of accounts

proof fn room_is_never_frozen(account: Account, room: [Room]) {
  require account.has_room(room) and account.is_consistent()

  claim every own in room { not account.is_frozen_at(own.slot.performance) }
}

proof fn pay_is_owed(account: Account, balances: [Balance], name: Text) {
  require account.is_listed_in(balances)

  claim pay_for(balances, name) <= account.owed_to(name)
}

proof fn room_is_earned(account: Account, room: [Room], slot: Slot) {
  require account.has_room(room)

  claim room_in(room, slot) <= max(account.earned_in(slot) - sent_in(account.entries, slot), 0)
}

// The entries that take up a claimant's room are all received, so what's left covers what's owed.
proof fn room_is_enough(account: Account, room: [Room], name: Text) {
  require account.has_room(room) and account.is_consistent()

  claim account.owed_to(name) <= room_for(room, name)

  spec all_slots = room.map(own => own.slot)
  spec slots = all_slots.filter(slot => slot.claimant == name)
  room_is_never_frozen(account, room)
  prove slots.all_distinct(slot => slot)
  prove slots.sum(slot => account.earned_in(slot)) == account.earned_by(name) by {
    sum_by_key(account.dues(), due => due.slot, due => due.amount.units, slots)
    prove every due in account.dues() { slots.has(due.slot) == (due.slot.claimant == name) }
  }

  prove slots.sum(slot => sent_in(account.entries, slot)) <= account.received_by(name) by {
    sum_by_key(account.entries, slot_of, entry => entry.amount.units, slots)
    prove every slot in slots {
      slot.claimant == name and not account.is_frozen_at(slot.performance)
    }

    prove every entry in account.entries {
      account.is_frozen_at(entry.performance) or account.contested_of(entry) == 0
    } by {
      nothing_is_asked_unless_frozen(account, slot_of(entry))
    }
  }

  prove slots.sum(slot => account.earned_in(slot) - sent_in(account.entries, slot))
    <= room_for(room, name)
}

pub proof fn order_is_ignored(account: Account, balances: [Balance], reordered: [Balance]) {
  require is_permutation(reordered, balances)
  require account.is_listed_in(balances) and account.is_paid_out_by(balances)

  claim account.is_listed_in(reordered) and account.is_paid_out_by(reordered)
}

pub proof fn reserve_covers_frozen_money(account: Account) {
  claim account.reserve() >= max(account.all_frozen() - account.all_contested(), 0)

  spec disputed = account.disputed_performances()
  disputed_is_frozen(account)
  sum_by_key(
    account.deposits,
    deposit => deposit.performance,
    deposit => if deposit.is_frozen() { deposit.amount.units } else { 0 },
    disputed,
  )
  sum_by_key(
    account.entries,
    entry => entry.performance,
    entry => account.contested_of(entry),
    disputed,
  )
  prove disputed.sum(performance => account.frozen_at(performance)) == account.all_frozen()
  prove disputed.sum(performance => account.contested_at(performance)) == account.all_contested()
}

proof fn disputed_is_frozen(account: Account) {
  claim every id: Text {
    account.disputed_performances().has(id) == account.is_frozen_at(id)
  }
}

// What holds of each slot holds of any choice of them.
proof fn raised_wherever(
  earlier: [Entry],
  booked: [Entry],
  later: [Entry],
  is_chosen: fn(Slot) -> Bool,
) {
  require every slot: Slot {
    sent_in(later, slot) == sent_in(earlier, slot) + sent_in(booked, slot)
  }

  claim later.sum(entry => cents_if(entry, is_chosen))
    == earlier.sum(entry => cents_if(entry, is_chosen))
      + booked.sum(entry => cents_if(entry, is_chosen))

  spec both = earlier + booked
  sums_agree_by_key(
    later,
    slot_of,
    entry => cents_if(entry, is_chosen),
    both,
    slot_of,
    entry => cents_if(entry, is_chosen),
  )
}

pub proof fn raised_for(earlier: [Entry], booked: [Entry], later: [Entry], name: Text) {
  require every slot: Slot {
    sent_in(later, slot) == sent_in(earlier, slot) + sent_in(booked, slot)
  }

  claim sent_to(later, name) == sent_to(earlier, name) + sent_to(booked, name)

  raised_wherever(earlier, booked, later, slot => slot.claimant == name)
}

spec fn cents_if(entry: Entry, is_chosen: fn(Slot) -> Bool) -> Int {
  if is_chosen(slot_of(entry)) { entry.amount.units } else { 0 }
}

pub proof fn nothing_is_earned_where_frozen(
  dossier: Dossier,
  society: Table,
  statement: Statement,
  account: Account,
) {
  require distribute(dossier, society) returns made and identical(made, statement)
  require account.deposits == deposits_to(account.id(), statement)

  claim every due in account.dues() { not account.is_frozen_at(due.slot.performance) }

  prove every i, distribution in statement.distributions {
    every deposit in deposits_at(distribution) { deposit.follows(dossier) }
  } by {
    deposits_follow(distribution, dossier, dossier.performances[i])
  }

  prove every deposit in account.deposits {
    deposit.account == account.id() and deposit.follows(dossier)
  }
}

spec fn is_in_dispute(id: AccountId, performance: Text, dossier: Dossier) -> Bool {
  opaque
  any night in dossier.performances {
    night.id == performance
      and is_overclaimed(standing(dossier.claims, id.0, id.1, night.occasion()))
      and any work in dossier.works {
        work.id == id.0 and work.protects_role(id.1, night.occasion())
      }
  }
}

spec fn Deposit.follows(self, dossier: Dossier) -> Bool {
  @is_frozen() == is_in_dispute(@account, @performance, dossier)
    and every due in @dues { not @is_frozen() and due.slot.performance == @performance }
}

proof fn deposits_follow(distribution: Distribution, dossier: Dossier, night: Performance) {
  require dossier.works.all_distinct(work => work.id)
    and dossier.performances.all_distinct(other => other.id)
  require dossier.performances.has(night) and distribution.performance == night.id
  require distribution.honors(dossier.claims, night)
    and distribution.heeds_expiries(dossier.works, night)

  claim every deposit in deposits_at(distribution) { deposit.follows(dossier) }
}

// Once its bookings are among its entries, an account either can pay nothing, or owes only what it
// carried.
pub proof fn nothing_is_left_to_pay(
  before: Account,
  carried_for: Set<Text>,
  balances: [Balance],
  booked: [Entry],
  after: Account,
) {
  require before.is_listed_in(balances) and before.is_paid_out_by(balances)
  require before.carries_just(carried_for, balances)
  require before.is_booked_by(booked, balances) and is_raised_by(before, booked, after)

  claim after.can_pay() == 0
    or every name: Text { after.owed_to(name) == 0 or carried_for.has(name) }

  spec paid = balances.sum(balance => balance.pay.units)
  if paid == before.can_pay() {
    bookings_add_up(before, balances, booked)
    bookings_leave_the_reserve(before, booked, after)
  } else {
    // Everyone else was paid in full.
    prove every balance in balances {
      carried_for.has(balance.claimant) or balance.pay.units == before.owed_to(balance.claimant)
    }

    prove every name: Text { after.owed_to(name) == 0 or carried_for.has(name) } by {
      bookings_are_received(before, booked, after, name)
    }
  }
}

spec fn is_raised_by(before: Account, booked: [Entry], after: Account) -> Bool {
  after.deposits == before.deposits
    and before.is_consistent()
    and after.is_consistent()
    and (every booking in booked { not before.is_frozen_at(booking.performance) })
    and every slot: Slot {
      sent_in(after.entries, slot) == sent_in(before.entries, slot) + sent_in(booked, slot)
    }
}

pub proof fn bookings_add_up(account: Account, balances: [Balance], booked: [Entry]) {
  require account.is_booked_by(booked, balances)

  claim booked.sum(entry => entry.amount.units) == balances.sum(balance => balance.pay.units)

  prove every name in booked.map(entry => slot_of(entry).claimant)
      + balances.map(balance => balance.claimant) {
    booked.sum(entry => if slot_of(entry).claimant == name { entry.amount.units } else { 0 })
      == pay_for(balances, name)
  }

  sums_agree_by_key(
    booked,
    entry => slot_of(entry).claimant,
    entry => entry.amount.units,
    balances,
    balance => balance.claimant,
    balance => balance.pay.units,
  )
}

proof fn bookings_leave_the_reserve(before: Account, booked: [Entry], after: Account) {
  require is_raised_by(before, booked, after)

  claim after.holds() == before.holds() - booked.sum(entry => entry.amount.units) by {
    raised_wherever(before.entries, booked, after.entries, _ => true)
  }

  claim after.reserve() == before.reserve() by {
    prove every id in before.disputed_performances() {
      after.contested_at(id) == before.contested_at(id)
    } by {
      bookings_are_never_contested(before, booked, after, slot => slot.performance == id)
    }
  }
}

pub proof fn bookings_are_received(before: Account, booked: [Entry], after: Account, name: Text) {
  require is_raised_by(before, booked, after)

  claim after.earned_by(name) == before.earned_by(name)
  claim after.received_by(name) == before.received_by(name) + sent_to(booked, name)

  raised_for(before.entries, booked, after.entries, name)
  bookings_are_never_contested(before, booked, after, slot => slot.claimant == name)
  entries_are_received_or_contested(before, name)
  entries_are_received_or_contested(after, name)
}

proof fn entries_are_received_or_contested(account: Account, name: Text) {
  claim account.received_by(name) + account.contested_by(name) == sent_to(account.entries, name)
}

spec fn Account.contested_if(self, entry: Entry, is_chosen: fn(Slot) -> Bool) -> Int {
  if is_chosen(slot_of(entry)) { @contested_of(entry) } else { 0 }
}

proof fn bookings_are_never_contested(
  before: Account,
  booked: [Entry],
  after: Account,
  is_chosen: fn(Slot) -> Bool,
) {
  require is_raised_by(before, booked, after)

  claim after.entries.sum(entry => after.contested_if(entry, is_chosen))
    == before.entries.sum(entry => before.contested_if(entry, is_chosen))

  prove every slot: Slot {
    after.entries.sum(entry => if slot_of(entry) == slot {
      after.contested_if(entry, is_chosen)
    } else {
      0
    })
      == before.entries.sum(entry => if slot_of(entry) == slot {
        before.contested_if(entry, is_chosen)
      } else {
        0
      })
  } by {
    one_entry_is_contested(before, slot)
    one_entry_is_contested(after, slot)

    // Only a frozen slot is contested, and only one that isn't frozen is booked.
    nothing_is_asked_unless_frozen(before, slot)
    prove asked_in(after.deposits, slot) == asked_in(before.deposits, slot)
    prove before.is_frozen_at(slot.performance) or sent_in(booked, slot) >= 0
    prove if before.is_frozen_at(slot.performance) { sent_in(booked, slot) == 0 }
    cases is_chosen(slot)
  }

  sums_agree_by_key(
    after.entries,
    slot_of,
    entry => after.contested_if(entry, is_chosen),
    before.entries,
    slot_of,
    entry => before.contested_if(entry, is_chosen),
  )
}

proof fn one_entry_is_contested(account: Account, slot: Slot) {
  require account.is_consistent()

  claim account.entries.sum(entry => if slot_of(entry) == slot {
    account.contested_of(entry)
  } else {
    0
  }) == min(sent_in(account.entries, slot), asked_in(account.deposits, slot))
}

proof fn nothing_is_asked_unless_frozen(account: Account, slot: Slot) {
  claim account.is_frozen_at(slot.performance) or asked_in(account.deposits, slot) == 0
}

pub proof fn no_more_is_contested_than_asked(account: Account, name: Text) {
  require account.is_consistent()

  claim account.contested_by(name) <= account.deposits.sum(deposit => deposit.asked_by(name))

  spec own = account.entries.filter(entry => entry.claimant == name)
  spec performances = own.map(entry => entry.performance)
  prove performances.all_distinct(id => id)
  sum_by_key(
    account.deposits,
    deposit => deposit.performance,
    deposit => deposit.asked_by(name),
    performances,
  )
  prove account.contested_by(name)
    <= performances.sum(id => asked_in(account.deposits, Slot { performance: id, claimant: name }))
}

// Only the names in the set matter, and not their order.
pub proof fn same_names_same_balances(account: Account, carried_for: Set<Text>, same: Set<Text>) {
  require every name: Text { carried_for.has(name) == same.has(name) }

  claim account.balances(carried_for) == account.balances(same)
}
