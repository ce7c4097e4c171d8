// What an account's figures have to be, in cents. Only claims use these.

part of accounts

spec fn slot_of(entry: Entry) -> Slot {
  Slot { performance: entry.performance, claimant: entry.claimant }
}

pub spec fn Account.is_frozen_at(self, performance: Text) -> Bool {
  any deposit in @deposits { deposit.performance == performance and deposit.is_frozen() }
}

pub spec fn Account.dues(self) -> [Due] { @deposits.flat_map(deposit => deposit.dues) }

pub spec fn Account.earned_by(self, claimant: Text) -> Int {
  @dues().sum(due => if due.slot.claimant == claimant { due.amount.units } else { 0 })
}

// Each of the claimant's colliding claims asks for its percentage, rounded up to the cent, and
// together they ask for no more than the share.
pub spec fn Deposit.asked_by(self, claimant: Text) -> Int {
  claim result >= 0
  claim @is_frozen() or result == 0

  asked = @demands.sum(demand => if demand.claimant == claimant {
    (@amount.units * demand.percent.units).ceil_div(whole.units)
  } else {
    0
  })

  min(asked, @amount.units)
}

spec fn asked_in(deposits: [Deposit], slot: Slot) -> Int {
  deposits.sum(deposit => if deposit.performance == slot.performance {
    deposit.asked_by(slot.claimant)
  } else {
    0
  })
}

spec fn Account.contested_of(self, entry: Entry) -> Int {
  min(entry.amount.units, asked_in(@deposits, slot_of(entry)))
}

pub spec fn Account.received_by(self, claimant: Text) -> Int {
  @entries.sum(entry => if entry.claimant == claimant {
    entry.amount.units - @contested_of(entry)
  } else {
    0
  })
}

pub spec fn Account.contested_by(self, claimant: Text) -> Int {
  @entries.sum(entry => if entry.claimant == claimant { @contested_of(entry) } else { 0 })
}

pub spec fn Account.owed_to(self, claimant: Text) -> Int {
  max(@earned_by(claimant) - @received_by(claimant), 0)
}

spec fn Account.has_figure_for(self, claimant: Text) -> Bool {
  @earned_by(claimant) > 0 or @received_by(claimant) > 0 or @contested_by(claimant) > 0
}

pub spec fn Account.holds(self) -> Int {
  @deposits.sum(deposit => deposit.amount.units) - @entries.sum(entry => entry.amount.units)
}

pub spec fn Account.all_frozen(self) -> Int {
  @deposits.sum(deposit => if deposit.is_frozen() { deposit.amount.units } else { 0 })
}

pub spec fn Account.all_contested(self) -> Int { @entries.sum(entry => @contested_of(entry)) }

spec fn Account.frozen_at(self, performance: Text) -> Int {
  @deposits.sum(deposit => if deposit.is_frozen() and deposit.performance == performance {
    deposit.amount.units
  } else {
    0
  })
}

spec fn Account.contested_at(self, performance: Text) -> Int {
  @entries.sum(entry => if entry.performance == performance { @contested_of(entry) } else { 0 })
}

spec fn Account.disputed_performances(self) -> [Text] {
  without_repeats(
    @deposits.filter(deposit => deposit.is_frozen()).map(deposit => deposit.performance)
  )
}

// The frozen money that hasn't gone out as the contested part of an entry.
pub spec fn Account.reserve(self) -> Int {
  @disputed_performances()
    .sum(performance => max(@frozen_at(performance) - @contested_at(performance), 0))
}

pub spec fn Account.can_pay(self) -> Int { max(@holds() - @reserve(), 0) }

spec fn Account.is_counted_by(self, tally: Tally) -> Bool {
  tally.earned.units == @earned_by(tally.claimant)
    and tally.received.units == @received_by(tally.claimant)
    and tally.contested.units == @contested_by(tally.claimant)
}

// Each claimant who has a figure has one true tally, and nobody else has any.
pub spec fn Account.is_tallied_in(self, tallies: [Tally]) -> Bool {
  tallies.all_distinct(tally => tally.claimant)
    and (every tally in tallies { @is_counted_by(tally) and @has_figure_for(tally.claimant) })
    and every claimant: Text {
      if @has_figure_for(claimant) {
        any tally in tallies { tally.claimant == claimant }
      }
    }
}

pub spec fn Account.agrees_with(self, balance: Balance) -> Bool {
  balance.work == @work
    and balance.role == @role
    and balance.earned.units == @earned_by(balance.claimant)
    and balance.received.units == @received_by(balance.claimant)
    and balance.contested.units == @contested_by(balance.claimant)
    and balance.pay.units + balance.waiting.units + balance.carried.units
      == @owed_to(balance.claimant)
    and balance.overpaid.units == max(balance.received.units - balance.earned.units, 0)
}

// Each claimant who has a figure has one true balance, and nobody else has any.
pub spec fn Account.is_listed_in(self, balances: [Balance]) -> Bool {
  balances.all_distinct(balance => balance.claimant)
    and (every balance in balances { @agrees_with(balance) and @has_figure_for(balance.claimant) })
    and every claimant: Text {
      if @has_figure_for(claimant) {
        any balance in balances { balance.claimant == claimant }
      }
    }
}

// All that's owed to these claimants is carried, and nothing that's owed to any other.
pub spec fn Account.carries_just(self, claimants: Set<Text>, balances: [Balance]) -> Bool {
  every balance in balances {
    balance.carried.units
      == if claimants.has(balance.claimant) { @owed_to(balance.claimant) } else { 0 }
  }
}

// The account pays all that it owes and doesn't carry, or else all that it can, in proportion.
pub spec fn Account.is_paid_out_by(self, balances: [Balance]) -> Bool {
  owed = balances.sum(balance => balance.pay.units + balance.waiting.units)
  balances.sum(balance => balance.pay.units) == min(owed, @can_pay())
    and (owed <= @can_pay() or every balance in balances {
      is_in_proportion(
        balance.pay.units,
        @can_pay(),
        balance.pay.units + balance.waiting.units,
        owed,
      )
    })
}

// No entry is repeated, and nothing is earned at a performance where the account's share is frozen.
pub spec fn Account.is_consistent(self) -> Bool {
  @entries.all_distinct(entry => slot_of(entry))
    and every due in @dues() { not @is_frozen_at(due.slot.performance) }
}

pub spec fn Account.earned_in(self, slot: Slot) -> Int {
  @dues().sum(due => if due.slot == slot { due.amount.units } else { 0 })
}

pub spec fn sent_in(entries: [Entry], slot: Slot) -> Int {
  entries.sum(entry => if slot_of(entry) == slot { entry.amount.units } else { 0 })
}

pub spec fn sent_to(entries: [Entry], claimant: Text) -> Int {
  entries.sum(entry => if entry.claimant == claimant { entry.amount.units } else { 0 })
}

pub spec fn pay_for(balances: [Balance], claimant: Text) -> Int {
  balances.sum(balance => if balance.claimant == claimant { balance.pay.units } else { 0 })
}

// Each payment is booked in full, and raises no entry above what was earned at its performance.
pub spec fn Account.is_booked_by(self, bookings: [Entry], balances: [Balance]) -> Bool {
  (every booking in bookings { not @is_frozen_at(booking.performance) })
    and (every claimant: Text { sent_to(bookings, claimant) == pay_for(balances, claimant) })
    and every slot: Slot {
      sent_in(bookings, slot) <= max(@earned_in(slot) - sent_in(@entries, slot), 0)
    }
}
