// Which performances an account's payments are recorded under.

part of accounts

// How far the entry for a slot may rise.
data Room { slot: Slot, amount: Money }

spec fn room_for(room: [Room], claimant: Text) -> Int {
  room.sum(own => if own.slot.claimant == claimant { own.amount.units } else { 0 })
}

spec fn room_in(room: [Room], slot: Slot) -> Int {
  room.sum(own => if own.slot == slot { own.amount.units } else { 0 })
}

spec fn Account.has_room(self, room: [Room]) -> Bool {
  room.map(own => own.slot) == without_repeats(@dues().map(due => due.slot)) and every own in room {
    own.amount.units == max(@earned_in(own.slot) - sent_in(@entries, own.slot), 0)
  }
}

// The room in each slot that has a due, in the dossier's order.
fn Account.room(self) -> List<Room> {
  claim @has_room(result)

  earned =
    subtotals(@deposits.flat_map(deposit => deposit.dues), due => due.slot, due => due.amount)
  sent = subtotals(@entries, entry_slot, entry => entry.amount)
  earned.map((slot, amount) => Room { slot, amount: excess(amount, sent.get(slot) else 0) })
}

// What has to be added to the record once the account's `balances` have been paid.
pub fn Account.bookings(self, balances: [Balance]) -> List<Entry> {
  claim every booking in result { booking.work == @work and booking.role == @role }
  claim if @is_consistent() and @is_listed_in(balances) { @is_booked_by(result, balances) }

  var unbooked = subtotals(balances, balance => balance.claimant, balance => balance.pay)
  var bookings = List<Entry>()
  room = @room()
  for at, next in room {
    invariant every booking in bookings { booking.work == @work and booking.role == @role }
    invariant every booking in bookings {
      any own in room { own.slot.performance == booking.performance }
    }

    invariant every name: Text {
      (unbooked.get(name) else 0).units + sent_to(bookings, name) == pay_for(balances, name)
    }

    invariant every name: Text {
      sent_to(bookings, name) == min(pay_for(balances, name), room_for(room[..at], name))
    }

    invariant every slot: Slot { sent_in(bookings, slot) <= room_in(room[..at], slot) }

    left = unbooked.get(next.slot.claimant) else 0
    amount = min(left, next.amount)
    if amount == 0 { continue }
    unbooked[next.slot.claimant] = left - amount
    bookings.push(Entry {
      performance: next.slot.performance,
      work: @work,
      role: @role,
      claimant: next.slot.claimant,
      amount,
    })
  }

  prove if @is_consistent() and @is_listed_in(balances) { @is_booked_by(bookings, balances) } by {
    room_is_never_frozen(self, room)
    prove every name: Text { pay_for(balances, name) <= room_for(room, name) } by {
      pay_is_owed(self, balances, name)
      room_is_enough(self, room, name)
    }

    prove every slot: Slot {
      room_in(room, slot) <= max(@earned_in(slot) - sent_in(@entries, slot), 0)
    } by {
      room_is_earned(self, room, slot)
    }
  }

  bookings
}
