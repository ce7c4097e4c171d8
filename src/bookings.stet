// Which performances an account's payments are recorded under.

part of accounts

spec fn due_to(dues: [Due], claimant: Text) -> Int {
  dues.sum(due => if due.claimant == claimant { due.amount.units } else { 0 })
}

spec fn due_in(dues: [Due], place: (Text, Text)) -> Int {
  dues.sum(due => if (due.performance, due.claimant) == place { due.amount.units } else { 0 })
}

spec fn Account.has_room(self, room: [Due]) -> Bool {
  room.map(due => (due.performance, due.claimant))
      == without_repeats(@dues().map(due => (due.performance, due.claimant)))
    and every due in room {
      place = (due.performance, due.claimant)
      due.amount.units == max(@earned_in(place) - sent_in(@entries, place), 0)
    }
}

// What each claimant's entry for each performance could be raised by, in the dossier's order.
fn Account.room(self) -> List<Due> {
  claim @has_room(result)

  earned = subtotals(
    @deposits.flat_map(deposit => deposit.dues),
    due => (due.performance, due.claimant),
    due => due.amount,
  )
  sent =
    subtotals(@entries, entry => (entry.performance, Text(entry.claimant)), entry => entry.amount)
  earned.map((key, amount) => Due {
    performance: key.0,
    claimant: key.1,
    amount: excess(amount, sent.get(key) else 0),
  })
}

// What has to be added to the record once the account's `balances` have been paid.
pub fn Account.bookings(self, balances: [Balance]) -> List<Entry> {
  claim every booking in result { booking.work == @work and booking.role == @role }
  claim if @is_consistent() and @is_listed_in(balances) { @is_booked_by(result, balances) }

  var unbooked = subtotals(balances, balance => balance.claimant, balance => balance.pay)
  var bookings = List<Entry>()
  room = @room()
  for at, due in room {
    invariant every booking in bookings { booking.work == @work and booking.role == @role }
    invariant every booking in bookings {
      any own in room { own.performance == booking.performance }
    }

    invariant every name: Text {
      (unbooked.get(name) else 0).units + sent_to(bookings, name) == pay_for(balances, name)
    }

    invariant every name: Text {
      sent_to(bookings, name) == min(pay_for(balances, name), due_to(room[..at], name))
    }

    invariant every place: (Text, Text) { sent_in(bookings, place) <= due_in(room[..at], place) }

    left = unbooked.get(due.claimant) else 0
    amount = min(left, due.amount)
    if amount == 0 { continue }
    unbooked[due.claimant] = left - amount
    bookings.push(Entry {
      performance: due.performance,
      work: @work,
      role: @role,
      claimant: due.claimant,
      amount,
    })
  }

  prove if @is_consistent() and @is_listed_in(balances) { @is_booked_by(bookings, balances) } by {
    room_is_never_frozen(self, room)
    prove every name: Text { pay_for(balances, name) <= due_to(room, name) } by {
      pay_is_owed(self, balances, name)
      room_is_enough(self, room, name)
    }

    prove every place: (Text, Text) {
      due_in(room, place) <= max(@earned_in(place) - sent_in(@entries, place), 0)
    } by {
      room_is_earned(self, room, place)
    }
  }

  bookings
}
