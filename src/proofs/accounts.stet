// The steps behind the claims on an account.

part of accounts

proof fn room_is_never_frozen(account: Account, room: [Due]) {
  require account.has_room(room) and account.is_consistent()

  claim every due in room { not account.is_frozen_at(due.performance) } by {
    prove room.map(own => (own.performance, own.claimant)).has((due.performance, due.claimant))
  }
}

proof fn pay_is_owed(account: Account, balances: [Balance], name: Text) {
  require account.is_listed_in(balances)

  claim pay_for(balances, name) <= account.owed_to(name)
}

proof fn room_is_earned(account: Account, room: [Due], place: (Text, Text)) {
  require account.has_room(room)

  claim due_in(room, place) <= max(account.earned_in(place) - sent_in(account.entries, place), 0)

  prove room.all_distinct(due => (due.performance, due.claimant))
}

// The entries that take up a claimant's room are all received, so what's left covers what's owed.
proof fn room_is_enough(account: Account, room: [Due], name: Text) {
  require account.has_room(room) and account.is_consistent()

  claim account.owed_to(name) <= due_to(room, name)

  spec all_places = room.map(due => (due.performance, due.claimant))
  spec places = all_places.filter(place => place.1 == name)
  room_is_never_frozen(account, room)
  prove places.all_distinct(place => place)
  prove places.sum(place => account.earned_in(place)) == account.earned_by(name) by {
    sum_by_key(
      account.dues(),
      due => (due.performance, due.claimant),
      due => due.amount.units,
      places,
    )
    prove every due in account.dues() {
      places.has((due.performance, due.claimant)) == (due.claimant == name)
    }
  }

  prove places.sum(place => sent_in(account.entries, place)) <= account.received_by(name) by {
    sum_by_key(
      account.entries,
      entry => (entry.performance, Text(entry.claimant)),
      entry => entry.amount.units,
      places,
    )
    prove every place in places { place.1 == name and not account.is_frozen_at(place.0) }
  }

  prove places.sum(place => account.earned_in(place) - sent_in(account.entries, place))
    <= due_to(room, name)
}
