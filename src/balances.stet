// What one account can pay now, and to whom.

part of accounts

// What a claimant has earned in one account and been sent from it, before a run decides anything.
pub data Tally { claimant: Text, earned: Money, received: Money, contested: Money }

pub fn Tally.owed(self) -> Money { excess(@earned, @received) }

// Where a claimant stands with one account. `received` doesn't yet include `pay`.
pub data Balance {
  claimant: Text,
  work: Text,
  role: Role,
  earned: Money,
  received: Money,
  contested: Money,
  pay: Money,
  waiting: Money,  // owed, but the account has too little
  carried: Money,  // owed, but below the minimum for a transfer
  overpaid: Money,
}

// How far `amount` is above `limit`, or 0 if it isn't.
fn excess(amount: Money, limit: Money) -> Money {
  if amount > limit { amount - limit } else { 0 }
}

fn Account.shares_total(self) -> Money { @deposits.sum(deposit => deposit.amount) }

fn Account.entries_total(self) -> Money { @entries.sum(entry => entry.amount) }

pub fn Account.overdrawn(self) -> Money {
  claim result.units == max(-@holds(), 0)

  excess(@entries_total(), @shares_total())
}

// The frozen money at each performance that has a dispute, even where that's 0.00.
fn Account.frozen(self) -> Map<Text, Money> {
  claim result.keys() == @disputed_performances()
  claim every performance: Text { result.has(performance) == @is_frozen_at(performance) }
  claim every performance, amount in result { amount.units == @frozen_at(performance) }

  subtotals(
    @deposits.filter(deposit => deposit.is_frozen()),
    deposit => deposit.performance,
    deposit => deposit.amount,
  )
}

// What the colliding claims of each of these claimants ask for of this share.
fn Deposit.asked(self, claimants: Set<Text>) -> Map<Text, Money> {
  claim every name in claimants { (result.get(name) else 0).units == @asked_by(name) }

  var asked = Map<Text, Money>()
  for demand in @demands {
    if not claimants.has(demand.claimant) { continue }
    part = @amount.mul_div(demand.percent.units, whole.units, :ceiling) else never
    so_far = asked.get(demand.claimant) else 0
    asked[demand.claimant] = so_far + min(part, @amount - so_far)
  }

  asked
}

// The most of each entry that can be contested, by its slot. Claimants who have no entry are left
// out, since a long dispute may have very many.
fn Account.asked(self) -> Map<Slot, Money> {
  claim every entry in @entries { contested_part(entry, result).units == @contested_of(entry) }

  claimants = Set.of(@entries.map(entry => Text(entry.claimant)))
  var asked = Map<Slot, Money>()
  for at, deposit in @deposits {
    invariant every slot: Slot {
      if claimants.has(slot.claimant) {
        (asked.get(slot) else 0).units == asked_in(@deposits[..at], slot)
      }
    }

    here = deposit.asked(claimants)
    spec earlier = asked
    for claimant, amount in here {
      invariant every slot: Slot {
        is_added = slot.performance == deposit.performance and not _rest.has(slot.claimant)
        (asked.get(slot) else 0).units
          == (earlier.get(slot) else 0).units
            + if is_added { (here.get(slot.claimant) else 0).units } else { 0 }
      }

      asked.get_or_insert(Slot { performance: deposit.performance, claimant }, 0) += amount
    }
  }

  asked
}

// The rest of the entry is received, or a token claim could shield any overpayment.
fn contested_part(entry: Entry, asked: Map<Slot, Money>) -> Money {
  min(entry.amount, asked.get(entry_slot(entry)) else 0)
}

// What's contested at one performance never counts against another's frozen money.
fn Account.set_aside(self) -> Money {
  claim result.units == @reserve()

  asked = @asked()
  contested = subtotals(@entries, entry => entry.performance, entry => contested_part(entry, asked))

  // This step makes the proof much quicker.
  prove every id: Text { (contested.get(id) else 0).units == @contested_at(id) }
  frozen = @frozen()
  frozen.keys().sum(performance => excess(frozen[performance], contested.get(performance) else 0))
}

fn Account.available(self) -> Money {
  claim result.units == @can_pay()

  excess(excess(@shares_total(), @entries_total()), @set_aside())
}

// They're sorted by name, which decides who gets a spare cent on a tie.
pub fn Account.tallies(self) -> List<Tally> {
  claim @is_tallied_in(result)

  asked = @asked()
  earned = subtotals(
    @deposits.flat_map(deposit => deposit.dues),
    due => due.slot.claimant,
    due => due.amount,
  )
  received = subtotals(
    @entries,
    entry => Text(entry.claimant),
    entry => entry.amount - contested_part(entry, asked),
  )
  contested =
    subtotals(@entries, entry => Text(entry.claimant), entry => contested_part(entry, asked))
  prove every name: Text { (earned.get(name) else 0).units == @earned_by(name) }
  prove every name: Text { (received.get(name) else 0).units == @received_by(name) }
  prove every name: Text { (contested.get(name) else 0).units == @contested_by(name) }
  claimants = in_order(earned.keys() + received.keys())
  prove every name: Text {
    if @has_figure_for(name) { claimants.has(name) }
  }

  tallies = claimants.map(name => Tally {
    claimant: name,
    earned: earned.get(name) else 0,
    received: received.get(name) else 0,
    contested: contested.get(name) else 0,
  })

  prove tallies.all_distinct(tally => tally.claimant)
  prove every tally in tallies { @is_counted_by(tally) }
  prove every name in claimants {
    any tally in tallies { tally.claimant == name }
  }

  tallies.filter(tally => tally.earned > 0 or tally.received > 0 or tally.contested > 0)
}

// Each name once, sorted by code point.
fn in_order(names: [Text]) -> List<Text> {
  claim result.all_distinct(name => name) and every name in names { result.has(name) }

  Set.of(names).keys().sorted()
}

// Pays each debt in full, or in proportion if there's too little.
fn ration(available: Money, debts: [Money]) -> List<Money> {
  spec owed = debts.sum(debt => debt.units)
  claim result.size == debts.size and every at, part in result { part <= debts[at] }
  claim result.sum(part => part.units) == min(owed, available.units)
  claim owed <= available.units or every at, part in result {
    is_in_proportion(part.units, available.units, debts[at].units, owed)
  }

  if debts.sum() <= available { return debts }
  divide(available, debts.map(debt => debt.units))
}

// A balance for each claimant who has a figure that isn't 0. Whatever is owed to those in
// `carried_for` is carried forward, and no money is kept back for it.
pub fn Account.balances(self, carried_for: Set<Text>) -> List<Balance> {
  claim @is_listed_in(result)
  claim @carries_just(carried_for, result)
  claim @is_paid_out_by(result)

  tallies = @tallies()
  debts: List<Money> =
    tallies.map(tally => if carried_for.has(tally.claimant) { 0 } else { tally.owed() })
  paid = ration(@available(), debts)
  List.filled_by(tallies.size, at => {
    tally = tallies[at]
    Balance {
      claimant: tally.claimant,
      work: @work,
      role: @role,
      earned: tally.earned,
      received: tally.received,
      contested: tally.contested,
      pay: paid[at],
      waiting: debts[at] - paid[at],
      carried: tally.owed() - debts[at],
      overpaid: excess(tally.received, tally.earned),
    }
  })
}
