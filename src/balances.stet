// What one account can pay now, and to whom.

part of accounts

// Where a claimant stands with one account. `received` doesn't yet include `pay`.
pub data Balance {
  claimant: Text,
  work: Text,
  role: Role,
  earned: Money,
  received: Money,
  contested: Money,
  pay: Money,
  waiting: Money,
  overpaid: Money,
}

// How far `amount` is above `limit`, or 0 if it isn't.
fn excess(amount: Money, limit: Money) -> Money {
  if amount > limit { amount - limit } else { 0 }
}

fn Account.shares_total(self) -> Money { @deposits.sum(deposit => deposit.amount) }

fn Account.entries_total(self) -> Money { @entries.sum(entry => entry.amount) }

pub fn Account.overdrawn(self) -> Money { excess(@entries_total(), @shares_total()) }

// The frozen money at each performance that has a dispute, even if it's over 0.00.
fn Account.frozen(self) -> Map<Text, Money> {
  subtotals(
    @deposits.filter(deposit => deposit.is_frozen),
    deposit => deposit.performance,
    deposit => deposit.amount,
  )
}

// One performance's contested entries never count against another's frozen money.
fn Account.set_aside(self) -> Money {
  sent = subtotals(@entries, entry => entry.performance, entry => entry.amount)
  @frozen().map((performance, frozen) => excess(frozen, sent.get(performance) else 0)).sum()
}

fn Account.available(self) -> Money {
  excess(excess(@shares_total(), @entries_total()), @set_aside())
}

fn by_claimant(entries: [Entry]) -> Map<Text, Money> {
  subtotals(entries, entry => Text(entry.claimant), entry => entry.amount)
}

// The balances if nothing were paid, so that all that's owed is waiting. They're sorted by name,
// which decides who gets a spare cent on a tie.
fn Account.opening_balances(self) -> List<Balance> {
  frozen = @frozen()
  earned =
    subtotals(@deposits.flat_map(deposit => deposit.dues), due => due.claimant, due => due.amount)
  received = by_claimant(@entries.filter(entry => not frozen.has(entry.performance)))
  contested = by_claimant(@entries.filter(entry => frozen.has(entry.performance)))
  claimants = Set.of(earned.keys() + received.keys() + contested.keys()).keys().sorted()
  claimants
    .map(
      name => @opening_balance(
        name,
        earned.get(name) else 0,
        received.get(name) else 0,
        contested.get(name) else 0,
      )
    )
    .filter(balance => balance.earned > 0 or balance.received > 0 or balance.contested > 0)
}

fn Account.opening_balance(
  self,
  claimant: Text,
  earned: Money,
  received: Money,
  contested: Money,
) -> Balance {
  Balance {
    claimant,
    work: @work,
    role: @role,
    earned,
    received,
    contested,
    pay: 0,
    waiting: excess(earned, received),
    overpaid: excess(received, earned),
  }
}

// Pays each debt in full, or in proportion if there's too little.
fn ration(available: Money, debts: [Money]) -> List<Money> {
  if debts.sum() <= available { return debts }
  divide(available, debts.map(debt => debt.units))
}

// A balance for each claimant who has a figure that isn't 0.
pub fn Account.balances(self) -> List<Balance> {
  opening = @opening_balances()
  paid = ration(@available(), opening.map(balance => balance.waiting))
  List.filled_by(opening.size, at => Balance {
    ..opening[at],
    pay: paid[at],
    waiting: opening[at].waiting - paid[at],
  })
}
