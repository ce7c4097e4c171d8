// A slow, plain model of a payment run. It starts from a statement, which has a model of its own,
// and searches that and the record afresh for each figure.

import random
import ./accounts { Balance }
import ./amounts { Money }
import ./claims { Claim, Role }
import ./generated { some_input, some_minimum, some_record, some_undisputed_claims }
import ./model { apportion }
import ./payment_run { Overdraft, PaymentRun, Transfer, plan_payments }
import ./record { Entry }
import ./royalties { Distribution, Dossier, Statement, distribute }
import ./settlement { Settlement }
import ./sharing { Table }

const writers: List<Text> = ["writer 0", "writer 1", "writer 2", "writer 3", "writer 4"]

data Books {
  statement: Statement,
  record: List<Entry>,
  minimum: Money,
  works: List<Text>,
  work: Text,
  role: Role,
}

fn Books.shares_at(self, night: Distribution) -> List<Settlement> {
  night.settlements.filter(settled => settled.share.work == @work and settled.share.role == @role)
}

fn Books.earned_at(self, night: Distribution, name: Str) -> Int {
  payments = @shares_at(night).flat_map(settled => settled.payments)
  payments.filter(payment => payment.claimant == name).sum(payment => payment.amount.units)
}

fn Books.is_entry_for(self, entry: Entry, night: Distribution, name: Str) -> Bool {
  entry.performance == night.performance
    and entry.work == @work
    and entry.role == @role
    and entry.claimant == name
}

fn Books.sent_at(self, night: Distribution, name: Str) -> Int {
  @record.filter(entry => @is_entry_for(entry, night, name)).sum(entry => entry.amount.units)
}

// An entry is contested up to what its claimant's own colliding claims ask for.
fn Books.contested_at(self, night: Distribution, name: Str) -> Int {
  var asked = 0
  for settled in @shares_at(night) {
    frozen = i128(settled.totals.frozen.units)
    own = settled.colliding.filter(filed => filed.claimant == name)
    asked += Int(
      min(own.sum(filed => (frozen * filed.percent.units + 999_999) / 1_000_000), frozen)
    )
  }

  min(@sent_at(night, name), asked)
}

fn Books.received_by(self, name: Str) -> Int {
  @statement.distributions.sum(night => @sent_at(night, name) - @contested_at(night, name))
}

fn Books.holds(self) -> Int {
  @statement.distributions.sum(night => {
    @shares_at(night).sum(settled => settled.share.amount.units)
      - writers.sum(name => @sent_at(night, name))
  })
}

fn Books.owed_to(self, name: Str) -> Int {
  max(@statement.distributions.sum(night => @earned_at(night, name)) - @received_by(name), 0)
}

fn is_apart_from_lyrics(role: Role) -> Bool { role is not :lyricist | :lyrics_publisher }

// A debt on lyrics is paid if those debts together reach the minimum, or if the others together do.
// Lyrics have no say over the other roles.
fn Books.carries(self, name: Str) -> Bool {
  var others = 0, lyrics = 0
  for work in @works {
    for role in Role.all {
      owed = Books { ..self, work, role }.owed_to(name)
      if is_apart_from_lyrics(role) { others += owed } else { lyrics += owed }
    }
  }

  others < @minimum.units and (is_apart_from_lyrics(@role) or lyrics < @minimum.units)
}

fn Books.balances(self) -> List<Balance> {
  nights = @statement.distributions
  earned = writers.map(name => nights.sum(night => @earned_at(night, name)))
  received = writers.map(name => @received_by(name))
  carried =
    writers.map(name => if @owed_to(name) > 0 and @carries(name) { @owed_to(name) } else { 0 })
  owed = List.filled_by(writers.size, at => max(earned[at] - received[at], 0) - carried[at])

  var remains = @holds()
  for night in nights {
    frozen = @shares_at(night).sum(settled => settled.totals.frozen.units)
    remains -= max(frozen - writers.sum(name => @contested_at(night, name)), 0)
  }

  paid = if remains <= 0 {
    owed.map(_ => 0)
  } else if remains < owed.sum() {
    apportion(remains, owed)
  } else {
    owed
  }

  List.filled_by(writers.size, at => Balance {
    claimant: writers[at],
    work: @work,
    role: @role,
    earned: Money.units(earned[at]),
    received: Money.units(received[at]),
    contested: Money.units(nights.sum(night => @contested_at(night, writers[at]))),
    pay: Money.units(paid[at]),
    waiting: Money.units(owed[at] - paid[at]),
    carried: Money.units(carried[at]),
    overpaid: Money.units(max(received[at] - earned[at], 0)),
  })
}

fn Books.book(self, edit record: List<Entry>) {
  var left = Map.of(@balances(), balance => (balance.claimant, balance.pay.units))
  for night in @statement.distributions {
    payees =
      @shares_at(night).flat_map(settled => settled.payments).map(payment => payment.claimant)
    for name in payees {
      position = record.find_where(entry => @is_entry_for(entry, night, name))
      before = if position is some(at) { record[at].amount.units } else { 0 }
      after = min(before + left[name], @earned_at(night, name))
      if after <= before { continue }
      left[name] -= after - before
      entry = Entry {
        performance: night.performance,
        work: @work,
        role: @role,
        claimant: name,
        amount: Money.units(after),
      }

      if position is some(at) { record[at] = entry } else { record.push(entry) }
    }
  }
}

fn modeled_run(dossier: Dossier, society: Table, record: [Entry], minimum: Money) -> PaymentRun {
  statement = distribute(dossier, society)
  var run = PaymentRun {
    transfers: [],
    balances: [],
    overdrafts: [],
    overdrawn: 0,
    new_record: record,
  }

  var balances = List<Balance>()
  works = dossier.works.map(listed => Text(listed.id)).sorted()
  for work in works {
    for role in Role.all {
      books = Books { statement, record, minimum, works, work, role }
      balances.append(books.balances())
      books.book(edit run.new_record)
      if books.holds() < 0 {
        run.overdrafts.push(Overdraft { work, role, amount: Money.units(-books.holds()) })
        run.overdrawn += Money.units(-books.holds())
      }
    }
  }

  for claimant in writers {
    own = balances.filter(balance => balance.claimant == claimant)
    run.balances.append(
      own.filter(balance => balance.earned + balance.received + balance.contested > 0)
    )
    amount = own.sum(balance => balance.pay)
    if amount > 0 { run.transfers.push(Transfer { claimant, amount }) }
  }

  run
}

// A third of the dossiers have no disputes. Half of the records are from an earlier run, on just
// some of the claims and performances.
fn run_input_for(seed: u64) -> (Dossier, Table, List<Entry>) {
  var rng = random.new(seed)
  (drawn, society) = some_input(edit rng)
  var dossier = drawn
  if rng.below(3) == 0 {
    dossier.claims = some_undisputed_claims(edit rng, dossier.works)
  }

  if rng.below(2) == 0 { return (dossier, society, some_record(edit rng, dossier)) }

  earlier = Dossier {
    works: dossier.works,
    claims: dossier.claims.first_items(rng.below(dossier.claims.size + 1)),
    performances: dossier.performances.last_items(1 + rng.below(dossier.performances.size)),
  }

  (dossier, society, plan_payments(earlier, society, []).new_record)
}

// No minimum, and a few that are likely to matter.
fn minimums_for(seed: u64) -> List<Money> {
  (dossier, society, record) = run_input_for(seed)
  unheld = plan_payments(dossier, society, record)
  var rng = random.new(seed)
  var minimums: List<Money> = [0]
  for _ in 0..3 { minimums.push_unique(some_minimum(edit rng, unheld)) }
  minimums
}

test "a payment run matches the model" (seed: u64) {
  (dossier, society, record) = run_input_for(seed)
  for minimum in minimums_for(seed) {
    expect plan_payments(dossier, society, record, minimum)
      == modeled_run(dossier, society, record, minimum)
  }
}

test "a first run pays just what the statement calls paid" (seed: u64) {
  (dossier, society, _) = run_input_for(seed)
  expect plan_payments(dossier, society, []).transfers.sum(transfer => transfer.amount)
    == distribute(dossier, society).totals.paid
}

test "the new record leaves nothing to pay" (seed: u64) {
  (dossier, society, record) = run_input_for(seed)
  for minimum in minimums_for(seed) {
    first = plan_payments(dossier, society, record, minimum)
    second = plan_payments(dossier, society, first.new_record, minimum)
    expect second.transfers == [] and second.new_record == first.new_record
    expect second.overdrafts == first.overdrafts
  }
}

test "a transfer is below the minimum only if its claimant is left waiting" (seed: u64) {
  (dossier, society, record) = run_input_for(seed)
  for minimum in minimums_for(seed) {
    run = plan_payments(dossier, society, record, minimum)
    waiting = run.balances.filter(balance => balance.waiting > 0).map(balance => balance.claimant)
    for transfer in run.transfers {
      expect transfer.amount >= minimum or waiting.has(transfer.claimant)
    }
  }
}

test "what a first run carries is paid once there's no minimum" (seed: u64) {
  (dossier, society, _) = run_input_for(seed)
  for minimum in minimums_for(seed) {
    first = plan_payments(dossier, society, [], minimum)
    second = plan_payments(dossier, society, first.new_record)
    expect second.balances.map(balance => balance.pay)
      == first.balances.map(balance => balance.carried)
  }
}

test "claims and entries for lyrics change no other role's balance" (seed: u64) {
  (dossier, society, record) = run_input_for(seed)
  no_lyrics = Dossier {
    ..dossier,
    claims: dossier.claims.filter(filed => is_apart_from_lyrics(filed.role)),
  }

  for minimum in minimums_for(seed) {
    alone = plan_payments(
      no_lyrics,
      society,
      record.filter(entry => is_apart_from_lyrics(entry.role)),
      minimum,
    )
    run = plan_payments(dossier, society, record, minimum)
    expect run.balances.filter(balance => is_apart_from_lyrics(balance.role)) == alone.balances
  }
}

// Each list spells one name, in ways that are canonically equivalent. Some of the names differ only
// in case, in an accent, in the order of two accents or in a ligature.
const spellings: List<List<Text>> = [
  ["Mu\u{f1}oz", "Mun\u{303}oz"],
  ["mu\u{f1}oz", "mun\u{303}oz"],
  ["Munoz"],
  ["\u{c5}ke", "A\u{30a}ke", "\u{212b}ke"],
  ["Vi\u{1ec7}t", "Vie\u{323}\u{302}t", "Vie\u{302}\u{323}t", "Vi\u{ea}\u{323}t"],
  ["\u{1d8}", "u\u{308}\u{301}"],
  ["u\u{301}\u{308}", "\u{fa}\u{308}"],
  ["\u{ae40}", "\u{1100}\u{1175}\u{11b7}"],
  ["Sofia"],
  ["So\u{fb01}a"],
]

// The names go to any claims and entries, including those that have no part in any payment.
test "a run is refused exactly if a claimant has two spellings" (seed: u64) {
  (sound, society, sound_record) = run_input_for(seed)
  var dossier = sound, record = sound_record, rng = random.new(seed)
  var unused = spellings.flat_map(name => name)
  rng.shuffle(edit unused)
  for _ in 0..6 {
    name = unused.pop() else panic("there are enough spellings")
    if rng.below(2) == 0 and not record.is_empty() {
      record[rng.below(record.size)].claimant = name
    } else if not dossier.claims.is_empty() {
      dossier.claims[rng.below(dossier.claims.size)].claimant = name
    }
  }

  used =
    dossier.claims.map(filed => Text(filed.claimant)) + record.map(entry => Text(entry.claimant))
  if spellings.any(name => name.count(spelling => used.has(spelling)) > 1) {
    expect plan_payments(dossier, society, record) fails :two_spellings(_, _, _)
  } else {
    _ = plan_payments(dossier, society, record)
  }
}
