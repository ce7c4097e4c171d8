// Random dossiers, tables, records and minimums. They use few dates, places and percentages, so
// that these often meet.

import random { Rng }
import time
import ./allocation { Performance }
import ./amounts { Money, Percent }
import ./claims { Claim, Role }
import ./payment_run { PaymentRun }
import ./places { Region, Territory }
import ./record { Entry }
import ./royalties { Dossier }
import ./samples { claim_by, day }
import ./sharing { Form, Row, Situation, Table }
import ./works { Expiry, Kind, Right, Segment, Work }

const territories: List<Territory> = ["AR", "UY", "JP"]
const regions: List<Region> = [:world, :only(["AR"]), :only(["AR", "UY"]), :except(["AR"])]
const percents: List<Percent> = [100, 50, 50, 33.3333, 66.6667, 0.0001]

// A right often expires on different days in different territories, which mustn't overlap.
const expiry_regions: List<List<Region>> = [
  [:world],
  [:only(["AR"])],
  [:only(["AR", "UY"])],
  [:except(["AR"])],
  [:only(["AR"]), :except(["AR"])],
  [:only(["AR"]), :only(["UY"])],
  [:only(["AR"]), :only(["UY"]), :except(["AR", "UY"])],
]

fn pick<T: Copy + Owned>(edit rng: Rng, choices: [T]) -> T { choices[rng.below(choices.size)] }

fn some_day(edit rng: Rng) -> time.Date {
  day(pick<Text>(edit rng, ["2025-12-31", "2026-01-01", "2026-01-31", "2026-02-01"]))
}

fn some_segments(edit rng: Rng, works: [Work]) -> List<Segment> {
  var segments = List<Segment>()
  for _ in 0..=rng.below(3) {
    work = pick(edit rng, works).id
    segments.push(Segment { work, seconds: 1 + rng.below(7), is_instrumental: rng.below(3) == 0 })
  }

  segments
}

fn some_work(edit rng: Rng, earlier: [Work]) -> Work {
  kind: Kind = match rng.below(if earlier.is_empty() { 2 } else { 4 }) {
    0 => :song
    1 => :wordless
    2 => :arrangement(pick(edit rng, earlier).id)
    else => :medley(some_segments(edit rng, earlier))
  }

  var work = Work { id: "work {earlier.size}", kind }
  work.is_published_separately = kind is :song and rng.below(2) == 0
  for right in Right.all {
    if not work.has_right(right) or rng.below(4) == 0 { continue }
    for region in pick(edit rng, expiry_regions) {
      protected_until = day(pick<Text>(edit rng, ["2025-12-31", "2026-01-01", "2026-01-31"]))
      work.expiries.push(Expiry { right, region, protected_until })
    }
  }

  rng.shuffle(edit work.expiries)
  work
}

fn some_claim(edit rng: Rng, id: Text, work: Work) -> Claim {
  from = some_day(edit rng)
  last_day = some_day(edit rng)
  Claim {
    id,
    claimant: "writer {rng.below(4)}",
    work: work.id,
    role: pick(edit rng, Role.all.filter(role => work.has_role(role))),
    percent: pick(edit rng, percents),
    region: pick(edit rng, regions),
    from,
    until: if from <= last_day { last_day } else { none },
  }
}

fn some_dossier(edit rng: Rng) -> Dossier {
  var works = List<Work>(), claims = List<Claim>(), performances = List<Performance>()
  for _ in 0..=rng.below(6) { works.push(some_work(edit rng, works)) }
  for work in works {
    for _ in 0..rng.below(12) {
      claims.push(some_claim(edit rng, "claim {claims.size}", work))
    }
  }

  for number in 0..=rng.below(4) {
    largest_fee = pick(edit rng, [3, 100_000, 1 << 60])
    performances.push(Performance {
      id: "night {number}",
      date: some_day(edit rng),
      territory: pick(edit rng, territories),
      fee: Money.units(rng.below(largest_fee)),
      set_list: some_segments(edit rng, works),
    })
  }

  rng.shuffle(edit works)
  rng.shuffle(edit claims)
  Dossier { works, claims, performances }
}

// One claim on each role of each work, always in force, so that a writer often earns from both
// music and lyrics.
pub fn some_undisputed_claims(edit rng: Rng, works: [Work]) -> List<Claim> {
  var claims = List<Claim>()
  for work in works {
    for role in Role.all.filter(role => work.has_role(role)) {
      filed = claim_by("writer {rng.below(2)}", role, pick(edit rng, percents), work.id)
      claims.push(Claim { ..filed, id: "claim {claims.size}" })
    }
  }

  claims
}

fn some_row(edit rng: Rng, when: Situation) -> Row {
  splits: List<List<Percent>> = [
    [100, 0, 0],
    [50, 50, 0],
    [60, 25, 15],
    [33.3334, 33.3333, 33.3333],
  ]
  var split = pick(edit rng, splits)
  rng.shuffle(edit split)
  match when.form {
    :sung | :instrumental => Row {
      when,
      composer: split[0],
      lyricist: split[1],
      publisher: split[2],
    }
    :wordless => Row { when, composer: split[0] + split[1], publisher: split[2] }
    :arrangement | :medley => Row {
      when,
      arranger: split[0],
      sources: split[1],
      publisher: split[2],
    }
  }
}

// A table with a row for every situation.
fn some_rows(edit rng: Rng) -> List<Row> {
  expiries: List<List<Right>> = [[], [:music], [:lyrics], [:music, :lyrics], [:arrangement]]
  var rows = List<Row>()
  for form in Form.all {
    for rights in expiries {
      for sources_expired in [false, true] {
        rows.push(some_row(edit rng, Situation { form, expired: Set.of(rights), sources_expired }))
      }
    }
  }

  rows
}

// This is for a test that goes on to draw something else.
pub fn some_input(edit rng: Rng) -> (Dossier, Table) {
  dossier = some_dossier(edit rng)
  (dossier, Table.new(some_rows(edit rng)))
}

pub fn input_for(seed: u64) -> (Dossier, Table) {
  var rng = random.new(seed)
  some_input(edit rng)
}

// Entries that fit the dossier, with no regard to what anyone earned. Writer 4 never has a claim.
pub fn some_record(edit rng: Rng, dossier: Dossier) -> List<Entry> {
  var record = List<Entry>()
  for _ in 0..rng.below(24) {
    performance = pick(edit rng, dossier.performances)
    work = pick(edit rng, dossier.works)
    entry = Entry {
      performance: performance.id,
      work: work.id,
      role: pick(edit rng, Role.all.filter(role => work.has_role(role))),
      claimant: "writer {rng.below(5)}",
      amount: Money.units(1 + rng.below(1 + performance.fee.units / pick(edit rng, [3, 10, 50]))),
    }

    if not record.any(other => other.names() == entry.names()) { record.push(entry) }
  }

  record
}

// It's often within a cent of what someone would be paid with no minimum, in all or in one account.
pub fn some_minimum(edit rng: Rng, unheld: PaymentRun) -> Money {
  amounts = unheld.transfers.map(transfer => transfer.amount.units)
    + unheld.balances.map(balance => balance.pay.units + balance.waiting.units)
  if amounts.is_empty() { return Money.units(rng.below(3)) }
  near = pick(edit rng, amounts)
  Money.units(pick(edit rng, [0, max(near - 1, 0), near, near + 1]))
}
