// A slow, plain model of the whole job, which calls none of the library's functions. The library
// pushes money down to the sources, while the model asks of each work what reaches it.

import random
import ./allocation { Performance }
import ./amounts { Money, Totals }
import ./claims { Claim, Role }
import ./generated { input_for, some_input }
import ./places { Region }
import ./royalties { Distribution, Dossier, Statement, distribute }
import ./settlement { Payment, Settlement, Share }
import ./sharing { Form, Row, Situation }
import ./summary { Dispute, Earning, Payout, Summary, Unclaimed, summarize }
import ./works { Right, Segment, Work }

const hundred_percent = 1_000_000

data Night { dossier: Dossier, rows: List<Row>, performance: Performance }

pub fn apportion(cents: Int, weights: [Int]) -> List<Int> {
  var parts = weights.map(weight => Int(i128(cents) * weight / weights.sum()))
  var lost = weights.map(weight => Int(i128(cents) * weight % weights.sum()))
  while parts.sum() < cents {
    neediest = lost.find_min_by(loss => -loss) else panic("there's a weight")
    parts[neediest] += 1
    lost[neediest] = -1
  }

  parts
}

fn segments_of(work: Work) -> List<Segment> {
  if work.kind is :medley(segments) { return segments }
  if work.kind is :arrangement(source) { return [Segment { work: source, seconds: 100 }] }
  []
}

fn Night.is_in(self, region: Region) -> Bool {
  if region is :only(listed) { return listed.has(@performance.territory) }
  not (region is :except(listed) and listed.has(@performance.territory))
}

fn Night.expired(self, work: Work) -> List<Right> {
  work.expiries
    .filter(expiry => @is_in(expiry.region) and @performance.date > expiry.protected_until)
    .map(expiry => expiry.right)
}

fn Night.has_no_rights(self, work: Work) -> Bool {
  @expired(work).size == if work.kind is :song { 2 } else { 1 }
}

fn Night.has_free_sources(self, work: Work) -> Bool {
  sources = @dossier.works.filter(other => segments_of(work).any(part => part.work == other.id))
  sources.all(source => @has_no_rights(source) and @has_free_sources(source))
}

// The table's weights for the four roles, and then for the sources.
fn Night.weights(self, work: Work, is_instrumental: Bool) -> List<Int> {
  form: Form = match work.kind {
    :song => if is_instrumental { :instrumental } else { :sung }
    :wordless => :wordless
    :arrangement(_) => :arrangement
    :medley(_) => :medley
  }

  sources_expired = form is :arrangement | :medley and @has_free_sources(work)
  when = Situation { form, expired: Set.of(@expired(work)), sources_expired }
  row = @rows.first_where(row => row.when == when) else panic("the table is complete")
  [row.composer, row.lyricist, row.arranger, row.publisher, row.sources].map(
    percent => percent.units
  )
}

// This is none if nothing leads to that version of the work, and 0 if less than a cent does.
fn Night.income(self, work: Work, is_instrumental: Bool) -> Int? {
  var streams: List<(Int, List<Segment>, Bool)> = [
    (@performance.fee.units, @performance.set_list, false),
  ]
  for user in @dossier.works {
    if not segments_of(user).any(part => part.work == work.id) { continue }
    for is_silent in [false, true] {
      earned = @income(user, is_silent) else continue
      weights = @weights(user, is_silent)
      if weights[4] == 0 { continue }
      streams.push((apportion(earned, weights)[4], segments_of(user), is_silent))
    }
  }

  var receipts = List<Int>()
  for (cents, segments, is_silent) in streams {
    for at, part in segments {
      if part.work == work.id and (is_silent or part.is_instrumental) == is_instrumental {
        receipts.push(apportion(cents, segments.map(segment => Int(segment.seconds)))[at])
      }
    }
  }

  if receipts.is_empty() { none } else { receipts.sum() }
}

fn Night.counts(self, filed: Claim) -> Bool {
  has_lapsed = filed.until is some(last_day) and @performance.date > last_day
  @is_in(filed.region) and @performance.date >= filed.from and not has_lapsed
}

fn Night.settlement(self, work: Work, role: Role, cents: Int) -> Settlement {
  is_expired = match role {
    :composer | :music_publisher => @expired(work).has(:music)
    :lyricist | :lyrics_publisher => @expired(work).has(:lyrics)
    :arranger => @expired(work).has(:arrangement)
    :publisher => @has_no_rights(work)
  }

  share = Share { work: work.id, role, amount: Money.units(cents), is_expired }
  if is_expired {
    return Settlement { share, totals: Totals { unclaimed: share.amount } }
  }

  claims =
    @dossier.claims.filter(filed => filed.work == work.id and filed.role == role and @counts(filed))
  weights = claims.map(filed => filed.percent.units)
  if weights.sum() > hundred_percent {
    return Settlement { share, totals: Totals { frozen: share.amount }, colliding: claims }
  }

  parts = apportion(cents, weights + [hundred_percent - weights.sum()])
  var settled = Settlement { share, totals: Totals { unclaimed: Money.units(parts[claims.size]) } }
  for at, filed in claims {
    amount = Money.units(parts[at])
    settled.totals.paid += amount
    settled.payments.push(Payment {
      claim_id: filed.id,
      claimant: filed.claimant,
      percent: filed.percent,
      amount,
    })
  }

  settled
}

// `writers` are the table's weights for the composer and the lyricist.
fn Night.separate_settlements(self, work: Work, cents: Int, writers: [Int]) -> List<Settlement> {
  weights: List<Int> = match @expired(work) {
    [:music] => [0, 1]
    [:lyrics] => [1, 0]
    else => if writers.sum() == 0 { [1, 1] } else { writers }
  }

  var settlements = List<Settlement>()
  for at, role in [Role.music_publisher, :lyrics_publisher] {
    if weights[at] > 0 {
      settlements.push(@settlement(work, role, apportion(cents, weights)[at]))
    }
  }

  settlements
}

fn sum_of(parts: [Totals]) -> Totals {
  Totals {
    paid: parts.sum(part => part.paid),
    frozen: parts.sum(part => part.frozen),
    unclaimed: parts.sum(part => part.unclaimed),
  }
}

// `works` are the dossier's, in the order to list them.
fn Night.distribution(self, works: [Work]) -> Distribution {
  var settlements = List<Settlement>()
  for work in works {
    for is_instrumental in [true, false] {
      earned = @income(work, is_instrumental) else continue
      weights = @weights(work, is_instrumental)
      parts = apportion(earned, weights)
      for at, role in [Role.composer, :lyricist, :arranger, :publisher] {
        if weights[at] == 0 { continue }
        if role == :publisher and work.is_published_separately {
          settlements.append(@separate_settlements(work, parts[at], weights[..2]))
        } else {
          settlements.push(@settlement(work, role, parts[at]))
        }
      }
    }
  }

  totals = sum_of(settlements.map(settled => settled.totals))
  Distribution { performance: @performance.id, totals, settlements }
}

fn position_in(distribution: Distribution, id: Text) -> Int? {
  distribution.settlements.find_where(settled => settled.share.work == id)
}

// No rule says which of two unrelated works is listed first, so that alone is taken from `actual`.
fn expected_statement(dossier: Dossier, rows: [Row], actual: Statement) -> Statement {
  var distributions = List<Distribution>()
  for at, performance in dossier.performances {
    works = dossier.works.sorted_by(work => position_in(actual.distributions[at], work.id) else 0)
    distributions.push(Night { dossier, rows, performance }.distribution(works))
  }

  Statement {
    royalties: dossier.performances.sum(performance => performance.fee),
    totals: sum_of(distributions.map(distribution => distribution.totals)),
    distributions,
  }
}

// Equal amounts keep their order.
fn largest_first<T: Copy + Owned>(take items: List<T>, amount: fn(T) -> Money) -> List<T> {
  var ordered = List<T>()
  for item in take items {
    ordered.insert(ordered.count(earlier => amount(earlier) >= amount(item)), item)
  }

  ordered
}

fn expected_payouts(claims: [Claim], payments: [Payment]) -> List<Payout> {
  payouts = Set.of(payments.map(payment => payment.claimant)).map(claimant => {
    own = payments.filter(payment => payment.claimant == claimant)
    earnings = Set.of(own.map(payment => payment.claim_id)).map(claim_id => {
      filed = claims.first_where(filed => filed.id == claim_id) else panic("a claim was paid")
      amount = own.filter(payment => payment.claim_id == claim_id).sum(payment => payment.amount)
      Earning { claim_id, work: filed.work, role: filed.role, percent: filed.percent, amount }
    })

    amount = own.sum(payment => payment.amount)
    Payout { claimant, amount, earnings: largest_first(earnings, earning => earning.amount) }
  })

  largest_first(payouts, payout => payout.amount)
}

fn expected_disputes(statement: Statement, settlements: [Settlement]) -> List<Dispute> {
  var collisions = List<List<Claim>>()
  for settled in settlements {
    if not settled.colliding.is_empty() { _ = collisions.push_unique(settled.colliding) }
  }

  disputes = collisions.map(claims => Dispute {
    work: claims[0].work,
    role: claims[0].role,
    claims,
    frozen: settlements
      .filter(settled => settled.colliding == claims)
      .sum(settled => settled.share.amount),
    performances: statement.distributions
      .filter(part => part.settlements.any(settled => settled.colliding == claims))
      .map(part => part.performance),
  })

  largest_first(disputes, dispute => dispute.frozen)
}

fn expected_unclaimed(settlements: [Settlement]) -> List<Unclaimed> {
  entries = settlements
    .filter(settled => settled.totals.unclaimed > 0)
    .group_by(settled => (settled.share.work, settled.share.role, settled.share.is_expired))
    .map(((work, role, is_expired), group) => {
      Unclaimed { work, role, is_expired, amount: group.sum(settled => settled.totals.unclaimed) }
    })

  largest_first(entries, entry => entry.amount)
}

fn expected_summary(claims: [Claim], statement: Statement) -> Summary {
  settlements = statement.distributions.flat_map(part => part.settlements)
  Summary {
    payouts: expected_payouts(claims, settlements.flat_map(settled => settled.payments)),
    disputes: expected_disputes(statement, settlements),
    unclaimed: expected_unclaimed(settlements),
  }
}

test "the statement and the summary are the model's, entry for entry" (seed: u64) {
  (dossier, society) = input_for(seed)
  statement = distribute(dossier, society)
  expect statement == expected_statement(dossier, society.rows, statement)

  summary = summarize(statement)
  expect summary == expected_summary(dossier.claims, statement)
  expect summary.payouts.sum(payout => payout.amount) == statement.totals.paid
  expect summary.disputes.sum(dispute => dispute.frozen) == statement.totals.frozen
  expect summary.unclaimed.sum(left => left.amount) == statement.totals.unclaimed
}

test "a work's shares are listed before those of its sources" (seed: u64) {
  (dossier, society) = input_for(seed)
  for distribution in distribute(dossier, society).distributions {
    for work in dossier.works {
      first = position_in(distribution, work.id) else continue
      for source in segments_of(work) {
        if position_in(distribution, source.work) is some(later) { expect first < later }
      }
    }
  }
}

// The comparison with the model would still pass if these never came up.
test "random dossiers have entries of 0.00, ties, and disputes at several performances" {
  var rng = random.new(1), summaries = List<Summary>()
  for _ in 0..100 {
    (dossier, society) = some_input(edit rng)
    summaries.push(summarize(distribute(dossier, society)))
  }

  disputes = summaries.flat_map(summary => summary.disputes)
  expect disputes.any(dispute => dispute.frozen == 0)
  expect disputes.any(dispute => dispute.performances.size > 1)
  expect summaries.any(summary => summary.disputes.size > 1)
  expect summaries.any(summary => summary.payouts.count(payout => payout.amount == 0) > 1)
}
