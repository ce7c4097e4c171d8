// A slow, plain model of the whole job, which calls none of the library's functions. The library
// pushes money down to the sources, while the model asks of each work what reaches it.

import random
import ./allocation { Performance }
import ./claims { Claim, Role }
import ./generated { some_dossier, some_rows }
import ./places { Region }
import ./royalties { Dossier, distribute }
import ./sharing { Form, Row, Situation, Table }
import ./summary { Summary, summarize }
import ./works { Right, Segment, Work }

const hundred_percent = 1_000_000

// Cents, by a description of where they went.
type Ledger = Map<Text, Int>

data Night { dossier: Dossier, rows: List<Row>, performance: Performance }

fn apportion(cents: Int, weights: [Int]) -> List<Int> {
  var parts = weights.map(weight => Int(i128(cents) * weight / weights.sum()))
  var lost = weights.map(weight => Int(i128(cents) * weight % weights.sum()))
  while parts.sum() < cents {
    neediest = lost.find_min_by(loss => -loss) else panic("there's a weight")
    parts[neediest] += 1
    lost[neediest] = -1
  }

  parts
}

fn segments_of(work: Work) -> List<Segment> {
  if work.kind is :medley(segments) { return segments }
  if work.kind is :arrangement(source) { return [Segment { work: source, seconds: 100 }] }
  []
}

fn Night.is_in(self, region: Region) -> Bool {
  if region is :only(listed) { return listed.has(@performance.territory) }
  not (region is :except(listed) and listed.has(@performance.territory))
}

fn Night.expired(self, work: Work) -> List<Right> {
  work.expiries
    .filter(expiry => @is_in(expiry.region) and @performance.date > expiry.protected_until)
    .map(expiry => expiry.right)
}

fn Night.has_no_rights(self, work: Work) -> Bool {
  @expired(work).size == if work.kind is :song { 2 } else { 1 }
}

fn Night.has_free_sources(self, work: Work) -> Bool {
  sources = @dossier.works.filter(other => segments_of(work).any(part => part.work == other.id))
  sources.all(source => @has_no_rights(source) and @has_free_sources(source))
}

// The table's weights for the four roles, and then for the sources.
fn Night.weights(self, work: Work, is_instrumental: Bool) -> List<Int> {
  form: Form = match work.kind {
    :song => if is_instrumental { :instrumental } else { :sung }
    :wordless => :wordless
    :arrangement(_) => :arrangement
    :medley(_) => :medley
  }

  sources_expired = form is :arrangement | :medley and @has_free_sources(work)
  when = Situation { form, expired: Set.of(@expired(work)), sources_expired }
  row = @rows.first_where(row => row.when == when) else panic("the table is complete")
  [row.composer, row.lyricist, row.arranger, row.publisher, row.sources].map(
    percent => percent.units
  )
}

fn Night.income(self, work: Work, is_instrumental: Bool) -> Int {
  var streams: List<(Int, List<Segment>, Bool)> = [
    (@performance.fee.units, @performance.set_list, false),
  ]
  for user in @dossier.works {
    if not segments_of(user).any(part => part.work == work.id) { continue }
    for is_silent in [false, true] {
      cents = apportion(@income(user, is_silent), @weights(user, is_silent))[4]
      streams.push((cents, segments_of(user), is_silent))
    }
  }

  var total = 0
  for (cents, segments, is_silent) in streams {
    for at, part in segments {
      if part.work == work.id and (is_silent or part.is_instrumental) == is_instrumental {
        total += apportion(cents, segments.map(segment => Int(segment.seconds)))[at]
      }
    }
  }

  total
}

fn Night.counts(self, filed: Claim) -> Bool {
  has_lapsed = filed.until is some(last_day) and @performance.date > last_day
  @is_in(filed.region) and @performance.date >= filed.from and not has_lapsed
}

fn post(edit ledger: Ledger, entry: Text, cents: Int) {
  if cents != 0 { ledger.get_or_insert(entry, 0) += cents }
}

fn Night.post_share(self, edit ledger: Ledger, work: Work, role: Role, cents: Int) {
  is_expired = match role {
    :composer => @expired(work).has(:music)
    :lyricist => @expired(work).has(:lyrics)
    :arranger => @expired(work).has(:arrangement)
    :publisher => @has_no_rights(work)
  }

  share = "{work.id} {role.name}"
  if is_expired { return post(edit ledger, "{share} expired", cents) }
  claims =
    @dossier.claims.filter(filed => filed.work == work.id and filed.role == role and @counts(filed))
  weights = claims.map(filed => filed.percent.units)
  if weights.sum() > hundred_percent {
    return post(edit ledger, "{share} frozen by {claims.map(filed => filed.id)}", cents)
  }

  parts = apportion(cents, weights + [hundred_percent - weights.sum()])
  for at, filed in claims {
    post(edit ledger, "{share} to {filed.claimant} on {filed.id}", parts[at])
  }

  post(edit ledger, "{share} unclaimed", parts[claims.size])
}

fn expected_ledger(dossier: Dossier, rows: [Row]) -> Ledger {
  var ledger = Ledger()
  for performance in dossier.performances {
    night = Night { dossier, rows, performance }
    for work in dossier.works {
      for is_instrumental in [false, true] {
        parts = apportion(night.income(work, is_instrumental), night.weights(work, is_instrumental))
        for at, role in Role.all { night.post_share(edit ledger, work, role, parts[at]) }
      }
    }
  }

  ledger
}

fn ledger_of(summary: Summary) -> Ledger {
  var ledger = Ledger()
  for payout in summary.payouts {
    for earning in payout.earnings {
      entry = "{earning.work} {earning.role.name} to {payout.claimant} on {earning.claim_id}"
      post(edit ledger, entry, earning.amount.units)
    }
  }

  for dispute in summary.disputes {
    ids = dispute.claims.map(filed => filed.id)
    post(edit ledger, "{dispute.work} {dispute.role.name} frozen by {ids}", dispute.frozen.units)
  }

  for left in summary.unclaimed {
    reason = if left.is_expired { "expired" } else { "unclaimed" }
    post(edit ledger, "{left.work} {left.role.name} {reason}", left.amount.units)
  }

  ledger
}

test "every cent goes where the model sends it" (seed: u64) {
  var rng = random.new(seed)
  dossier = some_dossier(edit rng)
  rows = some_rows(edit rng)
  statement = distribute(dossier, Table.new(rows))
  summary = summarize(statement)
  expect ledger_of(summary) == expected_ledger(dossier, rows)
  expect summary.payouts.sum(payout => payout.amount) == statement.totals.paid
  expect summary.disputes.sum(dispute => dispute.frozen) == statement.totals.frozen
  expect summary.unclaimed.sum(left => left.amount) == statement.totals.unclaimed
}
