// The record of what has already been sent.

import json { Json }
import unicode
import ./amounts { Money, subtotals, sums_agree_by_key }
import ./claims { Claim, Role }
import ./names { Name }
import ./problems { Mention, Problem }
import ./royalties { Dossier }

// All that one claimant has been sent for one role's share of a work at one performance.
pub data Entry is Json { performance: Text, work: Text, role: Role, claimant: Name, amount: Money }
  where amount > 0, "must have an amount above 0"

// An entry's performance, work, role and claimant, which no other in its record may have.
pub type Names = (Text, Text, Role, Text)

pub fn Entry.names(self) -> Names { (@performance, @work, @role, @claimant) }

pub spec fn fits(record: [Entry], dossier: Dossier) -> Bool {
  record.all_distinct(entry => entry.names()) and every entry in record {
    (any performance in dossier.performances { performance.id == entry.performance })
      and any work in dossier.works { work.id == entry.work and work.has_role(entry.role) }
  }
}

pub spec fn cents_in(entries: [Entry]) -> Int { entries.sum(entry => entry.amount.units) }

pub spec fn sent_under(entries: [Entry], names: Names) -> Int {
  entries.sum(entry => if entry.names() == names { entry.amount.units } else { 0 })
}

pub spec fn claimants_in(claims: [Claim], record: [Entry]) -> [Text] {
  claims.map(filed => Text(filed.claimant)) + record.map(entry => Text(entry.claimant))
}

// Texts are canonically equivalent in Unicode if they have the same NFD.
pub spec fn are_spelled_one_way(names: [Text]) -> Bool {
  every name in names {
    every other in names { name == other or unicode.nfd(name) != unicode.nfd(other) }
  }
}

// Claims and set lists aren't looked at, since they may have been corrected after money was sent.
pub fn check_record(record: [Entry], dossier: Dossier) {
  claim if succeeds { fits(record, dossier) }

  performances = Set<Text>.of(dossier.performances.map(performance => performance.id))
  works = Map.of(dossier.works, work => (work.id, work))
  var seen = Set<Names>()
  for entry in record {
    if not performances.has(entry.performance) { fail Problem.unknown_paid_performance(entry) }
    work = works.get(entry.work) else fail Problem.unknown_paid_work(entry)
    if not work.has_role(entry.role) { fail Problem.no_such_paid_role(entry) }
    if not seen.add(entry.names()) { fail Problem.repeated_entry(entry) }
  }
}

// Someone whose name was retyped would be paid twice, and nobody could see why.
pub fn check_spellings(claims: [Claim], record: [Entry]) {
  claim succeeds == are_spelled_one_way(claimants_in(claims, record))

  names = claims.map(filed => Text(filed.claimant)) + record.map(entry => Text(entry.claimant))
  var first_uses = Map<Text, Int>()
  for at, name in names {
    invariant every key, used_at in first_uses {
      0 <= used_at < at and unicode.nfd(names[used_at]) == key
    }

    invariant every done in names[..at] {
      first_uses.get(unicode.nfd(done)) is some(used_at) and names[used_at] == done
    }

    first = first_uses.get_or_insert(unicode.nfd(name), at)
    if names[first] != name {
      fail Problem.two_spellings(
        names[first],
        mention_at(first, claims, record),
        mention_at(at, claims, record),
      )
    }
  }
}

// `at` counts through the claims, and then the entries.
fn mention_at(at: Int, claims: [Claim], record: [Entry]) -> Mention {
  if at < claims.size { :in_claim(claims[at].id) } else { :in_entry(record[at - claims.size]) }
}

// Each booking raises the entry that has its names, or else is added at the end.
pub fn with_bookings(record: [Entry], bookings: [Entry]) -> List<Entry> {
  claim result.all_distinct(entry => entry.names())
  claim every names: Names {
    sent_under(result, names) == sent_under(record, names) + sent_under(bookings, names)
  }

  claim cents_in(result) == cents_in(record) + cents_in(bookings) by {
    sums_agree_by_key(
      result,
      entry => entry.names(),
      entry => entry.amount.units,
      record + bookings,
      entry => entry.names(),
      entry => entry.amount.units,
    )
  }

  subtotals(record + bookings, entry => entry.names(), entry => entry.amount)
    .map(((performance, work, role, claimant), amount) => Entry {
      performance,
      work,
      role,
      claimant,
      amount,
    })
}
