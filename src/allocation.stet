// Turns a performance's fee into shares, by playing time and the table. No claim is read here, so
// a dispute can't change what any share is worth.

import time
import ./amounts { Money, divide }
import ./catalog { Catalog }
import ./claims { Role }
import ./earnings { Credit, Earnings }
import ./places { Occasion, Territory }
import ./problems { Problem }
import ./settlement { Share }
import ./sharing { Row, Situation, Table, form_of }
import ./works { Segment, Segments, Work }

pub data Performance {
  id: Text,
  date: time.Date,
  territory: Territory,
  fee: Money,
  set_list: Segments,
}

pub fn Performance.occasion(self) -> Occasion {
  // The rules about dates and territories call this too, so they can't catch a slip in it.
  claim result.date == @date and result.territory == @territory

  Occasion { date: @date, territory: @territory }
}

pub spec fn cents_in(shares: [Share]) -> Int { shares.sum(share => share.amount.units) }

// The share is of one of the works, and is called expired exactly if that work's expiries say so.
pub spec fn follows_expiries(share: Share, works: [Work], occasion: Occasion) -> Bool {
  any work in works {
    work.id == share.work and share.is_expired == not work.protects_role(share.role, occasion)
  }
}

pub fn allocate(performance: Performance, catalog: Catalog, society: Table) -> List<Share> {
  claim if succeeds { cents_in(result) == performance.fee.units }
  claim if succeeds {
    every share in result {
      follows_expiries(share, catalog.works, performance.occasion())
    }
  }

  played = performance.set_list.map(segment => segment.work)
  for id in played {
    if catalog.find(id) is none { fail Problem.unknown_played(performance.id, id) }
  }

  occasion = performance.occasion()
  public_domain = catalog.public_domain(played, occasion)
  var earnings = Earnings.new(), shares = List<Share>()
  divide_by_time(edit earnings, performance.fee, performance.set_list, false, catalog)

  // Taking the highest rank first means that a work has all of its earnings before they're shared.
  // So they're rounded once, and the work is visited once, however many routes lead to it.
  while earnings.take_highest() is some(earned) {
    invariant cents_in(shares) + earnings.cents() == performance.fee.units
    invariant every share in shares { follows_expiries(share, catalog.works, occasion) }

    (rank, is_instrumental) = earned.version
    work = catalog.works[rank]
    sources = work.sources()
    situation = Situation {
      form: form_of(work.kind, is_instrumental),
      expired: work.expired_rights(occasion),
      sources_expired: sources.size > 0 and sources.all(source => public_domain.has(source.work)),
    }

    row = society.row_for(situation)
      else fail Problem.missing_row(situation, performance.id, work.id)
    passed_on = add_shares(edit shares, earned.amount, work, row, occasion)
    if row.sources > 0 {
      divide_by_time(edit earnings, passed_on, sources, is_instrumental, catalog)
    }
  }

  shares
}

// If the whole is played without lyrics, so is each segment.
fn divide_by_time(
  edit earnings: Earnings,
  amount: Money,
  segments: [Segment],
  is_instrumental: Bool,
  catalog: Catalog,
) {
  proved require segments.size > 0
  proved require every total in earnings.taken {
    every segment in segments {
      any rank, work in catalog.works { work.id == segment.work and rank < total.version.0 }
    }
  }

  claim earnings.cents() == (old earnings).cents() + amount.units
  claim earnings.taken == old earnings.taken

  parts = divide(amount, segments.map(segment => Int(segment.seconds)))
  for at, segment in segments {
    invariant earnings.cents() == (old earnings).cents() + parts[..at].sum(part => part.units)
    invariant earnings.taken == old earnings.taken

    version = (catalog.rank(segment.work), is_instrumental or segment.is_instrumental)
    earnings.add(Credit { version, amount: parts[at] })
  }
}

// Adds a share for each role that the row pays, and returns what's left for the work's sources.
fn add_shares(
  edit shares: List<Share>,
  earned: Money,
  work: Work,
  row: Row,
  occasion: Occasion,
) -> Money {
  claim cents_in(shares) + result.units == cents_in(old shares) + earned.units
  claim if row.sources == 0 { result == 0 }
  claim every share in shares {
    (old shares).has(share) or follows_expiries(share, [work], occasion)
  }

  parts = divide(earned, Role.all.map(role => row.percent_for(role).units) + [row.sources.units])
  for at, role in Role.all {
    invariant cents_in(shares) == cents_in(old shares) + parts[..at].sum(part => part.units)

    if row.percent_for(role) == 0 { continue }
    is_expired = work.has_expired_for(role, occasion)
    shares.push(Share { work: work.id, role, amount: parts[at], is_expired })
  }

  parts[Role.all.size]
}
