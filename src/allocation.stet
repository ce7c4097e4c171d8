// Turns a performance's fee into shares, by playing time and the table. No claim is read here, so
// a dispute can't change what any share is worth.

part trail, proofs/trail

import time
import ./amounts { Money, divide, is_in_proportion, whole }
import ./catalog { Catalog }
import ./claims { Role }
import ./earnings { Credit, Earnings, has_version, is_total_of }
import ./names { Name }
import ./places { Occasion, Territory }
import ./problems { Problem }
import ./settlement { Share }
import ./sharing { Row, Situation, Table, form_of }
import ./works { Right, Segment, Segments, Work }

pub data Performance {
  id: Name,
  date: time.Date,
  territory: Territory,
  fee: Money,
  set_list: Segments,
}

// What one version of a work earned, and where the table sent it.
data Split { earned: Credit, shares: List<Share>, passed_on: List<Credit> }

pub fn Performance.occasion(self) -> Occasion {
  // The rules about dates and territories call this too, so they can't catch a slip in it.
  claim result.date == @date and result.territory == @territory

  Occasion { date: @date, territory: @territory }
}

pub spec fn cents_in(shares: [Share]) -> Int { shares.sum(share => share.amount.units) }

// The share is of one of the works, and is called expired exactly if that work's expiries say so.
pub spec fn follows_expiries(share: Share, works: [Work], occasion: Occasion) -> Bool {
  any work in works {
    work.id == share.work and share.is_expired == not work.protects_role(share.role, occasion)
  }
}

pub fn allocate(performance: Performance, catalog: Catalog, society: Table) -> List<Share> {
  claim if succeeds { cents_in(result) == performance.fee.units }
  claim if succeeds {
    every share in result {
      follows_expiries(share, catalog.works, performance.occasion())
    }
  }

  claim if succeeds {
    follows_time_and_table(result, performance, catalog, society.rows)
  }

  played = performance.set_list.map(segment => segment.work)
  for id in played {
    if catalog.find(id) is none { fail Problem.unknown_played(performance.id, id) }
  }

  occasion = performance.occasion()
  public_domain = catalog.public_domain(played, occasion)
  var earnings = Earnings.new(), shares = List<Share>()
  from_fee = divide_by_time(performance.fee, performance.set_list, false, catalog)
  earnings.add_all(from_fee)
  spec var trail = Trail { from_fee, splits: [] }

  // Taking the highest rank first means that a work has all of its earnings before they're shared.
  // So they're rounded once, and the work is visited once, however many routes lead to it.
  while earnings.take_highest() is some(earned) {
    invariant cents_in(shares) + earnings.cents() == performance.fee.units

    // The trail has a split for each version that's been taken.
    invariant trail.from_fee == from_fee

    // Each of them follows the table.
    invariant every done in trail.splits { done.follows_table(catalog, society.rows, occasion) }
    invariant trail.credits() == earnings.added and trail.totals() == earnings.taken
    invariant shares == trail.shares()
    invariant every credit in earnings.added {
      is_judged(credit.version.0, catalog, public_domain, occasion)
    }

    split = share_out(earned, performance, catalog, society, public_domain)
    spec trail = Trail { from_fee, splits: trail.splits + [split] }
    shares.append(split.shares)
    earnings.add_all(split.passed_on)
  }

  prove trail.explains(shares, performance, catalog, society.rows)
  shares
}

// Whether `public_domain` is right about the work of this rank, and all that it's made from.
spec fn is_judged(
  rank: Int,
  catalog: Catalog,
  public_domain: Set<Text>,
  occasion: Occasion,
) -> Bool {
  catalog.works.get(rank) is some(work) and catalog.is_judged_by(public_domain, work.id, occasion)
}

// Divides a version's earnings by the table, into its own shares and its sources' credits.
fn share_out(
  earned: Credit,
  performance: Performance,
  catalog: Catalog,
  society: Table,
  public_domain: Set<Text>,
) -> Split {
  spec when = performance.occasion()
  proved require is_judged(earned.version.0, catalog, public_domain, when)

  claim if succeeds {
    result.earned == earned and result.follows_table(catalog, society.rows, when)
  }

  claim if succeeds {
    cents_in(result.shares) + result.passed_on.sum(credit => credit.amount.units)
      == earned.amount.units
  }

  claim if succeeds {
    every share in result.shares { follows_expiries(share, catalog.works, when) }
  }

  claim if succeeds {
    every credit in result.passed_on {
      credit.version.0 < earned.version.0
        and is_judged(credit.version.0, catalog, public_domain, when)
    }
  }

  (rank, is_instrumental) = earned.version
  work = catalog.works[rank]
  occasion = performance.occasion()
  prove every source in work.made_from() {
    catalog.is_judged_by(public_domain, source.work, occasion)
  }

  sources = work.sources()
  situation = Situation {
    form: form_of(work.kind, is_instrumental),
    expired: work.expired_rights(occasion),
    sources_expired: sources.size > 0 and sources.all(source => public_domain.has(source.work)),
  }

  row = society.row_for(situation) else fail Problem.missing_row(situation, performance.id, work.id)
  prove describes(situation, work, is_instrumental, catalog, occasion)
  prove describes(row.when, work, is_instrumental, catalog, occasion)
  (shares, rest) = divide_by_row(earned.amount, work, row, occasion)
  if row.sources == 0 { return Split { earned, shares, passed_on: [] } }
  Split { earned, shares, passed_on: divide_by_time(rest, sources, is_instrumental, catalog) }
}

// If the whole is played without lyrics, so is each segment.
fn divide_by_time(
  amount: Money,
  segments: [Segment],
  is_instrumental: Bool,
  catalog: Catalog,
) -> List<Credit> {
  proved require segments.size > 0

  claim is_divided_by_time(result, amount.units, segments, is_instrumental, catalog)

  parts = divide(amount, segments.map(segment => Int(segment.seconds)))
  List.filled_by(segments.size, at => {
    segment = segments[at]
    version = (catalog.rank(segment.work), is_instrumental or segment.is_instrumental)
    Credit { version, amount: parts[at] }
  })
}

// Returns a share for each role that the row pays, and what's left for the work's sources.
fn divide_by_row(earned: Money, work: Work, row: Row, occasion: Occasion) -> (List<Share>, Money) {
  proved require has_expiries_of(row.when, work, occasion)

  claim cents_in(result.0) + result.1.units == earned.units
  claim if row.sources == 0 { result.1 == 0 }
  claim is_divided_by_row(result.0, earned.units, work, row, occasion)
  claim every share in result.0 {
    share.is_expired == not work.protects_role(share.role, occasion)
  }

  // The work has no say in a column's amount, so neither does how it's published.
  claim by_column(result.0, result.1) == column_amounts(earned, row).map(part => part.units)

  parts = column_amounts(earned, row)
  writing = writers_shares(parts, work, row, occasion)
  publishing = publishers_shares(parts[3], work, row, occasion)
  prove every share in writing { is_part_of(share, earned.units, work, row) }
  prove cents_in(writing) == parts[0].units + parts[1].units + parts[2].units
      and by_column(writing, 0) == [parts[0].units, parts[1].units, parts[2].units, 0, 0] by {
    cases row.composer > 0
    cases row.lyricist > 0
    cases row.arranger > 0
  }

  prove by_column(publishing, 0) == [0, 0, 0, parts[3].units, 0]
  prove (writing + publishing)[..writing.size] == writing
  prove (writing + publishing)[writing.size..] == publishing
  (writing + publishing, parts[4])
}

// The amounts for the composer, the lyricist, the arranger, the publisher and the sources.
fn column_amounts(earned: Money, row: Row) -> List<Money> {
  claim result.size == 5
    and result[0].units + result[1].units + result[2].units + result[3].units + result[4].units
      == earned.units
  claim is_in_proportion(result[0].units, earned.units, row.composer.units, whole.units)
    and is_in_proportion(result[1].units, earned.units, row.lyricist.units, whole.units)
    and is_in_proportion(result[2].units, earned.units, row.arranger.units, whole.units)
    and is_in_proportion(result[3].units, earned.units, row.publisher.units, whole.units)
    and is_in_proportion(result[4].units, earned.units, row.sources.units, whole.units)

  weights = [
    row.composer.units,
    row.lyricist.units,
    row.arranger.units,
    row.publisher.units,
    row.sources.units,
  ]
  prove weights.sum() == whole.units
  divide(earned, weights)
}

// `amounts` are those of the row's columns, whose first three are in the order of the roles.
fn writers_shares(amounts: [Money], work: Work, row: Row, occasion: Occasion) -> List<Share> {
  [Role.composer, :lyricist, :arranger]
    .filter(role => row.percent_for(role) > 0)
    .map(role => share_of(work, role, amounts[Int(role)], occasion))
}

// `amount` has already been rounded, so dividing it can't move a cent of any other share.
fn publishers_shares(amount: Money, work: Work, row: Row, occasion: Occasion) -> List<Share> {
  proved require (row.publisher > 0 or amount == 0) and has_expiries_of(row.when, work, occasion)

  claim cents_in(result) == amount.units and by_column(result, 0) == [0, 0, 0, amount.units, 0]
  claim is_divided_by_stake(result, work, row, occasion)
  claim every share in result {
    share.is_expired == not work.protects_role(share.role, occasion)
  }

  if row.publisher == 0 { return [] }
  if not work.is_published_separately { return [share_of(work, :publisher, amount, occasion)] }
  (music, lyrics) = row.publishing_weights()
  parts = divide(amount, [music, lyrics])
  var shares = List<Share>()
  if music > 0 {
    shares.push(share_of(work, :music_publisher, parts[0], occasion))
  }

  if lyrics > 0 {
    shares.push(share_of(work, :lyrics_publisher, parts[1], occasion))
  }

  shares
}

fn share_of(work: Work, role: Role, amount: Money, occasion: Occasion) -> Share {
  Share { work: work.id, role, amount, is_expired: work.has_expired_for(role, occasion) }
}
