// What it means for a fee to follow the playing time and the table back to its sources. This is
// only for claims. Don't call the code that divides a fee from here, or the two could share a slip.

part of allocation

// A fee's whole route, as an auditor would write it down.
spec data Trail { from_fee: List<Credit>, splits: List<Split> }

pub spec fn follows_time_and_table(
  shares: [Share],
  performance: Performance,
  catalog: Catalog,
  rows: [Row],
) -> Bool {
  opaque
  any trail: Trail { trail.explains(shares, performance, catalog, rows) }
}

spec fn Trail.explains(
  self,
  shares: [Share],
  performance: Performance,
  catalog: Catalog,
  rows: [Row],
) -> Bool {
  is_divided_by_time(@from_fee, performance.fee.units, performance.set_list, false, catalog)
    and @is_complete()
    and shares == @shares()
    and every split in @splits { split.follows_table(catalog, rows, performance.occasion()) }
}

spec fn Trail.credits(self) -> [Credit] { @from_fee + @splits.flat_map(split => split.passed_on) }

spec fn Trail.shares(self) -> [Share] { @splits.flat_map(split => split.shares) }

spec fn Trail.totals(self) -> [Credit] { @splits.map(split => split.earned) }

// Each version that's credited has exactly one split, for all of its credits. No other has any.
spec fn Trail.is_complete(self) -> Bool {
  @totals().all_distinct(total => total.version)
    and (every credit in @credits() { has_version(@totals(), credit.version) })
    and every total in @totals() { is_total_of(@credits(), total.version, total.amount) }
}

// There's a credit for each segment. If the whole is played without lyrics, so is each of them.
spec fn is_divided_by_time(
  credits: [Credit],
  cents: Int,
  segments: [Segment],
  is_instrumental: Bool,
  catalog: Catalog,
) -> Bool {
  seconds = segments.sum(segment => segment.seconds)
  credits.size == segments.size
    and credits.sum(credit => credit.amount.units) == cents
    and every at, segment in segments {
      catalog.works.get(credits[at].version.0) is some(work)
        and work.id == segment.work
        and credits[at].version.1 == (is_instrumental or segment.is_instrumental)
        and is_in_proportion(credits[at].amount.units, cents, segment.seconds, seconds)
    }
}

// The row for the work's situation divides what it earned, and the sources' part goes by time.
spec fn Split.follows_table(self, catalog: Catalog, rows: [Row], occasion: Occasion) -> Bool {
  opaque
  (rank, is_instrumental) = @earned.version
  work = catalog.works.get(rank) else return false
  rest = @earned.amount.units - cents_in(@shares)
  any row in rows {
    describes(row.when, work, is_instrumental, catalog, occasion)
      and is_divided_by_row(@shares, @earned.amount.units, work, row, occasion)
      and if row.sources == 0 {
        @passed_on.is_empty()
      } else {
        is_divided_by_time(@passed_on, rest, work.made_from(), is_instrumental, catalog)
      }
  }
}

spec fn describes(
  situation: Situation,
  work: Work,
  is_instrumental: Bool,
  catalog: Catalog,
  occasion: Occasion,
) -> Bool {
  has_form = match situation.form {
    :sung => work.kind is :song and not is_instrumental
    :instrumental => work.kind is :song and is_instrumental
    :wordless => work.kind is :wordless
    :arrangement => work.kind is :arrangement(_)
    :medley => work.kind is :medley(_)
  }

  has_free_sources = work.kind is :arrangement(_) | :medley(_)
    and every source in work.made_from() { catalog.is_public_domain(source.work, occasion) }
  has_form
    and situation.sources_expired == has_free_sources
    and has_expiries_of(situation, work, occasion)
}

spec fn has_expiries_of(situation: Situation, work: Work, occasion: Occasion) -> Bool {
  every right: Right {
    situation.expired.has(right) == not work.protects(right, occasion)
  }
}

// Each writer that the row pays has one share. The publishers' shares follow, and the rest is the
// sources' part.
spec fn is_divided_by_row(
  shares: [Share],
  cents: Int,
  work: Work,
  row: Row,
  occasion: Occasion,
) -> Bool {
  roles = [Role.composer, :lyricist, :arranger].filter(role => weight_of(role, row) > 0)
  if shares.size < roles.size { return false }
  writing = shares[..roles.size]
  publishing = shares[roles.size..]
  writing.map(share => share.role) == roles
    and (every share in writing { is_part_of(share, cents, work, row) })
    and is_in_proportion(cents_in(publishing), cents, row.publisher.units, whole.units)
    and is_divided_by_stake(publishing, work, row, occasion)
    and is_in_proportion(cents - cents_in(shares), cents, row.sources.units, whole.units)
}

spec fn is_part_of(share: Share, cents: Int, work: Work, row: Row) -> Bool {
  share.work == work.id
    and is_in_proportion(share.amount.units, cents, weight_of(share.role, row), whole.units)
}

spec fn weight_of(role: Role, row: Row) -> Int {
  match role {
    :composer => row.composer.units
    :lyricist => row.lyricist.units
    :arranger => row.arranger.units
    :publisher => row.publisher.units
    :music_publisher | :lyrics_publisher => 0
  }
}

// Each publisher that has a stake has one share, if the row gives publishers anything.
spec fn is_divided_by_stake(shares: [Share], work: Work, row: Row, occasion: Occasion) -> Bool {
  roles = Role.all.filter(role => row.publisher > 0 and stake_of(role, work, row, occasion) > 0)
  stakes = Role.all.sum(role => stake_of(role, work, row, occasion))
  shares.map(share => share.role) == roles and every share in shares {
    stake = stake_of(share.role, work, row, occasion)
    share.work == work.id and is_in_proportion(share.amount.units, cents_in(shares), stake, stakes)
  }
}

// A role's weight within the row's amount for publishers.
spec fn stake_of(role: Role, work: Work, row: Row, occasion: Occasion) -> Int {
  if not work.is_published_separately {
    return if role == :publisher { 1 } else { 0 }
  }

  if role is not :music_publisher | :lyrics_publisher { return 0 }
  writer: Role = if role == :music_publisher { :composer } else { :lyricist }
  if work.protects(:music, occasion) != work.protects(:lyrics, occasion) {
    return if work.protects_role(writer, occasion) { 1 } else { 0 }
  }

  if row.composer == 0 and row.lyricist == 0 { 1 } else { weight_of(writer, row) }
}

// Whether `ids` has every work in the set list, and all that those are made from.
pub spec fn covers_set_list(ids: [Text], performance: Performance, works: [Work]) -> Bool {
  (every segment in performance.set_list { ids.has(segment.work) }) and every work in works {
    if ids.has(work.id) {
      every source in work.made_from() { ids.has(source.work) }
    }
  }
}

spec fn cents_for(shares: [Share], role: Role) -> Int {
  shares.sum(share => if share.role == role { share.amount.units } else { 0 })
}

// The cents under each of the table's columns, where all kinds of publisher count as one.
spec fn by_column(shares: [Share], for_sources: Money) -> [Int] {
  [
    cents_for(shares, :composer),
    cents_for(shares, :lyricist),
    cents_for(shares, :arranger),
    cents_for(shares, :publisher)
      + cents_for(shares, :music_publisher)
      + cents_for(shares, :lyrics_publisher),
    for_sources.units,
  ]
}

// A song's two publishers' shares add up to the one that it would otherwise have, and its other
// shares keep their sizes.
pub proof fn publishing_separately_moves_no_money(
  earned: Money,
  work: Work,
  row: Row,
  occasion: Occasion,
) {
  require has_expiries_of(row.when, work, occasion)

  spec joint = divide_by_row(earned, Work { ..work, is_published_separately: false }, row, occasion)
  spec apart = divide_by_row(earned, Work { ..work, is_published_separately: true }, row, occasion)
  claim by_column(apart.0, apart.1) == by_column(joint.0, joint.1)
}
