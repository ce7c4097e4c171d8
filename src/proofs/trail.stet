// Why a trail never leaves the works that were played and their sources.

part of allocation

pub proof fn trail_stays_within(
  ids: [Text],
  shares: [Share],
  performance: Performance,
  catalog: Catalog,
  rows: [Row],
) {
  require follows_time_and_table(shares, performance, catalog, rows)
  require covers_set_list(ids, performance, catalog.works)

  claim every share in shares { ids.has(share.work) }

  prove every trail: Trail {
    if trail.explains(shares, performance, catalog, rows) {
      every share in shares { ids.has(share.work) }
    }
  } by {
    prove every split in trail.splits {
      every share in split.shares { ids.has(share.work) }
    } by {
      split_is_within(ids, split, trail, performance, catalog, rows)
    }
  }
}

spec fn is_within(ids: [Text], credit: Credit, catalog: Catalog) -> Bool {
  catalog.works.get(credit.version.0) is some(work) and ids.has(work.id)
}

// A split is credited by the fee or by one of a higher rank, so this goes down from the top.
proof fn split_is_within(
  ids: [Text],
  split: Split,
  trail: Trail,
  performance: Performance,
  catalog: Catalog,
  rows: [Row],
) {
  require trail.explains(trail.shares(), performance, catalog, rows) and trail.splits.has(split)
  require covers_set_list(ids, performance, catalog.works)
  decreases max(catalog.works.size - split.earned.version.0, 0)

  claim every share in split.shares { ids.has(share.work) }
  claim every credit in split.passed_on { is_within(ids, credit, catalog) }

  spec version = split.earned.version
  prove every payer in trail.splits {
    if has_version(payer.passed_on, version) { is_within(ids, split.earned, catalog) }
  } by {
    passes_down(ids, payer, performance, catalog, rows)
    split_is_within(ids, payer, trail, performance, catalog, rows)
  }

  prove every credit in trail.from_fee { is_within(ids, credit, catalog) }
  prove trail.totals().has(split.earned)
  prove has_version(trail.credits(), version)
  prove is_within(ids, split.earned, catalog)
}

proof fn passes_down(
  ids: [Text],
  split: Split,
  performance: Performance,
  catalog: Catalog,
  rows: [Row],
) {
  require split.follows_table(catalog, rows, performance.occasion())
  require covers_set_list(ids, performance, catalog.works)

  claim every credit in split.passed_on {
    credit.version.0 < split.earned.version.0 < catalog.works.size
  }

  claim if is_within(ids, split.earned, catalog) {
    (every share in split.shares { ids.has(share.work) })
      and every credit in split.passed_on { is_within(ids, credit, catalog) }
  }
}
