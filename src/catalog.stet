// The works, checked so that each one can be followed back to its sources.

import graph
import ./places { Occasion }
import ./problems { Problem }
import ./works { Work }

// Each work comes after all of its sources, and its position in `works` is its rank.
pub type Catalog { pub readonly works: List<Work>, ranks: Map<Text, Int> }

pub fn Catalog.new(works: [Work]) -> Catalog {
  var by_id = Map<Text, Work>()
  for work in works {
    if by_id.has(work.id) { fail Problem.repeated_work(work.id) }
    check_expiries(work)
    by_id[work.id] = work
  }

  var catalog = Catalog { works: [], ranks: Map() }
  for rank, id in sources_first(by_id) {
    catalog.works.push(by_id[id])
    catalog.ranks[id] = rank
  }

  catalog
}

fn check_expiries(work: Work) {
  for at, expiry in work.expiries {
    if not work.has_right(expiry.right) { fail Problem.no_such_right(work.id, expiry.right) }
    for earlier in work.expiries[..at] {
      if earlier.right == expiry.right and earlier.region.overlaps(expiry.region) {
        fail Problem.overlapping_expiries(work.id, expiry.right)
      }
    }
  }
}

fn sources_first(works: Map<Text, Work>) -> List<Text> {
  var edges = List<(Text, Text)>()
  for id, work in works {
    for source in work.sources() {
      if not works.has(source.work) { fail Problem.unknown_source(id, source.work) }
      edges.push((id, source.work))
    }
  }

  match graph.dependency_order(works.keys(), edges) {
    :sorted(ids) => ids
    :cycle(ring) => fail Problem.circular_sources(ring + [ring[0]])
  }
}

pub fn Catalog.find(self, id: Str) -> read Work? { @works[try @ranks.get(id)] }

// The work has to be in the catalog.
pub fn Catalog.rank(self, id: Str) -> Int { @ranks[id] }

// Of these works and all that they're made from, returns those with no right left in force, either
// of their own or in any source.
pub fn Catalog.public_domain(self, ids: [Text], occasion: Occasion) -> Set<Text> {
  reached = graph.reachable(
    ids.map(id => @rank(id)),
    rank => @works[rank].sources().map(source => @rank(source.work)),
  )

  var free = Set<Text>()
  for rank in reached.keys().sorted() {
    work = @works[rank]
    if work.has_wholly_expired(occasion) and work.sources().all(source => free.has(source.work)) {
      free.add(work.id)
    }
  }

  free
}
