// The works, checked so that each one can be followed back to its sources.

import graph
import ./places { Occasion }
import ./problems { Problem }
import ./works { Segment, Work }

// Each work comes after all of its sources, and its position in `works` is its rank.
pub type Catalog { pub readonly works: List<Work>, ranks: Map<Text, Int> }
  claim is_index_of(@ranks, @works)
  claim has_sources_first(@works)

spec fn is_index_of(positions: Map<Text, Int>, works: [Work]) -> Bool {
  (every at, work in works { positions.get(work.id) == at })
    and every id, at in positions { 0 <= at < works.size and works[at].id == id }
}

spec fn has_sources_first(works: [Work]) -> Bool {
  every rank, work in works {
    every source in work.made_from() {
      any lower in 0..rank { works[lower].id == source.work }
    }
  }
}

pub spec fn are_same_works(first: [Work], second: [Work]) -> Bool {
  (every work in first { second.has(work) }) and every work in second { first.has(work) }
}

pub fn Catalog.new(works: [Work]) -> Catalog {
  claim if succeeds { are_same_works(result.works, works) }
  claim if succeeds { works.all_distinct(work => work.id) }

  var positions = Map<Text, Int>()
  for at, work in works {
    if positions.has(work.id) { fail Problem.repeated_work(work.id) }
    if work.is_published_separately and work.kind is not :song { fail Problem.not_a_song(work.id) }
    check_expiries(work)
    positions[work.id] = at
  }

  ranked = sources_first(works, positions)
  var ranks = Map<Text, Int>()
  for rank, work in ranked {
    invariant is_index_of(ranks, ranked[..rank])

    ranks[work.id] = rank
  }

  Catalog { works: ranked, ranks }
}

fn check_expiries(work: Work) {
  for at, expiry in work.expiries {
    if not work.has_right(expiry.right) { fail Problem.no_such_right(work.id, expiry.right) }
    for earlier in work.expiries[..at] {
      if earlier.right == expiry.right and earlier.region.overlaps(expiry.region) {
        fail Problem.overlapping_expiries(work.id, expiry.right)
      }
    }
  }
}

fn sources_first(works: [Work], positions: Map<Text, Int>) -> List<Work> {
  proved require is_index_of(positions, works)

  claim if succeeds { are_same_works(result, works) }
  claim if succeeds { result.all_distinct(work => work.id) }
  claim if succeeds { has_sources_first(result) }

  edges = source_edges(works, positions)
  network =
    graph.Graph.from_edges(works.size, edges) else panic("there are at most 2^30 works and sources")
  order = network.reverse_toposort() catch cycle {
    ring = cycle.nodes.map(at => works[at].id)
    fail Problem.circular_sources(ring + [ring[0]])
  }

  // The order has every position, and has no room to repeat one.
  proof pigeonhole(range_list(0, works.size), at => u32.wrap(at), order)
  prove every rank, at in order {
    every edge in edges {
      if edge.0 == Int(at) {
        any lower in 0..rank { Int(order[lower]) == edge.1 }
      }
    }
  }

  order.map(at => works[at])
}

// Pairs the position of each work with that of each of its sources.
fn source_edges(works: [Work], positions: Map<Text, Int>) -> List<(Int, Int)> {
  claim if succeeds {
    every at, work in works { has_edges(result, at, work.made_from(), positions) }
  }

  var edges = List<(Int, Int)>()
  for at, work in works {
    invariant every done in 0..at { has_edges(edges, done, works[done].made_from(), positions) }

    sources = work.sources()
    for source in sources {
      target = positions.get(source.work) else fail Problem.unknown_source(work.id, source.work)
      edges.push((at, target))
    }
  }

  edges
}

spec fn has_edges(
  edges: [(Int, Int)],
  at: Int,
  sources: [Segment],
  positions: Map<Text, Int>,
) -> Bool {
  every source in sources {
    any edge in edges { edge.0 == at and positions.get(source.work) == edge.1 }
  }
}

pub fn Catalog.find(self, id: Str) -> read Work? { @works[try @ranks.get(id)] }

// The work has to be in the catalog.
pub fn Catalog.rank(self, id: Str) -> Int {
  claim 0 <= result < @works.size
  claim every rank, work in @works { (work.id == id) == (rank == result) }

  @ranks[id]
}

// Whether the work has no right left in force, either of its own or in any source.
pub spec fn Catalog.is_public_domain(self, id: Text, occasion: Occasion) -> Bool {
  decreases @ranks.get(id) else 0

  rank = @ranks.get(id) else return false
  work = @works[rank]
  not work.protects_any_right(occasion)
    and every source in work.made_from() { @is_public_domain(source.work, occasion) }
}

// Whether `free` has the work just if it's in the public domain, and so for all that it's made
// from.
pub spec fn Catalog.is_judged_by(self, free: Set<Text>, id: Text, occasion: Occasion) -> Bool {
  decreases @ranks.get(id) else 0

  rank = @ranks.get(id) else return false
  work = @works[rank]
  free.has(id) == @is_public_domain(id, occasion)
    and every source in work.made_from() { @is_judged_by(free, source.work, occasion) }
}

// Of these works and all that they're made from, returns those that are in the public domain.
pub fn Catalog.public_domain(self, ids: [Text], occasion: Occasion) -> Set<Text> {
  claim every id in ids { @is_judged_by(result, id, occasion) }

  reached = @with_sources(ids)
  var free = Set<Text>()
  for at, rank in reached {
    invariant every other, work in @works {
      free.has(work.id) == (reached[..at].has(other) and @is_public_domain(work.id, occasion))
    }

    work = @works[rank]
    prove every source in work.made_from() {
      free.has(source.work) == @is_public_domain(source.work, occasion)
    } by {
      prove @ranks.get(source.work) is some(lower) and lower < rank and reached.has(lower)
      prove reached[..at].has(@ranks[source.work])
    }

    if work.has_wholly_expired(occasion) and work.sources().all(source => free.has(source.work)) {
      free.add(work.id)
    }
  }

  prove every id in ids { @is_judged_by(free, id, occasion) } by {
    judged_if_reached(self, reached, free, id, occasion)
  }

  free
}

spec fn Catalog.is_among(self, id: Text, ranks: [Int]) -> Bool {
  @ranks.get(id) is some(rank) and ranks.has(rank)
}

spec fn Catalog.includes_sources(self, ranks: [Int]) -> Bool {
  every rank in ranks {
    0 <= rank < @works.size
      and every source in @works[rank].made_from() { @is_among(source.work, ranks) }
  }
}

// The ranks of these works and of all that they're made from, lowest first.
fn Catalog.with_sources(self, ids: [Text]) -> List<Int> {
  claim every id in ids { @is_among(id, result) }
  claim @includes_sources(result)
  claim every j in 0..result.size {
    every i in 0..j { result[i] <= result[j] }
  }

  reached = graph.reachable(ids.map(id => @rank(id)), rank => @source_ranks(rank))
  prove every at in 0..reached.size { 0 <= reached.keys()[at] < @works.size }
  prove every rank in reached.keys() { @source_ranks(rank) returns _ }
  prove every rank in reached.keys() {
    every lower in @source_ranks(rank) { reached.has(lower) }
  }

  prove every rank in reached.keys() {
    every source in @works[rank].made_from() { @is_among(source.work, reached.keys()) }
  } by {
    prove @is_among(source.work, @source_ranks(rank))
    prove reached.has(@ranks[source.work])
  }

  proof sorting_keeps_sources(self, reached.keys())
  reached.keys().sorted()
}

fn Catalog.source_ranks(self, rank: Int) -> List<Int> {
  claim 0 <= rank < @works.size
    and every source in @works[rank].made_from() { @is_among(source.work, result) }

  @works[rank].sources().map(source => @rank(source.work))
}

proof fn sorting_keeps_sources(catalog: Catalog, ranks: [Int]) {
  require catalog.includes_sources(ranks)

  claim catalog.includes_sources(ranks.sorted())
}

proof fn judged_if_reached(
  catalog: Catalog,
  reached: [Int],
  free: Set<Text>,
  id: Text,
  occasion: Occasion,
) {
  require catalog.includes_sources(reached) and catalog.is_among(id, reached)
  require every rank, work in catalog.works {
    if reached.has(rank) {
      free.has(work.id) == catalog.is_public_domain(work.id, occasion)
    }
  }

  decreases catalog.ranks[id]

  claim catalog.is_judged_by(free, id, occasion)

  prove every source in catalog.works[catalog.ranks[id]].made_from() {
    catalog.is_judged_by(free, source.work, occasion)
  } by {
    judged_if_reached(catalog, reached, free, source.work, occasion)
  }
}
