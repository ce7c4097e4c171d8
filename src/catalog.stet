// The works, checked so that each one can be followed back to its sources.

import graph
import ./places { Occasion }
import ./problems { Problem }
import ./works { Segment, Work }

// Each work comes after all of its sources, and its position in `works` is its rank.
pub type Catalog { pub readonly works: List<Work>, ranks: Map<Text, Int> }
  claim is_index_of(@ranks, @works)
  claim has_sources_first(@works)

spec fn is_index_of(positions: Map<Text, Int>, works: [Work]) -> Bool {
  (every at, work in works { positions.get(work.id) == at })
    and every id, at in positions { 0 <= at < works.size and works[at].id == id }
}

spec fn has_sources_first(works: [Work]) -> Bool {
  every rank, work in works {
    every source in work.made_from() {
      any lower in 0..rank { works[lower].id == source.work }
    }
  }
}

pub spec fn are_same_works(first: [Work], second: [Work]) -> Bool {
  (every work in first { second.has(work) }) and every work in second { first.has(work) }
}

pub fn Catalog.new(works: [Work]) -> Catalog {
  claim if succeeds { are_same_works(result.works, works) }
  claim if succeeds { works.all_distinct(work => work.id) }

  var positions = Map<Text, Int>()
  for at, work in works {
    invariant is_index_of(positions, works[..at])

    if positions.has(work.id) { fail Problem.repeated_work(work.id) }
    check_expiries(work)
    positions[work.id] = at
  }

  ranked = sources_first(works, positions)
  var ranks = Map<Text, Int>()
  for rank, work in ranked {
    invariant is_index_of(ranks, ranked[..rank])

    ranks[work.id] = rank
  }

  Catalog { works: ranked, ranks }
}

fn check_expiries(work: Work) {
  for at, expiry in work.expiries {
    if not work.has_right(expiry.right) { fail Problem.no_such_right(work.id, expiry.right) }
    for earlier in work.expiries[..at] {
      if earlier.right == expiry.right and earlier.region.overlaps(expiry.region) {
        fail Problem.overlapping_expiries(work.id, expiry.right)
      }
    }
  }
}

fn sources_first(works: [Work], positions: Map<Text, Int>) -> List<Work> {
  proved require is_index_of(positions, works)

  claim if succeeds { are_same_works(result, works) }
  claim if succeeds { result.all_distinct(work => work.id) }
  claim if succeeds { has_sources_first(result) }

  edges = source_edges(works, positions)
  network =
    graph.Graph.from_edges(works.size, edges) else panic("there are at most 2^30 works and sources")
  order = network.reverse_toposort() catch cycle {
    ring = cycle.nodes.map(at => works[at].id)
    fail Problem.circular_sources(ring + [ring[0]])
  }

  prove every at in 0..works.size { order.has(u32.wrap(at)) }
  proof pigeonhole(range_list(0, works.size), at => u32.wrap(at), order)
  prove every rank, at in order {
    every edge in edges {
      if edge.0 == Int(at) {
        any lower in 0..rank { Int(order[lower]) == edge.1 }
      }
    }
  }

  order.map(at => works[at])
}

// Pairs the position of each work with that of each of its sources.
fn source_edges(works: [Work], positions: Map<Text, Int>) -> List<(Int, Int)> {
  claim if succeeds {
    every at, work in works { has_edges(result, at, work.made_from(), positions) }
  }

  var edges = List<(Int, Int)>()
  for at, work in works {
    invariant every done in 0..at { has_edges(edges, done, works[done].made_from(), positions) }

    sources = work.sources()
    for i, source in sources {
      invariant every done in 0..at { has_edges(edges, done, works[done].made_from(), positions) }
      invariant has_edges(edges, at, sources[..i], positions)

      target = positions.get(source.work) else fail Problem.unknown_source(work.id, source.work)
      edges.push((at, target))
    }
  }

  edges
}

spec fn has_edges(
  edges: [(Int, Int)],
  at: Int,
  sources: [Segment],
  positions: Map<Text, Int>,
) -> Bool {
  every source in sources {
    any edge in edges { edge.0 == at and positions.get(source.work) == edge.1 }
  }
}

pub fn Catalog.find(self, id: Str) -> read Work? { @works[try @ranks.get(id)] }

// The work has to be in the catalog.
pub fn Catalog.rank(self, id: Str) -> Int { @ranks[id] }

// Of these works and all that they're made from, returns those with no right left in force, either
// of their own or in any source.
pub fn Catalog.public_domain(self, ids: [Text], occasion: Occasion) -> Set<Text> {
  reached = graph.reachable(
    ids.map(id => @rank(id)),
    rank => @works[rank].sources().map(source => @rank(source.work)),
  )

  var free = Set<Text>()
  for rank in reached.keys().sorted() {
    work = @works[rank]
    if work.has_wholly_expired(occasion) and work.sources().all(source => free.has(source.work)) {
      free.add(work.id)
    }
  }

  free
}
