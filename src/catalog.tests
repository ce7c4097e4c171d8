import ./samples { arrangement, expired, medley, occasion, song }
import ./works { Expiry }

test "a work ranks after its sources, however they're listed" {
  catalog = Catalog.new([medley("M", ["S", "A"]), arrangement("A", "S"), song("S")])
  expect ["S", "A", "M"].map(id => catalog.rank(id)) == [0, 1, 2]
  expect catalog.find("A") is some(work) and work == arrangement("A", "S")
  expect catalog.find("a") is none
}

test "a repeated id and a missing source are refused" {
  expect Catalog.new([song("S"), song("S")]) fails :repeated_work("S")
  expect Catalog.new([song("S"), medley("M", ["S", "X"])]) fails :unknown_source("M", "X")
}

test "a work can't be made from itself" {
  expect Catalog.new([arrangement("A", "A")]) fails :circular_sources(["A", "A"])
  expect Catalog.new([
    song("S"),
    medley("M", ["S", "A"]),
    arrangement("A", "M"),
  ]) fails :circular_sources(["M", "A", "M"])
}

test "only a work's own rights can expire" {
  expect Catalog.new([song("S"), arrangement("A", "S", [expired(:music)])]) fails :no_such_right(
    "A",
    :music,
  )
}

test "a right has at most one expiry in a territory" {
  in_spain = Expiry { ..expired(:music), region: :only(["ES"]) }
  elsewhere = Expiry { ..expired(:music), region: :except(["ES"]) }
  expect Catalog.new([song("S", [in_spain, elsewhere, expired(:lyrics)])]).works.size == 1
  expect Catalog.new([song("S", [in_spain, expired(:music)])]) fails :overlapping_expiries(
    "S",
    :music,
  )
}

test "a work is in the public domain once it and all of its sources have expired" {
  catalog = Catalog.new([
    song("old", [expired(:music), expired(:lyrics)]),
    song("old tune", [expired(:music)]),
    arrangement("old of old", "old", [expired(:arrangement)]),
    arrangement("new of old", "old"),
    arrangement("old of old tune", "old tune", [expired(:arrangement)]),
  ])

  free = catalog.public_domain(["old of old", "new of old", "old of old tune"], occasion())
  expect free.keys() == ["old", "old of old"]
}

test "only a song can be published separately" {
  work = each(Work { id: "W", kind: :wordless }, arrangement("W", "S"), medley("W", ["S"]))
  flagged = Work { ..work, is_published_separately: true }
  expect Catalog.new([song("S"), flagged]) fails :not_a_song("W")
}
