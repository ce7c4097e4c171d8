import ./samples {
  arrangement, expired, medley, milonga, played, separate_song, song, table_rows, when,
}
import ./works { Expiry }

fn tune(id: Str, expiries: [Expiry] = []) -> Work { Work { id, kind: :wordless, expiries } }

fn shares_of(fee: Money, set_list: [Segment], works: [Work]) -> Text {
  shares = allocate(milonga(fee, set_list), Catalog.new(works), Table.new(table_rows()))
  lines = shares.sorted_by(share => share.work).map(share => {
    note = if share.is_expired { " expired" } else { "" }
    "{share.work} {share.role.name} {share.amount}{note}"
  })

  lines.join(", ")
}

test "a fee is divided by playing time, and an encore adds to it" {
  expect shares_of(
    100,
    [played("S", 60), played("T", 120), played("S", 180)],
    [tune("S"), tune("T")],
  ) == "S composer 66.67, T composer 33.33"
}

test "an instrumental version has its own row" {
  expect shares_of(100, [played("S")], [song("S")])
    == "S composer 50.00, S lyricist 30.00, S publisher 20.00"
  expect shares_of(100, [played("S", is_instrumental: true)], [song("S")])
    == "S composer 70.00, S lyricist 10.00, S publisher 20.00"
}

test "a medley is followed by playing time, and through an arrangement" {
  works = [
    Work { id: "M", kind: :medley([played("A", 120), played("T", 60)]) },
    arrangement("A", "S"),
    tune("S"),
    tune("T"),
  ]

  expect shares_of(100, [played("M")], works)
    == "A arranger 12.00, M arranger 10.00, S composer 48.00, T composer 30.00"
}

test "a source is instrumental if the set list or any medley on the way says so" {
  (on_the_night, in_the_medley) = each((true, false), (false, true), (true, true))
  works = [
    Work { id: "M", kind: :medley([played("A", is_instrumental: in_the_medley)]) },
    arrangement("A", "S"),
    song("S"),
  ]

  expect shares_of(100, [played("M", is_instrumental: on_the_night)], works)
    .ends_with("S composer 50.40, S lyricist 7.20, S publisher 14.40")
}

test "the table passes an expired right's share on, or leaves it with nobody" {
  expect shares_of(100, [played("S")], [song("S", [expired(:music)])])
    == "S lyricist 80.00, S publisher 20.00"
  expect shares_of(100, [played("S")], [song("S", [expired(:music), expired(:lyrics)])])
    == "S composer 40.00 expired, S lyricist 40.00 expired, S publisher 20.00 expired"
}

test "the row for expired sources applies only if they all are" {
  works = [tune("S", [expired(:music)]), tune("T"), arrangement("A", "S"), medley("M", ["S", "T"])]
  expect shares_of(100, [played("A")], works) == "A arranger 60.00, S composer 40.00 expired"
  expect shares_of(100, [played("M")], works)
    == "M arranger 10.00, S composer 45.00 expired, T composer 45.00"
}

test "an unknown work and a missing row are refused" {
  expect shares_of(100, [played("X")], [song("S")]) fails :unknown_played("milonga", "X")
  expect shares_of(100, [played("S")], [song("S", [expired(:lyrics)])]) fails :missing_row(
    _,
    "milonga",
    "S",
  )
}

test "medleys of medleys with 2^60 routes to their source are each shared once" {
  var works: List<Work> = [tune("0")]
  for level in 1..=60 {
    works.push(medley("{level}", ["{level - 1}", "{level - 1}"]))
  }

  shares = allocate(milonga(100, [played("60")]), Catalog.new(works), Table.new(table_rows()))
  expect shares.size == 61 and shares.sum(share => share.amount) == 100
}

// The publishers' shares of a song that's published separately, and sung in the row's situation.
fn publishers_of(fee: Money, row: Row) -> List<Text> {
  work = separate_song("S", row.when.expired.map(right => expired(right)))
  allocate(milonga(fee, [played("S")]), Catalog.new([work]), Table.new([row]))
    .filter(share => share.role is not :composer | :lyricist)
    .map(
      share => "{share.role.name} {share.amount}{if share.is_expired { " expired" } else { "" }}"
    )
}

test "two publishers divide as their writers do, and the larger remainder has the spare cent" {
  expect publishers_of(100, Row { when: when(:sung), composer: 25, lyricist: 50, publisher: 25 })
    == ["music_publisher 8.33", "lyrics_publisher 16.67"]
}

test "two publishers divide equally if neither writer is paid, and the music wins a tie" {
  expect publishers_of(0.01, Row { when: when(:sung), publisher: 100 })
    == ["music_publisher 0.01", "lyrics_publisher 0.00"]
}

test "a publisher with no proportion has no share" {
  expect publishers_of(100, Row { when: when(:sung), composer: 80, publisher: 20 })
    == ["music_publisher 20.00"]
  expect publishers_of(100, Row { when: when(:sung), composer: 50, lyricist: 50 }).is_empty()
}

test "the publisher of the only protected right takes it all, even if its writer has 0%" {
  expect publishers_of(100, Row { when: when(:sung, [:music]), composer: 80, publisher: 20 })
    == ["lyrics_publisher 20.00"]
}

test "once both rights have expired, their publishers' shares are in proportion again" {
  row = Row { when: when(:sung, [:music, :lyrics]), composer: 60, lyricist: 20, publisher: 20 }
  expect publishers_of(100, row)
    == ["music_publisher 15.00 expired", "lyrics_publisher 5.00 expired"]
}
