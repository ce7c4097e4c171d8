import ./samples { day, expired, occasion, separate_song, song }

fn roles_of(kind: Kind) -> List<Role> {
  Role.all.filter(role => Work { id: "Farol", kind }.has_role(role))
}

fn Work.expired_roles(self) -> List<Role> {
  Role.all.filter(role => @has_role(role) and @has_expired_for(role, occasion()))
}

test "each kind of work has its own roles" {
  expect roles_of(:song) == [:composer, :lyricist, :publisher]
  expect roles_of(:wordless) == [:composer, :publisher]
  expect roles_of(:arrangement("Niebla")) == [:arranger, :publisher]
  expect roles_of(:medley([Segment { work: "Niebla", seconds: 60 }])) == [:arranger, :publisher]
}

test "a right expires after its last protected day, and only in that region" {
  work = song("Farol", [
    Expiry { right: :music, region: :only(["UY"]), protected_until: day("2025-12-31") },
  ])
  expect not work.has_expired(:music, occasion("2025-12-31", "UY"))
  expect work.has_expired(:music, occasion("2026-01-01", "UY"))
  expect not work.has_expired(:music, occasion("2026-01-01", "AR"))
  expect not work.has_expired(:lyrics, occasion("2026-01-01", "UY"))
}

test "a right with two expiries has each territory's own, whichever is listed first" {
  in_spain = Expiry { right: :music, region: :only(["ES"]), protected_until: day("2029-12-31") }
  elsewhere = Expiry { right: :music, region: :except(["ES"]), protected_until: day("2019-12-31") }
  work = each(song("Farol", [in_spain, elsewhere]), song("Farol", [elsewhere, in_spain]))
  expect not work.has_expired(:music, occasion("2019-12-31", "AR"))
  expect work.has_expired(:music, occasion("2020-01-01", "AR"))
  expect not work.has_expired(:music, occasion("2029-12-31", "ES"))
  expect work.has_expired(:music, occasion(each("2030-01-01", "9999-12-31"), "ES"))
}

test "a publisher earns until the last of the work's rights expires" {
  expect song("Farol").expired_roles().is_empty()
  expect song("Farol", [expired(:music)]).expired_roles() == [:composer]
  expect song("Farol", [expired(:lyrics)]).expired_roles() == [:lyricist]
  expect song("Farol", [expired(:lyrics), expired(:music)]).expired_roles()
    == [:composer, :lyricist, :publisher]
  expect Work { ..song("Farol", [expired(:music)]), kind: :wordless }.expired_roles()
    == [:composer, :publisher]
}

test "a song that's published separately has two publishers in place of one" {
  expect Role.all.filter(role => separate_song("Farol").has_role(role))
    == [:composer, :lyricist, :music_publisher, :lyrics_publisher]
}

test "each of a song's two publishers expires with its own right" {
  expect separate_song("Farol").expired_roles().is_empty()
  expect separate_song("Farol", [expired(:music)]).expired_roles() == [:composer, :music_publisher]
  expect separate_song("Farol", [expired(:lyrics)]).expired_roles()
    == [:lyricist, :lyrics_publisher]
}
