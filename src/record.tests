import ./samples { claim_by, june, march, season, sent, separate_song, song }

test "entries that differ in any one name are accepted, with no claim or place in a set list" {
  dossier = season([], [march(), june()], [song("Farol"), song("Unplayed")])
  record = [
    sent("Ana", 1),
    sent("Ana", 1, "June"),
    Entry { ..sent("Ana", 1), work: "Unplayed" },
    sent("Ana", 1, role: :composer),
    sent("ana", 1),
  ]

  check_record(record, dossier)
}

test "an entry that doesn't fit the dossier is refused" {
  expect check_record([sent("Ana", 1, "May")], season([])) fails :unknown_paid_performance(_)
  expect check_record([Entry { ..sent("Ana", 1), work: "X" }], season([])) fails :unknown_paid_work(
    _
  )
  role = each(Role.arranger, :music_publisher, :lyrics_publisher)
  expect check_record([sent("Ana", 1, "March", role)], season([])) fails :no_such_paid_role(_)
}

test "a song that's published separately has entries only for its two publishers" {
  dossier = season([], works: [separate_song("Farol")])
  check_record(
    [sent("Sur", 1, role: :music_publisher), sent("Sur", 1, role: :lyrics_publisher)],
    dossier,
  )
  expect check_record([sent("Sur", 1, role: :publisher)], dossier) fails :no_such_paid_role(_)
}

test "two entries with the same names are refused, whatever their amounts" {
  expect check_record(
    [sent("Ana", 1), sent("Bea", 1), sent("Ana", 2)],
    season([]),
  ) fails :repeated_entry(_)
}

test "two spellings in the record alone are refused, and the first use of each is named" {
  record = [
    sent("Ana", 1),
    sent("Mu\u{f1}oz", 1),
    sent("Mu\u{f1}oz", 1, "June"),
    sent("Mun\u{303}oz", 1, role: :composer),
  ]

  expect check_spellings([claim_by("Ana", :lyricist, 100)], record) fails :two_spellings(
    "Mu\u{f1}oz",
    :in_entry(Entry { performance: "March", role: :lyricist, .. }),
    :in_entry(Entry { role: :composer, .. }),
  )
}
