import ./samples { when }

test "a row is used only for exactly its situation" {
  protected = Row { when: when(:sung), composer: 50, lyricist: 50 }
  old_tune = Row { when: when(:sung, [:music]), lyricist: 100 }
  society = Table.new([protected, old_tune])
  expect society.row_for(when(:sung)) == protected
  expect society.row_for(when(:sung, [:music])) == old_tune
  expect society.row_for(when(:sung, [:music, :lyrics])) is none
  expect society.row_for(when(:instrumental)) is none
}

test "two rows for one situation are refused, however its rights are ordered" {
  expect Table.new([
    Row { when: when(:sung, [:music, :lyrics]), composer: 100 },
    Row { when: when(:sung, [:lyrics, :music]), lyricist: 100 },
  ]) fails :repeated_row(_)
}

test "a row can't give to a role or a source that the work doesn't have" {
  row = each(
    Row { when: when(:sung), arranger: 100 },
    Row { when: when(:instrumental), sources: 100 },
    Row { when: when(:wordless), lyricist: 100 },
    Row { when: when(:arrangement), composer: 100 },
    Row { when: when(:medley), lyricist: 100 },
  )

  expect Table.new([row]) fails :unfit_row(_)
}

test "a situation is described in full" {
  expect "{when(:sung, [:lyrics, :music])}" == "sung, music expired, lyrics expired"
  old_medley = when(:medley, sources_expired: true)
  expect "{old_medley}" == "medley, sources expired"
}
