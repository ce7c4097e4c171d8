fn sung(expired: [Right] = []) -> Situation { Situation { form: :sung, expired: Set.of(expired) } }

test "a row is used only for exactly its situation" {
  protected = Row { when: sung(), composer: 50, lyricist: 50 }
  old_tune = Row { when: sung([:music]), lyricist: 100 }
  society = Table.new([protected, old_tune])
  expect society.row_for(sung()) == protected
  expect society.row_for(sung([:music])) == old_tune
  expect society.row_for(sung([:music, :lyrics])) is none
  expect society.row_for(Situation { form: :instrumental }) is none
}

test "two rows for one situation are refused, however its rights are ordered" {
  expect Table.new([
    Row { when: sung([:music, :lyrics]), composer: 100 },
    Row { when: sung([:lyrics, :music]), lyricist: 100 },
  ]) fails :repeated_row(_)
}

test "a row can't give to a role or a source that the work doesn't have" {
  row = each(
    Row { when: sung(), arranger: 100 },
    Row { when: Situation { form: :instrumental }, sources: 100 },
    Row { when: Situation { form: :wordless }, lyricist: 100 },
    Row { when: Situation { form: :arrangement }, composer: 100 },
    Row { when: Situation { form: :medley }, lyricist: 100 },
  )

  expect Table.new([row]) fails :unfit_row(_)
}

test "a situation is described in full" {
  expect "{sung([:lyrics, :music])}" == "sung, music expired, lyrics expired"
  old_medley = Situation { form: :medley, sources_expired: true }
  expect "{old_medley}" == "medley, sources expired"
}
