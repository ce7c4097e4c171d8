import ./allocation { Performance }
import ./samples { claim_by, day, milonga, played, statement_for }

test "an empty statement has only its totals" {
  expect as_text(statement_for([], []))
    == "Royalties    0.00\n  paid       0.00\n  frozen     0.00\n  unclaimed  0.00\n"
}

test "a dispute shows each claim's terms" {
  rivals = [
    Claim { ..claim_by("Ana", :lyricist, 66.67), region: :except(["ES", "JP"]) },
    Claim { ..claim_by("Bea", :lyricist, 33.3333), until: day("2026-12-31") },
  ]

  expected = """
    Frozen: 3,000.00 of the lyricist's share of Farol
      These claims add up to 100.0033% at milonga:
      Ana  Ana    66.67%  outside ES, JP  from 2000-01-01
      Bea  Bea  33.3333%  worldwide       from 2000-01-01 through 2026-12-31
    """
  expect as_text(statement_for(rivals, [milonga(10_000, [played("Farol")])])).contains(expected)
}

test "a name can't forge a line or drive the terminal" {
  forged = "x\nPaid in full\u{1b}[2J"
  claims = [
    claim_by(forged, :lyricist, 100),
    claim_by("Bea", :lyricist, 100),
    claim_by("{forged}2", :composer, 100),
  ]

  text =
    as_text(statement_for(claims, [Performance { ..milonga(100, [played("Farol")]), id: forged }]))
  expect not text.contains("\nPaid in full") and not text.contains("\u{1b}")
}
