import ./allocation { Performance }
import ./samples {
  claim_by, day, example_society, march, milonga, night, played, season, statement_for,
}

test "a claimant's earnings are added up across claims and performances" {
  claims = [
    claim_by("Carlos", :composer, 50),
    claim_by("Ana", :composer, 20),
    Claim { ..claim_by("Ana", :lyricist, 100), id: "words" },
  ]

  summary = summarize(statement_for(claims, [night(100, "2026-06-01"), night(100, "2026-06-02")]))
  expect summary.payouts.map(payout => "{payout.claimant} {payout.amount}")
    == ["Ana 80.00", "Carlos 50.00"]
  expect summary.payouts[0].earnings == [
    Earning { claim_id: "words", work: "Farol", role: :lyricist, percent: 100, amount: 60 },
    Earning { claim_id: "Ana", work: "Farol", role: :composer, percent: 20, amount: 20 },
  ]
  expect summary.disputes.is_empty()
  expect summary.unclaimed == [
    Unclaimed { work: "Farol", role: :publisher, is_expired: false, amount: 40 },
    Unclaimed { work: "Farol", role: :composer, is_expired: false, amount: 30 },
  ]
}

test "a tie's spare cent goes to the claim that's listed first, at every performance" {
  (first, second) = each(("Ana", "Muñoz"), ("Muñoz", "Ana"))
  claims = [
    claim_by("Carlos", :composer, 100),
    claim_by(first, :lyricist, 50),
    claim_by(second, :lyricist, 50),
  ]

  nights = List.filled_by(1000, at => Performance { ..march(1), id: "night {at}" })
  summary = summarize(distribute(season(claims, nights), example_society()))
  expect summary.payouts.map(payout => "{payout.claimant} {payout.amount}")
    == ["Carlos 380.00", "{first} 190.00", "{second} 180.00"]
}

test "a claim that joins later makes a separate dispute" {
  ana = claim_by("Ana", :lyricist, 100)
  bea = claim_by("Bea", :lyricist, 100)
  cora = Claim { ..claim_by("Cora", :lyricist, 10), from: day("2026-06-03") }
  nights = ["2026-06-01", "2026-06-03", "2026-06-02"].map(date => night(100, date))
  disputes = summarize(statement_for([ana, bea, cora], nights)).disputes
  expect disputes.size == 2
  expect disputes[0] == Dispute {
    work: "Farol",
    role: :lyricist,
    claims: [ana, bea],
    frozen: 60,
    performances: ["2026-06-01", "2026-06-02"],
  }

  expect disputes[1].claims == [ana, bea, cora] and disputes[1].performances == ["2026-06-03"]
}

test "a dispute names a performance once, though both versions of the song were played" {
  rivals = [claim_by("Ana", :lyricist, 100), claim_by("Bea", :lyricist, 100)]
  both = milonga(200, [played("Farol"), played("Farol", is_instrumental: true)])
  expect summarize(statement_for(rivals, [both])).disputes == [
    Dispute {
      work: "Farol",
      role: :lyricist,
      claims: rivals,
      frozen: 40,
      performances: ["milonga"],
    },
  ]
}
