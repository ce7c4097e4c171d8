import random
import ./generated { input_for, some_input }
import ./samples { claim_by, day, june, march, night, statement_for }

test "a dispute over the lyrics freezes only the lyrics" {
  rivals = [claim_by("Ana", :lyricist, 100), claim_by("Bea", :lyricist, 50)]
  statement = statement_for([claim_by("Carlos", :composer, 100)] + rivals, [night()])
  expect statement.totals == Totals { paid: 50, frozen: 30, unclaimed: 20 }
  expect statement.distributions[0].settlements.flat_map(settled => settled.colliding) == rivals
}

test "a dispute over the lyrics doesn't move a cent of any other share" (fee: Money) {
  agreed = [
    claim_by("Ana", :lyricist, 100),
    claim_by("Carlos", :composer, 33.3333),
    claim_by("Dora", :composer, 66.6667),
    claim_by("Sur", :publisher, 70),
  ]

  calm = statement_for(agreed, [night(fee)]).distributions[0]
  stormy = statement_for([claim_by("Bea", :lyricist, 1)] + agreed, [night(fee)]).distributions[0]
  expect calm.settlements.filter(settled => settled.share.role != :lyricist)
    == stormy.settlements.filter(settled => settled.share.role != :lyricist)
}

// Otherwise claims on the music and on the lyrics could meet in one share, or have none to earn
// from.
test "every share is for a role that its work has" (seed: u64) {
  (dossier, society) = input_for(seed)
  statement = distribute(dossier, society)
  for settled in statement.distributions.flat_map(part => part.settlements) {
    share = settled.share
    expect dossier.works.any(work => work.id == share.work and work.has_role(share.role))
  }
}

// The shares, with each song's two publishers' shares added together as one `publisher`'s.
fn joint_amounts(distribution: Distribution) -> Map<(Text, Role), Money> {
  var amounts = Map<(Text, Role), Money>()
  for settled in distribution.settlements {
    share = settled.share
    role: Role = if share.role is :music_publisher | :lyrics_publisher {
      :publisher
    } else {
      share.role
    }

    amounts.get_or_insert((share.work, role), 0) += share.amount
  }

  amounts
}

test "publishing separately divides the publisher's share, and changes no other" (seed: u64) {
  (dossier, society) = input_for(seed)
  works = dossier.works.map(work => Work { ..work, is_published_separately: false })
  joint = distribute(Dossier { ..dossier, works, claims: [] }, society)
  expect distribute(dossier, society).distributions.map(joint_amounts)
    == joint.distributions.map(joint_amounts)
}

test "two publishers collide only on the days and in the places that both claim" {
  claims = [
    Claim { ..claim_by("Sur", :publisher, 100), until: day("2026-06-15") },
    Claim { ..claim_by("Plata", :publisher, 100), from: day("2026-06-15"), region: :only(["AR"]) },
  ]

  (date, territory, paid_to, frozen) = each(
    ("2026-06-14", "AR", "Sur", 0),
    ("2026-06-15", "AR", "", 20),
    ("2026-06-15", "UY", "Sur", 0),
    ("2026-06-16", "AR", "Plata", 0),
    ("2026-06-16", "UY", "", 0),
  )

  statement = statement_for(claims, [night(100, date, territory)])
  payments = statement.distributions[0].settlements.flat_map(settled => settled.payments)
  expect payments.map(payment => payment.claimant).join(" ") == paid_to
  expect statement.totals.frozen == Money(frozen)
}

test "with no performances, there's nothing to distribute" {
  expect statement_for([], []) == Statement { royalties: 0, totals: Totals {}, distributions: [] }
}

test "a repeated id is refused" {
  lyrics = claim_by("Ana", :lyricist, 50)
  expect statement_for([lyrics, lyrics], []) fails :repeated_claim("Ana")
  expect statement_for([], [march(), march()]) fails :repeated_performance("March")
}

test "a claim on a work or a role that doesn't exist is refused" {
  expect statement_for([claim_by("Ana", :lyricist, 50, work: "farol")], []) fails :unknown_claimed(
    "Ana",
    "farol",
  )
  expect statement_for([claim_by("Ana", :arranger, 50)], []) fails :no_such_role(
    "Ana",
    "Farol",
    :arranger,
  )
}

test "the largest total is distributed, and one cent more is refused" {
  largest = Money.units(Int.max_value())
  expect statement_for([], [night(largest)]).totals == Totals { unclaimed: largest }
  expect statement_for([], [march(largest), june(0.01)]) fails :fees_too_large
}

// The codes are found in the dossier's JSON, so this also covers a field that's added later.
test "an unknown code is refused and named, wherever a dossier has a territory" (seed: u64) {
  var rng = random.new(seed)
  (dossier, society) = some_input(edit rng)
  source = json.encode(dossier)
  var pieces = source.split('"').map(piece => Text(piece)), places = List<Int>()
  for at, piece in pieces {
    if is_territory(piece) { places.push(at) }
  }

  unknown: List<Text> = ["UK", "RA", "ZZ", "YU", "ar", "ARG", "AR ", ""]
  code = unknown[rng.below(unknown.size)]
  pieces[places[rng.below(places.size)]] = code
  var message = "accepted"
  _ = distribute(json.decode_strict<Dossier>(pieces.join("\"")), society) catch Problem(problem) {
    message = "{problem}"
  }

  expect message.contains("names '{code}'")
}
