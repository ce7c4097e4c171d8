import ./samples { claim_by, day, occasion }

fn lyrics() -> Claim { claim_by("Ana", :lyricist, 100) }

test "a claim counts from its first day through its last" {
  june = Claim { ..lyrics(), from: day("2026-06-01"), until: day("2026-06-30") }
  expect june.is_in_force(occasion(each("2026-06-01", "2026-06-15", "2026-06-30")))
  expect not june.is_in_force(occasion(each("2025-06-15", "2026-05-31", "2026-07-01")))
}

test "a claim with no last day doesn't lapse" {
  expect lyrics().is_in_force(occasion("9999-12-31"))
  expect not lyrics().is_in_force(occasion("1999-12-31"))
}

test "a claim counts only in its region" {
  at_home = Claim { ..lyrics(), region: :only(["AR", "UY"]) }
  abroad = Claim { ..lyrics(), region: :except(["AR", "UY"]) }
  montevideo = occasion(territory: "UY")
  tokyo = occasion(territory: "JP")
  expect at_home.is_in_force(montevideo) and not at_home.is_in_force(tokyo)
  expect abroad.is_in_force(tokyo) and not abroad.is_in_force(montevideo)
}

test "the register finds the claims in force on one share, in order" {
  register = Register.new([
    claim_by("Bea", :lyricist, 50),
    claim_by("other role", :composer, 50),
    claim_by("other work", :lyricist, 50, work: "Niebla"),
    Claim { ..claim_by("lapsed", :lyricist, 50), until: day("2001-01-01") },
    claim_by("Ana", :lyricist, 50),
  ])

  expect register.in_force("Farol", :lyricist, occasion()).map(filed => filed.id) == ["Bea", "Ana"]
  expect register.in_force("Farol", :publisher, occasion()).is_empty()
}
