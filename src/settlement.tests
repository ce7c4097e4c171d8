import ./samples { claim_by }

fn music(amount: Money) -> Share {
  Share { work: "Farol", role: :composer, amount, is_expired: false }
}

fn claims_of(percents: [Percent]) -> List<Claim> {
  List.filled_by(percents.size, i => claim_by("writer {i}", :composer, percents[i]))
}

fn Settlement.amounts(self) -> List<Money> { @payments.map(payment => payment.amount) }

test "claims of exactly the whole are paid, and a spare cent goes to the first" {
  settled = settle(music(10.01), claims_of([50, 50]))
  expect settled.amounts() == [5.01, 5.00]
  expect settled.totals == Totals { paid: 10.01 }
}

test "what nobody claims is unclaimed, and isn't shared among the others" {
  expect settle(music(10), claims_of([30, 20])).totals == Totals { paid: 5, unclaimed: 5 }
  expect settle(music(10), []).totals == Totals { unclaimed: 10 }
}

test "the smallest overclaim freezes the share" {
  rivals = claims_of([50, 50.0001])
  expect settle(music(10), rivals)
    == Settlement { share: music(10), totals: Totals { frozen: 10 }, colliding: rivals }
}

test "a small claim on an overclaimed share collides too" {
  expect settle(music(10), claims_of([60, 60, 10])).colliding.size == 3
}

test "claims collide even when the share is worth nothing" {
  expect settle(music(0), claims_of([100, 100])).colliding.size == 2
}

test "an expired right is unclaimed, whoever claims it" {
  share = Share { ..music(10), is_expired: true }
  expect settle(share, each(claims_of([100]), claims_of([100, 100])))
    == Settlement { share, totals: Totals { unclaimed: 10 } }
}

test "the largest amount is divided without overflow" {
  settled = settle(music(Money.units(Int.max_value())), claims_of([50, 50]))
  expect settled.amounts() == [46116860184273879.04, 46116860184273879.03]
}
