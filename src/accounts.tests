import ./allocation { Performance }
import ./claims { Claim }
import ./samples {
  balance_line, claim_by, disputed_at_home, june, march, played, season, sent, statement_for,
}

// Farol's lyricist's account. In the samples' table, it has 30% if it's sung and 10% if it isn't.
fn lyrics(claims: [Claim], performances: [Performance], record: [Entry]) -> Account {
  statement = statement_for(season(claims).claims, performances)
  accounts_in(statement, record).first_where(account => account.role is :lyricist)
    else panic("Farol is played")
}

fn Account.balance_lines(self) -> List<Text> { @balances(Set()).map(balance_line) }

test "a claimant's claims are added up, over all performances" {
  claims = [claim_by("Ana", :lyricist, 50), claim_by("Ana", :lyricist, 25)]
  account = lyrics(claims, [march(), june()], [sent("Ana", 400)])
  expect account.balance_lines() == ["Ana lyricist earned 450.00 received 400.00 pay 50.00"]
}

test "unclaimed money makes up for an overpayment" {
  account = lyrics([claim_by("Ana", :lyricist, 50)], [march()], [sent("Zoe", 160)])
  expect account.balance_lines() == [
    "Ana lyricist earned 150.00 pay 140.00 waiting 10.00",
    "Zoe lyricist received 160.00 overpaid 160.00",
  ]
}

test "a spare cent goes to the largest remainder, and on a tie to the lowest code point" {
  tied = ["😀", "ana", "Ángel", "ｚ", "Zoe"].map(name => claim_by(name, :lyricist, 20))
  balances = lyrics(tied, [march()], [sent("Otro", 299.96)]).balances(Set())
  expect balances.filter(balance => balance.pay > 0).map(balance => balance.claimant)
    == ["Zoe", "ana", "Ángel", "ｚ"]

  unequal = [claim_by("Ana", :lyricist, 40), claim_by("Bea", :lyricist, 60)]
  expect lyrics(unequal, [march()], [sent("Otro", 299.99)])
      .balances(Set())
      .map(balance => balance.pay)
    == [0, 0.01, 0]
}

test "a contested entry counts once against a song's sung and instrumental shares" {
  both = Performance {
    ..march(),
    set_list: [played("Farol"), played("Farol", is_instrumental: true)],
  }

  account = lyrics(disputed_at_home(), [both, june()], [sent("Ana", 120), sent("Zoe", 100, "June")])
  expect account.set_aside() == 80
  expect account.balance_lines() == [
    "Ana lyricist contested 120.00",
    "Beto lyricist earned 300.00 pay 200.00 waiting 100.00",
    "Zoe lyricist received 100.00 overpaid 100.00",
  ]
}

test "too much that's contested at one performance doesn't free another's frozen money" {
  april = Performance { ..march(), id: "April" }
  record = [sent("Ana", 300), sent("Muñoz", 100)]
  account = lyrics(disputed_at_home(), [march(), april, june()], record)
  expect account.balance_lines() == [
    "Ana lyricist contested 300.00",
    "Beto lyricist earned 300.00 pay 200.00 waiting 100.00",
    "Muñoz lyricist contested 100.00",
  ]
  expect account.overdrawn() == 0
}

test "an entry is received when its disputed share is worth nothing" {
  account = lyrics(disputed_at_home(), [march(0)], [sent("Ana", 300)])
  expect account.balance_lines() == ["Ana lyricist received 300.00 overpaid 300.00"]
  expect account.overdrawn() == 300
}

test "each claim's part of each frozen share is rounded up" {
  both = Performance {
    ..march(),
    set_list: [played("Farol"), played("Farol", is_instrumental: true)],
  }

  token = claim_by("Zoe", :lyricist, 0.0001)
  account = lyrics(disputed_at_home() + [token, token], [both], [sent("Zoe", 1)])
  expect account.balance_lines() == ["Zoe lyricist received 0.96 contested 0.04 overpaid 0.96"]
}

test "a claimant's claims together ask for no more than the share, however large it is" {
  fee = each<Money>(1000, Money.units(Int.max_value()))
  claims = List.filled(5, claim_by("Ana", :lyricist, 100))
  account = lyrics(claims, [march(fee)], [sent("Ana", fee)])
  expect account.balances(Set()).map(balance => balance.contested) == [account.shares_total()]
}

test "a claimant whose figures are all 0 has no balance" {
  expect lyrics([claim_by("Ana", :lyricist, 100)], [march(0)], []).balance_lines() == []
}
