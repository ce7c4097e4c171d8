import ./allocation { Performance }
import ./claims { Claim }
import ./samples { claim_by, disputed_at_home, june, march, played, season, sent, statement_for }

// Farol's lyricist's account. In the samples' table, it has 30% if it's sung and 10% if it isn't.
fn lyrics(claims: [Claim], performances: [Performance], record: [Entry]) -> Account {
  statement = statement_for(season(claims).claims, performances)
  accounts_in(statement, record).first_where(account => account.role is :lyricist)
    else panic("Farol is played")
}

// Each claimant's name, and then what's earned, received, contested, to pay, waiting and overpaid.
fn figures(account: Account) -> List<Text> {
  account.balances(Set()).map(balance => {
    Balance { claimant, earned, received, contested, pay, waiting, overpaid, .. } = balance
    "{claimant} {earned} {received} {contested} {pay} {waiting} {overpaid}".replace(".00", "")
  })
}

test "a claimant's claims are added up, over all performances" {
  claims = [claim_by("Ana", :lyricist, 50), claim_by("Ana", :lyricist, 25)]
  expect figures(lyrics(claims, [march(), june()], [sent("Ana", 400)])) == ["Ana 450 400 0 50 0 0"]
}

test "unclaimed money makes up for an overpayment" {
  account = lyrics([claim_by("Ana", :lyricist, 50)], [march()], [sent("Zoe", 160)])
  expect figures(account) == ["Ana 150 0 0 140 10 0", "Zoe 0 160 0 0 0 160"]
}

test "a spare cent goes to the largest remainder, and on a tie to the lowest code point" {
  tied = ["😀", "ana", "Ángel", "ｚ", "Zoe"].map(name => claim_by(name, :lyricist, 20))
  balances = lyrics(tied, [march()], [sent("Otro", 299.96)]).balances(Set())
  expect balances.filter(balance => balance.pay > 0).map(balance => balance.claimant)
    == ["Zoe", "ana", "Ángel", "ｚ"]

  unequal = [claim_by("Ana", :lyricist, 40), claim_by("Bea", :lyricist, 60)]
  expect lyrics(unequal, [march()], [sent("Otro", 299.99)])
      .balances(Set())
      .map(balance => balance.pay)
    == [0, 0.01, 0]
}

test "a contested entry counts once against a song's sung and instrumental shares" {
  both = Performance {
    ..march(),
    set_list: [played("Farol"), played("Farol", is_instrumental: true)],
  }

  account = lyrics(disputed_at_home(), [both, june()], [sent("Ana", 120), sent("Zoe", 100, "June")])
  expect account.set_aside() == 80
  expect figures(account) == ["Ana 0 0 120 0 0 0", "Beto 300 0 0 200 100 0", "Zoe 0 100 0 0 0 100"]
}

test "too much that's contested at one performance doesn't free another's frozen money" {
  april = Performance { ..march(), id: "April" }
  record = [sent("Ana", 300), sent("Muñoz", 100)]
  account = lyrics(disputed_at_home(), [march(), april, june()], record)
  expect figures(account) == ["Ana 0 0 300 0 0 0", "Beto 300 0 0 200 100 0", "Muñoz 0 0 100 0 0 0"]
  expect account.overdrawn() == 0
}

test "an entry is received when its disputed share is worth nothing" {
  account = lyrics(disputed_at_home(), [march(0)], [sent("Ana", 300)])
  expect figures(account) == ["Ana 0 300 0 0 0 300"] and account.overdrawn() == 300
}

test "each claim's part of each frozen share is rounded up" {
  both = Performance {
    ..march(),
    set_list: [played("Farol"), played("Farol", is_instrumental: true)],
  }

  token = claim_by("Zoe", :lyricist, 0.0001)
  account = lyrics(disputed_at_home() + [token, token], [both], [sent("Zoe", 1)])
  expect figures(account) == ["Zoe 0 0.96 0.04 0 0 0.96"]
}

test "a claimant's claims together ask for no more than the share, however large it is" {
  fee = each<Money>(1000, Money.units(Int.max_value()))
  claims = List.filled(5, claim_by("Ana", :lyricist, 100))
  account = lyrics(claims, [march(fee)], [sent("Ana", fee)])
  expect account.balances(Set()).map(balance => balance.contested) == [account.shares_total()]
}

test "a claimant whose figures are all 0 has no balance" {
  expect figures(lyrics([claim_by("Ana", :lyricist, 100)], [march(0)], [])) == []
}
