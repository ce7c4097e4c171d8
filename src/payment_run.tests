import json
import ./allocation { Performance }
import ./amounts { Percent }
import ./claims { Claim }
import ./samples {
  balance_line, claim_by, day, disputed_at_home, example_society, june, lyrics_in, march, played,
  season, sent, separate_song, song, three_writers,
}
import ./works { Expiry }

// With the example table, Farol's composer and lyricist each have 375.00 of a fee of 1,000.00.
fn plan(dossier: Dossier, record: [Entry], minimum: Money = 0) -> PaymentRun {
  plan_payments(dossier, example_society(), record, minimum)
}

fn PaymentRun.transfer_lines(self) -> List<Text> {
  @transfers.map(transfer => "{transfer.claimant} {transfer.amount}")
}

fn PaymentRun.balance_lines(self) -> List<Text> { @balances.map(balance_line) }

test "once a dispute is settled, only what's newly owed is paid" {
  var dossier = season([
    claim_by("Carlos", :composer, 100),
    claim_by("Ana", :lyricist, 100),
    claim_by("Muñoz", :lyricist, 50),
  ])

  first = plan(dossier, [])
  expect first.transfer_lines() == ["Carlos 375.00"]
  expect first.new_record == [sent("Carlos", 375, role: :composer)]

  dossier.claims[1] = Claim { ..dossier.claims[1], percent: 50 }
  second = plan(dossier, first.new_record)
  expect second.transfer_lines() == ["Ana 187.50", "Muñoz 187.50"]
  expect second.new_record == first.new_record + [sent("Ana", 187.50), sent("Muñoz", 187.50)]

  third = plan(dossier, second.new_record)
  expect third.transfers == [] and third.new_record == second.new_record
}

test "an overpayment isn't recovered from another account" {
  claims = [
    claim_by("Ana", :lyricist, 50),
    claim_by("Muñoz", :lyricist, 50),
    claim_by("Ana", :composer, 100),
  ]
  run = plan(season(claims), [sent("Ana", 375)])
  expect run.transfer_lines() == ["Ana 375.00"]
  expect run.balance_lines() == [
    "Ana composer earned 375.00 pay 375.00",
    "Ana lyricist earned 187.50 received 375.00 overpaid 187.50",
    "Muñoz lyricist earned 187.50 waiting 187.50",
  ]
}

test "later earnings wear an overpayment down" {
  claims = [claim_by("Ana", :lyricist, 50), claim_by("Muñoz", :lyricist, 50)]
  run = plan(season(claims, [march(), june()]), [sent("Ana", 375)])
  expect run.transfer_lines() == ["Muñoz 375.00"]
  expect run.new_record == [sent("Ana", 375), sent("Muñoz", 187.50), sent("Muñoz", 187.50, "June")]
  expect run.balance_lines()
    == ["Ana lyricist earned 375.00 received 375.00", "Muñoz lyricist earned 375.00 pay 375.00"]
}

test "an entry on a frozen share is contested, and holds nobody else up" {
  run = plan(season(disputed_at_home(), [march(), june()]), [sent("Ana", 375)])
  expect run.transfer_lines() == ["Beto 375.00"]
  expect run.balance_lines()
    == ["Ana lyricist contested 375.00", "Beto lyricist earned 375.00 pay 375.00"]
}

// Beto has the lyrics in Argentina, and Zoe has them in Spain.
fn one_country_each(more: [Claim] = []) -> Dossier {
  season([lyrics_in("AR", "Beto", 100), lyrics_in("ES", "Zoe", 100)] + more, [march(), june()])
}

test "a token claim doesn't turn an overpayment into a second payment" {
  first = plan(one_country_each([lyrics_in("AR", "Zoe", 0.0001)]), [sent("Zoe", 375)])
  expect first.transfer_lines() == ["Zoe 0.01"]
  expect first.balance_lines()
    == ["Zoe lyricist earned 375.00 received 374.99 contested 0.01 pay 0.01"]

  expect plan(one_country_each(), first.new_record).balance_lines() == [
    "Beto lyricist earned 375.00 pay 374.99 waiting 0.01",
    "Zoe lyricist earned 375.00 received 375.01 overpaid 0.01",
  ]
}

test "a claim for the whole share protects a whole entry" {
  run = plan(one_country_each([lyrics_in("AR", "Zoe", 100)]), [sent("Zoe", 375)])
  expect run.balance_lines() == ["Zoe lyricist earned 375.00 contested 375.00 pay 375.00"]
}

test "once a disputed fee is lowered, an entry is contested only up to the new share" {
  claims = [
    lyrics_in("AR", "Ana", 100),
    lyrics_in("AR", "Muñoz", 50),
    lyrics_in("ES", "Ana", 50),
    lyrics_in("ES", "Beto", 50),
  ]
  run = plan(season(claims, [march(100), june()]), [sent("Ana", 375)])
  expect run.transfer_lines() == ["Beto 37.50"]
  expect run.balance_lines() == [
    "Ana lyricist earned 187.50 received 337.50 contested 37.50 overpaid 150.00",
    "Beto lyricist earned 187.50 pay 37.50 waiting 150.00",
  ]
}

test "only the contested part of an entry lessens the frozen money that's set aside" {
  dossier = season(
    [lyrics_in("AR", "Ana", 50), lyrics_in("AR", "Muñoz", 100), lyrics_in("ES", "Beto", 100)],
    [march(), june()],
  )
  expect plan(dossier, [sent("Ana", 375)]).balance_lines() == [
    "Ana lyricist received 187.50 contested 187.50 overpaid 187.50",
    "Beto lyricist earned 375.00 pay 187.50 waiting 187.50",
  ]
  expect plan(dossier, [sent("Zoe", 375)]).balance_lines() == [
    "Beto lyricist earned 375.00 waiting 375.00",
    "Zoe lyricist received 375.00 overpaid 375.00",
  ]
}

test "an expired right's unclaimed money pays what was earned where the right was protected" {
  in_spain = Expiry { right: :music, region: :only(["ES"]), protected_until: day("2019-12-31") }
  works = [song("Farol", [in_spain])]
  claims = [claim_by("Carlos", :composer, 100)]
  record = [sent("Zoe", 375, role: :composer)]
  zoe = "Zoe composer received 375.00 overpaid 375.00"

  with_june = plan(season(claims, [march(), june()], works), record)
  expect with_june.transfer_lines() == ["Carlos 375.00"] and with_june.overdrawn == 0
  expect with_june.balance_lines() == ["Carlos composer earned 375.00 pay 375.00", zoe]

  without_june = plan(season(claims, [march()], works), record)
  expect without_june.transfers == []
  expect without_june.balance_lines() == ["Carlos composer earned 375.00 waiting 375.00", zoe]
}

test "frozen money doesn't make up for an overpayment" {
  run = plan(season(disputed_at_home(), [march(), june()]), [sent("Ana", 375, "June")])
  expect run.transfers == [] and run.overdrawn == 0
  expect run.balance_lines() == [
    "Ana lyricist received 375.00 overpaid 375.00",
    "Beto lyricist earned 375.00 waiting 375.00",
  ]
}

test "too little is divided in proportion, with a spare cent for the first name" {
  claims = [claim_by("Muñoz", :lyricist, 50), claim_by("Ana", :lyricist, 50)]
  run = plan(season(claims), [sent("Zoe", 274.99)])
  expect run.transfer_lines() == ["Ana 50.01", "Muñoz 50.00"]
  expect run.balance_lines() == [
    "Ana lyricist earned 187.50 pay 50.01 waiting 137.49",
    "Muñoz lyricist earned 187.50 pay 50.00 waiting 137.50",
    "Zoe lyricist received 274.99 overpaid 274.99",
  ]
}

test "a corrected fee overdraws one account, and leaves the others whole" {
  claims = [claim_by("Carlos", :composer, 100), claim_by("Ana", :lyricist, 100)]
  run = plan(season(claims, [march(800)]), [sent("Carlos", 375, role: :composer)])
  expect run.transfer_lines() == ["Ana 300.00"]
  expect run.balance_lines() == [
    "Ana lyricist earned 300.00 pay 300.00",
    "Carlos composer earned 300.00 received 375.00 overpaid 75.00",
  ]
  expect run.overdrafts == [Overdraft { work: "Farol", role: :composer, amount: 75 }]
  expect run.overdrawn == 75
}

test "a work that's struck from its only set list is overdrawn, and has no dispute" {
  corrected = Performance { ..march(), set_list: [played("Sur")] }
  dossier = season(disputed_at_home(), [corrected], [song("Farol"), song("Sur")])
  run = plan(dossier, [sent("Ana", 375), sent("Ana", 10, role: :composer)])
  expect run.transfers == [] and run.overdrawn == 385
  expect run.balance_lines() == [
    "Ana composer received 10.00 overpaid 10.00",
    "Ana lyricist received 375.00 overpaid 375.00",
  ]
}

test "a record is refused only if a figure would overflow" {
  most = Money.units(Int.max_value())
  dossier = season([claim_by("Carlos", :composer, 100)])
  expect plan(dossier, [sent("Ana", most), sent("Bea", 0.01)]) fails :record_too_large
  expect plan(dossier, [
    sent("Ana", most),
    sent("Bea", most, role: :composer),
  ]) fails :record_too_large
  expect plan(dossier, [sent("Ana", most), sent("Carlos", 375, role: :composer)]).overdrawn
    == most - 375
}

test "a payment fills a claimant's performances in the dossier's order, and not by date" {
  dossier = season(
    [claim_by("Ana", :lyricist, 100)],
    [june(), march(), Performance { ..march(), id: "April" }],
  )
  run = plan(dossier, [sent("Ana", 5), sent("Zoe", 700), sent("Ana", 100, "June")])
  expect run.transfer_lines() == ["Ana 320.00"]
  expect run.new_record == [sent("Ana", 50), sent("Zoe", 700), sent("Ana", 375, "June")]
}

test "a new record is accepted even if its grand total overflows" {
  dossier = season([claim_by("Carlos", :composer, 100)])
  run = plan(dossier, [sent("Ana", Money.units(Int.max_value()))])
  expect run.transfer_lines() == ["Carlos 375.00"]
  expect plan(dossier, run.new_record).transfers == []
}

test "small amounts are carried until they're worth a transfer" {
  dossier = season(three_writers(), [march(20)])
  carried: List<Text> = [
    "Ana lyricist earned 3.75 carried 3.75",
    "Muñoz lyricist earned 3.75 carried 3.75",
  ]
  first = plan(dossier, [], minimum: 5)
  expect first.transfer_lines() == ["Carlos 7.50"]
  expect first.new_record == [sent("Carlos", 7.50, role: :composer)]
  expect first.balance_lines() == [carried[0], "Carlos composer earned 7.50 pay 7.50", carried[1]]

  again = plan(dossier, first.new_record, minimum: 5)
  expect again.transfers == [] and again.new_record == first.new_record
  expect again.balance_lines()
    == [carried[0], "Carlos composer earned 7.50 received 7.50", carried[1]]

  longer = season(three_writers(), [march(20), june(20)])
  second = plan(longer, first.new_record, minimum: 5)
  expect second.transfer_lines() == ["Ana 7.50", "Carlos 7.50", "Muñoz 7.50"]
  expect second.balances.all(balance => balance.carried == 0)
  expect second.new_record
    == first.new_record + [
      sent("Carlos", 7.50, "June", :composer),
      sent("Ana", 3.75),
      sent("Muñoz", 3.75),
      sent("Ana", 3.75, "June"),
      sent("Muñoz", 3.75, "June"),
    ]
}

test "exactly the minimum is enough, and 0 holds nothing back" {
  dossier = season(three_writers(), [march(20)])
  expect plan(dossier, [], minimum: 7.50).transfer_lines() == ["Carlos 7.50"]

  held = plan(dossier, [], minimum: 7.51)
  expect held.transfers == [] and held.new_record == []
  expect held.balances.map(balance => balance.carried) == [3.75, 7.50, 3.75]

  unheld = plan(dossier, [], minimum: 0)
  expect unheld.transfer_lines() == ["Ana 3.75", "Carlos 7.50", "Muñoz 3.75"]
  expect unheld.balances.all(balance => balance.carried == 0)
}

fn his_own_publisher() -> Dossier {
  season([claim_by("Carlos", :composer, 100), claim_by("Carlos", :publisher, 100)], [march(20)])
}

test "a claimant's accounts are added up to meet the minimum" {
  expect plan(his_own_publisher(), [], minimum: 12.50).transfer_lines() == ["Carlos 12.50"]
  held = plan(his_own_publisher(), [], minimum: 12.51)
  expect held.transfers == []
  expect held.balance_lines()
    == ["Carlos composer earned 7.50 carried 7.50", "Carlos publisher earned 5.00 carried 5.00"]
}

test "an overpayment in one account isn't taken off what another owes" {
  run = plan(his_own_publisher(), [sent("Carlos", 9, role: :publisher)], minimum: 5)
  expect run.transfer_lines() == ["Carlos 7.50"] and run.overdrawn == 4
  expect run.balance_lines() == [
    "Carlos composer earned 7.50 pay 7.50",
    "Carlos publisher earned 5.00 received 9.00 overpaid 4.00",
  ]
}

test "too little is divided among the debts that aren't carried, even below the minimum" {
  (to_zoe, pay, waiting) = each(("275.00", "100.00", "271.25"), ("373.00", "2.00", "369.25"))
  dossier = season([claim_by("Ana", :lyricist, 99), claim_by("Muñoz", :lyricist, 1)])
  run = plan(dossier, [sent("Zoe", json.decode_strict<Money>(to_zoe))], minimum: 5)
  expect run.transfer_lines() == ["Ana {pay}"]
  expect run.balance_lines() == [
    "Ana lyricist earned 371.25 pay {pay} waiting {waiting}",
    "Muñoz lyricist earned 3.75 carried 3.75",
    "Zoe lyricist received {to_zoe} overpaid {to_zoe}",
  ]
}

test "what's left of a debt that was cut short is carried next time, if it's small" {
  dossier = season([claim_by("Ana", :lyricist, 100)], [march(20)])
  first = plan(dossier, [sent("Zoe", 1)], minimum: 5)
  expect first.balance_lines()[0] == "Ana lyricist earned 7.50 pay 6.50 waiting 1.00"
  expect plan(dossier, first.new_record, minimum: 5).balance_lines()[0]
    == "Ana lyricist earned 7.50 received 6.50 carried 1.00"
}

fn words_and_music(fee: Money, as_composer: Percent, as_lyricist: Percent) -> PaymentRun {
  claims = [claim_by("Carlos", :composer, as_composer), claim_by("Carlos", :lyricist, as_lyricist)]
  plan(season(claims, [march(fee)]), [], minimum: 5)
}

test "lyrics are carried along with music if neither reaches the minimum" {
  (run, music, lyrics) = each(
    (words_and_music(13, 100, 5), "4.88", "0.24"),
    (words_and_music(8, 100, 100), "3.00", "3.00"),
  )
  expect run.transfers == []
  expect run.balance_lines() == [
    "Carlos composer earned {music} carried {music}",
    "Carlos lyricist earned {lyrics} carried {lyrics}",
  ]
}

test "lyrics are paid if either they or the music reach the minimum" {
  with_music = words_and_music(20, 100, 10)
  expect with_music.transfer_lines() == ["Carlos 8.25"]
  expect with_music.balances.all(balance => balance.carried == 0)

  alone = words_and_music(20, 10, 100)
  expect alone.transfer_lines() == ["Carlos 7.50"]
  expect alone.balance_lines()
    == ["Carlos composer earned 0.75 carried 0.75", "Carlos lyricist earned 7.50 pay 7.50"]
}

test "lyrics don't count toward the minimum for music, so a dispute over them can't hold it back" {
  claims: List<Claim> = [claim_by("Ana", :composer, 100), claim_by("Ana", :lyricist, 100)]
  music = "Ana composer earned 3.00 carried 3.00"
  expect plan(season(claims, [march(8)]), [], minimum: 5).balance_lines()
    == [music, "Ana lyricist earned 3.00 carried 3.00"]

  disputed = season(claims + [claim_by("Muñoz", :lyricist, 50)], [march(8)])
  expect plan(disputed, [], minimum: 5).balance_lines() == [music]
}

// Carlos wrote Farol's music and Ana its lyrics, and the two are published apart.
fn published_by(of_music: Str, of_lyrics: Str) -> PaymentRun {
  claims = [
    claim_by("Carlos", :composer, 100),
    claim_by("Ana", :lyricist, 100),
    claim_by(of_music, :music_publisher, 100),
    claim_by(of_lyrics, :lyrics_publisher, 100),
  ]

  plan(season(claims, [march(10)], [separate_song("Farol")]), [], minimum: 5)
}

test "toward the minimum, each of a song's two publishers counts along with its own writer" {
  expect published_by("Carlos", "Ana").transfer_lines() == ["Ana 5.00", "Carlos 5.00"]

  swapped = published_by("Ana", "Carlos")
  expect swapped.transfers == []
  expect swapped.balance_lines() == [
    "Ana lyricist earned 3.75 carried 3.75",
    "Ana music_publisher earned 1.25 carried 1.25",
    "Carlos composer earned 3.75 carried 3.75",
    "Carlos lyrics_publisher earned 1.25 carried 1.25",
  ]
}

test "a dispute among joint publishers can leave a composer below the minimum" {
  claims: List<Claim> = [
    claim_by("Carlos", :composer, 100),
    claim_by("Carlos", :publisher, 50),
    claim_by("Sur", :publisher, 50),
  ]

  agreed = plan(season(claims, [march(12)]), [], minimum: 5)
  expect agreed.transfer_lines() == ["Carlos 6.00"]
  expect agreed.balance_lines() == [
    "Carlos composer earned 4.50 pay 4.50",
    "Carlos publisher earned 1.50 pay 1.50",
    "Sur publisher earned 1.50 carried 1.50",
  ]

  disputed = plan(season(claims + [claim_by("Norte", :publisher, 50)], [march(12)]), [], minimum: 5)
  expect disputed.transfers == []
  expect disputed.balance_lines() == ["Carlos composer earned 4.50 carried 4.50"]
}

test "a name that's always spelled with a combining mark is one claimant" {
  name = "Mun\u{303}oz"
  expect plan(season([claim_by(name, :lyricist, 50)]), [sent(name, 187.50)]).balance_lines()
    == ["{name} lyricist earned 187.50 received 187.50"]
}

test "names that differ in an accent or in case are different people" {
  other = each("Munoz", "muñoz")
  run = plan(season([claim_by(other, :lyricist, 50)]), [sent("Muñoz", 187.50)])
  expect run.transfer_lines() == ["{other} 187.50"]
  expect run.balance_lines().has("Muñoz lyricist received 187.50 overpaid 187.50")
}
