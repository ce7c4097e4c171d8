// These tests run the real main on a simulated machine, with the files in example/.

import server/scenarios { CommandResult, run_command, write_file }
import ./command/fixtures {
  composed, composer_in, decomposed, empty_record, june_dossier, lyrics_by, march_dossier,
  march_record, orchestra_dossier, orchestra_statement, pay, printed, publishers_dossier, refusal,
  run_on, small_dossier, with_example,
}
import ./places { Region }
import ./works { Expiry, Work }
import ./allocation { Performance }
import ./claims { Claim }
import ./samples {
  claim_by, example_table, expired, june, march, played, season, sent, separate_song, song,
  three_writers,
}

// The amounts were worked out by hand.
test "the example's statement" with scenarios {
  with_example(() => {
    expect run_command("table dossier") == CommandResult { stdout: orchestra_statement }
  })
}

test "the example's statement, in JSON" with scenarios {
  with_example(() => {
    document = json.parse(printed(run_command("table dossier --json")))
    totals = document.at("statement").at("totals")
    expect ["paid", "frozen", "unclaimed"].map(name => Text(totals.at(name).json()))
      == ["1026.34", "177.00", "296.66"]
    colliding = document.at("summary").at("disputes").item(0).at("claims")
    expect colliding.items().map(filed => Text(filed.at("id").text())) == ["c2", "c3"]
  })
}

test "a slip in the dossier is refused, and named" with scenarios {
  (right, wrong, message) = each(
    (
      `"until"`,
      `"untill"`,
      `dossier: "claims[3]": line 22: untill isn't allowed here. Did you mean until?`,
    ),
    ("1000.00", "-1", `dossier: "performances[0].fee": must be at least 0`),
    (
      "1000.00",
      "1.005",
      `dossier: "performances[0].fee": must have at most 2 digits after the point`,
    ),
    (`"percent": 50`, `"percent": 150`, `dossier: "claims[2].percent": must be 0 to 100`),
    (`"percent": 50`, `"percent": 0`, `dossier: "claims[2]": must claim more than 0 percent`),
    ("Carlos Ibarra", "", `dossier: "claims[0].claimant": can't be blank`),
    ("UY", "uy", "claim 'c3' names 'uy', which isn't a territory's code in ISO 3166-1"),
    ("2026-06-30", "1996-06-30", `dossier: "claims[3]": must not end before it begins`),
    ("160", "0", `dossier: "performances[1].set_list[1].seconds": must be at least 1`),
    (`"c2"`, `"c1"`, "two claims have the id 'c1'"),
    ("Madrid", "San Telmo", "two performances have the id 'San Telmo'"),
    (" (arr.)", "", "two works have the id 'El Tranvía'"),
    ("1000.00", "92233720368547758.07", "the fees add up to more cents than 64 bits can hold"),
    (`"music"`, `"lyrics"`, "work 'El Tranvía' has no lyrics of its own to expire"),
    (
      `"only": ["ES"]`,
      `"only": ["ES", "PT"]`,
      "work 'El Tranvía' has two expiries for its music in one territory",
    ),
    (
      `"id": "El Tranvía"`,
      `"id": "X"`,
      "work 'El Tranvía (arr.)' is made from 'El Tranvía', which isn't listed",
    ),
    (`"El Tranvía", "role"`, `"X", "role"`, "claim 'c5' is on 'X', which isn't listed"),
    (
      `"Popurrí del Sur", "seconds"`,
      `"X", "seconds"`,
      "performance 'San Telmo' plays 'X', which isn't listed",
    ),
    (
      `"song"`,
      `"wordless"`,
      "claim 'c2' is on 'Farol de Barracas', which has no lyricist of its own",
    ),
    (
      `"arrangement": "El Tranvía"`,
      `"arrangement": "Popurrí del Sur"`,
      "a work is made from itself: El Tranvía (arr.) > Popurrí del Sur > El Tranvía (arr.)",
    ),
  )

  with_example(() => {
    expect run_on(orchestra_dossier.replace(right, wrong)) == refusal(message)
  })
}

// A text is blanked wherever it appears, so that references to an id still find it.
test "no text in a dossier may be blank" with scenarios {
  pieces = orchestra_dossier.split('"').list()
  texts = Set<Text>.of(List.filled_by(pieces.size / 2, at => pieces[2 * at + 1]))
  blank = each("", " \u{a0}")
  with_example(() => {
    accepted = texts.keys().filter(text => {
      output = run_on(orchestra_dossier.replace("\"{text}\"", "\"{blank}\""))
      output.exit_code != 1 or output.stdout != ""
    })

    expect accepted == []
  })
}

test "a fee with no set list is refused" with scenarios {
  silence = `{"id": "p", "date": "2026-01-01", "territory": "AR", "fee": 1, "set_list": []}`
  with_example(() => {
    expect run_on(`{"works": [], "claims": [], "performances": [` + silence + "]}")
      == refusal(`dossier: "performances[0].set_list": must name at least one work`)
  })
}

test "a table that doesn't add up, or lacks a row that's needed, is refused" with scenarios {
  with_example(() => {
    write_file("table", `[{"when": {"form": "sung"}, "composer": 99.9999}]`)
    expect run_command("table dossier") == refusal(`table: "[0]": must add up to 100`)
    write_file("table", "[]")
    expect run_command("table dossier") == refusal(
      "the table has no row for 'medley', which work 'Popurrí del Sur' needs at 'San Telmo'"
    )
  })
}

test "a repeated or unfit row is refused, and named" with scenarios {
  with_example(() => {
    write_file("table", example_table.replace("instrumental", "sung"))
    expect run_command("table dossier") == refusal("the table has two rows for 'sung'")
    write_file("table", example_table.replace("lyricist", "arranger"))
    expect run_command("table dossier")
      == refusal("the table's row for 'sung' pays a role or a source that such a work doesn't have")
  })
}

test "a dispute between lyrics publishers doesn't freeze the music's publisher" with scenarios {
  expected = """
    Royalties    1,000.00
      paid         125.00
      frozen       125.00
      unclaimed    750.00

    Frozen: 125.00 of the lyrics publisher's share of Farol
      These claims add up to 200% at Boedo:
      c2  Norte  100%  worldwide  from 1990-01-01
      c3  Oeste  100%  worldwide  from 1990-01-01

    Paid
      Sur                                         125.00
        Farol  music publisher  100%  c1  125.00

    Unclaimed
      Farol  composer  not fully claimed  375.00
      Farol  lyricist  not fully claimed  375.00

    """
  with_example(() => {
    expect run_on(publishers_dossier) == CommandResult { stdout: expected }
  })
}

// Each share in the JSON statement of a dossier's first performance, and what became of it.
fn shares_in(dossier: Dossier) -> List<Text> {
  document = json.parse(printed(run_on(json.encode(dossier), "--json")))
  settlements = document.at("statement").at("distributions").item(0).at("settlements")
  settlements.items().map(settled => {
    var line = Text(settled.at("share").at("role").text())
    for fate in ["paid", "frozen", "unclaimed"] {
      amount = settled.at("totals").at(fate).json()
      if amount != "0.00" { line += " {fate} {amount}" }
    }

    for list in ["payments", "colliding"] {
      for item in settled.at(list).items() { line += " {item.at("claimant").text()}" }
    }

    line
  })
}

fn unsung_march() -> Performance {
  Performance { ..march(), set_list: [played("Farol", is_instrumental: true)] }
}

// Sur publishes Farol's music, and each of these says that they publish its lyrics.
fn publishers(of_lyrics: [Str]) -> List<Claim> {
  [claim_by("Sur", :music_publisher, 100)]
    + of_lyrics.map(name => claim_by(name, :lyrics_publisher, 100))
}

test "an instrumental's publishers follow the instrumental row" with scenarios {
  dossier = season(publishers(["Norte", "Oeste"]), [unsung_march()], [separate_song("Farol")])
  with_example(() => {
    expect shares_in(dossier) == [
      "composer unclaimed 600.00",
      "lyricist unclaimed 150.00",
      "music_publisher paid 200.00 Sur",
      "lyrics_publisher frozen 50.00 Norte Oeste",
    ]
  })
}

test "once one right has expired, only the other's publisher has a share" with scenarios {
  old_music =
    season(publishers(["Norte"]), [unsung_march()], [separate_song("Farol", [expired(:music)])])
  old_lyrics =
    season(publishers(["Norte", "Oeste"]), [march()], [separate_song("Farol", [expired(:lyrics)])])
  with_example(() => {
    expect shares_in(old_music) == [
      "composer unclaimed 800.00",
      "lyricist unclaimed 150.00",
      "lyrics_publisher paid 50.00 Norte",
    ]
    expect shares_in(old_lyrics) == ["composer unclaimed 750.00", "music_publisher paid 250.00 Sur"]
  })
}

test "the publishers' amount is rounded before it's divided" with scenarios {
  dossier = season(publishers(["Norte"]), [march(1000.04)], [separate_song("Farol")])
  with_example(() => {
    expect shares_in(dossier) == [
      "composer unclaimed 375.02",
      "lyricist unclaimed 375.01",
      "music_publisher paid 125.01 Sur",
      "lyrics_publisher paid 125.00 Norte",
    ]
  })
}

test "a song keeps its two publishers inside a medley" with scenarios {
  works = [
    Work { id: "T", kind: :wordless },
    Work {
      id: "M",
      kind: :medley([played("Farol", 100, is_instrumental: true), played("T", 200)]),
    },
    separate_song("Farol"),
  ]

  performance = Performance { ..march(), set_list: [played("M")] }
  with_example(() => {
    expect shares_in(season(publishers(["Norte", "Oeste"]), [performance], works)).sorted() == [
      "arranger unclaimed 100.00",
      "composer unclaimed 180.00",
      "composer unclaimed 450.00",
      "lyricist unclaimed 45.00",
      "lyrics_publisher frozen 15.00 Norte Oeste",
      "music_publisher paid 60.00 Sur",
      "publisher unclaimed 150.00",
    ]
  })
}

test "publishers that don't fit their work are refused" with scenarios {
  (dossier, message) = each(
    (
      season([claim_by("Sur", :publisher, 100)], works: [separate_song("Farol")]),
      "claim 'c1' is on 'Farol', which is published separately, so has no single publisher",
    ),
    (
      season([claim_by("Sur", :music_publisher, 100)], works: [song("Farol")]),
      "claim 'c1' is on 'Farol', which isn't published separately, so has no music publisher",
    ),
    (
      season([], works: [Work { ..separate_song("T"), kind: :wordless }, song("Farol")]),
      "work 'T' isn't a song, so it can't be published separately",
    ),
  )

  with_example(() => { expect run_on(json.encode(dossier)) == refusal(message) })
}

test "a claim earns everywhere but in the country that it leaves out" with scenarios {
  with_example(() => {
    abroad: Region = :except(["GB"])
    others: List<Text> = [
      "lyricist unclaimed 375.00",
      "music_publisher unclaimed 125.00",
      "lyrics_publisher unclaimed 125.00",
    ]
    expect shares_in(composer_in(abroad, "GB")) == ["composer unclaimed 375.00"] + others
    expect shares_in(composer_in(abroad, "XK")) == ["composer paid 375.00 Carlos"] + others
    expect shares_in(composer_in(:except([]), "GB")) == ["composer paid 375.00 Carlos"] + others
  })
}

fn music_expired_in(region: Region) -> Dossier {
  season([], works: [song("Farol", [Expiry { ..expired(:music), region }])])
}

test "an unknown territory, or a region with none, is refused" with scenarios {
  unknown = "which isn't a territory's code in ISO 3166-1"
  (dossier, message) = each(
    (composer_in(:except(["UK"]), "GB"), "claim 'c1' names 'UK', {unknown}"),
    (composer_in(:only(["RA"]), "AR"), "claim 'c1' names 'RA', {unknown}"),
    (composer_in(:only([]), "AR"), "claim 'c1' has an empty 'only' list, so it applies nowhere"),
    (music_expired_in(:except(["UK"])), "an expiry of work 'Farol' names 'UK', {unknown}"),
    (music_expired_in(:only(["RA"])), "an expiry of work 'Farol' names 'RA', {unknown}"),
    (
      music_expired_in(:only([])),
      "an expiry of work 'Farol' has an empty 'only' list, so it applies nowhere",
    ),
    (composer_in(:world, "ZZ"), "performance 'March' names 'ZZ', {unknown}"),
  )

  with_example(() => { expect run_on(json.encode(dossier)) == refusal(message) })
}

test "the example's first payment run, and its new record" with scenarios {
  expected = """
    To pay now  750.00

    Transfers
      Ana                        375.00
        Farol  lyricist  375.00
      Carlos                     375.00
        Farol  composer  375.00

    """
  with_example(() => {
    expect pay(march_dossier, empty_record) == CommandResult { stdout: expected }
    for flags in ["--new-record --sent 750", "--new-record --sent 750.00 --json"] {
      expect pay(march_dossier, empty_record, flags) == CommandResult { stdout: march_record }
    }
  })
}

test "the example's second payment run, after which there's nothing to pay" with scenarios {
  transfers = """
    To pay now  300.00

    Transfers
      Carlos                     150.00
        Farol  composer  150.00
      Muñoz                      150.00
        Farol  lyricist  150.00
    """
  rest = """
    Waiting
      Muñoz  Farol  lyricist  112.50

    Overpaid
      Ana  Farol  lyricist  112.50
    """
  with_example(() => {
    expect pay(june_dossier, march_record) == CommandResult { stdout: "{transfers}\n\n{rest}\n" }
    june_record = pay(june_dossier, march_record, "--new-record --sent 300").stdout
    expect pay(june_dossier, june_record)
      == CommandResult { stdout: "To pay now  0.00\n\nThere's nothing to pay.\n\n{rest}\n" }
  })
}

test "a payment run in JSON, after a fee is corrected" with scenarios {
  claims = [claim_by("Carlos", :composer, 100), claim_by("Ana", :lyricist, 100)]
  dossier = json.encode(season(claims, [march(800)]))
  record = json.encode<List<Entry>>([sent("Carlos", 375, role: :composer)])
  expected = `{"transfers":[{"claimant":"Ana","amount":300.00}],"balances":[`
    + `{"claimant":"Ana","work":"Farol","role":"lyricist","earned":300.00,"received":0.00,`
    + `"contested":0.00,"pay":300.00,"waiting":0.00,"carried":0.00,"overpaid":0.00},`
    + `{"claimant":"Carlos","work":"Farol","role":"composer","earned":300.00,"received":375.00,`
    + `"contested":0.00,"pay":0.00,"waiting":0.00,"carried":0.00,"overpaid":75.00}],`
    + `"overdrawn":75.00}`
  with_example(() => {
    expect printed(pay(dossier, record, "--json")).words().list().join("") == expected
  })
}

test "a slip in the record is refused, and its entry is named" with scenarios {
  carlos = "the record's entry for 'Carlos' as"
  (right, wrong, message) = each(
    ("March", "May", "{carlos} composer of 'Farol' at 'May' names a performance that isn't listed"),
    ("Farol", "X", "{carlos} composer of 'X' at 'March' names a work that isn't listed"),
    (
      "composer",
      "arranger",
      "{carlos} arranger of 'Farol' at 'March' names a role that the work doesn't have",
    ),
    (
      "composer\",\n    \"claimant\": \"Carlos",
      `lyricist", "claimant": "Ana`,
      "the record has two entries for 'Ana' as lyricist of 'Farol' at 'March'",
    ),
    ("375.00", "0.00", `record: "[0]": must have an amount above 0`),
    ("375.00", "-1.00", `record: "[0].amount": must be at least 0`),
    ("375.00", "1.005", `record: "[0].amount": must have at most 2 digits after the point`),
    ("Ana", " ", `record: "[1].claimant": can't be blank`),
    (
      `"Ana"`,
      `"Ana", "note": ""`,
      `record: "[1]": line 13: the name at column 24 isn't allowed here`,
    ),
  )

  with_example(() => {
    for flags in ["", "--json", "--new-record --sent 0"] {
      expect pay(march_dossier, march_record.replace(right, wrong), flags) == refusal(message)
    }
  })
}

// A shell leaves one if the new record is sent to the old one's file. Everyone would be paid again.
test "an empty file isn't taken for an empty record" with scenarios {
  with_example(() => {
    output = pay(march_dossier, "")
    expect output.exit_code == 1 and output.stdout == ""
  })
}

test "the example's run with a minimum, after which the same amounts are carried" with scenarios {
  transfers = """
    To pay now  7.50

    Transfers
      Carlos                   7.50
        Farol  composer  7.50
    """
  carried = """
    Carried forward
      Ana    Farol  lyricist  3.75
      Muñoz  Farol  lyricist  3.75
    """
  with_example(() => {
    expect pay(small_dossier, empty_record, "--minimum 5")
      == CommandResult { stdout: "{transfers}\n\n{carried}\n" }
    record = pay(small_dossier, empty_record, "--minimum 5 --new-record --sent 7.50").stdout
    expect pay(small_dossier, record, "--minimum 5")
      == CommandResult { stdout: "To pay now  0.00\n\nThere's nothing to pay.\n\n{carried}\n" }
  })
}

test "each balance in the JSON says what's carried, even without a minimum" with scenarios {
  (flags, carried) = each(
    ("", "0.00 0.00 0.00"),
    ("--minimum 0", "0.00 0.00 0.00"),
    ("--minimum 7.50", "3.75 0.00 3.75"),
    ("--minimum 7.51", "3.75 7.50 3.75"),
  )

  with_example(() => {
    document = json.parse(pay(small_dossier, empty_record, "--json {flags}").stdout)
    expect document.at("balances")
        .items()
        .map(balance => Text(balance.at("carried").json()))
        .join(" ")
      == carried
  })
}

test "a new record is printed if it adds just what was sent" with scenarios {
  with_example(() => {
    record = printed(pay(small_dossier, empty_record, "--minimum 5 --new-record --sent 7.50"))
    expect json.decode_strict<List<Entry>>(record) == [sent("Carlos", 7.50, role: :composer)]
    expect pay(small_dossier, empty_record, "--minimum 8 --new-record --sent 0")
      == CommandResult { stdout: "[]\n" }
  })
}

test "a new record is refused if the run isn't what was sent" with scenarios {
  (dossier, flags, total) = each(
    (Text(small_dossier), "", "15.00"),
    (json.encode(season(three_writers(), [march(20), june(20)])), "--minimum 5", "30.00"),
    (Text(small_dossier), "--minimum 8", "0.00"),
  )

  with_example(() => {
    expect pay(dossier, empty_record, "{flags} --new-record --sent 7.50") == refusal(
      "you sent 7.50, but this run pays {total}. Use the files and the minimum that you paid from"
    )
  })
}

test "a run is refused if a claimant is spelled two ways, and says where" with scenarios {
  message = "claimant '{decomposed}' is spelled one way in claim 'c1' and another in"
  why = "with different Unicode characters that look the same"
  record = json.encode<List<Entry>>([sent(composed, 187.50)])
  with_example(() => {
    expect pay(json.encode(lyrics_by([decomposed])), record) == refusal(
      "{message} the record's entry for '{composed}' as lyricist of 'Farol' at 'March', {why}"
    )
    expect pay(json.encode(lyrics_by([decomposed, composed])), empty_record)
      == refusal("{message} claim 'c2', {why}")
  })
}

test "a statement still has a payout for each spelling" with scenarios {
  with_example(() => {
    dossier = json.encode(lyrics_by([decomposed, composed]))
    document = json.parse(printed(run_on(dossier, "--json")))
    payouts = document.at("summary").at("payouts").items()
    expect payouts.map(payout => "{payout.at("claimant").text()} {payout.at("amount").json()}")
      == ["{decomposed} 187.50", "{composed} 187.50"]
  })
}

test "a wrong command line exits with 2, and says what's wrong" with scenarios {
  not_money = "has to be a number with at most 2 decimal places"
  (arguments, message) = each(
    // Something is missing.
    ("", "too few arguments for TABLE DOSSIER: expected 2"),
    ("dossier --minimum 5", "--minimum needs --paid"),
    ("dossier --minimum 0", "--minimum needs --paid"),
    ("dossier --new-record --sent 0", "--new-record needs --paid"),
    ("dossier --paid paid-0 --new-record", "--new-record needs --sent"),
    ("dossier --paid paid-0 --sent 15", "--sent needs --new-record"),

    // An amount isn't written like a fee.
    ("dossier --paid paid-0 --minimum -1", "--minimum must be at least 0"),
    ("dossier --paid paid-0 --minimum 5.001", "--minimum {not_money}"),
    ("dossier --paid paid-0 --minimum five", "--minimum {not_money}"),
    ("dossier --paid paid-0 --new-record --sent -15", "--sent must be at least 0"),
    ("dossier --paid paid-0 --new-record --sent 15.001", "--sent {not_money}"),
    ("dossier --paid paid-0 --new-record --sent five", "--sent {not_money}"),

    // An option with a value is repeated, even if the values agree.
    ("dossier --paid paid-1 --paid paid-0", "--paid was given twice"),
    ("dossier --paid paid-0 --paid paid-1", "--paid was given twice"),
    ("dossier --paid=paid-1 --paid=paid-0", "--paid was given twice"),
    ("dossier --paid paid-0 --paid=paid-0", "--paid was given twice"),
    ("dossier --paid paid-0 --minimum 5 --minimum 5", "--minimum was given twice"),
    ("dossier --paid paid-0 --new-record --sent 750 --sent 750", "--sent was given twice"),
  )

  with_example(() => {
    write_file("dossier", march_dossier)
    write_file("paid-0", empty_record)
    write_file("paid-1", march_record)
    expect run_command("table {arguments}")
      == CommandResult { exit_code: 2, stderr: "tango: {message} (see --help)\n" }
  })
}

test "a repeated option that has no value is harmless" with scenarios {
  with_example(() => {
    expect pay(march_dossier, empty_record, "--json --new-record --sent 750 --new-record --json")
      == CommandResult { stdout: march_record }
  })
}

test "a missing dossier or record exits with 2" with scenarios {
  arguments = each("table x", "table dossier --paid x")
  with_example(() => {
    expect run_command(arguments)
      == CommandResult { exit_code: 2, stderr: "tango: \"x\": no such file or folder\n" }
  })
}
