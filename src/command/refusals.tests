// The input that the command refuses, with exit code 1: first dossiers, then tables, then records.

import json
import server/scenarios { run_command, write_file }
import ../places { Region }
import ../record { Entry }
import ../royalties { Dossier }
import ../samples { claim_by, example_table, expired, season, sent, separate_song, song }
import ../works { Expiry, Work }
import ./fixtures {
  composed, composer_in, decomposed, empty_record, lyrics_by, march_dossier, march_record,
  orchestra_dossier, pay, refusal, run_on, with_example,
}

fn music_expired_in(region: Region) -> Dossier {
  season([], works: [song("Farol", [Expiry { ..expired(:music), region }])])
}

test "a slip in the dossier is refused, and named" with scenarios {
  (right, wrong, message) = each(
    (
      `"until"`,
      `"untill"`,
      `dossier: "claims[3]": line 22: untill isn't allowed here. Did you mean until?`,
    ),
    ("1000.00", "-1", `dossier: "performances[0].fee": must be at least 0`),
    (
      "1000.00",
      "1.005",
      `dossier: "performances[0].fee": must have at most 2 digits after the point`,
    ),
    (`"percent": 50`, `"percent": 150`, `dossier: "claims[2].percent": must be 0 to 100`),
    (`"percent": 50`, `"percent": 0`, `dossier: "claims[2]": must claim more than 0 percent`),
    ("Carlos Ibarra", "", `dossier: "claims[0].claimant": can't be blank`),
    ("UY", "uy", "claim 'c3' names 'uy', which isn't a territory's code in ISO 3166-1"),
    ("2026-06-30", "1996-06-30", `dossier: "claims[3]": must not end before it begins`),
    ("160", "0", `dossier: "performances[1].set_list[1].seconds": must be at least 1`),
    (`"c2"`, `"c1"`, "two claims have the id 'c1'"),
    ("Madrid", "San Telmo", "two performances have the id 'San Telmo'"),
    (" (arr.)", "", "two works have the id 'El Tranvía'"),
    ("1000.00", "92233720368547758.07", "the fees add up to more cents than 64 bits can hold"),
    (`"music"`, `"lyrics"`, "work 'El Tranvía' has no lyrics of its own to expire"),
    (
      `"only": ["ES"]`,
      `"only": ["ES", "PT"]`,
      "work 'El Tranvía' has two expiries for its music in one territory",
    ),
    (
      `"id": "El Tranvía"`,
      `"id": "X"`,
      "work 'El Tranvía (arr.)' is made from 'El Tranvía', which isn't listed",
    ),
    (`"El Tranvía", "role"`, `"X", "role"`, "claim 'c5' is on 'X', which isn't listed"),
    (
      `"Popurrí del Sur", "seconds"`,
      `"X", "seconds"`,
      "performance 'San Telmo' plays 'X', which isn't listed",
    ),
    (
      `"song"`,
      `"wordless"`,
      "claim 'c2' is on 'Farol de Barracas', which has no lyricist of its own",
    ),
    (
      `"arrangement": "El Tranvía"`,
      `"arrangement": "Popurrí del Sur"`,
      "a work is made from itself: El Tranvía (arr.) > Popurrí del Sur > El Tranvía (arr.)",
    ),
  )

  with_example(() => {
    expect run_on(orchestra_dossier.replace(right, wrong)) == refusal(message)
  })
}

// A text is blanked wherever it appears, so that references to an id still find it.
test "no text in a dossier may be blank" with scenarios {
  pieces = orchestra_dossier.split('"').list()
  texts = Set<Text>.of(List.filled_by(pieces.size / 2, at => pieces[2 * at + 1]))
  blank = each("", " \u{a0}")
  with_example(() => {
    accepted = texts.keys().filter(text => {
      output = run_on(orchestra_dossier.replace("\"{text}\"", "\"{blank}\""))
      output.exit_code != 1 or output.stdout != ""
    })

    expect accepted == []
  })
}

test "a fee with no set list is refused" with scenarios {
  silence = `{"id": "p", "date": "2026-01-01", "territory": "AR", "fee": 1, "set_list": []}`
  with_example(() => {
    expect run_on(`{"works": [], "claims": [], "performances": [` + silence + "]}")
      == refusal(`dossier: "performances[0].set_list": must name at least one work`)
  })
}

test "publishers that don't fit their work are refused" with scenarios {
  (dossier, message) = each(
    (
      season([claim_by("Sur", :publisher, 100)], works: [separate_song("Farol")]),
      "claim 'c1' is on 'Farol', which is published separately, so has no single publisher",
    ),
    (
      season([claim_by("Sur", :music_publisher, 100)], works: [song("Farol")]),
      "claim 'c1' is on 'Farol', which isn't published separately, so has no music publisher",
    ),
    (
      season([], works: [Work { ..separate_song("T"), kind: :wordless }, song("Farol")]),
      "work 'T' isn't a song, so it can't be published separately",
    ),
  )

  with_example(() => { expect run_on(json.encode(dossier)) == refusal(message) })
}

test "an unknown territory, or a region with none, is refused" with scenarios {
  unknown = "which isn't a territory's code in ISO 3166-1"
  (dossier, message) = each(
    (composer_in(:except(["UK"]), "GB"), "claim 'c1' names 'UK', {unknown}"),
    (composer_in(:only(["RA"]), "AR"), "claim 'c1' names 'RA', {unknown}"),
    (composer_in(:only([]), "AR"), "claim 'c1' has an empty 'only' list, so it applies nowhere"),
    (music_expired_in(:except(["UK"])), "an expiry of work 'Farol' names 'UK', {unknown}"),
    (music_expired_in(:only(["RA"])), "an expiry of work 'Farol' names 'RA', {unknown}"),
    (
      music_expired_in(:only([])),
      "an expiry of work 'Farol' has an empty 'only' list, so it applies nowhere",
    ),
    (composer_in(:world, "ZZ"), "performance 'March' names 'ZZ', {unknown}"),
  )

  with_example(() => { expect run_on(json.encode(dossier)) == refusal(message) })
}

test "a table that doesn't add up, or lacks a row that's needed, is refused" with scenarios {
  with_example(() => {
    write_file("table", `[{"when": {"form": "sung"}, "composer": 99.9999}]`)
    expect run_command("table dossier") == refusal(`table: "[0]": must add up to 100`)
    write_file("table", "[]")
    expect run_command("table dossier") == refusal(
      "the table has no row for 'medley', which work 'Popurrí del Sur' needs at 'San Telmo'"
    )
  })
}

test "a repeated or unfit row is refused, and named" with scenarios {
  with_example(() => {
    write_file("table", example_table.replace("instrumental", "sung"))
    expect run_command("table dossier") == refusal("the table has two rows for 'sung'")
    write_file("table", example_table.replace("lyricist", "arranger"))
    expect run_command("table dossier")
      == refusal("the table's row for 'sung' pays a role or a source that such a work doesn't have")
  })
}

test "a slip in the record is refused, and its entry is named" with scenarios {
  carlos = "the record's entry for 'Carlos' as"
  (right, wrong, message) = each(
    ("March", "May", "{carlos} composer of 'Farol' at 'May' names a performance that isn't listed"),
    ("Farol", "X", "{carlos} composer of 'X' at 'March' names a work that isn't listed"),
    (
      "composer",
      "arranger",
      "{carlos} arranger of 'Farol' at 'March' names a role that the work doesn't have",
    ),
    (
      "composer\",\n    \"claimant\": \"Carlos",
      `lyricist", "claimant": "Ana`,
      "the record has two entries for 'Ana' as lyricist of 'Farol' at 'March'",
    ),
    ("375.00", "0.00", `record: "[0]": must have an amount above 0`),
    ("375.00", "-1.00", `record: "[0].amount": must be at least 0`),
    ("375.00", "1.005", `record: "[0].amount": must have at most 2 digits after the point`),
    ("Ana", " ", `record: "[1].claimant": can't be blank`),
    (
      `"Ana"`,
      `"Ana", "note": ""`,
      `record: "[1]": line 13: the name at column 24 isn't allowed here`,
    ),
  )

  with_example(() => {
    for flags in ["", "--json", "--new-record --sent 0"] {
      expect pay(march_dossier, march_record.replace(right, wrong), flags) == refusal(message)
    }
  })
}

// A shell leaves one if the new record is sent to the old one's file. Everyone would be paid again.
test "an empty file isn't taken for an empty record" with scenarios {
  with_example(() => {
    output = pay(march_dossier, "")
    expect output.exit_code == 1 and output.stdout == ""
  })
}

test "a run is refused if a claimant is spelled two ways, and says where" with scenarios {
  message = "claimant '{decomposed}' is spelled one way in claim 'c1' and another in"
  why = "with different Unicode characters that look the same"
  record = json.encode<List<Entry>>([sent(composed, 187.50)])
  with_example(() => {
    expect pay(json.encode(lyrics_by([decomposed])), record) == refusal(
      "{message} the record's entry for '{composed}' as lyricist of 'Farol' at 'March', {why}"
    )
    expect pay(json.encode(lyrics_by([decomposed, composed])), empty_record)
      == refusal("{message} claim 'c2', {why}")
  })
}
