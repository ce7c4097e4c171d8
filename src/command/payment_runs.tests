// The payment runs that the command prints, and then its new records.

import json
import server/scenarios { CommandResult }
import ../record { Entry }
import ../samples { claim_by, june, march, season, sent, three_writers }
import ./fixtures {
  empty_record, june_dossier, march_dossier, march_record, orchestra_dossier, pay, printed, refusal,
  small_dossier, with_example,
}

// The two parts of the run for example/runs/small.json, with a minimum of 5.00.
const small_transfers: Str = """
  To pay now  7.50

  Transfers
    Carlos                   7.50
      Farol  composer  7.50
  """

const small_carried: Str = """
  Carried forward
    Ana    Farol  lyricist  3.75
    Muñoz  Farol  lyricist  3.75
  """

fn record_in(output: CommandResult) -> List<Entry> {
  json.decode_strict<List<Entry>>(printed(output))
}

test "the example's first payment run, and its new record" with scenarios {
  expected = """
    To pay now  750.00

    Transfers
      Ana                        375.00
        Farol  lyricist  375.00
      Carlos                     375.00
        Farol  composer  375.00

    """
  with_example(() => {
    expect pay(march_dossier, empty_record) == CommandResult { stdout: expected }
    for flags in ["--new-record --sent 750", "--new-record --sent 750.00 --json"] {
      expect pay(march_dossier, empty_record, flags) == CommandResult { stdout: march_record }
    }
  })
}

test "the example's second payment run, after which there's nothing to pay" with scenarios {
  transfers = """
    To pay now  300.00

    Transfers
      Carlos                     150.00
        Farol  composer  150.00
      Muñoz                      150.00
        Farol  lyricist  150.00
    """
  rest = """
    Waiting
      Muñoz  Farol  lyricist  112.50

    Overpaid
      Ana  Farol  lyricist  112.50
    """
  with_example(() => {
    expect pay(june_dossier, march_record) == CommandResult { stdout: "{transfers}\n\n{rest}\n" }
    june_record = pay(june_dossier, march_record, "--new-record --sent 300").stdout
    expect pay(june_dossier, june_record)
      == CommandResult { stdout: "To pay now  0.00\n\nThere's nothing to pay.\n\n{rest}\n" }
  })
}

test "the example's run with a minimum, after which the same amounts are carried" with scenarios {
  with_example(() => {
    expect pay(small_dossier, empty_record, "--minimum 5")
      == CommandResult { stdout: "{small_transfers}\n\n{small_carried}\n" }
    record = pay(small_dossier, empty_record, "--minimum 5 --new-record --sent 7.50").stdout
    expect pay(small_dossier, record, "--minimum 5") == CommandResult {
      stdout: "To pay now  0.00\n\nThere's nothing to pay.\n\n{small_carried}\n",
    }
  })
}

test "money that's returned, and taken off its entry, pays whoever was waiting" with scenarios {
  expected = """
    To pay now  112.50

    Transfers
      Muñoz                      112.50
        Farol  lyricist  112.50

    """
  with_example(() => {
    var record = record_in(pay(june_dossier, march_record, "--new-record --sent 300"))
    expect record[1] == sent("Ana", 375)
    record[1] = sent("Ana", 262.50)
    expect pay(june_dossier, json.encode(record)) == CommandResult { stdout: expected }
    expect record_in(pay(june_dossier, json.encode(record), "--new-record --sent 112.50"))
        .filter(entry => entry.claimant == "Muñoz")
      == [sent("Muñoz", 187.50), sent("Muñoz", 75, "June")]
  })
}

test "what's carried from a performance is lost if it's dropped, with its entries" with scenarios {
  june_alone = json.encode(season(three_writers(), [june(20)]))
  with_example(() => {
    record = printed(pay(small_dossier, empty_record, "--minimum 5 --new-record --sent 7.50"))
    expect pay(june_alone, record, "--minimum 5") == refusal(
      "the record's entry for 'Carlos' as composer of 'Farol' at 'March' "
        + "names a performance that isn't listed"
    )
    expect pay(june_alone, empty_record, "--minimum 5")
      == CommandResult { stdout: "{small_transfers}\n\n{small_carried}\n" }
  })
}

test "a payment run in JSON, after a fee is corrected" with scenarios {
  claims = [claim_by("Carlos", :composer, 100), claim_by("Ana", :lyricist, 100)]
  dossier = json.encode(season(claims, [march(800)]))
  record = json.encode<List<Entry>>([sent("Carlos", 375, role: :composer)])
  expected = `{"transfers":[{"claimant":"Ana","amount":300.00}],"balances":[`
    + `{"claimant":"Ana","work":"Farol","role":"lyricist","earned":300.00,"received":0.00,`
    + `"contested":0.00,"pay":300.00,"waiting":0.00,"carried":0.00,"overpaid":0.00},`
    + `{"claimant":"Carlos","work":"Farol","role":"composer","earned":300.00,"received":375.00,`
    + `"contested":0.00,"pay":0.00,"waiting":0.00,"carried":0.00,"overpaid":75.00}],`
    + `"overdrawn":75.00}`
  with_example(() => {
    expect printed(pay(dossier, record, "--json")).words().list().join("") == expected
  })
}

test "each balance in the JSON says what's carried, even without a minimum" with scenarios {
  (flags, carried) = each(
    ("", "0.00 0.00 0.00"),
    ("--minimum 0", "0.00 0.00 0.00"),
    ("--minimum 7.50", "3.75 0.00 3.75"),
    ("--minimum 7.51", "3.75 7.50 3.75"),
  )

  with_example(() => {
    document = json.parse(pay(small_dossier, empty_record, "--json {flags}").stdout)
    expect document.at("balances")
        .items()
        .map(balance => Text(balance.at("carried").json()))
        .join(" ")
      == carried
  })
}

test "a new record is printed if it adds just what was sent" with scenarios {
  with_example(() => {
    expect record_in(pay(small_dossier, empty_record, "--minimum 5 --new-record --sent 7.50"))
      == [sent("Carlos", 7.50, role: :composer)]
    expect pay(small_dossier, empty_record, "--minimum 8 --new-record --sent 0")
      == CommandResult { stdout: "[]\n" }
  })
}

test "a new record is refused if the run isn't what was sent" with scenarios {
  (dossier, flags, total) = each(
    (Text(small_dossier), "", "15.00"),
    (json.encode(season(three_writers(), [march(20), june(20)])), "--minimum 5", "30.00"),
    (Text(small_dossier), "--minimum 8", "0.00"),
  )

  with_example(() => {
    expect pay(dossier, empty_record, "{flags} --new-record --sent 7.50") == refusal(
      "you sent 7.50, but this run pays {total}. Use the files and the minimum that you paid from"
    )
  })
}

test "a change that keeps the run's total isn't caught" with scenarios {
  passed_on = season([claim_by("Carlos", :composer, 100), claim_by("Beto", :lyricist, 100)])
  with_example(() => {
    expect record_in(pay(json.encode(passed_on), empty_record, "--new-record --sent 750"))
      == [sent("Carlos", 375, role: :composer), sent("Beto", 375)]
  })
}

test "a total in the thousands is accepted, but only without its comma" with scenarios {
  with_example(() => {
    record = printed(pay(orchestra_dossier, empty_record, "--new-record --sent 1026.34"))
    expect printed(pay(orchestra_dossier, record))
      == "To pay now  0.00\n\nThere's nothing to pay.\n"
    output = pay(orchestra_dossier, empty_record, "--new-record --sent 1,026.34")
    expect output.exit_code == 2 and output.stdout == ""
  })
}
