// The statements that the command prints.

import json
import server/scenarios { CommandResult, run_command }
import ../allocation { Performance }
import ../claims { Claim }
import ../places { Region }
import ../royalties { Dossier }
import ../samples { claim_by, expired, march, played, season, separate_song }
import ../works { Work }
import ./fixtures {
  composed, composer_in, decomposed, lyrics_by, orchestra_statement, printed, publishers_dossier,
  run_on, with_example,
}

// Each share in the JSON statement of a dossier's first performance, and what became of it.
fn shares_in(dossier: Dossier) -> List<Text> {
  document = json.parse(printed(run_on(json.encode(dossier), "--json")))
  settlements = document.at("statement").at("distributions").item(0).at("settlements")
  settlements.items().map(settled => {
    var line = Text(settled.at("share").at("role").text())
    for fate in ["paid", "frozen", "unclaimed"] {
      amount = settled.at("totals").at(fate).json()
      if amount != "0.00" { line += " {fate} {amount}" }
    }

    for list in ["payments", "colliding"] {
      for item in settled.at(list).items() { line += " {item.at("claimant").text()}" }
    }

    line
  })
}

fn unsung_march() -> Performance {
  Performance { ..march(), set_list: [played("Farol", is_instrumental: true)] }
}

// Sur publishes Farol's music, and each of these says that they publish its lyrics.
fn publishers(of_lyrics: [Str]) -> List<Claim> {
  [claim_by("Sur", :music_publisher, 100)]
    + of_lyrics.map(name => claim_by(name, :lyrics_publisher, 100))
}

// The amounts were worked out by hand.
test "the example's statement" with scenarios {
  with_example(() => {
    expect run_command("table dossier") == CommandResult { stdout: orchestra_statement }
  })
}

test "the example's statement, in JSON" with scenarios {
  with_example(() => {
    document = json.parse(printed(run_command("table dossier --json")))
    totals = document.at("statement").at("totals")
    expect ["paid", "frozen", "unclaimed"].map(name => Text(totals.at(name).json()))
      == ["1026.34", "177.00", "296.66"]
    colliding = document.at("summary").at("disputes").item(0).at("claims")
    expect colliding.items().map(filed => Text(filed.at("id").text())) == ["c2", "c3"]
  })
}

test "a dispute between lyrics publishers doesn't freeze the music's publisher" with scenarios {
  expected = """
    Royalties    1,000.00
      paid         125.00
      frozen       125.00
      unclaimed    750.00

    Frozen: 125.00 of the lyrics publisher's share of Farol
      These claims add up to 200% at Boedo:
      c2  Norte  100%  worldwide  from 1990-01-01
      c3  Oeste  100%  worldwide  from 1990-01-01

    Paid
      Sur                                         125.00
        Farol  music publisher  100%  c1  125.00

    Unclaimed
      Farol  composer  not fully claimed  375.00
      Farol  lyricist  not fully claimed  375.00

    """
  with_example(() => {
    expect run_on(publishers_dossier) == CommandResult { stdout: expected }
  })
}

test "an instrumental's publishers follow the instrumental row" with scenarios {
  dossier = season(publishers(["Norte", "Oeste"]), [unsung_march()], [separate_song("Farol")])
  with_example(() => {
    expect shares_in(dossier) == [
      "composer unclaimed 600.00",
      "lyricist unclaimed 150.00",
      "music_publisher paid 200.00 Sur",
      "lyrics_publisher frozen 50.00 Norte Oeste",
    ]
  })
}

test "once one right has expired, only the other's publisher has a share" with scenarios {
  old_music =
    season(publishers(["Norte"]), [unsung_march()], [separate_song("Farol", [expired(:music)])])
  old_lyrics =
    season(publishers(["Norte", "Oeste"]), [march()], [separate_song("Farol", [expired(:lyrics)])])
  with_example(() => {
    expect shares_in(old_music) == [
      "composer unclaimed 800.00",
      "lyricist unclaimed 150.00",
      "lyrics_publisher paid 50.00 Norte",
    ]
    expect shares_in(old_lyrics) == ["composer unclaimed 750.00", "music_publisher paid 250.00 Sur"]
  })
}

test "the publishers' amount is rounded before it's divided" with scenarios {
  dossier = season(publishers(["Norte"]), [march(1000.04)], [separate_song("Farol")])
  with_example(() => {
    expect shares_in(dossier) == [
      "composer unclaimed 375.02",
      "lyricist unclaimed 375.01",
      "music_publisher paid 125.01 Sur",
      "lyrics_publisher paid 125.00 Norte",
    ]
  })
}

test "a song keeps its two publishers inside a medley" with scenarios {
  works = [
    Work { id: "T", kind: :wordless },
    Work {
      id: "M",
      kind: :medley([played("Farol", 100, is_instrumental: true), played("T", 200)]),
    },
    separate_song("Farol"),
  ]

  performance = Performance { ..march(), set_list: [played("M")] }
  with_example(() => {
    expect shares_in(season(publishers(["Norte", "Oeste"]), [performance], works)).sorted() == [
      "arranger unclaimed 100.00",
      "composer unclaimed 180.00",
      "composer unclaimed 450.00",
      "lyricist unclaimed 45.00",
      "lyrics_publisher frozen 15.00 Norte Oeste",
      "music_publisher paid 60.00 Sur",
      "publisher unclaimed 150.00",
    ]
  })
}

test "a claim earns everywhere but in the country that it leaves out" with scenarios {
  with_example(() => {
    abroad: Region = :except(["GB"])
    others: List<Text> = [
      "lyricist unclaimed 375.00",
      "music_publisher unclaimed 125.00",
      "lyrics_publisher unclaimed 125.00",
    ]
    expect shares_in(composer_in(abroad, "GB")) == ["composer unclaimed 375.00"] + others
    expect shares_in(composer_in(abroad, "XK")) == ["composer paid 375.00 Carlos"] + others
    expect shares_in(composer_in(:except([]), "GB")) == ["composer paid 375.00 Carlos"] + others
  })
}

test "a statement still has a payout for each spelling" with scenarios {
  with_example(() => {
    dossier = json.encode(lyrics_by([decomposed, composed]))
    document = json.parse(printed(run_on(dossier, "--json")))
    payouts = document.at("summary").at("payouts").items()
    expect payouts.map(payout => "{payout.at("claimant").text()} {payout.at("amount").json()}")
      == ["{decomposed} 187.50", "{composed} 187.50"]
  })
}
