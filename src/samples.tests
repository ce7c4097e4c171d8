// Values that several modules' tests build on.

import json
import time
import ./accounts { Balance }
import ./allocation { Performance }
import ./amounts { Money, Percent }
import ./claims { Claim, Role }
import ./places { Occasion, Territory }
import ./record { Entry }
import ./royalties { Dossier, Statement, distribute }
import ./sharing { Form, Row, Situation, Table }
import ./works { Expiry, Right, Segment, Work }

// When a song is sung, this table gives its composer and its lyricist 37.5% each.
pub const example_table: Str = embed "../example/table.json"

pub fn example_society() -> Table { Table.new(json.decode_strict<List<Row>>(example_table)) }

pub fn day(text: Str) -> time.Date { time.Date.read(text) else panic("a test's dates are valid") }

pub fn occasion(date: Str = "2026-06-15", territory: Territory = "AR") -> Occasion {
  Occasion { date: day(date), territory }
}

// A worldwide claim with no end, whose id is its claimant's name.
pub fn claim_by(claimant: Str, role: Role, percent: Percent, work: Str = "Farol") -> Claim {
  Claim { id: claimant, claimant, work, role, percent, region: :world, from: day("2000-01-01") }
}

pub fn lyrics_in(territory: Territory, claimant: Str, percent: Percent) -> Claim {
  Claim { ..claim_by(claimant, :lyricist, percent), region: :only([territory]) }
}

// A right that ran out everywhere, long before any test's performance.
pub fn expired(right: Right) -> Expiry {
  Expiry { right, region: :world, protected_until: day("1990-12-31") }
}

pub fn song(id: Str, expiries: [Expiry] = []) -> Work { Work { id, kind: :song, expiries } }

pub fn separate_song(id: Str, expiries: [Expiry] = []) -> Work {
  Work { ..song(id, expiries), is_published_separately: true }
}

pub fn arrangement(id: Str, source: Str, expiries: [Expiry] = []) -> Work {
  Work { id, kind: :arrangement(source), expiries }
}

// A medley with a minute of each source.
pub fn medley(id: Str, sources: [Str]) -> Work {
  Work { id, kind: :medley(sources.map(work => Segment { work, seconds: 60 })) }
}

pub fn played(work: Str, seconds: Int = 180, is_instrumental: Bool = false) -> Segment {
  Segment { work, seconds, is_instrumental }
}

pub fn milonga(fee: Money, set_list: [Segment]) -> Performance {
  Performance { id: "milonga", date: occasion().date, territory: "AR", fee, set_list }
}

pub fn when(form: Form, rights: [Right] = [], sources_expired: Bool = false) -> Situation {
  Situation { form, expired: Set.of(rights), sources_expired }
}

// A table in round numbers, which leaves many situations out.
pub fn table_rows() -> List<Row> {
  [
    Row { when: when(:sung), composer: 50, lyricist: 30, publisher: 20 },
    Row { when: when(:sung, [:music]), lyricist: 80, publisher: 20 },
    Row { when: when(:sung, [:music, :lyrics]), composer: 40, lyricist: 40, publisher: 20 },
    Row { when: when(:instrumental), composer: 70, lyricist: 10, publisher: 20 },
    Row { when: when(:wordless), composer: 100 },
    Row { when: when(:wordless, [:music]), composer: 100 },
    Row { when: when(:arrangement), arranger: 20, sources: 80 },
    Row { when: when(:arrangement, sources_expired: true), arranger: 60, sources: 40 },
    Row { when: when(:medley), arranger: 10, sources: 90 },
  ]
}

// The statement for a dossier whose only work is the song Farol.
pub fn statement_for(claims: [Claim], performances: [Performance]) -> Statement {
  distribute(Dossier { works: [song("Farol")], claims, performances }, Table.new(table_rows()))
}

// A performance of Farol alone, whose id is its date.
pub fn night(
  fee: Money = 100,
  date: Str = "2026-06-15",
  territory: Territory = "AR",
) -> Performance {
  Performance { id: date, date: day(date), territory, fee, set_list: [played("Farol")] }
}

pub fn march(fee: Money = 1000) -> Performance {
  Performance { ..night(fee, "2026-03-14", "AR"), id: "March" }
}

pub fn june(fee: Money = 1000) -> Performance {
  Performance { ..night(fee, "2026-06-13", "ES"), id: "June" }
}

// The claims are numbered, so a claimant may have two.
pub fn season(
  claims: [Claim],
  performances: [Performance] = [march()],
  works: [Work] = [song("Farol")],
) -> Dossier {
  numbered = List.filled_by(claims.size, at => Claim { ..claims[at], id: "c{at + 1}" })
  Dossier { works, claims: numbered, performances }
}

pub fn sent(
  claimant: Str,
  amount: Money,
  performance: Str = "March",
  role: Role = :lyricist,
) -> Entry {
  Entry { performance, work: "Farol", role, claimant, amount }
}

// The claims in example/runs/small.json. Of its fee of 20.00, Carlos earns 7.50 by the example
// table, and Ana and Muñoz 3.75 each.
pub fn three_writers() -> List<Claim> {
  [
    claim_by("Carlos", :composer, 100),
    claim_by("Ana", :lyricist, 50),
    claim_by("Muñoz", :lyricist, 50),
  ]
}

// Ana and Muñoz dispute the lyrics in Argentina, and Beto has them in Spain.
pub fn disputed_at_home() -> List<Claim> {
  [lyrics_in("AR", "Ana", 100), lyrics_in("AR", "Muñoz", 50), lyrics_in("ES", "Beto", 100)]
}

// The claimant, the role, and each figure that isn't 0.
pub fn balance_line(balance: Balance) -> Text {
  figures = [
    ("earned", balance.earned),
    ("received", balance.received),
    ("contested", balance.contested),
    ("pay", balance.pay),
    ("waiting", balance.waiting),
    ("carried", balance.carried),
    ("overpaid", balance.overpaid),
  ]

  var line = "{balance.claimant} {balance.role.name}"
  for (name, amount) in figures {
    if amount > 0 { line += " {name} {amount}" }
  }

  line
}
