// What the command's tests share. They run the real main on a simulated machine.
//
// A test's dossier is either a file in example/, or is built from the samples. Only the tests of
// slips in a file change its text.

import server/scenarios { CommandResult, run_command, write_file }
import ../allocation { Performance }
import ../claims { Claim }
import ../main
import ../places { Region, Territory }
import ../royalties { Dossier }
import ../samples { claim_by, example_table, march, season, separate_song }

pub const orchestra_dossier: Str = embed "../../example/orchestra.json"
pub const orchestra_statement: Str = embed "../../example/statement.txt"
pub const publishers_dossier: Str = embed "../../example/publishers.json"
pub const march_dossier: Str = embed "../../example/runs/march.json"
pub const june_dossier: Str = embed "../../example/runs/june.json"
pub const small_dossier: Str = embed "../../example/runs/small.json"
pub const empty_record: Str = embed "../../example/runs/paid-0.json"
pub const march_record: Str = embed "../../example/runs/paid-1.json"

// These look the same. The second has a plain n, and then a combining tilde.
pub const composed: Str = "Mu\u{f1}oz"
pub const decomposed: Str = "Mun\u{303}oz"

// March, with a claim on half of the lyrics for each of these.
pub fn lyrics_by(claimants: [Str]) -> Dossier {
  season(claimants.map(claimant => claim_by(claimant, :lyricist, 50)))
}

// Farol, played in this territory, with no claim but its composer's for this region.
pub fn composer_in(region: Region, territory: Territory) -> Dossier {
  season(
    [Claim { ..claim_by("Carlos", :composer, 100), region }],
    [Performance { ..march(), territory }],
    [separate_song("Farol")],
  )
}

// The machine starts with the example table in "table", and the orchestra's dossier in "dossier".
pub fn with_example(scene: fn()) {
  scenarios.run(
    main.main,
    autostart: false,
    files: [("table", example_table), ("dossier", orchestra_dossier)],
    scene,
  )
}

pub fn run_on(dossier: Str, flags: Str = "") -> CommandResult {
  write_file("dossier", dossier)
  run_command("table dossier {flags}")
}

pub fn pay(dossier: Str, record: Str, flags: Str = "") -> CommandResult {
  write_file("record", record)
  run_on(dossier, "--paid record {flags}")
}

// What a command printed, which has to have succeeded.
pub fn printed(output: CommandResult) -> Text {
  expect output.stderr == ""
  expect output.exit_code == 0
  output.stdout
}

pub fn refusal(message: Str) -> CommandResult {
  CommandResult { exit_code: 1, stderr: "tango: {message}\n" }
}
