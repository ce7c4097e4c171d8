// The command that drives the library. It's the only module that reads or prints anything.

import cli
import io
import json { Json }
import system
import ./problems { Problem }
import ./report
import ./royalties { Dossier, distribute }
import ./sharing { Row, Table }

// Divides performance royalties, and names the claims that collide.
data Options {
  sharing_table: cli.File,  // the society's sharing table, in JSON
  dossier: cli.File,        // the works, claims and performances, in JSON
  wants_json: Bool,         // print JSON, with every share of every performance
}

Options is cli.Cli {
  sharing_table as "TABLE", dossier as "DOSSIER", wants_json as "--json"
}

const exit_refused: u8 = 1
const exit_io_failed: u8 = 2

type Malformed { message: Text }

// This is strict, since a misspelled "until" would otherwise let a claim earn forever.
fn read_json<T: Json + Owned>(file: cli.File) -> T {
  source = io.read(file.path())
  json.decode_strict<T>(source) catch e { fail Malformed { message: "{file.path()}: {e}" } }
}

fn run(options: Options) {
  society = Table.new(read_json<List<Row>>(options.sharing_table))
  statement = distribute(read_json<Dossier>(options.dossier), society)
  output = if options.wants_json { report.as_json(statement) } else { report.as_text(statement) }
  io.write_stdout(output)
}

fn complain(exit_code: u8, message: Str) -> u8 {
  io.report(exit_code, "tango: {system.unquoted_line(message)}")
}

fn main() -> u8 {
  options = cli.read<Options>("tango") catch e { return cli.report(e) }
  run(options) catch e {
    return match e {
      Malformed(malformed) => complain(exit_refused, malformed.message)
      Problem(problem) => complain(exit_refused, "{problem}")
      io.Error(failure) => complain(exit_io_failed, "{failure}")
    }
  }

  0
}
