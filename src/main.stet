// The command that drives the library. It's the only module that reads or prints anything.

import cli
import io
import json { Json }
import system
import ./amounts { Money }
import ./payment_run { PaymentRun, plan_payments }
import ./problems { Problem }
import ./record { Entry, cents_in }
import ./report
import ./royalties { Dossier, Statement, distribute }
import ./sharing { Row, Table }

// Divides performance royalties, and names the claims that collide.
data Options {
  sharing_table: cli.File,  // the society's sharing table, in JSON
  dossier: cli.File,        // the works, claims and performances, in JSON
  wants_json: Bool,         // print JSON, which for a statement has every performance's shares
  record: cli.File?,        // print what to pay now, given this record of what's been sent
  wants_new_record: Bool,   // with --paid and --sent, print only the record as it now stands
  minimum: Money?,          // with --paid, carry forward what's owed to anyone who's owed less
  sent: Money?,             // with --new-record, what your transfers came to
}
  where record is not none or not wants_new_record, "--new-record needs --paid",
    record is not none or minimum is none, "--minimum needs --paid",
    sent is not none or not wants_new_record, "--new-record needs --sent",
    sent is none or wants_new_record, "--sent needs --new-record"

Options is cli.Cli {
  sharing_table as "TABLE",
  dossier as "DOSSIER",
  wants_json as "--json",
  record as "--paid RECORD",
  wants_new_record as "--new-record",
  minimum as "--minimum AMOUNT",
  sent as "--sent TOTAL"
}

// No new record is written out that adds more or less than the user says was sent.
claim before report.record_as_json(later) {
  any cli.read<Options>(_, _, _, _, _) returned options {
    any read_json<List<Entry>>(file) returned earlier {
      options.record == file
        and options.sent is some(total)
        and cents_in(later) == cents_in(earlier) + total.units
    }
  }
}

const exit_refused: u8 = 1
const exit_io_failed: u8 = 2

type Malformed { message: Text }

type NotWhatWasSent { sent: Money, total: Money }

NotWhatWasSent is Shown {
  fn text(self) -> Text {
    "you sent {@sent}, but this run pays {@total}. Use the files and the minimum that you paid from"
  }
}

// This is strict, since a misspelled "until" would otherwise let a claim earn forever.
fn read_json<T: Json + Owned>(file: cli.File) -> T {
  source = io.read(file.path())
  json.decode_strict<T>(source) catch e { fail Malformed { message: "{file.path()}: {e}" } }
}

fn output_for(options: Options) -> Text {
  society = Table.new(read_json<List<Row>>(options.sharing_table))
  dossier = read_json<Dossier>(options.dossier)
  file =
    options.record else return statement_output(distribute(dossier, society), options.wants_json)
  run = plan_payments(dossier, society, read_json<List<Entry>>(file), options.minimum else 0)
  if options.wants_new_record {
    new_record_output(run, options.sent else never)
  } else {
    run_output(run, options.wants_json)
  }
}

fn statement_output(take statement: Statement, wants_json: Bool) -> Text {
  if wants_json { report.statement_as_json(statement) } else { report.statement_as_text(statement) }
}

fn run_output(take run: PaymentRun, wants_json: Bool) -> Text {
  if wants_json { report.run_as_json(run) } else { report.run_as_text(run) }
}

// The run was worked out afresh, so it may not be the one that was paid.
fn new_record_output(run: PaymentRun, sent: Money) -> Text {
  total = run.transfers.sum(transfer => transfer.amount)
  if total != sent { fail NotWhatWasSent { sent, total } }
  report.record_as_json(run.new_record)
}

fn complain(exit_code: u8, message: Str) -> u8 {
  io.report(exit_code, "tango: {system.unquoted_line(message)}")
}

fn main() -> u8 {
  options = cli.read<Options>("tango", reject_repeats: true) catch e { return cli.report(e) }
  io.write_stdout(output_for(options)) catch e {
    return match e {
      Malformed(malformed) => complain(exit_refused, malformed.message)
      NotWhatWasSent(mismatch) => complain(exit_refused, "{mismatch}")
      Problem(problem) => complain(exit_refused, "{problem}")
      io.Error(failure) => complain(exit_io_failed, "{failure}")
    }
  }

  0
}
