// The command line. The tests of what the command prints, and of what input it refuses, are in
// command/.

import server/scenarios { CommandResult, run_command, write_file }
import ./command/fixtures { empty_record, march_dossier, march_record, pay, with_example }

test "a wrong command line exits with 2, and says what's wrong" with scenarios {
  not_money = "has to be a number with at most 2 decimal places"
  (arguments, message) = each(
    // Something is missing.
    ("", "too few arguments for TABLE DOSSIER: expected 2"),
    ("dossier --minimum 5", "--minimum needs --paid"),
    ("dossier --minimum 0", "--minimum needs --paid"),
    ("dossier --new-record --sent 0", "--new-record needs --paid"),
    ("dossier --paid paid-0 --new-record", "--new-record needs --sent"),
    ("dossier --paid paid-0 --sent 15", "--sent needs --new-record"),

    // An amount isn't written like a fee.
    ("dossier --paid paid-0 --minimum -1", "--minimum must be at least 0"),
    ("dossier --paid paid-0 --minimum 5.001", "--minimum {not_money}"),
    ("dossier --paid paid-0 --minimum five", "--minimum {not_money}"),
    ("dossier --paid paid-0 --new-record --sent -15", "--sent must be at least 0"),
    ("dossier --paid paid-0 --new-record --sent 15.001", "--sent {not_money}"),
    ("dossier --paid paid-0 --new-record --sent five", "--sent {not_money}"),

    // An option with a value is repeated, even if the values agree.
    ("dossier --paid paid-1 --paid paid-0", "--paid was given twice"),
    ("dossier --paid paid-0 --paid paid-1", "--paid was given twice"),
    ("dossier --paid=paid-1 --paid=paid-0", "--paid was given twice"),
    ("dossier --paid paid-0 --paid=paid-0", "--paid was given twice"),
    ("dossier --paid paid-0 --minimum 5 --minimum 5", "--minimum was given twice"),
    ("dossier --paid paid-0 --new-record --sent 750 --sent 750", "--sent was given twice"),
  )

  with_example(() => {
    write_file("dossier", march_dossier)
    write_file("paid-0", empty_record)
    write_file("paid-1", march_record)
    expect run_command("table {arguments}")
      == CommandResult { exit_code: 2, stderr: "tango: {message} (see --help)\n" }
  })
}

test "a repeated option that has no value is harmless" with scenarios {
  with_example(() => {
    expect pay(march_dossier, empty_record, "--json --new-record --sent 750 --new-record --json")
      == CommandResult { stdout: march_record }
  })
}

test "a missing dossier or record exits with 2" with scenarios {
  arguments = each("table x", "table dossier --paid x")
  with_example(() => {
    expect run_command(arguments)
      == CommandResult { exit_code: 2, stderr: "tango: \"x\": no such file or folder\n" }
  })
}
