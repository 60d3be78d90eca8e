// The command line and the exit codes. What the command prints is tested in end_to_end/.
import server/scenarios { CommandResult, run_command, start_command }
import ./end_to_end/setup { arguments, penalties_on, quarterly_files, with_files }

test "a wrong command line or a missing file exits with 2" with scenarios {
  with_files(quarterly_files(""), () => {
    expect run_command("withheld.csv --rules rules.csv").exit_code == 2
    expect run_command("x --rules rules.csv --holidays holidays.csv")
      == CommandResult { exit_code: 2, stderr: "deposits: \"x\": no such file or folder\n" }
  })
}

test "a second file for one option is refused, and doesn't replace the first" with scenarios {
  (option, file) =
    each(("--payments", "paid.csv"), ("--rules", "rules.csv"), ("--holidays", "holidays.csv"))
  paid = "2027-01-11,100,"
  with_files(quarterly_files("2027-01-05,100", paid), () => {
    result = run_command("{arguments} --payments paid.csv {option} {file}")
    expect result.exit_code == 2 and result.stdout == ""
    expect result.stderr.contains("{option} was given twice")
  })
}

// The options come from the help, so that a new one is tried too.
test "every option is refused if it's given twice" with scenarios {
  with_files(quarterly_files("2027-01-05,100"), () => {
    listed = run_command("--help").stdout.lines().filter(line => line.trim().starts_with("--"))
    expect listed.size >= 5
    for line in listed {
      words = line.words().list()
      option = "{words[0]} {if words[1] == "FILE" { "paid.csv" } else if words[1] == "DATE" { "2027-01-05" } else { "" }}"
      result = run_command("{arguments} {penalties_on("2027-01-05")} {option} {option}")
      expect result.exit_code == 2 and result.stdout == ""
      expect result.stderr.contains("{words[0]} was given twice")
    }
  })
}

test "output that is lost exits with 3" with scenarios {
  with_files(quarterly_files("2027-01-05,1"), () => {
    process = start_command(arguments)
    process.close_output()
    expect process.wait_for_exit(1m) == 3
  })
}

test "a bad as-of day, or an option without the one it needs, exits with 2" with scenarios {
  (options, message) = each(
    ("--as-of 2027-01-05", "--as-of needs --payments"),
    ("--as-of 2027-01-05 --penalties", "--as-of needs --payments"),
    ("--payments paid.csv --penalties", "--penalties needs --as-of"),
    ("--penalties", "--penalties needs --as-of"),
    ("--payments paid.csv --as-of 2027-02-29", "--as-of"),
    ("--payments paid.csv --as-of 2027-1-5", "--as-of"),
    ("--payments paid.csv --as-of 2027-01-05T12:00:00Z", "--as-of"),
    ("--payments paid.csv --as-of", "--as-of"),
    ("--payments paid.csv --as-of 2027-01-05 --as-of 2027-01-06", "--as-of was given twice"),
    (
      "--payments paid.csv --as-of 2027-01-05 --penalties --penalties",
      "--penalties was given twice",
    ),
  )
  with_files(quarterly_files("2027-01-05,100"), () => {
    result = run_command("{arguments} {options}")
    expect result.exit_code == 2 and result.stdout == ""
    expect result.stderr.lines()[0].contains(message)
  })
}
