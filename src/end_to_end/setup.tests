// Runs the real main on a simulated machine. The other files in this folder have a subject each.
import server/scenarios { run_command, write_file }
import ../main
import ../samples { csv_file, rules_with }

pub const arguments = "withheld.csv --rules rules.csv --holidays holidays.csv"

pub fn penalties_on(as_of: Str) -> Text { "--payments paid.csv --as-of {as_of} --penalties" }

// The whole text of withheld.csv, paid.csv, rules.csv and holidays.csv.
pub data Files { withheld: Text, paid: Text, rules: Text, holidays: Text }

// Deposits are twice-weekly in 2027, and reported by quarter. `more_rules` starts on line 14.
pub fn quarterly_files(withheld: Str, paid: Str = "", more_rules: Str = "") -> Files {
  Files {
    withheld: csv_file("date,amount", withheld),
    paid: csv_file("date,amount,for", paid),
    rules: rules_with("lookback_total,2027-01-01,60000\n{more_rules}"),
    holidays: "date\n2027-01-18\n",
  }
}

// The bank reports by year, and these are its holidays for 2026. `more_rules` starts on line 13.
pub fn bank_files(withheld: Str, paid: Str, more_rules: [Str]) -> Files {
  holidays = "01-01 01-19 02-16 05-25 06-19 07-03 09-07 10-12 11-11 11-26 12-25"
  Files {
    withheld: csv_file("date,amount", withheld),
    paid: csv_file("date,amount,for", paid),
    rules: rules_with(more_rules.join("\n")).replace("2000-01-01,quarter", "2000-01-01,year"),
    holidays: "date\n" + holidays.words().map(day => "2026-{day}\n").join(""),
  }
}

// Rows for the bank's rules.
pub const monthly = "lookback_total,2026-01-01,42000"
pub const twice_weekly = "lookback_total,2026-01-01,900000\nlookback_total,2027-01-01,900000"
pub const twice_weekly_in_2026 = "lookback_total,2026-01-01,60000"
pub const minimum = "monthly_minimum,2020-01-01,200.00"
pub const usual_tiers = "penalty_tiers,2020-01-01,1:2% 6:5% 16:10%"
pub const usual_allowance = "shortfall_allowed,2020-01-01,100.00 or 2% by day 15"
pub const no_allowance = "shortfall_allowed,2020-01-01,none"

pub fn with_files(files: Files, scene: fn()) {
  scenarios.run(main.main, autostart: false, () => {
    write_file("withheld.csv", files.withheld)
    write_file("paid.csv", files.paid)
    write_file("rules.csv", files.rules)
    write_file("holidays.csv", files.holidays)
    scene()
  })
}

pub const example_files = embed "../../example/"

pub fn with_example_files(scene: fn()) {
  scenarios.run(main.main, autostart: false, () => {
    for (name, contents) in example_files { write_file("./{name}", contents) }
    scene()
  })
}

// Replaces the payments, for a second run.
pub fn write_payments(rows: Str) { write_file("paid.csv", csv_file("date,amount,for", rows)) }

// All that's printed ahead of the reasons, by a run that succeeds.
pub fn tables(more_arguments: Str = "") -> Text {
  result = run_command("{arguments} {more_arguments}")
  expect result.exit_code == 0 and result.stderr == ""
  result.stdout.cut_text("\n\nReasons\n").0
}
