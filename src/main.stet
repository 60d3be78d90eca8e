// Reads the files that the command line names, and prints the deposit calendar.
import cli
import io
import system
import time { Date }
import ./deadlines { Calendar }
import ./deposits { Deposit }
import ./ledger { Ledger }
import ./lookback
import ./payments
import ./penalties { Shortfall }
import ./report
import ./rules
import ./settlement { Account }
import ./sheet
import ./warnings
import ./history
import ./schedules
import ./dates

// Lists the tax deposits that are due on amounts withheld, with each deadline and its reason.
// Every file is CSV with a header.
data Options {
  withheld: cli.File,   // the daily totals, with columns date and amount
  rules: cli.File,      // the table of rules, with columns rule, from, value and optionally source
  holidays: cli.File,   // the holidays, with a column date
  payments: cli.File?,  // the payments made, with columns date, amount and for
  as_of: Date?,         // report as at the end of this day, such as 2027-01-31
  penalties: Bool,      // work out what lateness costs by that day
}
  where as_of is none or payments is not none, "--as-of needs --payments",
    not penalties or as_of is not none, "--penalties needs --as-of"

Options is cli.Cli {
  withheld as "WITHHELD",
  rules as "--rules FILE",
  holidays as "--holidays FILE",
  payments as "--payments FILE",
  as_of as "--as-of DATE"
}

fn read_options() -> Options {
  options = cli.read<Options>("deposits", reject_repeats: true)

  // `reject_repeats` lets a flag be repeated.
  if times_given("--penalties") > 1 { fail cli.invalid("deposits", "--penalties was given twice") }
  options
}

// After "--", the same word would be a file's name.
fn times_given(flag: Str) -> Int {
  words = Env.args()
  end = words.find_where(word => word == "--") else words.size
  words[..end].count(word => word == flag)
}

// Something in the files that staff have to correct.
data Mistake { message: Text }

fn load<T: Owned>(file: cli.File, parse: fn(Str) -> T fails sheet.BadLine) -> T {
  text = io.read_text(file.path())
  parse(text) catch bad {
    fail Mistake { message: "{file.text()}, line {bad.line}: {bad.message}" }
  }
}

fn plan(withheld: Ledger, calendar: Calendar, rules_file: Str) -> List<Deposit> {
  deposits.plan(withheld, calendar) catch problem {
    message = match problem {
      history.NotInForce(gap) => "{rules_file}: no {gap.rule} rule is in force on {gap.date}"
      schedules.BelowThreshold(stated) => "{rules_file}, line {stated.citation.line}: that amount doesn't cross the next-day threshold"
      schedules.NotEarlier(stated) =>
        "{rules_file}, line {stated.citation.line}: an earlier_accumulation has to be "
          + "dated before the daily totals, which start on {stated.first_row}"
      lookback.UnknownTotal(unknown) => ask_for_lookback(unknown, rules_file)
      dates.PastLastDate(_) => "a deadline would fall after the year 9999"
    }

    fail Mistake { message }
  }
}

fn ask_for_lookback(unknown: lookback.UnknownTotal, rules_file: Str) -> Text {
  year = unknown.year.zero_pad(4)
  problem = "the lookback period for {year} starts before the daily totals do"
  state_it = "Add the row lookback_total,{year}-01-01,AMOUNT to {rules_file}"
  first = unknown.first else return "{problem}. {state_it}"
  "{problem}. {state_it}, or start the daily totals on {first}, with 0 if nothing was withheld"
}

fn assess(
  accounts: [Account],
  as_of: Date,
  calendar: Calendar,
  rules_file: Str,
) -> List<Shortfall> {
  penalties.assess(accounts, as_of, calendar) catch problem {
    message = match problem {
      history.NotInForce(gap) => "{rules_file}: no {gap.rule} rule is in force on {gap.date}, "
        + "the deadline of a deposit with a shortfall"
      dates.PastLastDate(_) => "a make-up date would fall after the year 9999"
    }

    fail Mistake { message }
  }
}

fn run(options: Options) -> Text {
  withheld = load(options.withheld, text => ledger.parse(text, options.as_of))
  calendar = Calendar {
    rules: load(options.rules, rules.parse),
    holidays: load(options.holidays, deadlines.parse_holidays),
  }

  recorded = if options.payments is some(file) {
    load(file, text => payments.parse(text, options.as_of))
  } else {
    []
  }

  planned = plan(withheld, calendar, options.rules.text())
  settled = settlement.settle(planned, recorded)
  shortfalls = if options.penalties and options.as_of is some(date) {
    some(assess(settled.accounts, date, calendar, options.rules.text()))
  } else {
    none
  }

  report.render(
    settled,
    has_payments: options.payments is not none,
    warnings: warnings.find(planned, withheld, calendar, shortfalls else []),
    as_of: options.as_of,
    shortfalls: shortfalls,
  )
}

fn complain(exit_code: u8, message: Str) -> u8 {
  io.report(exit_code, "deposits: {system.unquoted_line(message)}")
}

fn main() -> u8 {
  options = read_options() catch error { return cli.report(error) }
  text = run(options) catch failure {
    return match failure {
      Mistake(mistake) => complain(1, mistake.message)
      io.Error(error) => complain(2, "{error}")
    }
  }

  io.write_stdout(text) catch error { return complain(3, "the output is incomplete: {error}") }
  0
}
