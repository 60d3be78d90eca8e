// Reading the files, and refusing those that have a mistake.
import server/scenarios { CommandResult, run_command, write_file }
import ./setup {
  Files, arguments, bank_files, example_files, monthly, quarterly_files, tables, with_example_files,
  with_files,
}

test "a spreadsheet's export is read, with its columns and rows in any order" with scenarios {
  expected = """
    Deposits
    No.  Deadline          Amount  Schedule  Period  Withheld
      1  Mon 2026-06-15  1,257.50  monthly   2026    2026-05-12 to 2026-05-31
         Total           1,257.50

    Reasons
    Deposit 1, due Mon 2026-06-15
      The lookback total for 2026 is 42,000.00, as stated [lookback_total, line 13].
      That is not over 50,000.00 [lookback_threshold, line 6].
      It is due on day 15 of the next month [monthly_due_day, line 7].

    """
  withheld = "\u{feff}Branch, Amount ,DATE\r\n\"North, 2\", 7 ,2026-05-31\r\n,,\r\n"
    + "South,1250.5,2026-05-12\r\nSouth,0,2026-05-01\r\n"
  files = Files { ..bank_files("", "", [monthly]), withheld }
  with_files(files, () => {
    expect run_command(arguments) == CommandResult { stdout: expected }
  })
}

test "a mistake in the files prints no calendar, and exits with 1" with scenarios {
  (withheld, more_rules, message) = each(
    (
      "2027-01-05,1\n2027-01-05,2",
      "",
      "withheld.csv, line 3: 2027-01-05 already has a total, on line 2",
    ),
    ("", "speed,2027-01-01,1", `rules.csv, line 14: there is no rule called "speed"`),
    (
      "",
      "penalty_tiers,2027-01-01,6:5%",
      `rules.csv, line 14: the column "value" has "6:5%", but needs tiers such as `
        + `"1:2% 6:5% 16:10%", with days that rise from 1 and rates from 0% to 100%`,
    ),
    (
      "",
      "monthly_minimum,2027-01-01,under 200",
      `rules.csv, line 14: the column "value" has "under 200", but needs an amount such as 1250.00`,
    ),
    ("1999-01-05,1", "", "rules.csv: no lookback_threshold rule is in force on 1999-01-05"),
    (
      "",
      "earlier_accumulation,2026-01-05,1",
      "rules.csv, line 14: that amount doesn't cross the next-day threshold",
    ),
    (
      "2028-01-05,1",
      "lookback_months,2028-01-01,99999",
      "the lookback period for 2028 starts before the daily totals do. Add the row "
        + "lookback_total,2028-01-01,AMOUNT to rules.csv",
    ),
    ("9999-12-31,1", "lookback_total,9999-01-01,0", "a deadline would fall after the year 9999"),
    (
      "2028-01-05,1",
      "",
      "the lookback period for 2028 starts before the daily totals do. Add the row "
        + "lookback_total,2028-01-01,AMOUNT to rules.csv, or start the daily totals on 2026-07-01, "
        + "with 0 if nothing was withheld",
    ),
  )
  with_files(quarterly_files(withheld, more_rules: more_rules), () => {
    expect run_command(arguments) == CommandResult { exit_code: 1, stderr: "deposits: {message}\n" }
  })
}

test "a thousands separator is refused, even if the row leaves off its last cell" with scenarios {
  usual = quarterly_files("")
  (file, files) = each(
    (
      "rules.csv",
      Files { ..usual, rules: "rule,from,value,source\nlookback_total,2026-01-01,62,000.00" },
    ),
    ("withheld.csv", Files { ..usual, withheld: "date,amount,note\n2026-01-15,1,850.25" }),
  )
  with_files(files, () => {
    result = run_command(arguments)
    expect result.exit_code == 1 and result.stdout == ""
    expect result.stderr.contains("{file}, line 2: ") and result.stderr.contains("separator")
  })
}

// Every place where a cell ends in an amount. `#` stands for the amount.
const amount_places: [(Str, Str, Str); 8] = [
  ("withheld.csv", "date,amount", "2027-01-05,#"),
  ("paid.csv", "date,amount,for", "2027-01-05,#,2027"),
  ("rules.csv", "rule,from,value", "lookback_total,2027-01-01,#"),
  ("rules.csv", "rule,from,value", "earlier_accumulation,2026-01-01,#"),
  ("rules.csv", "rule,from,value", "monthly_minimum,2027-01-01,#"),
  ("rules.csv", "rule,from,value", "lookback_threshold,2027-01-01,over #"),
  ("rules.csv", "rule,from,value", "next_day_threshold,2027-01-01,over #"),
  ("rules.csv", "rule,from,value", "next_day_threshold,2027-01-01,At Least #"),
]

type Thousands = Int where 1000 <= it <= 999_999_999

type Few = Int where 0 <= it <= 2

test "no amount with a separator is read, wherever it is and however many cells its row has" (
  whole: Thousands,
  decimals: Few,
  spare_columns: Few,
  is_first: Bool,
) with scenarios {
  amount = whole.with_commas() + ["", ".5", ".25"][decimals]
  with_files(quarterly_files(""), () => {
    for (file, header, row) in amount_places {
      var (names, cells) = (header.split(',').list(), row.split(',').list())
      if is_first and file != "rules.csv" {
        names.swap(0, 1)
        cells.swap(0, 1)
      }

      write_file("withheld.csv", "date,amount")
      write_file("rules.csv", "rule,from,value")
      write_file("paid.csv", "date,amount,for")
      write_file(
        "./{file}",
        "{names.join(",")}{",".repeat(spare_columns)}\n{cells.join(",").replace("#", amount)}",
      )
      result = run_command("{arguments} --payments paid.csv")
      expect result.exit_code == 1 and result.stdout == ""
      expect result.stderr.contains("{file}, line 2: ") and result.stderr.contains("separator")
    }
  })
}

test "ignored columns may share a name, and three digits may follow what can't be split"
    with scenarios {
  expected = """
    Deposits
    No.  Deadline          Amount  Schedule  Period  Withheld
      1  Wed 2026-07-15  1,257.00  monthly   2026    2026-05-12 to 2026-06-30
         Total           1,257.00
    """
  rows = "2026-05-01,0,a,b\n2026-05-12,50.00,945,b\n2026-06-10,1200,945,b\n2026-06-30,7,2026,b"
  files = bank_files("", "", [monthly, "monthly_minimum,2026-05-01,200.00"])
  with_files(Files { ..files, withheld: "date,amount,note,note\n{rows}" }, () => {
    expect tables() == expected
  })
}

test "a column that's read can't be repeated, even in other capitals" with scenarios {
  withheld = "date,amount,Amount\n2026-01-15,500.00,600.00\n"
  message = "deposits: withheld.csv, line 1: two columns have the same name\n"
  with_files(Files { ..bank_files("", "", [monthly]), withheld }, () => {
    expect run_command(arguments) == CommandResult { exit_code: 1, stderr: message }
  })
}

type Heading = date | amount | about | rule | from | value | source | note | blank

fn Heading.cell(self, is_shouted: Bool) -> Text {
  name = if self == :about { "for" } else if self == :blank { "" } else { @name }
  if is_shouted { " {name.upper_ascii()}" } else { name }
}

// Of these headings, each of the example's files has just those that are read from it.
test "more columns change nothing, unless one repeats a column that's read" (
  more: List<(Heading, Bool)>,
) with scenarios {
  command = "{arguments} --payments payments.csv"
  with_example_files(() => {
    plain = run_command(command)
    for (name, contents) in example_files {
      lines = contents.utf8_lossy().lines()
      headings = more.map(((heading, is_shouted)) => ",{heading.cell(is_shouted)}").join("")
      rows = lines[1..].map(line => "{line}{",x".repeat(more.size)}\n").join("")
      write_file("./{name}", "{lines[0]}{headings}\n{rows}")
      if more.any(((heading, _)) => lines[0].split(',').has(heading.cell(false))) {
        message = "deposits: {name}, line 1: two columns have the same name\n"
        expect run_command(command) == CommandResult { exit_code: 1, stderr: message }
      } else {
        expect run_command(command) == plain
      }

      write_file("./{name}", contents)
    }
  })
}
