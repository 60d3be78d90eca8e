import ./samples { date }

fn version(from: Str, value: Int) -> Version<Int> {
  Version { from: date(from), value, citation: Citation { rule: "limit", line: 2, source: "" } }
}

test "a version is in force from its first day until the next one's, in any order of rows" {
  var history = History.new<Int>("limit")
  expect history.add(version("2027-06-01", 2))
  expect history.add(version("2027-01-01", 1))
  expect not history.add(version("2027-06-01", 3))

  expect history.on(date("2026-12-31")) fails NotInForce { rule: "limit", .. }
  expect history.on(date("2027-01-01")).value == 1
  expect history.on(date("2027-05-31")).value == 1
  expect history.on(date("2027-06-01")).value == 2
  expect history.on(date("9999-12-31")).value == 2
}
