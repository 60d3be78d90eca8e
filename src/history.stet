// The versions of one rule, and which of them is in force on a given day.
import time { Date }

// Where a version stands in the rules table. `source` is the staff's own reference, and may be
// blank.
pub data Citation { rule: Text, line: Int, source: Text }

pub data Version<T> { from: Date, value: T, citation: Citation }

pub data NotInForce { rule: Text, date: Date }

pub type History<T> { rule: Text, pub readonly versions: List<Version<T>> = [] }

pub fn History.new<T>(rule: Str) -> History<T> { History { rule } }

// Returns false, and adds nothing, if another version starts on the same day.
pub fn History.add(edit self, take version: Version<T>) -> Bool {
  at = @versions.partition_point(other => other.from < version.from)
  if at < @versions.size and @versions[at].from == version.from { return false }
  @versions.insert(at, version)
  true
}

// The last version to have started by `date`.
pub fn History.latest(self, date: Date) -> read Version<T>? {
  started = @versions.partition_point(version => version.from <= date)
  if started == 0 { return none }
  @versions[started - 1]
}

// The same, for a rule that the program can't do without.
pub fn History.on(self, date: Date) -> read Version<T> {
  @latest(date) else fail NotInForce { rule: @rule, date }
}
