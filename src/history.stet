// The versions of one rule, and which of them is in force on a given day.
import time { Date }

// Where a version stands in the rules table. `source` is the staff's own reference, and may be
// blank.
pub data Citation { rule: Text, line: Int, source: Text }

pub data Version<T> { from: Date, value: T, citation: Citation }

pub data NotInForce { rule: Text, date: Date }

pub type History<T> { rule: Text, pub readonly versions: List<Version<T>> = [] }
  claim every later in 0..@versions.size {
    every earlier in 0..later { @versions[earlier].from < @versions[later].from }
  }

pub fn History.new<T>(rule: Str) -> History<T> { History { rule } }

// Returns false, and adds nothing, if another version starts on the same day.
pub fn History.add(edit self, take version: Version<T>) -> Bool {
  at = @versions.partition_point(other => other.from < version.from)
  if at < @versions.size and @versions[at].from == version.from { return false }
  @versions.insert(at, version)
  true
}

// A version is in force once it has started, and until a later one starts.
pub spec fn History.is_in_force(self, version: Version<T>, date: Date) -> Bool {
  version.from <= date
    and (any other in @versions { identical(other, version) })
    and every other in @versions { not (version.from < other.from <= date) }
}

// The one version that's in force on `date`. Other modules' claims name a rule's row by this.
pub spec fn History.in_force(self, date: Date) -> Version<T>? {
  opaque

  claim (result is none) == every version in @versions { date < version.from }
  claim if result is some(found) { @is_in_force(found, date) }

  @versions.last_where(version => version.from <= date)
}

// The last version to have started by `date`.
pub fn History.latest(self, date: Date) -> read Version<T>? {
  claim identical(result, @in_force(date))
  claim (result is none) == every version in @versions { date < version.from }
  claim if result is some(found) { @is_in_force(found, date) }

  started = @versions.partition_point(version => version.from <= date)
  if started == 0 { return none }
  @versions[started - 1]
}

// The same, for a rule that the program can't do without.
pub fn History.on(self, date: Date) -> read Version<T> {
  claim fails == every version in @versions { date < version.from }
  claim if succeeds { @is_in_force(result, date) }
  claim if succeeds { identical(some(result), @in_force(date)) }

  @latest(date) else fail NotInForce { rule: @rule, date }
}
