// The deposits in the order in which they're paid, and which of them a payment could go to.
import time { Date, YearMonth }
import ../deposits { Deposit }
import ../payments { Target }

pub type Queue {
  pub readonly due: [Deposit],
  last_chances: Map<Target, Size>,
  by_month: Map<YearMonth, List<Int>>,
}
  claim is_by_deadline(@due) and are_last_chances(@last_chances, @due)

pub fn Queue.new(due: [Deposit]) -> Queue {
  proved require is_by_deadline(due)
  claim result.due == due

  var by_month = Map<YearMonth, List<Int>>()
  for at, deposit in due {
    for month in months_of(deposit) { by_month.get_or_insert(month, []).push(at) }
  }

  Queue { due, last_chances: find_last_chances(due), by_month }
}

// Whether the deposit `at` is the last that could use a payment with this target.
pub fn Queue.is_last_for(self, target: Target, at: Size) -> Bool {
  claim if at < @due.size and covers(target, @due[at]) {
    result == is_last_chance(target, at, @due)
  }

  @last_chances.get(target) == at
}

// The deadline of the last deposit that could use a payment with this target. There has to be one.
pub fn Queue.last_deadline_for(self, target: Target) -> Date {
  @due[@last_chances[target]].deadline.date
}

// The positions of the deposits that overlap `month`, which has to be one of some deposit's.
pub fn Queue.overlapping(self, month: YearMonth) -> [Int] { @by_month[month] }

pub fn months_of(deposit: Deposit) -> List<YearMonth> {
  deposit.first_day().year_month().through(deposit.last_day().year_month())
}

// For each target, the position of the last deposit that it covers.
fn find_last_chances(due: [Deposit]) -> Map<Target, Size> {
  claim are_last_chances(result, due)

  var positions = Map<Target, Size>()
  for at, deposit in due {
    invariant every target: Target {
      every done in 0..at {
        if covers(target, due[done]) {
          positions.get(target) is some(last) and done <= last < at and covers(target, due[last])
        }
      }
    }

    spec before = positions
    targets = payments.targets_over(deposit.first_day(), deposit.last_day())
    for count, target in targets {
      invariant every other: Target {
        if targets[..count].has(other) {
          positions.get(other) == at
        } else {
          positions.get(other) == before.get(other)
        }
      }

      positions[target] = at
    }
  }

  positions
}

pub spec fn covers(target: Target, deposit: Deposit) -> Bool {
  target.overlaps(deposit.first_day(), deposit.last_day())
}

// None of the deposits after the one `at` could use a payment with this target.
pub spec fn is_last_chance(target: Target, at: Int, due: [Deposit]) -> Bool {
  opaque
  every later in 0..due.size {
    if at < later { not covers(target, due[later]) }
  }
}

pub spec fn is_by_deadline(due: [Deposit]) -> Bool {
  every later in 0..due.size {
    every earlier in 0..later { due[earlier].deadline.date <= due[later].deadline.date }
  }
}

spec fn are_last_chances(positions: Map<Target, Size>, due: [Deposit]) -> Bool {
  every at, deposit in due {
    every target: Target {
      if covers(target, deposit) {
        (positions.get(target) == at) == is_last_chance(target, at, due)
      }
    }
  }
}
