// Leaving money for earlier deposits. A deposit that spans two months can fall due before others
// that were withheld in its first month. This finds how much that month's payments can spare for
// it, and usual_order takes that much ahead of its other payments, and the rest after them.
import time { Date, YearMonth }
import ../deposits { Deposit }
import ../funds { Funds }
import ../money { Amount }
import ../payments { Target, month_target }
import ./queue { Queue, is_last_chance, months_of }

// A spanning deposit's first month, and how much of its payments the other deposits can do without.
pub data SharedMonth { target: Target, spare: Amount }

// This is none unless the deposit `at`, whose turn it is, spans two months and overtakes another.
pub fn shared_month(queue: Queue, at: Size, unspent: Funds) -> SharedMonth? {
  proved require at < queue.due.size
  claim every target: Target {
    (result?.target == target) == is_shared_month(target, at, queue.due)
  }

  first = queue.due[at].first_day().year_month()
  target = month_target(first)
  if first == queue.due[at].last_day().year_month() or queue.is_last_for(target, at) { return none }
  SharedMonth { target, spare: spare_of_first_month(queue, at, unspent) }
}

// What the first month can spare for the deposit `at`, going by the others' deadlines where it can.
fn spare_of_first_month(queue: Queue, at: Int, unspent: Funds) -> Amount {
  deposit = queue.due[at]
  (first, last) = (deposit.first_day().year_month(), deposit.last_day().year_month())
  in_time = spare_with_others_on_time(queue, first, deposit, at, unspent)

  // Taking more leaves the others a payment that's late. That's only right if the deposit would
  // otherwise take what its last month's deposits need, since then the late one isn't an extra.
  owed = needs_in(queue, first, at, unspent).sum(need => need.amount)
  in_all = unspent.balance(month_target(first)) - owed
  short =
    unpaid_by_day(deposit, unspent) - spare_with_others_on_time(queue, last, deposit, at, unspent)
  max(in_time, min(in_all, short))
}

// The most that `month` can pay `deposit` on time, and still pay on time those that end in it.
fn spare_with_others_on_time(
  queue: Queue,
  month: YearMonth,
  deposit: Deposit,
  turn: Int,
  unspent: Funds,
) -> Amount {
  needs = needs_in(queue, month, turn, unspent)
  own = deposit.deadline.date
  deadlines = [own] + needs.map(need => need.deadline).filter(date => date > own)
  margins = deadlines.map(date => {
    owed = needs.filter(need => need.deadline <= date).sum(need => need.amount)
    unspent.balance_by(month_target(month), date) - owed
  })

  max(margins.min() else panic("the deposit has a deadline"), 0)
}

// What a deposit that hasn't had its turn will need of one month's payments.
data Need { deadline: Date, amount: Amount }

// One for each deposit that ends in `month` and comes after `turn`.
fn needs_in(queue: Queue, month: YearMonth, turn: Int, unspent: Funds) -> List<Need> {
  var needs = List<Need>()
  for at in queue.overlapping(month) {
    deposit = queue.due[at]
    if at <= turn or deposit.last_day().year_month() != month { continue }
    var amount: Amount = unpaid_by_day(deposit, unspent)
    for earlier in months_of(deposit) {
      if earlier < month {
        amount -= min(amount, spare_with_others_on_time(queue, earlier, deposit, turn, unspent))
      }
    }

    needs.push(Need { deadline: deposit.deadline.date, amount })
  }

  needs
}

// No other deposit can use a payment for one of its days, so it takes those before a month's.
fn unpaid_by_day(deposit: Deposit, unspent: Funds) -> Amount {
  days = deposit.first_day().through(deposit.last_day())
  max(deposit.amount() - days.sum(day => unspent.balance(:day(day))), 0)
}

// The deposit `at` spans two months, this is the first, and a deposit due later could use it too.
pub spec fn is_shared_month(target: Target, at: Int, due: [Deposit]) -> Bool {
  due.get(at) is some(deposit)
    and target == :period(:month(deposit.first_day().year, deposit.first_day().month))
    and not target.overlaps(deposit.last_day(), deposit.last_day())
    and not is_last_chance(target, at, due)
}
