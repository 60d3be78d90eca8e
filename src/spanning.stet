// How much of each month's payments a deposit that spans two months can take, and still leave
// enough for the deposits that are due after it.
import time { Date, YearMonth }
import ./deposits { Deposit }
import ./funds { Funds }
import ./money { Amount }
import ./paying/queue { Queue, months_of }
import ./payments { Target, month_target }

// What a deposit that hasn't had its turn will need of one month's payments.
data Need { deadline: Date, amount: Amount }

// What the first month can spare for the deposit `at`, whose turn it is.
pub fn spare_for(queue: Queue, at: Int, unspent: Funds) -> Amount {
  deposit = queue.due[at]
  (first, last) = (deposit.first_day().year_month(), deposit.last_day().year_month())
  in_time = spare_in_time(queue, first, deposit, at, unspent)

  // Taking more leaves the others a payment that's late. That's only right if the deposit would
  // otherwise take what its last month's deposits need, since then the late one isn't an extra.
  owed = needs(queue, first, at, unspent).sum(need => need.amount)
  in_all = unspent.balance(month_target(first)) - owed
  short = unpaid_by_day(deposit, unspent) - spare_in_time(queue, last, deposit, at, unspent)
  max(in_time, min(in_all, short))
}

// The most that `month` can pay `deposit` on time, and still pay on time those that end in it.
fn spare_in_time(
  queue: Queue,
  month: YearMonth,
  deposit: Deposit,
  turn: Int,
  unspent: Funds,
) -> Amount {
  needs = needs(queue, month, turn, unspent)
  own = deposit.deadline.date
  deadlines = [own] + needs.map(need => need.deadline).filter(date => date > own)
  margins = deadlines.map(date => {
    owed = needs.filter(need => need.deadline <= date).sum(need => need.amount)
    unspent.balance_by(month_target(month), date) - owed
  })

  max(margins.min() else panic("the deposit has a deadline"), 0)
}

// One for each deposit that ends in `month` and comes after `turn`.
fn needs(queue: Queue, month: YearMonth, turn: Int, unspent: Funds) -> List<Need> {
  var needs = List<Need>()
  for at in queue.overlapping(month) {
    deposit = queue.due[at]
    if at <= turn or deposit.last_day().year_month() != month { continue }
    var amount: Amount = unpaid_by_day(deposit, unspent)
    for earlier in months_of(deposit) {
      if earlier < month {
        amount -= min(amount, spare_in_time(queue, earlier, deposit, turn, unspent))
      }
    }

    needs.push(Need { deadline: deposit.deadline.date, amount })
  }

  needs
}

// No other deposit can use a payment for one of its days, so it takes those before a month's.
fn unpaid_by_day(deposit: Deposit, unspent: Funds) -> Amount {
  days = deposit.first_day().through(deposit.last_day())
  max(deposit.amount() - days.sum(day => unspent.balance(:day(day))), 0)
}
