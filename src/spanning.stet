// How much of its first month's payments a deposit that spans two months can take, and still leave
// enough for the deposits that are due after it.
import time { Date, YearMonth }
import ./deposits { Deposit }
import ./funds { Funds }
import ./money { Amount, Money }
import ./payments { month_target }

// The deposits in order of deadline, and the positions of those that end in each month.
pub type Months { due: [Deposit], ending_in: Map<YearMonth, List<Int>> }

pub fn Months.new(due: [Deposit]) -> Months {
  var ending_in = Map<YearMonth, List<Int>>()
  for at, deposit in due {
    ending_in.get_or_insert(deposit.last_day().year_month(), []).push(at)
  }

  Months { due, ending_in }
}

// What a deposit that hasn't had its turn will need of one month's payments.
data Need { deadline: Date, amount: Amount }

// What the first month can spare for the deposit `at`, whose turn it is.
pub fn Months.spare_for(self, at: Int, unspent: Funds) -> Amount {
  deposit = @due[at]
  (first, last) = (deposit.first_day().year_month(), deposit.last_day().year_month())
  in_time = @spare_in_time(first, deposit, at, unspent)

  // Taking more leaves the others a payment that's late. That's only right if the deposit would
  // otherwise take what its last month's deposits need, since then the late one isn't an extra.
  owed = @needs(first, at, unspent).sum(need => need.amount)
  in_all = unspent.balance(month_target(first)) - owed
  short = unpaid_by_day(deposit, unspent) - @spare_in_time(last, deposit, at, unspent)
  max(in_time, min(in_all, short))
}

// The most that `month` can pay `deposit` on time, and still pay on time those that end in it.
fn Months.spare_in_time(
  self,
  month: YearMonth,
  deposit: Deposit,
  turn: Int,
  unspent: Funds,
) -> Amount {
  needs = @needs(month, turn, unspent)
  own = deposit.deadline.date
  deadlines = [own] + needs.map(need => need.deadline).filter(date => date > own)
  margins = deadlines.map(date => {
    owed = needs.filter(need => need.deadline <= date).sum(need => need.amount)
    unspent.balance_by(month_target(month), date) - owed
  })

  max(margins.min() else panic("the deposit has a deadline"), 0)
}

// One for each deposit that ends in `month` and comes after `turn`.
fn Months.needs(self, month: YearMonth, turn: Int, unspent: Funds) -> List<Need> {
  positions = @ending_in.get(month) else return []
  var needs = List<Need>()
  for at in positions {
    if at <= turn { continue }
    deposit = @due[at]
    var amount: Amount = unpaid_by_day(deposit, unspent)
    for earlier in deposit.first_day().year_month().through(month) {
      if earlier < month {
        amount -= min(amount, @spare_in_time(earlier, deposit, turn, unspent))
      }
    }

    needs.push(Need { deadline: deposit.deadline.date, amount })
  }

  needs
}

// No other deposit can use a payment for one of its days, so it takes those before a month's.
fn unpaid_by_day(deposit: Deposit, unspent: Funds) -> Amount {
  days = deposit.first_day().through(deposit.last_day())
  max(deposit.amount() - days.sum(day => unspent.balance(:day(day))), 0)
}
