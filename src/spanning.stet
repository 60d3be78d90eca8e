// How much of each month's payments a deposit that spans two months can take, and still leave
// enough for the deposits that are due after it.
import time { Date, YearMonth }
import ./deposits { Deposit }
import ./funds { Funds, Share }
import ./money { Amount, Money }
import ./paying/queue { Queue, months_of }
import ./payments { Target, month_target }

// What a deposit that hasn't had its turn will need of one month's payments.
data Need { deadline: Date, amount: Amount }

// What the first month can spare for the deposit `at`, whose turn it is.
pub fn spare_for(queue: Queue, at: Int, unspent: Funds) -> Amount {
  deposit = queue.due[at]
  (first, last) = (deposit.first_day().year_month(), deposit.last_day().year_month())
  in_time = spare_in_time(queue, first, deposit, at, unspent)

  // Taking more leaves the others a payment that's late. That's only right if the deposit would
  // otherwise take what its last month's deposits need, since then the late one isn't an extra.
  owed = needs(queue, first, at, unspent).sum(need => need.amount)
  in_all = unspent.balance(month_target(first)) - owed
  short = unpaid_by_day(deposit, unspent) - spare_in_time(queue, last, deposit, at, unspent)
  max(in_time, min(in_all, short))
}

// The most that `month` can pay `deposit` on time, and still pay on time those that end in it.
fn spare_in_time(
  queue: Queue,
  month: YearMonth,
  deposit: Deposit,
  turn: Int,
  unspent: Funds,
) -> Amount {
  needs = needs(queue, month, turn, unspent)
  own = deposit.deadline.date
  deadlines = [own] + needs.map(need => need.deadline).filter(date => date > own)
  margins = deadlines.map(date => {
    owed = needs.filter(need => need.deadline <= date).sum(need => need.amount)
    unspent.balance_by(month_target(month), date) - owed
  })

  max(margins.min() else panic("the deposit has a deadline"), 0)
}

// One for each deposit that ends in `month` and comes after `turn`.
fn needs(queue: Queue, month: YearMonth, turn: Int, unspent: Funds) -> List<Need> {
  var needs = List<Need>()
  for at in queue.overlapping(month) {
    deposit = queue.due[at]
    if at <= turn or deposit.last_day().year_month() != month { continue }
    var amount: Amount = unpaid_by_day(deposit, unspent)
    for earlier in months_of(deposit) {
      if earlier < month {
        amount -= min(amount, spare_in_time(queue, earlier, deposit, turn, unspent))
      }
    }

    needs.push(Need { deadline: deposit.deadline.date, amount })
  }

  needs
}

// No other deposit can use a payment for one of its days, so it takes those before a month's.
fn unpaid_by_day(deposit: Deposit, unspent: Funds) -> Amount {
  days = deposit.first_day().through(deposit.last_day())
  max(deposit.amount() - days.sum(day => unspent.balance(:day(day))), 0)
}

// A deposit gives back some of one month's payments, and takes as much of the other's instead.
pub data Swap { gives_back: Target, takes: Target, amount: Amount }

// The swap that the deposit `at` has to make if it has just taken `shares`, so that no other goes
// short while money is left over. `owed` has what each deposit needs of payments marked with a
// month.
pub fn swap_for(queue: Queue, at: Int, shares: [Share], owed: [Amount], unspent: Funds) -> Swap? {
  claim if result is some(swap) {
    (first, last) = (queue.due[at].first_day(), queue.due[at].last_day())
    first.year_month() != last.year_month() and swap.takes.overlaps(first, last)
  }

  (first, last) = (queue.due[at].first_day().year_month(), queue.due[at].last_day().year_month())
  if first == last { return none }

  for (needed, other) in [(first, last), (last, first)] {
    gives_back = month_target(needed)
    taken: Money =
      shares.filter(share => share.payment.target == gives_back).sum(share => share.amount)
    short = -surplus(queue, needed, at, at, owed, unspent)
    amount = min(taken, min(short, surplus(queue, other, at, at, owed, unspent)))
    if amount > 0 {
      return Swap { gives_back, takes: month_target(other), amount }
    }
  }

  none
}

// What's left of `month`'s payments once the deposits after `turn` are paid, however late, leaving
// out the one `asking`. It's negative if they're short. One that spans two months takes all that it
// can from the other. No deposit spans two years, so that chain ends within the year.
fn surplus(
  queue: Queue,
  month: YearMonth,
  asking: Int,
  turn: Int,
  owed: [Amount],
  unspent: Funds,
) -> Money {
  var left: Money = unspent.balance(month_target(month))
  for at in queue.overlapping(month) {
    if at <= turn or at == asking { continue }
    var needed: Money = owed[at]
    for other in months_of(queue.due[at]) {
      if other != month {
        needed -= max(surplus(queue, other, at, turn, owed, unspent), 0)
      }
    }

    left -= max(needed, 0)
  }

  left
}
