// Giving way. The usual order may leave one deposit short while money is left over. A deposit that
// spans two months then gives back some of one month's payments, and takes as much of the other
// month's instead, even if that makes it late.
import time { Date, YearMonth }
import ../funds { Funds, Share, includes, total, total_from }
import ../money { Amount, Money }
import ../payments { Payment, Target, month_target }
import ./queue { Queue, months_of }

// What a deposit is owed of payments marked with a month, if the usual order gave it `shares`. That
// is all of it that payments with other marks didn't cover.
pub fn owed_by_month(shares: [Share], unpaid: Amount) -> Amount {
  by_month = shares.filter(share => share.payment.target is :period(:month(_, _)))
  unpaid + by_month.sum(share => share.amount)
}

pub data Swap { gives_back: Target, takes: Target, amount: Amount }

// The swap that the deposit `at` has to make if it has just taken `shares`, so that no other goes
// short while money is left over. `owed` has what each deposit is owed by month.
pub fn swap_for(queue: Queue, at: Int, shares: [Share], owed: [Amount], unspent: Funds) -> Swap? {
  claim if result is some(swap) {
    (first, last) = (queue.due[at].first_day(), queue.due[at].last_day())
    first.year_month() != last.year_month() and swap.takes.overlaps(first, last)
  }

  (first, last) = (queue.due[at].first_day().year_month(), queue.due[at].last_day().year_month())
  if first == last { return none }

  for (needed, other) in [(first, last), (last, first)] {
    gives_back = month_target(needed)
    taken: Money =
      shares.filter(share => share.payment.target == gives_back).sum(share => share.amount)
    short = -balance_once_others_are_paid(queue, needed, at, at, owed, unspent)
    left_over = balance_once_others_are_paid(queue, other, at, at, owed, unspent)
    amount = min(taken, min(short, left_over))
    if amount > 0 {
      return Swap { gives_back, takes: month_target(other), amount }
    }
  }

  none
}

// What's left of `month`'s payments once the deposits after `turn` are paid, leaving out the one
// `asking`. Unlike what setting_aside spares, it ignores deadlines, and is negative if they're
// short. One that spans two months takes all that it can from the other. No deposit spans two
// years, so that chain ends within the year.
fn balance_once_others_are_paid(
  queue: Queue,
  month: YearMonth,
  asking: Int,
  turn: Int,
  owed: [Amount],
  unspent: Funds,
) -> Money {
  var left: Money = unspent.balance(month_target(month))
  for at in queue.overlapping(month) {
    if at <= turn or at == asking { continue }
    var needed: Money = owed[at]
    for other in months_of(queue.due[at]) {
      if other == month { continue }
      needed -= max(balance_once_others_are_paid(queue, other, at, turn, owed, unspent), 0)
    }

    left -= max(needed, 0)
  }

  left
}

// What a deposit takes in place of what it gives back, in order.
type Instead = timely | too_late_for_all | late

// `last_deadline` is that of the last deposit that could use the payment.
fn instead(paid: Date, deadline: Date, last_deadline: Date) -> Instead {
  if paid <= deadline { :timely } else if paid > last_deadline { :too_late_for_all } else { :late }
}

// Makes the swap in the `shares` of the deposit `at`.
pub fn Swap.make(self, queue: Queue, at: Int, edit shares: List<Share>, edit unspent: Funds) {
  claim total(shares) == total(old shares) and unspent.left() == (old unspent).left()
  claim every payment: Payment {
    total_from(payment, shares) + unspent.left_of(payment)
      == total_from(payment, old shares) + (old unspent).left_of(payment)
  }

  claim every share in shares {
    includes(old shares, share.payment)
      or ((old unspent).has(share.payment) and share.payment.target == @takes)
  }

  claim every payment: Payment {
    if unspent.has(payment) { (old unspent).has(payment) or includes(old shares, payment) }
  }

  given_back = funds.take_last(edit shares, @amount, payment => payment.target == @gives_back)
  for done, share in given_back {
    invariant unspent.left() == (old unspent).left() + total(given_back[..done])
    invariant every payment: Payment {
      unspent.left_of(payment)
        == (old unspent).left_of(payment) + total_from(payment, given_back[..done])
    }

    unspent.put_back(share)
  }

  (deadline, last_deadline) = (queue.due[at].deadline.date, queue.last_deadline_for(@takes))
  var short: Amount = given_back.sum(share => share.amount)
  for kind in Instead.all {
    invariant total(shares) + short == total(old shares)
    invariant unspent.left() == (old unspent).left() + short
    invariant every payment: Payment {
      total_from(payment, shares) + unspent.left_of(payment)
        == total_from(payment, old shares) + (old unspent).left_of(payment)
    }

    invariant every share in shares {
      includes(old shares, share.payment)
        or ((old unspent).has(share.payment) and share.payment.target == @takes)
    }

    drawn = unspent.draw_where(
      @takes,
      short,
      payment => kind == instead(payment.date, deadline, last_deadline),
    )
    short -= drawn.sum(share => share.amount)
    funds.add_shares(edit shares, drawn)
  }

  if short > 0 { panic("the other month has that much to spare") }
}
