// The usual order, in which a deposit takes the payments that are for it.
import time { Date }
import ../deposits { Deposit }
import ../funds { Funds, Share, total, total_for, total_from }
import ../ledger
import ../money { Amount }
import ../payments { Payment, Target }
import ./queue { Queue, covers, is_last_chance }
import ./setting_aside { SharedMonth, is_shared_month }

// What a deposit took in its turn, and what it's still owed.
pub data Taken { shares: List<Share>, unpaid: Amount }

// Pays the deposit `at`, once all before it have had their turn. Most deposits have no `shared`
// month.
pub fn pay(queue: Queue, at: Size, shared: SharedMonth?, edit unspent: Funds) -> Taken {
  proved require at < queue.due.size
  proved require every target: Target {
    (shared?.target == target) == is_shared_month(target, at, queue.due)
  }

  claim total(result.shares) + result.unpaid == ledger.sum_of(queue.due[at].days)
  claim total(result.shares) + unspent.left() == (old unspent).left()
  claim every payment: Payment {
    total_from(payment, result.shares) + unspent.left_of(payment) == (old unspent).left_of(payment)
  }

  claim every share in result.shares {
    (old unspent).has(share.payment) and covers(share.payment.target, queue.due[at])
  }

  claim every payment: Payment {
    if unspent.has(payment) { (old unspent).has(payment) }
  }

  // It only leaves a payment that's for it if it was paid in full, by payments that may precede it.
  claim every payment: Payment {
    if unspent.has(payment) and covers(payment.target, queue.due[at]) {
      result.unpaid == 0
        and every share in result.shares { may_precede(share.payment, payment, at, queue.due) }
    }
  }

  // It only takes more than a shared month can spare if it has no other way to be paid on time.
  claim if shared is some(month) and total_for(month.target, result.shares) > month.spare {
    has_none_in_time_but(month.target, queue.due[at], unspent)
  }

  deposit = queue.due[at]
  targets = payments.targets_over(deposit.first_day(), deposit.last_day())
  var shares = List<Share>(), unpaid: Amount = deposit.amount()
  var spare_left: Amount = shared?.spare else 0
  while unpaid > 0 {
    invariant every share in shares {
      (old unspent).has(share.payment) and covers(share.payment.target, deposit)
    }

    invariant every payment: Payment {
      if unspent.has(payment) { (old unspent).has(payment) }
    }

    invariant every payment: Payment {
      if unspent.has(payment) and covers(payment.target, deposit) {
        every share in shares { may_precede(share.payment, payment, at, queue.due) }
      }
    }

    invariant if shared is some(month) {
      total_for(month.target, shares) + spare_left == month.spare
        or (spare_left == 0 and has_none_in_time_but(month.target, deposit, unspent))
    }

    next = choose(targets, queue, at, shared?.target, spare_left > 0, unspent) else break
    is_spare = next.target == shared?.target and spare_left > 0
    share = unspent.draw(next.target, if is_spare { min(unpaid, spare_left) } else { unpaid })
    if is_spare { spare_left -= share.amount }
    unpaid -= share.amount
    funds.add_share(edit shares, share)
  }

  Taken { shares, unpaid }
}

// The payment that the deposit `at` takes next. One that no later deposit could use goes first, or
// it would be left over. Then come those made in time, narrowest first, since a wider one has more
// chances. But a `shared` month comes before the rest while it has some to spare, and then after.
fn choose(
  targets: [Target],
  queue: Queue,
  at: Size,
  shared: Target?,
  has_spare: Bool,
  unspent: Funds,
) -> Payment? {
  proved require every target: Target {
    (shared == target) == is_shared_month(target, at, queue.due)
  }

  proved require at < queue.due.size
  proved require every target in targets { covers(target, queue.due[at]) }
  claim if result is some(next) {
    unspent.has(next) and targets.has(next.target) and unspent.earliest(next.target) == next
  }

  claim every other: Payment {
    if unspent.has(other) and targets.has(other.target) {
      result is some(next) and may_precede(next, other, at, queue.due)
    }
  }

  claim every other: Payment {
    if result is some(next) and next.target == shared and not has_spare {
      if unspent.has(other)
          and targets.has(other.target)
          and other.date <= queue.due[at].deadline.date {
        other.target == next.target
      }
    }
  }

  targets
    .filter_map(target => unspent.earliest(target))
    .min_by(
      payment => (
        not queue.is_last_for(payment.target, at),
        payment.date > queue.due[at].deadline.date,
        (payment.target == shared) != has_spare,
        payments.breadth(payment.target),
        payment.date,
      )
    )
}

// A deposit takes the payment with the lowest rank first. This is kept apart from `choose`, which
// it judges.
spec fn rank(payment: Payment, at: Int, due: [Deposit]) -> (Bool, Bool, Int, Date) {
  (
    not is_last_chance(payment.target, at, due),
    due.get(at) is some(deposit) and payment.date > deposit.deadline.date,
    payment.target.most_days(),
    payment.date,
  )
}

// Breadth and date don't decide between a shared month and another target. What it can spare does.
pub spec fn may_precede(first: Payment, other: Payment, at: Int, due: [Deposit]) -> Bool {
  (a, b) = (rank(first, at, due), rank(other, at, due))
  if is_shared_month(first.target, at, due) == is_shared_month(other.target, at, due) {
    a <= b
  } else {
    (a.0, a.1) <= (b.0, b.1)
  }
}

pub spec fn is_in_time_for(payment: Payment, deposit: Deposit) -> Bool {
  covers(payment.target, deposit) and payment.date <= deposit.deadline.date
}

spec fn has_none_in_time_but(month: Target, deposit: Deposit, unspent: Funds) -> Bool {
  every payment: Payment {
    if unspent.has(payment) and is_in_time_for(payment, deposit) { payment.target == month }
  }
}
