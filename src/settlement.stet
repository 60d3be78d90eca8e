// Applies the recorded payments to the deposits, and finds those that were late.
import ./deposits { Deposit }
import ./money { Amount, Money }
import ./payments { Payment, Target }

// Part or all of a payment.
pub data Share { payment: Payment, amount: Amount }

pub type Account {
  pub readonly deposit: Deposit,
  pub readonly shares: List<Share> = [],
  pub readonly unpaid: Amount,
}
  // A deposit never takes more than it's owed, and what it hasn't had is still owed.
  claim @shares.sum(share => share.amount) + @unpaid == @deposit.days.sum(day => day.amount)

pub data Settlement { accounts: List<Account>, left_over: List<Share> }

pub fn Account.late_shares(self) -> List<Share> {
  claim every share in @shares {
    result.has(share) == (share.payment.date > @deposit.deadline.date)
  }

  claim every share in result { @shares.has(share) }
  claim total(result) == @shares.sum(share => if share.payment.date > @deposit.deadline.date {
    share.amount
  } else {
    0
  })

  @shares.filter(share => share.payment.date > @deposit.deadline.date)
}

// Takes what's still owed out of `available`, and returns the rest.
fn Account.accept(edit self, payment: Payment, available: Amount) -> Amount {
  amount = min(available, @unpaid)
  if amount > 0 {
    @shares.push(Share { payment, amount })
    @unpaid -= amount
  }

  available - amount
}

spec fn covers(target: Target, deposit: Deposit) -> Bool {
  target.overlaps(deposit.first_day(), deposit.last_day())
}

// Narrower payments have their turn first, and among those that are as narrow, earlier ones.
spec fn is_no_later_in_turn(payment: Payment, other: Payment) -> Bool {
  (days, other_days) = (payment.target.most_days(), other.target.most_days())
  days < other_days or (days == other_days and payment.date <= other.date)
}

// If `payment` is for this deposit, that was paid in full by the end of the payment's turn.
spec fn Account.has_no_need_of(self, payment: Payment) -> Bool {
  if covers(payment.target, @deposit) {
    @unpaid == 0 and every share in @shares { is_no_later_in_turn(share.payment, payment) }
  }
}

// A payment only goes to a deposit that it's for, and only once those due earlier are paid.
spec fn are_paid_in_order(accounts: [Account]) -> Bool {
  every account in accounts {
    every share in account.shares {
      covers(share.payment.target, account.deposit) and every other in accounts {
        if other.deposit.deadline.date < account.deposit.deadline.date {
          other.has_no_need_of(share.payment)
        }
      }
    }
  }
}

spec fn is_in_time_for(payment: Payment, deposit: Deposit) -> Bool {
  covers(payment.target, deposit) and payment.date <= deposit.deadline.date
}

// Each payment that was in time for `deposit` was used up by it and those due no later.
spec fn Settlement.had_nothing_spare_for(self, deposit: Deposit) -> Bool {
  (every share in @left_over { not is_in_time_for(share.payment, deposit) })
    and every account in @accounts {
      if deposit.deadline.date < account.deposit.deadline.date {
        every share in account.shares { not is_in_time_for(share.payment, deposit) }
      }
    }
}

// The accounts keep the order of `planned`.
pub fn settle(planned: [Deposit], recorded: [Payment]) -> Settlement {
  proved require deposits.are_in_order(planned)

  // No deposit is dropped, and no cent of a payment is lost or counted twice.
  claim result.accounts.map(account => account.deposit) == planned
  claim applied(result.accounts) + total(result.left_over)
    == recorded.sum(payment => payment.amount)

  // That holds of each payment, so the line and the date that a share names are its own.
  claim every payment: Payment {
    applied_from(payment, result.accounts) + total_from(payment, result.left_over)
      == recorded_as(payment, recorded)
  }

  claim are_paid_in_order(result.accounts)

  // Nothing is left over while a deposit that it's for goes unpaid, or waits for a later payment.
  claim every share in result.left_over {
    every account in result.accounts { account.has_no_need_of(share.payment) }
  }

  // A payment that was in time for some deposit is only called late if one went short without it.
  claim every account in result.accounts {
    every share in account.shares {
      if share.payment.date > account.deposit.deadline.date
          and any deposit in planned { is_in_time_for(share.payment, deposit) } {
        result.had_nothing_spare_for(account.deposit)
      }
    }
  }

  var accounts = planned.map(deposit => Account { deposit, unpaid: deposit.amount() })
  var left_over = List<Share>(), queues = Map<Target, List<Size>>()

  // Narrow payments go first, so that a wider one doesn't take the deposit that they were for.
  ordered = recorded.sorted_by(payment => (payments.breadth(payment.target), payment.date))
  for at, payment in ordered {
    invariant applied(accounts) + total(left_over) == ordered[..at].sum(each => each.amount)
    invariant every each: Payment {
      applied_from(each, accounts) + total_from(each, left_over) == recorded_as(each, ordered[..at])
    }

    invariant accounts.map(account => account.deposit) == planned
    invariant are_paid_in_order(accounts)
    invariant every share in left_over {
      every account in accounts { account.has_no_need_of(share.payment) }
    }

    invariant every target, waiting in queues { is_queue(waiting, target, accounts) }
    invariant every later in at..ordered.size { has_had_no_later_than(ordered[later], accounts) }

    edit queue = queues.get_or_insert_by(payment.target, () => candidates(planned, payment.target))
    amount = apply(payment, edit queue, edit accounts)
    if amount > 0 { left_over.push(Share { payment, amount }) }
  }

  Settlement { accounts, left_over }
}

spec fn total(shares: [Share]) -> Money { shares.sum(share => share.amount) }

spec fn applied(accounts: [Account]) -> Money { accounts.sum(account => total(account.shares)) }

spec fn total_from(payment: Payment, shares: [Share]) -> Money {
  shares.sum(share => if share.payment == payment { share.amount } else { 0 })
}

spec fn applied_from(payment: Payment, accounts: [Account]) -> Money {
  accounts.sum(account => total_from(payment, account.shares))
}

spec fn recorded_as(payment: Payment, recorded: [Payment]) -> Money {
  recorded.sum(each => if each == payment { each.amount } else { 0 })
}

// `queue` has every unpaid account that `target` covers and none that it doesn't, latest deadline
// first.
spec fn is_queue(queue: [Size], target: Target, accounts: [Account]) -> Bool {
  (every at in queue { at < accounts.size and covers(target, accounts[at].deposit) })
    and (every at, account in accounts {
      if account.unpaid > 0 and covers(target, account.deposit) { queue.has(at) }
    })
    and every later in 0..queue.size {
      every earlier in 0..later {
        accounts[queue[later]].deposit.deadline.date
          <= accounts[queue[earlier]].deposit.deadline.date
      }
    }
}

spec fn has_had_no_later_than(payment: Payment, accounts: [Account]) -> Bool {
  every account in accounts {
    every share in account.shares { is_no_later_in_turn(share.payment, payment) }
  }
}

spec fn keeps_settled(before: [Account], after: [Account]) -> Bool {
  before.size == after.size and every at, account in before {
    after[at].deposit == account.deposit and if account.unpaid == 0 { after[at] == account }
  }
}

// The positions of the deposits that `target` covers. The last is the first to be paid.
fn candidates(planned: [Deposit], target: Target) -> List<Size> {
  proved require deposits.are_in_order(planned)
  claim every at in result { at < planned.size and covers(target, planned[at]) }
  claim every at, deposit in planned {
    if covers(target, deposit) { result.has(at) }
  }

  claim every later in 0..result.size {
    every earlier in 0..later {
      planned[result[later]].deadline.date <= planned[result[earlier]].deadline.date
    }
  }

  start = planned.partition_point(deposit => target.starts_after(deposit.last_day()))
  end = planned.partition_point(deposit => not target.ends_before(deposit.first_day()))
  var positions = List<Size>()
  for at in start..end { positions.push(at) }
  positions.sorted_by(at => planned[at].deadline.date).reversed()
}

// Pays the accounts in `queue`, dropping each once it's settled, and returns what's left over.
fn apply(payment: Payment, edit queue: List<Size>, edit accounts: List<Account>) -> Amount {
  proved require is_queue(queue, payment.target, accounts)
  proved require are_paid_in_order(accounts) and has_had_no_later_than(payment, accounts)
  claim is_queue(queue, payment.target, accounts) and keeps_settled(old accounts, accounts)
  claim are_paid_in_order(accounts) and has_had_no_later_than(payment, accounts)
  claim if result > 0 {
    every account in accounts { account.has_no_need_of(payment) }
  }

  claim every each: Payment {
    applied_from(each, accounts)
      == applied_from(each, old accounts)
        + if each == payment { payment.amount - result } else { 0 }
  }

  claim applied(accounts) + result == applied(old accounts) + payment.amount
  claim accounts.map(account => account.deposit) == (old accounts).map(account => account.deposit)

  var available = payment.amount
  while available > 0 and queue.last() is some(at) {
    invariant applied(accounts) + available == applied(old accounts) + payment.amount
    invariant every each: Payment {
      applied_from(each, accounts)
        == applied_from(each, old accounts)
          + if each == payment { payment.amount - available } else { 0 }
    }

    invariant is_queue(queue, payment.target, accounts) and keeps_settled(old accounts, accounts)
    invariant are_paid_in_order(accounts) and has_had_no_later_than(payment, accounts)

    available = accounts[at].accept(payment, available)
    if accounts[at].unpaid == 0 { _ = queue.pop() }
  }

  available
}
