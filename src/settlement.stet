// Applies the recorded payments to the deposits, and finds those that were late.
import ./dates
import ./deposits { Deposit }
import ./funds { Funds, Share, recorded_as, total, total_from }
import ./ledger
import ./money { Amount, Money }
import ./paying/giving_way
import ./paying/queue { Queue, covers, is_by_deadline }
import ./paying/setting_aside
import ./paying/usual_order { is_in_time_for, may_precede }
import ./payments { Payment }

pub type Account {
  pub readonly deposit: Deposit,
  pub readonly shares: List<Share>,
  pub readonly unpaid: Amount,
  // It gave back a payment that the usual order gave it, and took another instead.
  gave_way: ProofOnly<Bool> = proof_only(false),
}
  // A deposit never takes more than it's owed, and what it hasn't had is still owed.
  claim @shares.sum(share => share.amount) + @unpaid == @deposit.days.sum(day => day.amount)

pub data Settlement { accounts: List<Account>, left_over: List<Share> }

pub fn Account.late_shares(self) -> List<Share> {
  claim every share in @shares {
    result.has(share) == (share.payment.date > @deposit.deadline.date)
  }

  claim every share in result { @shares.has(share) }
  claim total(result) == @shares.sum(share => if share.payment.date > @deposit.deadline.date {
    share.amount
  } else {
    0
  })

  @shares.filter(share => share.payment.date > @deposit.deadline.date)
}

spec fn spans_months(deposit: Deposit) -> Bool {
  dates.month_number(deposit.first_day()) != dates.month_number(deposit.last_day())
}

// If `payment` is for this deposit, that was paid in full. Unless it gave way, that was by payments
// that may precede it.
spec fn Account.has_no_need_of(self, payment: Payment, at: Int, due: [Deposit]) -> Bool {
  if covers(payment.target, @deposit) {
    @unpaid == 0
      and (@gave_way or every share in @shares { may_precede(share.payment, payment, at, due) })
  }
}

// A payment only goes to a deposit that it's for, and only once those due earlier are paid.
spec fn are_paid_in_order(accounts: [Account], due: [Deposit]) -> Bool {
  every later in 0..accounts.size {
    every share in accounts[later].shares {
      covers(share.payment.target, accounts[later].deposit) and every earlier in 0..later {
        accounts[earlier].has_no_need_of(share.payment, earlier, due)
      }
    }
  }
}

// Each payment that was in time for `deposit` was used up by it and those due no later.
spec fn Settlement.had_nothing_spare_for(self, deposit: Deposit) -> Bool {
  (every share in @left_over { not is_in_time_for(share.payment, deposit) })
    and every account in @accounts {
      if deposit.deadline.date < account.deposit.deadline.date {
        every share in account.shares { not is_in_time_for(share.payment, deposit) }
      }
    }
}

// A payment that was in time for one deposit is only called late for another that had no choice,
// or that gave way.
spec fn Settlement.is_late_only_if_short(self, due: [Deposit]) -> Bool {
  every account in @accounts {
    every share in account.shares {
      if share.payment.date > account.deposit.deadline.date
          and not account.gave_way
          and any deposit in due { is_in_time_for(share.payment, deposit) } {
        @had_nothing_spare_for(account.deposit)
      }
    }
  }
}

// A next-day deposit can fall due before one that was withheld earlier.
fn by_deadline(planned: [Deposit]) -> List<Deposit> {
  claim is_permutation(result, planned) and is_by_deadline(result)

  planned.sorted_by(deposit => deposit.deadline.date)
}

// The accounts are in order of deadline.
pub fn settle(planned: [Deposit], recorded: [Payment]) -> Settlement {
  // No deposit is dropped, and no cent of a payment is lost or counted twice.
  claim result.accounts.map(account => account.deposit) == by_deadline(planned)
  claim applied(result.accounts) + total(result.left_over)
    == recorded.sum(payment => payment.amount)

  // That holds of each payment, so the line and the date that a share names are its own.
  claim every payment: Payment {
    applied_from(payment, result.accounts) + total_from(payment, result.left_over)
      == recorded_as(payment, recorded)
  }

  claim are_paid_in_order(result.accounts, by_deadline(planned))

  // Nothing is left over while a deposit that it's for goes unpaid, or takes one of higher rank.
  claim every share in result.left_over {
    every at, account in result.accounts {
      account.has_no_need_of(share.payment, at, by_deadline(planned))
    }
  }

  claim result.is_late_only_if_short(by_deadline(planned))

  // Only a deposit that spans two months gives way, and only if less is then unpaid and left over.
  spec usually = pay_in_turn(Queue(by_deadline(planned)), recorded, none)
  claim every account in result.accounts {
    if account.gave_way { spans_months(account.deposit) }
  }

  claim (identical(result, usually) and every account in result.accounts { not account.gave_way })
    or (result.unpaid() < usually.unpaid() and total(result.left_over) < total(usually.left_over))

  due = by_deadline(planned)
  queue = Queue(due)
  usual = pay_in_turn(queue, recorded, none)
  if usual.left_over.is_empty() or usual.unpaid() == 0 { return usual }

  // What payments with other marks will cover is only known once they've all been applied. Giving
  // way can move those too, and so may turn out not to help.
  owed = usual.accounts.map(account => giving_way.owed_by_month(account.shares, account.unpaid))
  mended = pay_in_turn(queue, recorded, owed)
  if mended.unpaid() < usual.unpaid() { mended } else { usual }
}

fn Settlement.unpaid(self) -> Money { @accounts.sum(account => account.unpaid) }

// Given what each deposit is `owed` by month, one that spans two months gives way where it has to.
fn pay_in_turn(queue: Queue, recorded: [Payment], owed: List<Amount>?) -> Settlement {
  spec due = queue.due
  claim result.accounts.map(account => account.deposit) == due
  claim applied(result.accounts) + result.accounts.sum(account => account.unpaid)
    == due.sum(deposit => ledger.sum_of(deposit.days))
  claim applied(result.accounts) + total(result.left_over)
    == recorded.sum(payment => payment.amount)
  claim every payment: Payment {
    applied_from(payment, result.accounts) + total_from(payment, result.left_over)
      == recorded_as(payment, recorded)
  }

  claim are_paid_in_order(result.accounts, due) and result.is_late_only_if_short(due)
  claim every share in result.left_over {
    every at, account in result.accounts { account.has_no_need_of(share.payment, at, due) }
  }

  claim every account in result.accounts {
    if account.gave_way { owed is not none and spans_months(account.deposit) }
  }

  var accounts = List<Account>(), unspent = Funds(recorded)
  for at in 0..queue.due.size {
    invariant applied(accounts) + accounts.sum(account => account.unpaid)
      == due[..at].sum(deposit => ledger.sum_of(deposit.days))
    invariant applied(accounts) + unspent.left() == recorded.sum(payment => payment.amount)
    invariant every payment: Payment {
      applied_from(payment, accounts) + unspent.left_of(payment) == recorded_as(payment, recorded)
    }

    invariant are_paid_in_order(accounts, due)
    invariant every payment: Payment {
      if unspent.has(payment) {
        every done, account in accounts { account.has_no_need_of(payment, done, due) }
      }
    }

    shared = setting_aside.shared_month(queue, at, unspent)
    taken = usual_order.pay(queue, at, shared, edit unspent)
    var account = Account {
      deposit: queue.due[at],
      shares: take taken.shares,
      unpaid: taken.unpaid,
    }

    if owed is some(amounts)
        and account.unpaid == 0
        and giving_way.swap_for(queue, at, account.shares, amounts, unspent) is some(swap) {
      swap.make(queue, at, edit account.shares, edit unspent)
      account.gave_way = proof_only(true)
    }

    accounts.push(account)
  }

  settled = Settlement { accounts, left_over: unspent.left_over() }
  prove every at, account in settled.accounts {
    every share in account.shares {
      if share.payment.date > account.deposit.deadline.date
          and not account.gave_way
          and any deposit in due { is_in_time_for(share.payment, deposit) } {
        settled.had_nothing_spare_for(account.deposit)
      }
    }
  } by {
    late_only_if_short(settled, due, at, share)
  }

  settled
}

// A payment that's in time for a later deposit ranks after all that are in time for this one.
proof fn late_only_if_short(settled: Settlement, due: [Deposit], at: Int, share: Share) {
  require is_by_deadline(due) and settled.accounts.map(account => account.deposit) == due
  require 0 <= at < settled.accounts.size and settled.accounts[at].shares.has(share)
  require are_paid_in_order(settled.accounts, due)
  require every spare in settled.left_over {
    settled.accounts[at].has_no_need_of(spare.payment, at, due)
  }

  claim if share.payment.date > due[at].deadline.date
      and not settled.accounts[at].gave_way
      and any deposit in due { is_in_time_for(share.payment, deposit) } {
    settled.had_nothing_spare_for(due[at])
  }

  if share.payment.date > due[at].deadline.date
      and not settled.accounts[at].gave_way
      and any deposit in due { is_in_time_for(share.payment, deposit) } {
    prove every other: Payment {
      if is_in_time_for(other, due[at]) { not settled.accounts[at].has_no_need_of(other, at, due) }
    }
  }
}

spec fn applied(accounts: [Account]) -> Money { accounts.sum(account => total(account.shares)) }

spec fn applied_from(payment: Payment, accounts: [Account]) -> Money {
  accounts.sum(account => total_from(payment, account.shares))
}
