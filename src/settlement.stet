// Applies the recorded payments to the deposits, and finds those that were late. The deposits take
// turns, earliest deadline first, and the rules for a turn are best read in this order:
// 1. paying/usual_order says which payments a deposit takes.
// 2. paying/setting_aside has one that spans two months leave money for earlier deposits.
// 3. paying/giving_way has it swap payments, if another would go short while money is left over.
part proofs/settlement

import ./dates
import ./deposits { Deposit }
import ./funds { Funds, Share, recorded_as, total, total_from }
import ./ledger
import ./money { Amount, Money }
import ./paying/giving_way
import ./paying/queue { Queue, covers, is_by_deadline }
import ./paying/setting_aside
import ./paying/usual_order { Taken, is_in_time_for, may_precede }
import ./payments { Payment }

pub type Account {
  pub readonly deposit: Deposit,
  pub readonly shares: List<Share>,
  pub readonly unpaid: Amount,
  // It gave back a payment that the usual order gave it, and took another instead.
  gave_way: ProofOnly<Bool> = proof_only(false),
}
  // A deposit never takes more than it's owed, and what it hasn't had is still owed.
  claim @shares.sum(share => share.amount) + @unpaid == @deposit.days.sum(day => day.amount)
  // Only a deposit that spans two months gives way.
  claim if @gave_way { spans_months(@deposit) }

pub data Settlement { accounts: List<Account>, left_over: List<Share> }

pub fn Account.late_shares(self) -> List<Share> {
  claim every share in @shares {
    result.has(share) == (share.payment.date > @deposit.deadline.date)
  }

  claim every share in result { @shares.has(share) }
  claim total(result) == @shares.sum(share => if share.payment.date > @deposit.deadline.date {
    share.amount
  } else {
    0
  })

  @shares.filter(share => share.payment.date > @deposit.deadline.date)
}

// The accounts are in order of deadline.
pub fn settle(planned: [Deposit], recorded: [Payment]) -> Settlement {
  // No deposit is dropped, and no cent of a payment is lost or counted twice.
  claim result.accounts.map(account => account.deposit) == by_deadline(planned)
  claim applied(result.accounts) + total(result.left_over)
    == recorded.sum(payment => payment.amount)

  // That holds of each payment, so the line and the date that a share names are its own.
  claim every payment: Payment {
    applied_from(payment, result.accounts) + total_from(payment, result.left_over)
      == recorded_as(payment, recorded)
  }

  claim are_paid_in_order(result.accounts, by_deadline(planned))

  // Nothing is left over while a deposit that it's for goes unpaid, or takes one of higher rank.
  claim every share in result.left_over {
    every at, account in result.accounts {
      account.has_no_need_of(share.payment, at, by_deadline(planned))
    }
  }

  claim result.is_late_only_if_short(by_deadline(planned))

  // Deposits only give way if less is then unpaid and left over.
  spec usually = pay_as_usual(Queue(by_deadline(planned)), recorded)
  claim (identical(result, usually) and every account in result.accounts { not account.gave_way })
    or (result.unpaid() < usually.unpaid() and total(result.left_over) < total(usually.left_over))

  due = by_deadline(planned)
  queue = Queue(due)
  usual = pay_as_usual(queue, recorded)
  if usual.left_over.is_empty() or usual.unpaid() == 0 { return usual }

  // What payments with other marks will cover is only known once they've all been applied. Giving
  // way can move those too, and so may turn out not to help.
  owed = usual.accounts.map(account => giving_way.owed_by_month(account.shares, account.unpaid))
  mended = pay_giving_way(queue, recorded, owed)
  if mended.unpaid() < usual.unpaid() { mended } else { usual }
}

// A next-day deposit can fall due before one that was withheld earlier.
fn by_deadline(planned: [Deposit]) -> List<Deposit> {
  claim is_permutation(result, planned) and is_by_deadline(result)

  planned.sorted_by(deposit => deposit.deadline.date)
}

fn Settlement.unpaid(self) -> Money { @accounts.sum(account => account.unpaid) }

fn pay_as_usual(queue: Queue, recorded: [Payment]) -> Settlement {
  claim result.is_sound(queue.due, recorded)
  claim every account in result.accounts { not account.gave_way }

  var books = Books(queue, recorded)
  for _ in queue.due { books.pay_next() }
  books.close()
}

// `owed` has what each deposit is owed of payments marked with a month.
fn pay_giving_way(queue: Queue, recorded: [Payment], owed: [Amount]) -> Settlement {
  claim result.is_sound(queue.due, recorded)

  var books = Books(queue, recorded)
  for _ in queue.due {
    books.pay_next()
    books.have_last_give_way(owed)
  }

  books.close()
}

// The accounts of the deposits that have had their turn, and what's left of the payments.
type Books {
  queue: read Queue,
  recorded: ProofOnly<List<Payment>>,
  accounts: List<Account> = [],
  unspent: Funds,
}
  claim @accounts.size <= @queue.due.size
    and @accounts.map(account => account.deposit) == @queue.due[..@accounts.size]
  claim applied(@accounts) + @unspent.left() == @recorded.sum(payment => payment.amount)
  claim every payment: Payment {
    applied_from(payment, @accounts) + @unspent.left_of(payment) == recorded_as(payment, @recorded)
  }

  claim are_paid_in_order(@accounts, @queue.due)
  claim every payment: Payment {
    if @unspent.has(payment) {
      every at, account in @accounts { account.has_no_need_of(payment, at, @queue.due) }
    }
  }

fn Books.new(queue: Queue, recorded: [Payment]) -> Books {
  Books { queue, recorded: proof_only(recorded), unspent: Funds(recorded) }
}

fn Books.pay_next(edit self) {
  proved require @accounts.size < @queue.due.size

  at = @accounts.size
  shared = setting_aside.shared_month(@queue, at, @unspent)
  Taken { shares, unpaid } = usual_order.pay(@queue, at, shared, edit @unspent)
  @accounts.push(Account { deposit: @queue.due[at], shares, unpaid })
}

// The deposit that was paid last gives way, if it has to.
fn Books.have_last_give_way(edit self, owed: [Amount]) {
  proved require @accounts.size > 0

  at = @accounts.size - 1
  edit account = @accounts[at]
  if account.unpaid > 0 { return }
  swap = giving_way.swap_for(@queue, at, account.shares, owed, @unspent) else return
  swap.make(@queue, at, edit account.shares, edit @unspent)
  account.gave_way = proof_only(true)
}

fn Books.close(take self) -> Settlement {
  proved require @accounts.size == @queue.due.size
  claim result.accounts == old @accounts and result.is_sound(old @queue.due, old @recorded)

  spec due = @queue.due
  settled = Settlement { left_over: @unspent.left_over(), accounts: take @accounts }
  proof late_only_if_short(settled, due)
  settled
}

// The rest of this file defines the terms that the claims use.

spec fn applied(accounts: [Account]) -> Money { accounts.sum(account => total(account.shares)) }

spec fn applied_from(payment: Payment, accounts: [Account]) -> Money {
  accounts.sum(account => total_from(payment, account.shares))
}

spec fn spans_months(deposit: Deposit) -> Bool {
  dates.month_number(deposit.first_day()) != dates.month_number(deposit.last_day())
}

// If `payment` is for this deposit, that was paid in full. Unless it gave way, that was by payments
// that may precede it.
spec fn Account.has_no_need_of(self, payment: Payment, at: Int, due: [Deposit]) -> Bool {
  if covers(payment.target, @deposit) {
    @unpaid == 0
      and (@gave_way or every share in @shares { may_precede(share.payment, payment, at, due) })
  }
}

// A payment only goes to a deposit that it's for, and only once those due earlier are paid.
spec fn are_paid_in_order(accounts: [Account], due: [Deposit]) -> Bool {
  every later in 0..accounts.size {
    every share in accounts[later].shares {
      covers(share.payment.target, accounts[later].deposit) and every earlier in 0..later {
        accounts[earlier].has_no_need_of(share.payment, earlier, due)
      }
    }
  }
}

// Each payment that was in time for `deposit` was used up by it and those due no later.
spec fn Settlement.had_nothing_spare_for(self, deposit: Deposit) -> Bool {
  (every share in @left_over { not is_in_time_for(share.payment, deposit) })
    and every account in @accounts {
      if deposit.deadline.date < account.deposit.deadline.date {
        every share in account.shares { not is_in_time_for(share.payment, deposit) }
      }
    }
}

// The deposit didn't give way, and is called late for a payment that was in time for another.
spec fn Account.is_late_with_timely_money(self, share: Share, due: [Deposit]) -> Bool {
  share.payment.date > @deposit.deadline.date
    and not @gave_way
    and any deposit in due { is_in_time_for(share.payment, deposit) }
}

// A payment that was in time for one deposit is only called late for another that had no choice,
// or that gave way.
spec fn Settlement.is_late_only_if_short(self, due: [Deposit]) -> Bool {
  every account in @accounts {
    every share in account.shares {
      if account.is_late_with_timely_money(share, due) { @had_nothing_spare_for(account.deposit) }
    }
  }
}

// What `settle` claims of its answer, and so needs of either way of paying.
spec fn Settlement.is_sound(self, due: [Deposit], recorded: [Payment]) -> Bool {
  @accounts.map(account => account.deposit) == due
    and applied(@accounts) + @accounts.sum(account => account.unpaid)
      == due.sum(deposit => ledger.sum_of(deposit.days))
    and applied(@accounts) + total(@left_over) == recorded.sum(payment => payment.amount)
    and (every payment: Payment {
      applied_from(payment, @accounts) + total_from(payment, @left_over)
        == recorded_as(payment, recorded)
    })
    and are_paid_in_order(@accounts, due)
    and (every share in @left_over {
      every at, account in @accounts { account.has_no_need_of(share.payment, at, due) }
    })
    and @is_late_only_if_short(due)
}
