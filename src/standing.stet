// Where the deposits stand on a given day: what's overdue, and what is due next.
import time { Date }
import ./money { Amount, Money }
import ./settlement { Account }

pub data Due { deadline: Date, amount: Money }

// A deposit can still be paid on time on the day of its deadline.
pub fn overdue(account: Account, as_of: Date) -> Amount {
  claim result == if as_of > account.deposit.deadline.date { account.unpaid } else { 0 }

  if account.deposit.deadline.date < as_of { account.unpaid } else { 0 }
}

pub fn total_overdue(accounts: [Account], as_of: Date) -> Money {
  claim result == accounts
    .filter(account => as_of > account.deposit.deadline.date)
    .sum(account => account.unpaid)

  accounts.sum(account => overdue(account, as_of))
}

// All that is still to pay on the earliest deadline that has any.
pub fn due_next(accounts: [Account], as_of: Date) -> Due? {
  // It never passes over a deadline that can still be met, and never names one that's been paid.
  claim every account in accounts {
    if account.unpaid > 0 and as_of <= account.deposit.deadline.date {
      result is some(due) and due.deadline <= account.deposit.deadline.date
    }
  }

  claim if result is some(due) {
    as_of <= due.deadline
      and due.amount > 0
      and due.amount
        == accounts
          .filter(account => account.deposit.deadline.date == due.deadline)
          .sum(account => account.unpaid)
  }

  deadline = try accounts
    .filter_map(account => {
      if account.unpaid > overdue(account, as_of) { account.deposit.deadline.date } else { none }
    })
    .min()
  amount: Money = accounts.sum(account => {
    if account.deposit.deadline.date == deadline { account.unpaid } else { 0 }
  })

  Due { deadline, amount }
}
