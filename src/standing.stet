// Where the deposits stand on a given day: what's overdue, and what is due next.
import time { Date }
import ./money { Amount, Money }
import ./settlement { Account }

pub data Due { deadline: Date, amount: Money }

// A deposit can still be paid on time on the day of its deadline.
pub fn overdue(account: Account, as_of: Date) -> Amount {
  if account.deposit.deadline.date < as_of { account.unpaid } else { 0 }
}

pub fn total_overdue(accounts: [Account], as_of: Date) -> Money {
  accounts.sum(account => overdue(account, as_of))
}

// All that is still to pay on the earliest deadline that has any.
pub fn due_next(accounts: [Account], as_of: Date) -> Due? {
  deadline = try accounts
    .filter_map(account => {
      if account.unpaid > overdue(account, as_of) { account.deposit.deadline.date } else { none }
    })
    .min()
  amount: Money = accounts.sum(account => {
    if account.deposit.deadline.date == deadline { account.unpaid } else { 0 }
  })

  Due { deadline, amount }
}
