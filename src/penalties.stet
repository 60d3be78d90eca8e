// What it costs that some of a deposit was paid late, or is overdue.
import time { Date }
import ./deadlines { Calendar }
import ./history { Citation, Version }
import ./money { Amount, Percent }
import ./rules { Tiers }
import ./settlement { Account }
import ./standing

// Part of a deposit's shortfall. It's overdue if `paid` is none.
pub data Part { paid: Date?, amount: Amount, days_late: Int }

pub data Charge { part: Part, penalty: Amount, rate: Percent, citation: Citation }

// One deposit's shortfall, with a charge for each part. It has none if nothing is late or overdue.
pub data Shortfall { charges: List<Charge> = [] }

// Returns one Shortfall for each account, in the same order.
pub fn assess(accounts: [Account], as_of: Date, calendar: Calendar) -> List<Shortfall> {
  accounts.map(account => shortfall_of(account, as_of, calendar))
}

fn shortfall_of(account: Account, as_of: Date, calendar: Calendar) -> Shortfall {
  parts = parts_of(account, as_of)
  if parts.is_empty() { return Shortfall {} }

  deadline = account.deposit.deadline.date
  tiers = calendar.rules.penalty_tiers.on(deadline)
  _ = calendar.rules.shortfall_allowed.on(deadline)
  Shortfall { charges: parts.map(part => charge(part, tiers)) }
}

// The late parts, and then the overdue one.
fn parts_of(account: Account, as_of: Date) -> List<Part> {
  deadline = account.deposit.deadline.date
  var parts = account.late_shares().map(share => {
    paid = share.payment.date
    Part { paid, amount: share.amount, days_late: time.days_between(deadline, paid) }
  })

  overdue = standing.overdue(account, as_of)
  if overdue > 0 {
    parts.push(Part { paid: none, amount: overdue, days_late: time.days_between(deadline, as_of) })
  }

  parts
}

fn charge(part: Part, tiers: Version<Tiers>) -> Charge {
  tier = tiers.value.last_where(tier => tier.days_late <= part.days_late)
    else panic("the first tier starts at one day late")
  penalty = money.percent_of(part.amount, tier.rate, :half_up)
  Charge { part, penalty, rate: tier.rate, citation: tiers.citation }
}
