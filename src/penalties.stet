// What it costs that some of a deposit was paid late, or is overdue.
import time { Date }
import ./deadlines { Calendar }
import ./history { Citation, Version }
import ./money { Amount, Money, Percent }
import ./rules { Allowance, Tiers }
import ./settlement { Account }
import ./standing

// Part of a deposit's shortfall. It's overdue if `paid` is none.
pub data Part { paid: Date?, amount: Amount, days_late: Int }

// Why a part costs what it does. The dates are its shortfall's make-up date.
pub type Basis = rate(Percent) | made_up(Date) | to_make_up(Date)

pub data Charge { part: Part, penalty: Amount, basis: Basis, citation: Citation }

// One deposit's shortfall, with a charge for each part. It has none if nothing is late or overdue.
// Only a small one has a make-up date.
pub data Shortfall { charges: List<Charge> = [], make_up: Date? = none }

// Returns one Shortfall for each account, in the same order.
pub fn assess(accounts: [Account], as_of: Date, calendar: Calendar) -> List<Shortfall> {
  accounts.map(account => shortfall_of(account, as_of, calendar))
}

fn shortfall_of(account: Account, as_of: Date, calendar: Calendar) -> Shortfall {
  parts = parts_of(account, as_of)
  if parts.is_empty() { return Shortfall {} }

  deadline = account.deposit.deadline.date
  tiers = calendar.rules.penalty_tiers.on(deadline)
  allowed = calendar.rules.shortfall_allowed.on(deadline)
  total: Money = parts.sum(part => part.amount)
  make_up: Date? = if allowed.value is some(limit)
      and is_small(total, account.deposit.amount(), limit) {
    calendar.make_up_date(deadline, limit.by_day)
  } else {
    none
  }

  charges = if make_up is some(date) and excuse(parts, as_of, date) is some(basis) {
    parts.map(part => Charge { part, penalty: 0, basis, citation: allowed.citation })
  } else {
    parts.map(part => charge(part, tiers))
  }

  Shortfall { charges, make_up }
}

// A shortfall is whole cents, so rounding the percentage down gives the unrounded answer.
fn is_small(shortfall: Money, deposit: Amount, limit: Allowance) -> Bool {
  shortfall <= limit.amount or shortfall <= money.percent_of(deposit, limit.of_deposit, :down)
}

// Why a small shortfall costs nothing. It's none once any of it has missed the make-up date.
fn excuse(parts: [Part], as_of: Date, make_up: Date) -> Basis? {
  if parts.all(part => part.paid is some(paid) and paid <= make_up) { return :made_up(make_up) }
  if parts.any(part => part.paid is none) and as_of <= make_up { return :to_make_up(make_up) }
  none
}

// The late parts, and then the overdue one.
fn parts_of(account: Account, as_of: Date) -> List<Part> {
  deadline = account.deposit.deadline.date
  var parts = account.late_shares().map(share => {
    paid = share.payment.date
    Part { paid, amount: share.amount, days_late: time.days_between(deadline, paid) }
  })

  overdue = standing.overdue(account, as_of)
  if overdue > 0 {
    parts.push(Part { paid: none, amount: overdue, days_late: time.days_between(deadline, as_of) })
  }

  parts
}

fn charge(part: Part, tiers: Version<Tiers>) -> Charge {
  tier = tiers.value.last_where(tier => tier.days_late <= part.days_late)
    else panic("the first tier starts at one day late")
  penalty = money.percent_of(part.amount, tier.rate, :half_up)
  Charge { part, penalty, basis: :rate(tier.rate), citation: tiers.citation }
}
