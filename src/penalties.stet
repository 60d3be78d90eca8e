// What it costs that some of a deposit was paid late, or is overdue.
import time { Date }
import ./deadlines { Calendar }
import ./history { Citation, Version }
import ./ledger
import ./money { Amount, Money, Percent }
import ./rules { Allowance, Tiers }
import ./settlement { Account }
import ./standing

// Part of a deposit's shortfall. It's overdue if `paid` is none.
pub data Part { paid: Date?, amount: Amount, days_late: Int }

// Why a part costs what it does. The dates are its shortfall's make-up date.
pub type Basis = rate(Percent) | made_up(Date) | to_make_up(Date)

pub data Charge { part: Part, penalty: Amount, basis: Basis, citation: Citation }

// One deposit's shortfall, with a charge for each part. It has none if nothing is late or overdue.
// Only a small one has a make-up date.
pub data Shortfall { charges: List<Charge> = [], make_up: Date? = none }

// All of a deposit that was paid after its deadline, or is unpaid once that has passed.
spec fn amount_short(account: Account, as_of: Date) -> Money {
  deadline = account.deposit.deadline.date
  account.shares.sum(share => if deadline < share.payment.date { share.amount } else { 0 })
    + if deadline < as_of { account.unpaid } else { 0 }
}

spec fn Part.matches(self, paid: Date?, amount: Amount, deadline: Date, until: Date) -> Bool {
  @paid == paid
    and @amount == amount
    and @days_late == time.epoch_day(until) - time.epoch_day(deadline)
}

// There's a part for each late share, in order, then one for anything overdue, and no other.
spec fn are_parts_of(parts: [Part], account: Account, as_of: Date) -> Bool {
  deadline = account.deposit.deadline.date
  late = account.shares.filter(share => share.payment.date > deadline)
  is_overdue = deadline < as_of and account.unpaid > 0
  parts.size == late.size + (if is_overdue { 1 } else { 0 })
    and (every at, share in late {
      parts[at].matches(share.payment.date, share.amount, deadline, share.payment.date)
    })
    and if is_overdue {
      parts[late.size].matches(none, account.unpaid, deadline, as_of)
    }
}

// It has the rate of the last tier that its days late have reached, to the nearest cent, halves up.
spec fn Charge.is_at_rate(self, tiers: Version<Tiers>) -> Bool {
  @citation == tiers.citation
    and @basis is :rate(rate)
    and -5000 < @penalty.units * 10_000 - @part.amount.units * rate.units <= 5000
    and any at, tier in tiers.value {
      tier.rate == rate
        and tier.days_late <= @part.days_late
        and every later in at + 1..tiers.value.size {
          @part.days_late < tiers.value[later].days_late
        }
    }
}

spec fn is_within(limit: Allowance, account: Account, as_of: Date) -> Bool {
  short = amount_short(account, as_of)
  short <= limit.amount
    or short.units * 10_000 <= ledger.sum_of(account.deposit.days).units * limit.of_deposit.units
}

// What a small shortfall says in place of a rate, if anything.
spec fn excuse_for(account: Account, as_of: Date, make_up: Date) -> Basis? {
  deadline = account.deposit.deadline.date
  if deadline < as_of and account.unpaid > 0 {
    if make_up < as_of { none } else { :to_make_up(make_up) }
  } else if any share in account.shares {
    deadline < share.payment.date and make_up < share.payment.date
  } {
    none
  } else {
    :made_up(make_up)
  }
}

// It has a make-up date just if it's small, and is charged by the two rows in force on its
// deadline.
spec fn Shortfall.follows(self, account: Account, as_of: Date, calendar: Calendar) -> Bool {
  opaque
  deadline = account.deposit.deadline.date
  if @charges.is_empty() { return @make_up is none }
  tiers = calendar.rules.penalty_tiers.in_force(deadline) else return false
  allowed = calendar.rules.shortfall_allowed.in_force(deadline) else return false
  (if allowed.value is some(limit) and is_within(limit, account, as_of) {
    @make_up is some(date) and calendar.is_make_up_date(date, deadline, limit.by_day)
  } else {
    @make_up is none
  })
    and every charge in @charges {
      if @make_up is some(date) and excuse_for(account, as_of, date) is some(basis) {
        charge.penalty == 0 and charge.basis == basis and charge.citation == allowed.citation
      } else {
        charge.is_at_rate(tiers)
      }
    }
}

// Returns one Shortfall for each account, in the same order.
pub fn assess(accounts: [Account], as_of: Date, calendar: Calendar) -> List<Shortfall> {
  claim if succeeds { result.size == accounts.size }

  // Every late or overdue cent is in exactly one charge, and no other cent is.
  claim if succeeds {
    every at, account in accounts {
      are_parts_of(result[at].charges.map(charge => charge.part), account, as_of)
        and result[at].charges.sum(charge => charge.part.amount) == amount_short(account, as_of)
    }
  }

  claim if succeeds {
    every at, account in accounts { result[at].follows(account, as_of, calendar) }
  }

  // Nobody is charged for what was on time, or more than the amount that wasn't.
  claim if succeeds {
    every shortfall in result {
      every charge in shortfall.charges {
        charge.part.days_late > 0 and charge.penalty <= charge.part.amount
      }
    }
  }

  accounts.map(account => shortfall_of(account, as_of, calendar))
}

fn shortfall_of(account: Account, as_of: Date, calendar: Calendar) -> Shortfall {
  claim if succeeds { result.follows(account, as_of, calendar) }
  claim if succeeds {
    every charge in result.charges {
      charge.part.days_late > 0 and charge.penalty <= charge.part.amount
    }
  }

  // A deposit with nothing late or overdue needs no rule.
  claim if are_parts_of([], account, as_of) { succeeds }

  parts = parts_of(account, as_of)
  if parts.is_empty() { return Shortfall {} }

  deadline = account.deposit.deadline.date
  tiers = calendar.rules.penalty_tiers.on(deadline)
  allowed = calendar.rules.shortfall_allowed.on(deadline)
  total: Money = parts.sum(part => part.amount)
  make_up: Date? = if allowed.value is some(limit)
      and is_small(total, account.deposit.amount(), limit) {
    calendar.make_up_date(deadline, limit.by_day)
  } else {
    none
  }

  prove if make_up is some(date) {
    excuse(parts, as_of, date) == excuse_for(account, as_of, date)
  }

  charges = if make_up is some(date) and excuse(parts, as_of, date) is some(basis) {
    parts.map(part => Charge { part, penalty: 0, basis, citation: allowed.citation })
  } else {
    parts.map(part => charge(part, tiers))
  }

  Shortfall { charges, make_up }
}

// A shortfall is whole cents, so rounding the percentage down gives the unrounded answer.
fn is_small(shortfall: Money, deposit: Amount, limit: Allowance) -> Bool {
  shortfall <= limit.amount or shortfall <= money.percent_of(deposit, limit.of_deposit, :down)
}

// Why a small shortfall costs nothing. It's none once any of it has missed the make-up date.
fn excuse(parts: [Part], as_of: Date, make_up: Date) -> Basis? {
  if parts.all(part => part.paid is some(paid) and paid <= make_up) { return :made_up(make_up) }
  if parts.any(part => part.paid is none) and as_of <= make_up { return :to_make_up(make_up) }
  none
}

// The late parts, and then the overdue one.
fn parts_of(account: Account, as_of: Date) -> List<Part> {
  claim are_parts_of(result, account, as_of)
  claim result.sum(part => part.amount) == amount_short(account, as_of)

  deadline = account.deposit.deadline.date
  var parts = account.late_shares().map(share => {
    paid = share.payment.date
    Part { paid, amount: share.amount, days_late: time.days_between(deadline, paid) }
  })

  overdue = standing.overdue(account, as_of)
  if overdue > 0 {
    parts.push(Part { paid: none, amount: overdue, days_late: time.days_between(deadline, as_of) })
  }

  parts
}

fn charge(part: Part, tiers: Version<Tiers>) -> Charge {
  claim result.part == part and result.is_at_rate(tiers)

  tier = tiers.value.last_where(tier => tier.days_late <= part.days_late)
    else panic("the first tier starts at one day late")
  penalty = money.percent_of(part.amount, tier.rate, :half_up)
  Charge { part, penalty, basis: :rate(tier.rate), citation: tiers.citation }
}
