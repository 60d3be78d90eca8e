// What's left of the recorded payments, as the deposits draw on them.
import time { Date }
import ./money { Amount, Money }
import ./payments { Payment, Target }

// Part or all of a payment.
pub data Share { payment: Payment, amount: Amount }

pub spec fn total(shares: [Share]) -> Money { shares.sum(share => share.amount) }

pub spec fn total_from(payment: Payment, shares: [Share]) -> Money {
  shares.sum(share => if share.payment == payment { share.amount } else { 0 })
}

pub spec fn recorded_as(payment: Payment, recorded: [Payment]) -> Money {
  recorded.sum(each => if each == payment { each.amount } else { 0 })
}

pub spec fn total_for(target: Target, shares: [Share]) -> Money {
  shares.sum(share => if share.payment.target == target { share.amount } else { 0 })
}

pub spec fn includes(shares: [Share], payment: Payment) -> Bool {
  any share in shares { share.payment == payment }
}

// Keeps one share for each payment, though a deposit may come back for more of it.
pub fn add_share(edit shares: List<Share>, share: Share) {
  claim total(shares) == total(old shares) + share.amount
  claim every payment: Payment {
    total_from(payment, shares) == total_from(payment, old shares) + total_from(payment, [share])
  }

  claim every target: Target {
    total_for(target, shares) == total_for(target, old shares) + total_for(target, [share])
  }

  claim every kept in shares { kept.payment == share.payment or (old shares).has(kept) }

  // A whole payment can't be there already, and searching for each would be slow.
  if share.amount < share.payment.amount
      and shares.find_last_where(other => other.payment == share.payment) is some(at) {
    shares[at].amount += share.amount
  } else {
    shares.push(share)
  }
}

pub fn add_shares(edit shares: List<Share>, more: [Share]) {
  claim total(shares) == total(old shares) + total(more)
  claim every payment: Payment {
    total_from(payment, shares) == total_from(payment, old shares) + total_from(payment, more)
  }

  claim every kept in shares {
    includes(old shares, kept.payment) or includes(more, kept.payment)
  }

  for share in more { add_share(edit shares, share) }
}

// Removes up to `wanted` from the shares whose payments it `picks`, starting with the last.
pub fn take_last(
  edit shares: List<Share>,
  wanted: Amount,
  picks: fn(Payment) -> Bool,
) -> List<Share> {
  claim total(shares) + total(result) == total(old shares)
  claim every payment: Payment {
    total_from(payment, shares) + total_from(payment, result) == total_from(payment, old shares)
  }

  claim every share in shares { includes(old shares, share.payment) }
  claim every share in result { includes(old shares, share.payment) }
  claim every target: Target {
    if is_queue(old shares, target) { is_queue(shares, target) }
  }

  var taken = List<Share>(), left: Amount = wanted
  for at in reverse 0..shares.size {
    invariant shares.size == (old shares).size
      and every other in 0..shares.size { shares[other].payment == (old shares)[other].payment }
    invariant total(shares) + total(taken) == total(old shares)
    invariant every payment: Payment {
      total_from(payment, shares) + total_from(payment, taken) == total_from(payment, old shares)
    }

    if left == 0 or not picks(shares[at].payment) { continue }
    amount = min(left, shares[at].amount)
    taken.push(Share { payment: shares[at].payment, amount })
    shares[at].amount -= amount
    left -= amount
  }

  shares.retain(share => share.amount > 0)
  taken
}

// Each list has its earliest payment last.
pub type Funds { by_target: Map<Target, List<Share>> }
  claim every target, waiting in @by_target { is_queue(waiting, target) }

spec fn is_queue(waiting: [Share], target: Target) -> Bool {
  (every share in waiting { share.payment.target == target and share.amount > 0 })
    and every later in 0..waiting.size {
      every earlier in 0..later { waiting[later].payment.date <= waiting[earlier].payment.date }
    }
}

pub spec fn Funds.has(self, payment: Payment) -> Bool {
  @by_target.get(payment.target) is some(waiting)
    and any share in waiting { share.payment == payment }
}

pub spec fn Funds.left(self) -> Money { @by_target.values().sum(waiting => total(waiting)) }

pub spec fn Funds.left_of(self, payment: Payment) -> Money {
  @by_target.values().sum(waiting => total_from(payment, waiting))
}

pub fn Funds.new(recorded: [Payment]) -> Funds {
  claim result.left() == recorded.sum(payment => payment.amount)
  claim every payment: Payment { result.left_of(payment) == recorded_as(payment, recorded) }

  var by_target = Map<Target, List<Share>>()
  latest_first = recorded.sorted_by(payment => payment.date).reversed()
  for at, payment in latest_first {
    invariant every target, waiting in by_target { is_queue(waiting, target) }
    invariant every _, waiting in by_target {
      every share in waiting {
        if at < latest_first.size { latest_first[at].date <= share.payment.date }
      }
    }

    invariant by_target.values().sum(waiting => total(waiting))
      == latest_first[..at].sum(each => each.amount)
    invariant every each: Payment {
      by_target.values().sum(waiting => total_from(each, waiting))
        == recorded_as(each, latest_first[..at])
    }

    if payment.amount == 0 { continue }
    by_target.get_or_insert(payment.target, []).push(Share { payment, amount: payment.amount })
  }

  Funds { by_target }
}

// The earliest payment with this target that isn't used up.
pub fn Funds.earliest(self, target: Target) -> Payment? {
  claim if result is some(found) { @has(found) and found.target == target }
  claim every other: Payment {
    if @has(other) and other.target == target { result is some(found) and found.date <= other.date }
  }

  @by_target.get(target)?.last()?.payment
}

// What's left of the payments with this target.
pub fn Funds.balance(self, target: Target) -> Money {
  waiting = @by_target.get(target) else return 0
  waiting.sum(share => share.amount)
}

// The same, for just those that were made by `date`.
pub fn Funds.balance_by(self, target: Target, date: Date) -> Money {
  waiting = @by_target.get(target) else return 0
  waiting.sum(share => if share.payment.date <= date { share.amount } else { 0 })
}

// Takes as much of `wanted` as the earliest payment with this target has left.
pub fn Funds.draw(edit self, target: Target, wanted: Amount) -> Share {
  claim (old self).earliest(target) == result.payment and result.amount <= wanted
  claim @left() + result.amount == (old self).left()
  claim every payment: Payment {
    @left_of(payment) + total_from(payment, [result]) == (old self).left_of(payment)
  }

  claim every payment: Payment {
    if @has(payment) { (old self).has(payment) }
  }

  edit waiting = @by_target[target]
  next = waiting.pop() else panic("a payment with this target is left")
  amount = min(wanted, next.amount)
  if amount < next.amount { waiting.push(Share { ..next, amount: next.amount - amount }) }
  Share { ..next, amount }
}

// Takes up to `wanted` from the payments with this target that it `picks`, earliest first.
pub fn Funds.draw_where(
  edit self,
  target: Target,
  wanted: Amount,
  picks: fn(Payment) -> Bool,
) -> List<Share> {
  claim @left() + total(result) == (old self).left()
  claim every payment: Payment {
    @left_of(payment) + total_from(payment, result) == (old self).left_of(payment)
  }

  claim every share in result {
    (old self).has(share.payment) and share.payment.target == target
  }

  claim every payment: Payment {
    if @has(payment) { (old self).has(payment) }
  }

  take_last(edit @by_target[target], wanted, picks)
}

// Undoes a draw. Draws have to be undone latest first.
pub fn Funds.put_back(edit self, share: Share) {
  require share.amount > 0
  claim @left() == (old self).left() + share.amount
  claim every payment: Payment {
    @left_of(payment) == (old self).left_of(payment) + total_from(payment, [share])
  }

  claim every payment: Payment {
    if @has(payment) { (old self).has(payment) or payment == share.payment }
  }

  edit waiting = @by_target[share.payment.target]
  if waiting.last() is some(next) and next.payment == share.payment {
    waiting[waiting.size - 1].amount += share.amount
  } else {
    if waiting.last() is some(next) and next.payment.date < share.payment.date {
      panic("the earliest payments were drawn first")
    }

    waiting.push(share)
  }
}

pub fn Funds.left_over(self) -> List<Share> {
  claim total(result) == @left()
  claim every payment: Payment { total_from(payment, result) == @left_of(payment) }
  claim every share in result { @has(share.payment) }

  @by_target.values().flat_map(waiting => waiting)
}
