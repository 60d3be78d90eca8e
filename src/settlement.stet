// Applies the recorded payments to the deposits, and finds those that were late.
import ./deposits { Deposit }
import ./money { Amount, Money }
import ./payments { Payment, Target }

// Part or all of a payment.
pub data Share { payment: Payment, amount: Amount }

pub type Account {
  pub readonly deposit: Deposit,
  pub readonly shares: List<Share> = [],
  pub readonly unpaid: Amount,
}
  // A deposit never takes more than it's owed, and what it hasn't had is still owed.
  claim @shares.sum(share => share.amount) + @unpaid == @deposit.days.sum(day => day.amount)

pub data Settlement { accounts: List<Account>, left_over: List<Share> }

pub fn Account.late_shares(self) -> List<Share> {
  claim every share in @shares {
    result.has(share) == (share.payment.date > @deposit.deadline.date)
  }

  claim every share in result { @shares.has(share) }

  @shares.filter(share => share.payment.date > @deposit.deadline.date)
}

// Takes what's still owed out of `available`, and returns the rest.
fn Account.accept(edit self, payment: Payment, available: Amount) -> Amount {
  amount = min(available, @unpaid)
  if amount > 0 {
    @shares.push(Share { payment, amount })
    @unpaid -= amount
  }

  available - amount
}

// `planned` has to be in the order in which it was withheld, and the accounts keep that order.
pub fn settle(planned: [Deposit], recorded: [Payment]) -> Settlement {
  // No deposit is dropped, and no cent of a payment is lost or counted twice.
  claim result.accounts.map(account => account.deposit) == planned
  claim applied(result.accounts) + total(result.left_over)
    == recorded.sum(payment => payment.amount)

  var accounts = planned.map(deposit => Account { deposit, unpaid: deposit.amount() })
  var left_over = List<Share>(), queues = Map<Target, List<Size>>()

  // Narrow payments go first, so that a wider one doesn't take the deposit that they were for.
  ordered = recorded.sorted_by(payment => (payments.breadth(payment.target), payment.date))
  for at, payment in ordered {
    invariant applied(accounts) + total(left_over) == ordered[..at].sum(each => each.amount)

    edit queue = queues.get_or_insert_by(payment.target, () => candidates(planned, payment.target))
    amount = apply(payment, edit queue, edit accounts)
    if amount > 0 { left_over.push(Share { payment, amount }) }
  }

  Settlement { accounts, left_over }
}

spec fn total(shares: [Share]) -> Money { shares.sum(share => share.amount) }

spec fn applied(accounts: [Account]) -> Money { accounts.sum(account => total(account.shares)) }

// The positions of the deposits that `target` covers. The last is the first to be paid.
fn candidates(planned: [Deposit], target: Target) -> List<Size> {
  start = planned.partition_point(deposit => target.starts_after(deposit.last_day()))
  end = planned.partition_point(deposit => not target.ends_before(deposit.first_day()))
  var positions = List<Size>()
  for at in start..end { positions.push(at) }
  positions.sorted_by(at => planned[at].deadline.date).reversed()
}

// Pays the accounts in `queue`, dropping each once it's settled, and returns what's left over.
fn apply(payment: Payment, edit queue: List<Size>, edit accounts: List<Account>) -> Amount {
  claim applied(accounts) + result == applied(old accounts) + payment.amount
  claim accounts.map(account => account.deposit) == (old accounts).map(account => account.deposit)

  var available = payment.amount
  while available > 0 and queue.last() is some(at) {
    invariant applied(accounts) + available == applied(old accounts) + payment.amount

    available = accounts[at].accept(payment, available)
    if accounts[at].unpaid == 0 { _ = queue.pop() }
  }

  available
}
