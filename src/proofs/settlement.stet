// Why paying in order makes a deposit late only if it had no choice.
part of settlement

// A payment that's in time for a later deposit ranks after all that are in time for this one.
proof fn late_only_if_short(settled: Settlement, due: [Deposit]) {
  require is_by_deadline(due) and settled.accounts.map(account => account.deposit) == due
  require are_paid_in_order(settled.accounts, due)
  require every spare in settled.left_over {
    every at, account in settled.accounts { account.has_no_need_of(spare.payment, at, due) }
  }

  claim settled.is_late_only_if_short(due)

  prove every at, account in settled.accounts {
    every share in account.shares {
      if account.is_late_with_timely_money(share, due) {
        settled.had_nothing_spare_for(account.deposit)
      }
    }
  } by {
    prove every other: Payment {
      if account.is_late_with_timely_money(share, due) and is_in_time_for(other, due[at]) {
        not account.has_no_need_of(other, at, due)
      }
    }
  }
}
