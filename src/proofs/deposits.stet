// `plan` decides each schedule by the crossings found so far. These lemmas show that it would
// decide the same by all of them.
part of deposits

spec fn have_same_members(a: [Crossing], b: [Crossing]) -> Bool {
  (every crossing in a { b.has(crossing) }) and every crossing in b { a.has(crossing) }
}

spec fn are_explained(
  deposits: [Deposit],
  crossings: [Crossing],
  ledger: Ledger,
  rules: Rules,
) -> Bool {
  every deposit in deposits {
    deposit.accumulation.keeps_to_schedule(crossings, ledger, rules)
      and deposit.names_its_cause(crossings, ledger, rules)
  }
}

proof fn new_crossings(
  before: [Deposit],
  parts: [Deposit],
  run: Accumulation,
  found: [Crossing],
  all: [Crossing],
  rules: Rules,
) {
  require have_same_members(found, crossings_in(before, rules))
  require parts.size > 0 and every part in parts { part.accumulation == run }
  require all == if run.crossing is some(crossing) { found + [crossing] } else { found }
  claim have_same_members(all, crossings_in(before + parts, rules))
}

spec fn is_too_late(crossing: Crossing, run: Accumulation, ledger: Ledger) -> Bool {
  run.ends_on() <= crossing.date
    or (ledger.days.get(run.end) is some(next) and next.date <= crossing.date)
}

// A switch starts after its crossing, so one that's found later changes nothing before it.
proof fn stay_explained(
  deposits: [Deposit],
  found: [Crossing],
  all: [Crossing],
  ledger: Ledger,
  calendar: Calendar,
) {
  require are_explained(deposits, found, ledger, calendar.rules)
  require every deposit in deposits { deposit.lies_in_accumulation(ledger, calendar) }
  require every crossing in found { all.has(crossing) }
  require every crossing in all {
    found.has(crossing)
      or every deposit in deposits { is_too_late(crossing, deposit.accumulation, ledger) }
  }

  claim are_explained(deposits, all, ledger, calendar.rules)

  prove are_explained(deposits, all, ledger, calendar.rules) by {
    prove every deposit in deposits {
      deposit.accumulation.keeps_to_schedule(all, ledger, calendar.rules)
        and deposit.names_its_cause(all, ledger, calendar.rules)
    } by {
      stays_explained(deposit, found, all, ledger, calendar)
    }
  }
}

proof fn stays_explained(
  deposit: Deposit,
  found: [Crossing],
  all: [Crossing],
  ledger: Ledger,
  calendar: Calendar,
) {
  require deposit.accumulation.keeps_to_schedule(found, ledger, calendar.rules)
  require deposit.names_its_cause(found, ledger, calendar.rules)
  require deposit.lies_in_accumulation(ledger, calendar)
  require every crossing in found { all.has(crossing) }
  require every crossing in all {
    found.has(crossing) or is_too_late(crossing, deposit.accumulation, ledger)
  }

  claim deposit.accumulation.keeps_to_schedule(all, ledger, calendar.rules)
  claim deposit.names_its_cause(all, ledger, calendar.rules)
}
