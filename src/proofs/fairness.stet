// Why what's fair to each account is fair to each row.
part of fairness

pub proof fn every_row_is_fair(found: Profile) {
  require found.is_fair()

  spec cpu = found.processor
  claim every row: Row {
    every routine in 0..cpu.routines.items.size {
      if row.shows_routine(routine, cpu, found.accounts) {
        is_fair_to_routine(row.cost, routine, found)
      }
    }
  } by {
    routine_row_is_fair(found, row, routine)
  }

  claim every row: Row {
    every cause in 0..cpu.causes.items.size {
      if row.shows_cause(cause, cpu, found.accounts) { is_fair_to_cause(row.cost, cause, found) }
    }
  } by {
    cause_row_is_fair(found, row, cause)
  }
}

proof fn routine_row_is_fair(found: Profile, row: Row, routine: Int) {
  require found.is_fair(), row.shows_routine(routine, found.processor, found.accounts)
  claim is_fair_to_routine(row.cost, routine, found)

  prove every purpose: Purpose {
    paths_are_fair(found, routine, purpose, found.processor.paths.size)
  } by {
    paths_add_up(found, routine, purpose, found.processor.paths.size)
  }
}

proof fn cause_row_is_fair(found: Profile, row: Row, cause: Size) {
  require found.is_fair(), row.shows_cause(cause, found.processor, found.accounts)
  claim is_fair_to_cause(row.cost, cause, found)
}

spec fn paths_are_fair(found: Profile, routine: Int, purpose: Purpose, end: Size) -> Bool {
  cost = ranking.own_cost(found.processor, found.accounts, routine, purpose, end)
  routine_due(found, routine, purpose, :down, end)
      <= cost
      <= routine_due(found, routine, purpose, :up, end)
    and (purpose == :code or cost <= 0 or any index, path in found.processor.paths {
      path.routine == routine and history.has_switched_on(found.events, :path(index))
    })
}

proof fn paths_add_up(found: Profile, routine: Int, purpose: Purpose, end: Size) {
  require found.is_fair()
  decreases end
  claim paths_are_fair(found, routine, purpose, end)

  if end > 0 {
    paths_add_up(found, routine, purpose, end - 1)
    account = Account { payer: :path(end - 1), purpose }
    prove history.is_fair(found.accounts.paid(account), found.stretches, account)
  }
}
