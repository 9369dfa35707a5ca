// Turns the accounts into a ranking of routines and a ranking of wakeup causes.
part proofs/ranking

import ./ledger { Account, Cost, Ledger, Purpose, add_cost, cost_at, sum_of }
import ./lines { Positive }
import ./processor { Named, Processor, calls_in }
import ./samples { Energy }

// `count` is the number of calls or wakeups. Only a routine has `with_callees`.
pub data Row { name: Text, count: Int, cost: Cost, with_callees: Energy? = none }

// The rows that were cut from the end of a ranking, taken together.
pub data Others { row_count: Int, energy: Energy }

pub spec fn row_energy(row: Row) -> Int { row.cost.code + row.cost.device_on + row.cost.idle_tail }
pub spec fn rows_sum(rows: [Row]) -> Int { rows.sum(row => row_energy(row)) }
pub spec fn others_energy(others: Others?) -> Int { others?.energy else 0 }

pub spec fn is_biggest_first(rows: [Row]) -> Bool {
  every at in 1..rows.size { row_energy(rows[at - 1]) >= row_energy(rows[at]) }
}

// Whether `named` is the first `top` rows of a ranking, or all of them with no `top`, and `others`
// stands for the rest unless they have no energy.
pub spec fn is_top_of(full: [Row], top: Positive?, named: [Row], others: Others?) -> Bool {
  cut = if top is some(count) { min(count, full.size) } else { full.size }
  named == full[..cut]
    and others_energy(others) == rows_sum(full[cut..])
    and if others is some(rest) {
      rest.energy > 0 and rest.row_count == full.size - cut
    } else {
      true
    }
}

// What was charged to the paths before `end` in which a routine is the one that's running.
pub spec fn own_cost(
  cpu: Processor,
  accounts: Ledger,
  routine: Int,
  purpose: Purpose,
  end: Int,
) -> Int {
  range_list(0, end).sum(path => if cpu.paths.get(path)?.routine == routine {
    cost_at(accounts.by_path, path).part(purpose)
  } else {
    0
  })
}

// What was charged while a routine was anywhere on the stack, counted once.
pub spec fn stack_cost(cpu: Processor, accounts: Ledger, routine: Int) -> Int {
  range_list(0, cpu.paths.size).sum(path => if calls_in(cpu.paths, path, routine) > 0 {
    sum_of([cost_at(accounts.by_path, path)])
  } else {
    0
  })
}

pub spec fn Row.shows_routine(self, routine: Int, cpu: Processor, accounts: Ledger) -> Bool {
  cpu.routines.items.get(routine) == Named { name: @name, count: @count }
    and @with_callees is some(energy)
    and energy == stack_cost(cpu, accounts, routine)
    and every purpose: Purpose {
      @cost.part(purpose) == own_cost(cpu, accounts, routine, purpose, cpu.paths.size)
    }
}

pub spec fn Row.shows_cause(self, cause: Int, cpu: Processor, accounts: Ledger) -> Bool {
  cpu.causes.items.get(cause) == Named { name: @name, count: @count }
    and @cost == cost_at(accounts.by_cause, cause)
}

pub fn routines(cpu: Processor, accounts: Ledger) -> List<Row> {
  claim rows_sum(result) == accounts.total and is_biggest_first(result)
  claim every row in result {
    any routine in 0..cpu.routines.items.size { row.shows_routine(routine, cpu, accounts) }
  }

  claim every named in cpu.routines.items {
    named.count == 0 or any row in result { row.name == named.name }
  }

  var costs = List<Cost>()
  for path, cost in accounts.by_path {
    invariant sum_of(costs) == sum_of(accounts.by_path[..path]) and path <= cpu.paths.size
    invariant every routine: Size {
      every purpose: Purpose {
        cost_at(costs, routine).part(purpose) == own_cost(cpu, accounts, routine, purpose, path)
      }
    }

    add_cost(edit costs, cpu.paths[path].routine, cost)
  }

  prove every routine: Size {
    every purpose: Purpose {
      cost_at(costs, routine).part(purpose)
        == own_cost(cpu, accounts, routine, purpose, cpu.paths.size)
    }
  } by {
    later_paths_cost_nothing(cpu, accounts, routine, cpu.paths.size)
  }

  var rows = named_rows(cpu.routines.items, costs)
  for routine, energy in with_callees(cpu, accounts) { rows[routine].with_callees = energy }
  prove every routine, row in rows { row.shows_routine(routine, cpu, accounts) }
  ranked(rows)
}

pub fn causes(cpu: Processor, accounts: Ledger) -> List<Row> {
  claim rows_sum(result) == accounts.total and is_biggest_first(result)
  claim every row in result {
    any cause in 0..cpu.causes.items.size { row.shows_cause(cause, cpu, accounts) }
  }

  claim every named in cpu.causes.items {
    named.count == 0 or any row in result { row.name == named.name }
  }

  ranked(named_rows(cpu.causes.items, accounts.by_cause))
}

// Cuts a ranking after `top` rows, if that's given. Returns the rest if they were charged anything,
// since the ranking wouldn't add up without them.
pub fn keep_top(edit rows: List<Row>, top: Positive?) -> Others? {
  claim is_top_of(old rows, top, rows, result)

  // No energy goes missing, and no drain is left out for a smaller one.
  claim rows_sum(rows) + others_energy(result) == rows_sum(old rows)
  claim if is_biggest_first(old rows) {
    every hidden in old rows {
      rows.has(hidden) or every row in rows { row_energy(row) >= row_energy(hidden) }
    }
  }

  rest = rows.split_off(min(try top, rows.size))
  energy = rest.sum(row => row.cost.total())
  if energy == 0 { none } else { Others { row_count: rest.size, energy } }
}

// Returns each routine's energy together with that of all that it called.
fn with_callees(cpu: Processor, accounts: Ledger) -> List<Energy> {
  claim result.size == cpu.routines.items.size
  claim every routine, energy in result { energy == stack_cost(cpu, accounts, routine) }

  var below = accounts.by_path.map(cost => cost.total())
  below.grow_to(cpu.paths.size, 0)

  // Children come after their parents, so each path is complete by the time that it's reached.
  var totals = List.filled(cpu.routines.items.size, Energy(0))
  prove every routine in 0..totals.size {
    left_for(cpu.paths, below, routine, cpu.paths.size) == stack_cost(cpu, accounts, routine)
  } by {
    all_is_left(cpu, accounts, below, routine, cpu.paths.size)
  }

  for index, path in reverse cpu.paths {
    invariant totals.size == cpu.routines.items.size and below.size >= cpu.paths.size
    invariant every routine, total in totals {
      total + left_for(cpu.paths, below, routine, index) == stack_cost(cpu, accounts, routine)
    }

    if not path.is_recursive { totals[path.routine] += below[index] }
    if path.parent is some(parent) and parent != processor.unknown.path {
      spec before = below
      below[parent] += below[index]
      prove every routine in 0..totals.size {
        left_for(cpu.paths, below, routine, index)
          == left_for(cpu.paths, before, routine, index)
            + if calls_in(cpu.paths, parent, routine) > 0 { before[index] } else { 0 }
      } by {
        one_path_grows(cpu.paths, before, below, parent, routine, index)
      }
    }
  }

  totals
}

fn named_rows(names: [Named], costs: [Cost]) -> List<Row> {
  require costs.size <= names.size
  claim rows_sum(result) == sum_of(costs) and result.size == names.size
  claim every index, row in result {
    row == Row { name: names[index].name, count: names[index].count, cost: cost_at(costs, index) }
  }

  var rows = names.map(named => Row { name: named.name, count: named.count, cost: Cost {} })
  for index, cost in costs { rows[index].cost = cost }
  rows
}

// Ties are in order of name. The built-in rows are left out if they have nothing to show.
fn ranked(take rows: List<Row>) -> List<Row> {
  claim rows_sum(result) == rows_sum(old rows) and is_biggest_first(result)
  claim every row in result { (old rows).has(row) }
  claim every row in old rows { row.count <= 0 or result.has(row) }

  rows.retain(row => row.count > 0 or row.cost.total() > 0)
  rows.sort_by(row => (-row.cost.total(), row.name[..]))
  rows
}
