// Turns the accounts into a ranking of routines and a ranking of wakeup causes.
import ./ledger { Cost, Ledger, add_cost, sum_of }
import ./processor { Named, Processor }
import ./samples { Energy }

// `count` is the number of calls or wakeups. Only a routine has `with_callees`.
pub data Row { name: Text, count: Int, cost: Cost, with_callees: Energy? = none }

pub spec fn row_energy(row: Row) -> Int { row.cost.code + row.cost.device_on + row.cost.idle_tail }
pub spec fn rows_sum(rows: [Row]) -> Int { rows.sum(row => row_energy(row)) }

pub spec fn is_biggest_first(rows: [Row]) -> Bool {
  every at in 1..rows.size { row_energy(rows[at - 1]) >= row_energy(rows[at]) }
}

pub fn routines(cpu: Processor, accounts: Ledger) -> List<Row> {
  claim rows_sum(result) == accounts.total and is_biggest_first(result)

  var costs = List<Cost>()
  for path, cost in accounts.by_path { add_cost(edit costs, cpu.paths[path].routine, cost) }

  var rows = named_rows(cpu.routines.items, costs)
  for routine, energy in with_callees(cpu, accounts) { rows[routine].with_callees = energy }
  ranked(rows)
}

pub fn causes(cpu: Processor, accounts: Ledger) -> List<Row> {
  claim rows_sum(result) == accounts.total and is_biggest_first(result)

  ranked(named_rows(cpu.causes.items, accounts.by_cause))
}

// Returns each routine's energy together with that of all that it called.
fn with_callees(cpu: Processor, accounts: Ledger) -> List<Energy> {
  var below = accounts.by_path.map(cost => cost.total())
  below.grow_to(cpu.paths.size, 0)

  // Children come after their parents, so each path is complete by the time that it's reached.
  var totals = List.filled(cpu.routines.items.size, Energy(0))
  for index, path in reverse cpu.paths {
    if not path.is_recursive { totals[path.routine] += below[index] }
    if path.parent is some(parent) and parent != processor.unknown.path {
      below[parent] += below[index]
    }
  }

  totals
}

fn named_rows(names: [Named], costs: [Cost]) -> List<Row> {
  require costs.size <= names.size
  claim rows_sum(result) == sum_of(costs)

  var rows = names.map(named => Row { name: named.name, count: named.count, cost: Cost {} })
  for index, cost in costs { rows[index].cost = cost }
  rows
}

// Ties are in order of name. The built-in rows are left out if they have nothing to show.
fn ranked(take rows: List<Row>) -> List<Row> {
  claim rows_sum(result) == rows_sum(old rows) and is_biggest_first(result)

  rows.retain(row => row.count > 0 or row.cost.total() > 0)
  rows.sort_by(row => (-row.cost.total(), row.name[..]))
  rows
}
