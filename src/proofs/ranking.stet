part of ranking

proof fn later_paths_cost_nothing(cpu: Processor, accounts: Ledger, routine: Int, end: Int) {
  require end >= accounts.by_path.size
  decreases end
  claim every purpose: Purpose {
    own_cost(cpu, accounts, routine, purpose, end)
      == own_cost(cpu, accounts, routine, purpose, accounts.by_path.size)
  }

  if end > accounts.by_path.size { later_paths_cost_nothing(cpu, accounts, routine, end - 1) }
}

// What the paths before `end` have yet to add to a routine's energy with its callees.
spec fn left_for(paths: [processor.CallPath], below: [Int], routine: Int, end: Int) -> Int {
  decreases max(end, 0)

  if end <= 0 { return 0 }
  left_for(paths, below, routine, end - 1)
    + if calls_in(paths, end - 1, routine) > 0 { below.get(end - 1) else 0 } else { 0 }
}

proof fn all_is_left(cpu: Processor, accounts: Ledger, below: [Int], routine: Int, end: Int) {
  require 0 <= end <= below.size
  require every path, energy in below { energy == sum_of([cost_at(accounts.by_path, path)]) }
  decreases end
  claim left_for(cpu.paths, below, routine, end)
    == range_list(0, end).sum(path => if calls_in(cpu.paths, path, routine) > 0 {
      sum_of([cost_at(accounts.by_path, path)])
    } else {
      0
    })

  if end > 0 { all_is_left(cpu, accounts, below, routine, end - 1) }
}

proof fn one_path_grows(
  paths: [processor.CallPath],
  before: [Int],
  after: [Int],
  path: Int,
  routine: Int,
  end: Int,
) {
  require 0 <= path < before.size, after == before.with_item_at(path, after.get(path) else 0)
  decreases max(end, 0)
  claim left_for(paths, after, routine, end)
    == left_for(paths, before, routine, end)
      + if path < end and calls_in(paths, path, routine) > 0 {
        after[path] - before[path]
      } else {
        0
      }

  if end > 0 { one_path_grows(paths, before, after, path, routine, end - 1) }
}
