// What each row of a report should be charged, as the claims use it. None of this is ever run.
part proofs/fairness

import ./history
import ./ledger { Account, Cost, Purpose }
import ./profile { Profile }
import ./ranking { Row }
import ./shares { Rounding }

// What the paths before `end` owe, of those in which a routine is the one that's running.
spec fn routine_due(
  found: Profile,
  routine: Int,
  purpose: Purpose,
  rounding: Rounding,
  end: Size,
) -> Int {
  range_list(0, end).sum(path => if found.processor.paths.get(path)?.routine == routine {
    history.due(found.stretches, Account { payer: :path(Size(path)), purpose }, rounding)
  } else {
    0
  })
}

// Whether a cost is what the routine owes, and has nothing for devices unless it switched one on.
pub spec fn is_fair_to_routine(cost: Cost, routine: Int, found: Profile) -> Bool {
  opaque

  paths = found.processor.paths
  (every purpose: Purpose {
    routine_due(found, routine, purpose, :down, paths.size)
      <= cost.part(purpose)
      <= routine_due(found, routine, purpose, :up, paths.size)
  })
    and (cost.device_on + cost.idle_tail == 0 or any index, path in paths {
      path.routine == routine and history.has_switched_on(found.events, :path(index))
    })
}

// The same, for a wakeup cause.
pub spec fn is_fair_to_cause(cost: Cost, cause: Size, found: Profile) -> Bool {
  opaque

  (every purpose: Purpose {
    history.is_fair(cost.part(purpose), found.stretches, Account { payer: :cause(cause), purpose })
  })
    and (cost.device_on + cost.idle_tail == 0
      or history.has_switched_on(found.events, :cause(cause)))
}
