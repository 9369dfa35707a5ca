// The accounts that energy is charged to. Each charge is entered twice: under the call path, and
// under the wakeup cause.
import ./processor { Owner }
import ./samples { Energy }

pub type Purpose = code | device_on | idle_tail

pub data Cost { code: Energy = 0, device_on: Energy = 0, idle_tail: Energy = 0 }

pub fn Cost.total(self) -> Energy { @code + @device_on + @idle_tail }

pub spec fn Cost.part(self, purpose: Purpose) -> Int {
  match purpose {
    :code => @code
    :device_on => @device_on
    :idle_tail => @idle_tail
  }
}

pub fn Cost.of(purpose: Purpose, energy: Energy) -> Cost {
  match purpose {
    :code => Cost { code: energy }
    :device_on => Cost { device_on: energy }
    :idle_tail => Cost { idle_tail: energy }
  }
}

pub fn Cost.plus(self, other: Cost) -> Cost {
  Cost {
    code: @code + other.code,
    device_on: @device_on + other.device_on,
    idle_tail: @idle_tail + other.idle_tail,
  }
}

pub spec fn sum_of(costs: [Cost]) -> Int {
  costs.sum(cost => cost.code + cost.device_on + cost.idle_tail)
}

pub spec fn cost_at(accounts: [Cost], index: Int) -> Cost { accounts.get(index) else Cost {} }

// Adds to an account, and opens it if the list doesn't reach that far yet.
pub fn add_cost(edit accounts: List<Cost>, index: Size, cost: Cost) {
  claim sum_of(accounts) == sum_of(old accounts) + cost.code + cost.device_on + cost.idle_tail
  claim cost_at(accounts, index) == cost_at(old accounts, index).plus(cost)
  claim every other: Size {
    other == index or cost_at(accounts, other) == cost_at(old accounts, other)
  }

  while accounts.size <= index { accounts.push(Cost {}) }
  accounts[index] = accounts[index].plus(cost)
}

// Each list ends at the last account that has been charged.
pub type Ledger {
  pub readonly by_path: List<Cost> = [],
  pub readonly by_cause: List<Cost> = [],
  pub readonly total: Energy = 0,
}
  claim sum_of(@by_path) == @total
  claim sum_of(@by_cause) == @total

// One figure in the ledger, for claims to name: what a path or a cause pays for one purpose.
pub data Account { payer: Payer, purpose: Purpose }
pub type Payer = path(Size) | cause(Size)

pub spec fn Payer.includes(self, owner: Owner) -> Bool {
  match self {
    :path(path) => owner.path == path
    :cause(cause) => owner.cause == cause
  }
}

// Whether a charge to this owner, for this purpose, goes to the account.
pub spec fn Account.takes(self, owner: Owner, purpose: Purpose) -> Bool {
  @payer.includes(owner) and @purpose == purpose
}

pub spec fn Ledger.paid(self, account: Account) -> Int {
  match account.payer {
    :path(path) => cost_at(@by_path, path).part(account.purpose)
    :cause(cause) => cost_at(@by_cause, cause).part(account.purpose)
  }
}

// What an account takes when energy is divided, from the shares of the first `count` owners.
pub spec fn Account.shares(
  self,
  owners: [Owner],
  count: Int,
  purpose: Purpose,
  energy: Int,
) -> Int {
  decreases count
  claim if energy == 0 { result == 0 }

  if not 0 < count <= owners.size { return 0 }
  @shares(owners, count - 1, purpose, energy)
    + if @takes(owners[count - 1], purpose) { (energy + count - 1) / owners.size } else { 0 }
}

pub fn Ledger.new() -> Ledger { Ledger {} }

pub fn Ledger.charge(edit self, owner: Owner, purpose: Purpose, energy: Energy) {
  claim @total == old @total + energy
  claim every account: Account {
    @paid(account)
      == (old self).paid(account) + if account.takes(owner, purpose) { energy } else { 0 }
  }

  cost = Cost.of(purpose, energy)
  add_cost(edit @by_path, owner.path, cost)
  add_cost(edit @by_cause, owner.cause, cost)
  @total += energy
}

// Charges equal shares. The few units that don't divide go to the last owners, one each.
pub fn Ledger.charge_equally(edit self, owners: [Owner], purpose: Purpose, energy: Energy) {
  require not owners.is_empty()
  claim @total == old @total + energy
  claim every account: Account {
    @paid(account)
      == (old self).paid(account) + account.shares(owners, owners.size, purpose, energy)
  }

  var left = energy
  for at, owner in owners {
    // Each owner who's left gets `least`, and the last `spare` of them get one more.
    spec least = energy / owners.size
    spec spare = energy % owners.size

    invariant left == least * (owners.size - at) + min(spare, owners.size - at)

    share = left / (owners.size - at)
    prove share == least + if spare >= owners.size - at { 1 } else { 0 }
    @charge(owner, purpose, share)
    left -= share
  }
}
