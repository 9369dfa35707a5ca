// Follows what the board's processor is running, and why it's awake.
//
// Energy is charged to a call path and not just to a routine. That lets the report show a caller
// what its callees cost, as when a driver switches on the radio for it.
import ./lines { problem }

// Who pays: an index into `paths` and an index into `causes`.
pub data Owner { path: Size, cause: Size }

// These two have the same index as paths, as routines and as causes.
pub const unknown = Owner { path: 0, cause: 0 }
pub const asleep = Owner { path: 1, cause: 1 }

// A routine, as called through one chain of callers. A parent comes before its children.
pub data CallPath {
  parent: Size?,
  routine: Size,
  is_recursive: Bool = false,  // whether the routine is also one of its callers
}

// `count` is how often the routine was called, or how often the cause woke the board.
pub data Named { name: Text, count: Int = 0 }

pub type Names { pub readonly items: List<Named>, indexes: Map<List<u8>, Size> = Map() }

// The built-in names aren't in `indexes`, so a trace that uses one is always noticed.
fn Names.new(unknown_name: Str) -> Names {
  Names { items: [Named { name: unknown_name }, Named { name: "(asleep)" }] }
}

// Counts one use of a name, and returns its index.
fn Names.count(edit self, name: [u8]) -> Size {
  index = @indexes.get(name) else @add(name)
  @items[index].count += 1
  index
}

fn Names.add(edit self, name: [u8]) -> Size {
  text = name.utf8() else fail problem("the name isn't UTF-8")
  if text == @items[0].name or text == @items[1].name or text == "(unassigned)" {
    fail problem("the name {text} is reserved")
  }

  index = @items.size
  @items.push(Named { name: text })
  @indexes[copy name] = index
  index
}

pub type Processor {
  pub readonly routines: Names = Names("(no routine)"),
  pub readonly causes: Names = Names("(unknown)"),
  pub readonly paths: List<CallPath> = [
    CallPath { parent: none, routine: 0 },
    CallPath { parent: none, routine: 1 },
  ],
  children: Map<(Size, Size), Size> = Map(),  // by parent and routine
  open_calls: List<Int> = [],                 // how often each routine is on the stack
  current: Owner = unknown,                   // kept through a sleep, since the stack is
  is_asleep: Bool = false,
}

pub fn Processor.new() -> Processor { Processor {} }

pub fn Processor.owner(self) -> Owner {
  if @is_asleep { asleep } else { @current }
}

pub fn Processor.enter(edit self, name: [u8]) {
  @expect_awake()
  routine = @routines.count(name)
  @open_calls.grow_to(@routines.items.size, 0)

  parent = @current.path
  path = @children.get_or_insert((parent, routine), @paths.size)
  if path == @paths.size {
    @paths.push(CallPath { parent, routine, is_recursive: @open_calls[routine] > 0 })
  }

  @open_calls[routine] += 1
  @current.path = path
}

pub fn Processor.exit(edit self, name: [u8]) {
  @expect_awake()
  path = @paths[@current.path]

  // With nothing on the stack, this ends a call that began before the trace did.
  parent = path.parent else return
  running = @routines.items[path.routine].name
  if running.bytes != name {
    fail problem("{name.utf8_lossy()} can't exit while {running} is running")
  }

  @open_calls[path.routine] -= 1
  @current.path = parent
}

// If the board is already awake, the new cause takes over.
pub fn Processor.wake(edit self, cause: [u8]) {
  @current.cause = @causes.count(cause)
  @is_asleep = false
}

pub fn Processor.sleep(edit self) {
  @expect_awake()
  @is_asleep = true
}

fn Processor.expect_awake(self) {
  if @is_asleep {
    fail problem("the board is asleep, so a wake has to come first")
  }
}
