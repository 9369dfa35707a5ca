// Follows what the board's processor is running, and why it's awake.
//
// Energy is charged to a call path and not just to a routine. That lets the report show a caller
// what its callees cost, as when a driver switches on the radio for it.
import ./lines { problem }

// Who pays: an index into `paths` and an index into `causes`.
pub data Owner { path: Size, cause: Size }

// These two have the same index as paths, as routines and as causes.
pub const unknown = Owner { path: 0, cause: 0 }
pub const asleep = Owner { path: 1, cause: 1 }

// Every ranking may have rows with these names, so no routine or cause can use them.
pub const unassigned_name = "(unassigned)"
pub const unexplained_name = "(unexplained)"

// A routine, as called through one chain of callers. A parent comes before its children.
pub data CallPath {
  parent: Size?,
  routine: Size,
  is_recursive: Bool = false,  // whether the routine is also one of its callers
}

// How often a routine is on the stack in a call path. The empty path doesn't count as a caller.
pub spec fn calls_in(paths: [CallPath], path: Int, routine: Int) -> Int {
  decreases max(path, 0)
  claim result >= 0

  last = paths.get(path) else return 0
  caller = last.parent else 0
  (if last.routine == routine { 1 } else { 0 })
    + if 0 < caller < path { calls_in(paths, caller, routine) } else { 0 }
}

// `count` is how often the routine was called, or how often the cause woke the board.
pub data Named { name: Text, count: Int = 0 }

pub type Names { pub readonly items: List<Named>, indexes: Map<List<u8>, Size> = Map() }
  claim @items.size >= 2 and every named in @items { named.count >= 0 }
  claim every name, index in @indexes {
    2 <= index < @items.size and @items[index].name.bytes == name
  }
  claim every index in 2..@items.size { @indexes.get(@items[index].name.bytes) == index }

  // No name is listed twice.
  claim every later in 0..@items.size {
    every index in 0..later { @items[index].name != @items[later].name }
  }

// The built-in names aren't in `indexes`, so a trace that uses one is always noticed.
fn Names.new(unknown_name: Str) -> Names {
  proved require unknown_name != "(asleep)"

  Names { items: [Named { name: unknown_name }, Named { name: "(asleep)" }] }
}

// Counts one use of a name, and returns its index.
fn Names.count(edit self, name: [u8]) -> Size {
  claim if succeeds {
    2 <= result < @items.size and @items[result].name.bytes == name
  }

  claim @items.size >= old @items.size
    and every index, named in old @items { @items[index].name == named.name }

  index = @indexes.get(name) else @add(name)
  @items[index].count += 1
  index
}

fn Names.add(edit self, name: [u8]) -> Size {
  proved require not @indexes.has(name)

  text = name.utf8() else fail problem("the name isn't UTF-8")
  if text == @items[0].name
      or text == @items[1].name
      or text == unassigned_name
      or text == unexplained_name {
    fail problem("the name {text} is reserved")
  }

  index = @items.size
  @items.push(Named { name: text })
  @indexes[copy name] = index
  index
}

// The cause that a wake interrupted, and how many calls were on the stack then.
data Interrupted { cause: Size, depth: Size }

pub type Processor {
  pub readonly routines: Names = Names("(no routine)"),
  pub readonly causes: Names = Names("(unknown)"),
  pub readonly paths: List<CallPath> = [
    CallPath { parent: none, routine: 0 },
    CallPath { parent: none, routine: 1 },
  ],
  children: Map<(Size, Size), Size> = Map(),  // by parent and routine
  open_calls: List<Int> = [],                 // how often each routine is on the stack
  current: Owner = unknown,                   // kept through a sleep, since the stack is
  depth: Size = 0,                            // how many calls are on the stack
  interrupted: List<Interrupted> = [],        // outermost first
  is_asleep: Bool = false,
}
  claim @current.path < @paths.size and @paths[0] == CallPath { parent: none, routine: 0 }
  claim every index, path in @paths {
    caller = path.parent else 0
    (path.parent is none or caller < index)
      and path.is_recursive == (caller > 0 and calls_in(@paths, caller, path.routine) > 0)
  }

  claim every (parent, routine), index in @children {
    @paths.get(index) is some(path) and path.parent == parent and path.routine == routine
  }

  claim every routine: Size {
    routine < 2 or (@open_calls.get(routine) else 0) == calls_in(@paths, @current.path, routine)
  }

  // However many interrupts are open, only one cause is kept for each depth of the stack.
  claim every each in @interrupted { each.depth <= @depth }
  claim every later in 0..@interrupted.size {
    every at in 0..later { @interrupted[at].depth < @interrupted[later].depth }
  }

  claim if @is_asleep { @interrupted.is_empty() }

pub fn Processor.new() -> Processor { Processor {} }

pub fn Processor.owner(self) -> Owner {
  if @is_asleep { asleep } else { @current }
}

pub fn Processor.enter(edit self, name: [u8]) {
  claim (old @paths).is_prefix_of(@paths)
  claim if succeeds {
    before = (old self).owner()
    @owner().cause == before.cause
      and @paths.get(@owner().path) is some(path)
      and path.parent == before.path
      and @routines.items.get(path.routine)?.name.bytes == name
  }

  @expect_awake()
  routine = @routines.count(name)
  @open_calls.grow_to(@routines.items.size, 0)

  parent = @current.path
  path = @children.get_or_insert((parent, routine), @paths.size)
  if path == @paths.size {
    @paths.push(CallPath { parent, routine, is_recursive: @open_calls[routine] > 0 })
    prove every index in 0..path {
      every each: Size {
        calls_in(@paths, index, each) == calls_in(old @paths, index, each)
      }
    }
  }

  @open_calls[routine] += 1
  @current.path = path
  @depth += 1
}

pub fn Processor.exit(edit self, name: [u8]) {
  claim if succeeds {
    before = (old self).owner()
    @owner().path == (@paths.get(before.path)?.parent else before.path)
  }

  // The interrupts that began this deep or deeper are over, and the outermost gives its cause back.
  claim if succeeds {
    ended = (old @interrupted)[@interrupted.size..]
    @interrupted.is_prefix_of(old @interrupted)
      and (every each in @interrupted { each.depth < @depth })
      and (every each in ended { each.depth >= @depth })
      and @owner().cause == (ended.first()?.cause else (old self).owner().cause)
  }

  @expect_awake()
  path = @paths[@current.path]

  // With nothing on the stack, this ends a call that began before the trace did.
  if path.parent is some(parent) {
    running = @routines.items[path.routine].name
    if running.bytes != name {
      fail problem("{name.utf8_lossy()} can't exit while {running} is running")
    }

    @open_calls[path.routine] -= 1
    @current.path = parent
    @depth -= 1
  }

  while @interrupted.last() is some(last) and last.depth >= @depth {
    @current.cause = last.cause
    _ = @interrupted.pop()
  }
}

// If the board is already awake this is an interrupt, unless the trace hasn't shown it doing
// anything that could be interrupted.
pub fn Processor.wake(edit self, cause: [u8]) {
  claim if succeeds {
    @owner().path == old @current.path and @causes.items.get(@owner().cause)?.name.bytes == cause
  }

  index = @causes.count(cause)
  is_interrupt = not @is_asleep and @current != unknown

  // Interrupts at one depth end together, so only the first one's earlier cause can come back.
  if is_interrupt and @interrupted.last()?.depth != @depth {
    @interrupted.push(Interrupted { cause: @current.cause, depth: @depth })
  }

  @current.cause = index
  @is_asleep = false
}

pub fn Processor.sleep(edit self) {
  @expect_awake()
  @interrupted.clear()
  @is_asleep = true
}

fn Processor.expect_awake(self) {
  if @is_asleep {
    fail problem("the board is asleep, so a wake has to come first")
  }
}
