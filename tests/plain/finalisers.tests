// Keeps track of which objects have a finaliser, and whether it has run.

// An object only ever moves to the right, unless its finaliser is withdrawn while it's pending.
type State = unregistered | pending | started

pub type Finalisers {
  states: List<State> = [],  // By slot.

  // The slots whose finalisers haven't run, in the order they were registered. Those that have just
  // started stay here until `forget_started`.
  pub readonly pending: List<u32> = [],
}

pub fn Finalisers.new() -> Finalisers { Finalisers {} }

// Readies a slot for a new object.
pub fn Finalisers.reset(edit self, slot: u32) {
  @states.grow_to(Int(slot) + 1, :unregistered)
  @states[slot] = :unregistered
}

// Returns false if the object has a finaliser, or has had one.
pub fn Finalisers.register(edit self, slot: u32) -> Bool {
  if @states[slot] is not :unregistered { return false }
  @states[slot] = :pending
  @pending.push(slot)
  true
}

// Returns false if the object has no finaliser pending.
pub fn Finalisers.withdraw(edit self, slot: u32) -> Bool {
  if @states[slot] is not :pending { return false }
  @states[slot] = :unregistered
  @pending.retain(other => other != slot)
  true
}

// Call this before running a finaliser, so that one that fails isn't run again.
pub fn Finalisers.start(edit self, slot: u32) {
  if @states[slot] is not :pending { panic("a finaliser runs at most once") }
  @states[slot] = :started
}

pub fn Finalisers.forget_started(edit self) { @pending.retain(slot => @states[slot] is :pending) }
