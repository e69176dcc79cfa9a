// Keeps track of which objects have a finaliser, and whether it has run.
import ./bits { Bits, Group }

pub type Finalisers {
  registered: Bits = Bits {},            // The objects that have a finaliser, or have had one.
  pub readonly pending: Bits = Bits {},  // Those whose finaliser hasn't started.

  // The pending slots, in the order they were registered. Those that have just started stay here
  // until `forget_started`.
  order: List<u32> = [],
}

pub fn Finalisers.new() -> Finalisers { Finalisers {} }

// Readies the slots of reclaimed objects for new ones.
pub fn Finalisers.reset(edit self, reclaimed: Group) { @registered.remove_all(reclaimed) }

// Returns false if the object has a finaliser, or has had one.
pub fn Finalisers.register(edit self, slot: u32) -> Bool {
  if @registered.has(slot) { return false }
  @registered.cover(Int(slot) + 1)
  @pending.cover(Int(slot) + 1)
  @registered.add(slot)
  @pending.add(slot)
  @order.push(slot)
  true
}

// The pending slots that aren't alive, in the order they were registered.
pub fn Finalisers.due(self, alive: Bits) -> List<u32> { @order.filter(slot => not alive.has(slot)) }

// Call this before running a finaliser, so that one that fails isn't run again.
pub fn Finalisers.start(edit self, slot: u32) {
  if not @pending.has(slot) { panic("a finaliser runs at most once") }
  @pending.remove(slot)
}

pub fn Finalisers.forget_started(edit self) { @order.retain(slot => @pending.has(slot)) }
