// Keeps track of which objects have a finaliser, and whether it has run.
import ./bits { Bits, Group }

pub type Finalisers {
  registered: Bits = Bits {},            // The objects that have a finaliser, or have had one.
  pub readonly pending: Bits = Bits {},  // Those whose finaliser hasn't started.

  // The pending slots, in the order they were registered. Those that have just started stay here
  // until `forget_started`.
  order: List<u32> = [],
}
  claim every slot: u32 {
    if @pending.has(slot) { @registered.has(slot) }
  }
  claim every method except [reset] {
    every other: u32 {
      if (old self).has_started(other) { @has_started(other) }
    }
  }

pub spec fn Finalisers.has_started(self, slot: u32) -> Bool {
  opaque
  @registered.has(slot) and not @pending.has(slot)
}

pub fn Finalisers.new() -> Finalisers { Finalisers {} }

// Readies the slots of reclaimed objects for new ones.
pub fn Finalisers.reset(edit self, reclaimed: Group) {
  require reclaimed.within(@pending).is_empty()
  claim every slot: u32 {
    @has_started(slot) == ((old self).has_started(slot) and not reclaimed.has(slot))
  }

  @registered.remove_all(reclaimed)
}

// Returns false if the object has a finaliser, or has had one.
pub fn Finalisers.register(edit self, slot: u32) -> Bool {
  claim result != ((old @pending).has(slot) or (old self).has_started(slot))
  claim if result { @pending.has(slot) } else { identical(self, old self) }

  if @registered.has(slot) { return false }
  @registered.cover(Int(slot) + 1)
  @pending.cover(Int(slot) + 1)
  @registered.add(slot)
  @pending.add(slot)
  @order.push(slot)
  true
}

// The pending slots that aren't alive, in the order they were registered.
pub fn Finalisers.due(self, alive: Bits) -> List<u32> { @order.filter(slot => not alive.has(slot)) }

// Call this before running a finaliser, so that one that fails isn't run again.
pub fn Finalisers.start(edit self, slot: u32) {
  claim not (old self).has_started(slot) and @has_started(slot)

  if not @pending.has(slot) { panic("a finaliser runs at most once") }
  @pending.remove(slot)
}

pub fn Finalisers.forget_started(edit self) { @order.retain(slot => @pending.has(slot)) }
