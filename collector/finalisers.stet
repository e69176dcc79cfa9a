// Keeps track of which objects have a finaliser, and whether it has run.
import ./bits { Bits, Group }

pub type Finalisers {
  registered: Bits = Bits {},            // The objects whose finaliser is pending or has started.
  pub readonly pending: Bits = Bits {},  // Those whose finaliser hasn't started.

  // The pending slots, in the order they were registered. Those that have started or been
  // withdrawn stay here until `tidy`, so only a slot's last place counts.
  order: List<u32> = [],
  withdrawn_count: Size = 0,  // Since `tidy`.
  seen: Bits = Bits {},       // It's empty except during `tidy`, which reuses its memory.
}
  claim every slot: u32 {
    if @pending.has(slot) { @registered.has(slot) }
  }
  claim every method except [reset] {
    every other: u32 {
      if (old self).has_started(other) { @has_started(other) }
    }
  }

pub spec fn Finalisers.has_started(self, slot: u32) -> Bool {
  opaque
  @registered.has(slot) and not @pending.has(slot)
}

pub fn Finalisers.new() -> Finalisers { Finalisers {} }

// Readies the slots of reclaimed objects for new ones.
pub fn Finalisers.reset(edit self, reclaimed: Group) {
  require reclaimed.within(@pending).is_empty()
  claim every slot: u32 {
    @has_started(slot) == ((old self).has_started(slot) and not reclaimed.has(slot))
  }

  @registered.remove_all(reclaimed)
}

// Returns false if the object's finaliser is pending or has started.
pub fn Finalisers.register(edit self, slot: u32) -> Bool {
  claim result != ((old @pending).has(slot) or (old self).has_started(slot))
  claim if result { @pending.has(slot) } else { identical(self, old self) }

  if @registered.has(slot) { return false }
  @registered.cover(Int(slot) + 1)
  @pending.cover(Int(slot) + 1)
  @registered.add(slot)
  @pending.add(slot)
  @order.push(slot)
  true
}

// Returns false if the object has no finaliser pending.
pub fn Finalisers.withdraw(edit self, slot: u32) -> Bool {
  claim result == (old @pending).has(slot)
  claim every other: u32 {
    @pending.has(other) == (other != slot and (old @pending).has(other))
      and @has_started(other) == (old self).has_started(other)
  }

  claim result or identical(self, old self)

  if not @pending.has(slot) { return false }
  @pending.remove(slot)
  @registered.remove(slot)
  @withdrawn_count += 1

  // Waiting until half are withdrawn makes this constant time on average.
  if @withdrawn_count > @order.size / 2 { @tidy() }
  true
}

// The pending slots that aren't alive, in the order they were registered.
pub fn Finalisers.due(edit self, alive: Bits) -> List<u32> {
  if @withdrawn_count > 0 { @tidy() }
  @order.filter(slot => not alive.has(slot))
}

// Call this before running a finaliser, so that one that fails isn't run again.
pub fn Finalisers.start(edit self, slot: u32) {
  claim not (old self).has_started(slot) and @has_started(slot)

  if not @pending.has(slot) { panic("a finaliser runs at most once") }
  @pending.remove(slot)
}

// Forgets the registrations that have started or been withdrawn.
pub fn Finalisers.tidy(edit self) {
  @order.retain(slot => @pending.has(slot))
  if @withdrawn_count > 0 { keep_last_of_each(edit @order, edit @seen) }
  @withdrawn_count = 0
}

fn keep_last_of_each(edit slots: List<u32>, edit seen: Bits) {
  slots.reverse()
  slots.retain(slot => {
    if seen.has(slot) { return false }
    seen.cover(Int(slot) + 1)
    seen.add(slot)
    true
  })

  slots.reverse()
  for slot in slots { seen.remove(slot) }
}
