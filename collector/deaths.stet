// Counts how often each slot's object has been found dead. Raising the count clears all of that
// object's weak references, so the heap needn't know where they are.
//
// Reclaiming an object clears them too. So a death is only a bit while finalisers run, and is
// written down only if the object outlasts them.
import ./bits { Bits, Group, group_of }
import ./slots { Slots }

pub type Deaths {
  recorded: List<Int> = [],  // By slot, as far as the last that has had a death recorded.
  unsettled: Bits = Bits {},
}

pub fn Deaths.new() -> Deaths { Deaths {} }

pub spec fn Deaths.total(self, slot: u32) -> Int {
  tally(@recorded, slot) + Int(@unsettled.has(slot))
}

spec fn tally(recorded: [Int], slot: u32) -> Int {
  if slot < recorded.size { recorded[slot] } else { 0 }
}

pub fn Deaths.count(self, slot: u32) -> Int {
  claim result == @total(slot)

  (@recorded.get(slot) else 0) + Int(@unsettled.has(slot))
}

// Counts a death for each object that isn't alive. Call `settle` before any slot is vacated.
pub fn Deaths.add_all_but(edit self, alive: Bits, slots: Slots) {
  claim every slot: u32 {
    @total(slot)
      == (old self).total(slot)
        + Int(slots.occupied.has(slot) and not alive.has(slot) and not (old @unsettled).has(slot))
  }

  @unsettled.cover(slots.count())
  for at, index in slots.groups {
    invariant every slot: u32 {
      @unsettled.has(slot)
        == ((old @unsettled).has(slot)
          or (slots.groups[..at].has(group_of(slot))
            and slots.occupied.has(slot)
            and not alive.has(slot)))
    }

    @unsettled.add_all(slots.occupied.group(index).without(alive))
  }
}

// Keeps the new deaths of the survivors, and forgets those of the objects that will be reclaimed.
pub fn Deaths.settle(edit self, survivors: Bits, slots: Slots) {
  claim every slot: u32 {
    if survivors.has(slot) { @total(slot) == (old self).total(slot) }
  }

  @unsettled.cover(slots.count())
  for index in slots.groups {
    record(edit @recorded, @unsettled.group(index).within(survivors))
    @unsettled.clear_group(index)
  }
}

fn record(edit recorded: List<Int>, dead: Group) {
  claim every slot: u32 {
    tally(recorded, slot) == tally(old recorded, slot) + Int(dead.has(slot))
  }

  for slot in dead {
    invariant every other: u32 {
      if _rest.has(other) { dead.has(other) }
    }

    invariant every other: u32 {
      tally(recorded, other)
        == tally(old recorded, other) + Int(dead.has(other) and not _rest.has(other))
    }

    recorded.grow_to(Int(slot) + 1, 0)
    recorded[slot] += 1
  }
}
