// Counts how often each slot's object has been found dead. Raising the count clears all of that
// object's weak references, so the heap needn't know where they are.
//
// Reclaiming an object clears them too. So a death is only a bit while finalisers run, and is
// written down only if the object outlasts them.
import ./bits { Bits }
import ./slots { Slots }

pub type Deaths {
  recorded: List<Int> = [],  // By slot, as far as the last that has had a death recorded.
  unsettled: Bits = Bits {},
}

pub fn Deaths.new() -> Deaths { Deaths {} }

pub fn Deaths.count(self, slot: u32) -> Int {
  (@recorded.get(slot) else 0) + Int(@unsettled.has(slot))
}

// Counts a death for each object that isn't alive. Call `settle` before any slot is vacated.
pub fn Deaths.add_all_but(edit self, alive: Bits, slots: Slots) {
  @unsettled.cover(slots.count())
  for index in slots.groups {
    @unsettled.set_group(slots.occupied.group(index).without(alive))
  }
}

// Keeps the new deaths of the survivors, and forgets those of the objects that will be reclaimed.
pub fn Deaths.settle(edit self, survivors: Bits, slots: Slots) {
  @unsettled.cover(slots.count())
  for index in slots.groups {
    kept = @unsettled.group(index).within(survivors)
    @unsettled.clear_group(index)
    for slot in kept {
      @recorded.grow_to(Int(slot) + 1, 0)
      @recorded[slot] += 1
    }
  }
}
