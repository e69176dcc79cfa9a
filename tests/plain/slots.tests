// Hands out the numbered slots that objects live in, and knows which handles are still good. The
// rest of the heap keeps its data in lists that are indexed by slot.

// A slot's generation goes up when it's occupied and again when it's vacated, so it's odd while the
// slot is in use. A slot that gets this far is retired, since starting over would revive its old
// handles.
const retired_generation: u32 = 0xffff_fffe

// Refers to an object, and never to another that takes its place. Use it only with the heap that it
// came from.
pub type Handle { pub readonly slot: u32, generation: u32 } where generation % 2 == 1

Handle is Equal

pub type Slots {
  generations: List<u32>,
  vacant: List<u32>,

  // The slots in use, oldest first. A collection walks this list, so it doesn't pay for the empty
  // slots of a heap that used to be large.
  pub readonly occupied: List<u32>,
}

pub fn Slots.new() -> Slots { Slots { generations: [], vacant: [], occupied: [] } }

// How many slots there are, whether or not they're in use.
pub fn Slots.count(self) -> Size { @generations.size }

pub fn Slots.has(self, handle: Handle) -> Bool {
  @generations.get(handle.slot) == handle.generation
}

// The handle of an occupied slot.
pub fn Slots.handle(self, slot: u32) -> Handle { Handle { slot, generation: @generations[slot] } }

// Takes a vacant slot, or else the next new one. Returns none if all 2^32 are used up.
pub fn Slots.occupy(edit self) -> Handle? {
  slot = @vacant.pop() else { try @add_slot() }
  @generations[slot] += 1
  @occupied.push(slot)
  @handle(slot)
}

fn Slots.add_slot(edit self) -> u32? {
  slot = try u32.of(@generations.size)
  @generations.push(0)
  slot
}

// Vacates each occupied slot for which keep returns false.
pub fn Slots.retain(edit self, keep: fn(u32) -> Bool) {
  var kept = 0
  for at in 0..@occupied.size {
    slot = @occupied[at]
    if keep(slot) {
      @occupied[kept] = slot
      kept += 1
    } else {
      @generations[slot] += 1
      if @generations[slot] < retired_generation { @vacant.push(slot) }
    }
  }

  @occupied.truncate(kept)
}
