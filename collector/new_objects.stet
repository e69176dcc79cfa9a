// Knows which objects are new in a collection in steps, and decides what a *flood* of them gets.
//
// Credit (accounts.stet) only pays for marking, and is lost while there's nothing to mark. So
// finalising a new object, or reviving one, comes out of the budget. To keep the number of steps in
// proportion, there's only time for as much of that as there were objects at the start.
import ./bits { Bits, Group, GroupIndex }
import ./phase { Phase }
import ./slots { Slots }

pub type NewObjects {
  members: Bits = Bits {},
  start_size: Size = 0,   // How many objects there were.
  added_count: Size = 0,  // The new objects, and their uses as an entry's table or owner.
}

pub fn NewObjects.new() -> NewObjects { NewObjects {} }

// It has to be new or cleared.
pub fn NewObjects.start(edit self, slots: Slots) {
  @members.cover(slots.count())
  @start_size = slots.occupied_count
  @added_count = 0
}

// Call this before any slot is vacated.
pub fn NewObjects.clear(edit self, slots: Slots) {
  for index in slots.groups { @members.clear_group(index) }
}

pub fn NewObjects.has(self, slot: u32) -> Bool { @members.has(slot) }

pub fn NewObjects.group(self, index: GroupIndex) -> Group { @members.group(index) }

pub fn NewObjects.add(edit self, slot: u32) {
  @members.cover(Int(slot) + 1)
  @members.add(slot)
  @added_count += 1
}

// A new object has been used as an entry's table or owner.
pub fn NewObjects.count_use(edit self) { @added_count += 1 }

// Whether there are too many to revive, so that they have to be kept for the next collection.
pub fn NewObjects.must_be_kept(self, phase: Phase) -> Bool {
  phase is :found_the_dead and @added_count > @start_size
}

// How many of these finalisers to run, from the first. Leaving all that come after keeps their
// order.
pub fn NewObjects.affordable_count(self, due: [u32]) -> Size {
  var new_count = 0
  for at, slot in due {
    new_count += Int(@has(slot))
    if new_count > @start_size { return at }
  }

  due.size
}
