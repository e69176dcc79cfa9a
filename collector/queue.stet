// The finalisers that a collection has yet to run, in their order.
//
// Removing one leaves a gap. Neighbouring gaps join, so that any number of them are passed in one
// go, and a step never pays for what was withdrawn long before it.

pub type Queue {
  slots: List<u32> = [],  // The next is last, and is never in a gap.

  // For each place in `slots`, this is 0 unless it's in a gap, and both ends of a gap have its
  // length. It's empty until the first removal, so a collection without any doesn't pay for it.
  gaps: List<u32> = [],
  places: List<u32> = [],  // By slot, once there are `gaps`. It's stale for slots that aren't here.

  gap_total: Size = 0,
  pub readonly popped_count: Size = 0,  // Since it was filled.
}

pub fn Queue.new() -> Queue { Queue {} }

// Replaces its contents with these distinct slots, of which the first will be taken first.
pub fn Queue.fill(edit self, take slots: List<u32>) {
  @gap_total = 0
  @popped_count = 0
  @gaps = []
  @slots = slots
  @slots.reverse()
}

pub fn Queue.size(self) -> Size { @slots.size - @gap_total }

pub fn Queue.is_empty(self) -> Bool { @slots.is_empty() }

pub inline fn Queue.pop(edit self) -> u32? {
  slot = try @slots.pop()
  @popped_count += 1
  if not @gaps.is_empty() { @pass_gap() }
  slot
}

// A slot that's at most this far ahead, for prefetching. It may have been removed.
pub fn Queue.peek(self, distance: Size) -> u32? { @slots.get(@slots.size - distance) }

// Removes the slot, if it's here. The first call after `fill` takes time for each slot, and the
// rest take constant time.
pub fn Queue.remove(edit self, slot: u32) {
  if @gaps.is_empty() { @find_places() }
  place = Int(@places.get(slot) else return)
  if @slots.get(place) != slot or @gaps[place] > 0 { return }

  first = place - (@gaps.get(place - 1) else 0)
  last = place + (@gaps.get(place + 1) else 0)
  for at in [first, place, last] { @gaps[at] = u32(last - first + 1) }
  @gap_total += 1
  @pass_gap()
}

fn Queue.find_places(edit self) {
  @gaps.grow_to(@slots.size, 0)
  @places.grow_to(Int(@slots.max() else return) + 1, 0)
  for place, slot in @slots { @places[slot] = u32(place) }
}

// Drops the gap at the end of `slots`, if there is one, and cuts `gaps` to match.
fn Queue.pass_gap(edit self) {
  length = @gaps.get(@slots.size - 1) else 0
  @gap_total -= length
  @slots.truncate(@slots.size - length)
  @gaps.truncate(@slots.size)
}
