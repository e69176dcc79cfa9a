import random

// Few keys and holders, so that the lists cross. The holders below this are objects.
const first_table: u32 = 3
const slot_count = 6

// Each is a holder, a key and a value.
type Triples = List<(u32, u32, u32)>

fn StepperWaiters.triples(self, slots: Slots) -> Triples {
  var found = Triples()
  for holder, waiters in @by_holder(slots) {
    for (key, value) in waiters { found.push((holder, key, value)) }
  }

  found
}

test "the waiters are those that were added, and haven't been removed or woken" (seed: u32) {
  var rng = random.new(seed)
  var slots = Slots.new()
  var waiting = StepperWaiters.new()
  var expected = Triples()
  for _ in 0..slot_count { _ = slots.occupy() }
  for value in 0..300 {
    holder = u32(rng.below(slot_count))
    key = u32(rng.below(slot_count))
    if rng.chance(0.01) {
      waiting.clear(slots)
      expected.clear()
    } else if rng.chance(0.2) {
      at = expected.find_last_where(((_, other, _)) => other == key)
      woken = at.map(found => expected.remove(found))
      expect waiting.wake_one(key) == woken.map(triple => (triple.0, triple.2))
    } else if holder < first_table {
      if rng.chance(0.2) {
        waiting.remove_held(holder)
        expected.retain(((other, _, _)) => other != holder)
      }

      waiting.add_held(holder, key, u32(value))
      expected.push((holder, key, u32(value)))
    } else {
      waiting.remove_entry(holder, key)
      expected.retain(triple => (triple.0, triple.1) != (holder, key))
      if rng.chance(0.7) {
        waiting.add_entry(holder, key, u32(value))
        expected.push((holder, key, u32(value)))
      }
    }

    expect waiting.triples(slots).sorted() == expected.sorted() and waiting.size == expected.size
  }
}

test "an entry that was added more than once is removed in one go" {
  var waiting = StepperWaiters.new()
  waiting.add_entry(1, 0, 9)
  if each(false, true) { waiting.remove_entry(2, 0) }
  for _ in 0..each(1, 2) { waiting.add_entry(1, 0, 9) }
  waiting.remove_entry(1, 0)
  expect not waiting.has(0) and waiting.size == 0
}
