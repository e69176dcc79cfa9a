import random

fn Entries.as_map(self) -> Map<u32, u32> {
  var map = Map<u32, u32>()
  @each((owner, attachment) => { map[owner] = attachment })
  map
}

test "entries behave as a map does, whichever form they're in" (seed: u32) {
  var rng = random.new(seed)
  var entries = Entries.sparse(Map())
  var expected = Map<u32, u32>()
  var slot_count = 100
  for _ in 0..8 {
    slot_count += rng.below(slot_count)
    for _ in 0..rng.below(150) {
      owner = u32(rng.below(slot_count))
      expect entries.get(owner) == expected.get(owner)
      if rng.chance(0.8) {
        expected[owner] = u32(rng.below(slot_count))
        entries.put(owner, expected[owner], slot_count)
      } else {
        expect entries.remove(owner) == expected.swap_remove(owner)
      }
    }

    survivors = Bits {
      words: List.filled_by(slot_count / group_size + 1, _ => rng.next() | rng.next()),
    }

    entries.retain(survivors)
    expected.retain((owner, _) => survivors.has(owner))
    entries.refit(slot_count)
    expect entries.as_map() == expected
    if entries is :column(column) { expect column.size == expected.size }
  }
}

test "a column doesn't stretch to reach a distant owner" {
  var entries = Entries.sparse(Map())
  for owner in 0..100 { entries.put(u32(owner), 7, 100) }
  expect entries is :column(_)

  entries.put(1_000_000, 7, 1_000_001)
  expect entries is :sparse(map) and map.size == 101
}

test "a walk misses no entry as the table grows, and a column only grows if it's full enough" (
  seed: u32,
) {
  var rng = random.new(seed), entries = Entries.sparse(Map()), slot_count = 100
  for _ in 0..rng.below(200) { entries.put(u32(rng.below(slot_count)), 7, slot_count) }
  var unvisited = entries.as_map(), place = entries.place_count()
  while entries.previous(edit place) is some((owner, _)) {
    _ = unvisited.swap_remove(owner)
    if not rng.chance(0.2) { continue }

    slot_count += rng.below(3000)
    places_before = entries.place_count()
    entries.put_during_walk(u32(rng.below(slot_count)), 7, slot_count, edit place)
    if entries.place_count() > places_before {
      expect entries.place_count() <= slots_per_entry_to_leave * (entries.as_map().size + 1)
    }
  }

  expect unvisited.is_empty()
}
