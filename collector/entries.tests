import random

fn Entries.as_map(self) -> Map<u32, u32> {
  var map = Map<u32, u32>()
  @each((owner, attachment) => { map[owner] = attachment })
  map
}

fn SideTable.put_unscanned(edit self, owner: u32, attachment: u32, slot_count: Size) {
  var scan: Scan? = none
  @put(owner, attachment, slot_count, edit scan)
}

test "entries behave as a map does, whichever form they're in" (seed: u32) {
  var rng = random.new(seed)
  var side = SideTable { slot: 0 }
  var expected = Map<u32, u32>()
  var slot_count = 100
  for _ in 0..8 {
    slot_count += rng.below(slot_count)
    for _ in 0..rng.below(150) {
      owner = u32(rng.below(slot_count))
      expect side.entries.get(owner) == expected.get(owner)
      if rng.chance(0.8) {
        expected[owner] = u32(rng.below(slot_count))
        side.put_unscanned(owner, expected[owner], slot_count)
      } else {
        expect side.entries.remove(owner) == expected.swap_remove(owner)
      }
    }

    survivors = Bits {
      words: List.filled_by(slot_count / group_size + 1, _ => rng.next() | rng.next()),
    }

    side.entries.retain(survivors)
    expected.retain((owner, _) => survivors.has(owner))
    side.entries.refit(slot_count)
    expect side.entries.as_map() == expected
    if side.entries is :column(column) { expect column.size == expected.size }
  }
}

test "a column doesn't stretch to reach a distant owner" {
  var side = SideTable { slot: 0 }
  for owner in 0..100 { side.put_unscanned(u32(owner), 7, 100) }
  expect side.entries is :column(_)

  side.put_unscanned(1_000_000, 7, 1_000_001)
  expect side.entries is :sparse(map) and map.size == 101
}

test "a scan misses no entry as the table grows, and a column only grows if it's full enough" (
  seed: u32,
) {
  var rng = random.new(seed), side = SideTable { slot: 0 }, slot_count = 100
  for _ in 0..rng.below(200) {
    side.put_unscanned(u32(rng.below(slot_count)), 7, slot_count)
  }

  var unvisited = side.entries.as_map()
  var scan: Scan? = Scan { number: 0, slot: 0, place: side.entries.place_count() }
  while edit scan is some(current) and side.entries.previous(edit current.place) is some(entry) {
    _ = unvisited.swap_remove(entry.0)
    if not rng.chance(0.2) { continue }

    slot_count += rng.below(3000)
    places_before = side.entries.place_count()
    side.put(u32(rng.below(slot_count)), 7, slot_count, edit scan)
    places = side.entries.place_count()
    if places > places_before {
      expect places <= slots_per_entry_to_leave * (side.entries.as_map().size + 1)
    }
  }

  expect unvisited.is_empty()
}

test "a table changes form during another's scan, and leaves that where it was" {
  var side = SideTable { slot: 0 }, scan: Scan? = Scan { number: 1, slot: 1, place: 500 }
  for owner in 0..100 { side.put(u32(owner), 7, 100, edit scan) }
  expect side.entries is :column(_)

  side.put(1_000_000, 7, 1_000_001, edit scan)
  expect side.entries is :sparse(_) and scan?.place == 500
}
