test "a handle isn't mistaken for the one that takes its slot" {
  var slots = Slots.new()
  first = try slots.occupy()
  kept = try slots.occupy()
  slots.retain(slot => slot == kept.slot)
  expect not slots.has(first)

  second = try slots.occupy()
  expect second.slot == first.slot
  expect slots.has(second) and slots.has(kept) and not slots.has(first)
  expect slots.occupied == [kept.slot, second.slot]
}

test "a steady turnover needs no more slots" {
  var slots = Slots.new()
  for _ in 0..1000 {
    _ = try slots.occupy()
    slots.retain(_ => false)
  }

  expect slots.generations.size == 1
}

test "a slot is retired before its generation can wrap around" {
  var slots = Slots { generations: [retired_generation - 2], vacant: [0], occupied: [] }
  last = try slots.occupy()
  slots.retain(_ => false)
  expect last.slot == 0 and (try slots.occupy()).slot == 1 and not slots.has(last)
}
