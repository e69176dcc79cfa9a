import ./bits { bit_of }

test "a handle isn't mistaken for the one that takes its slot" {
  var slots = Slots.new()
  first = try slots.occupy()
  kept = try slots.occupy()
  expect slots.retain(Bits { words: [bit_of(kept.slot)] }) == [Group { index: 0, bits: 0b01 }]
  expect not slots.has(first)

  second = try slots.occupy()
  expect second.slot == first.slot
  expect slots.has(second) and slots.has(kept) and not slots.has(first)
  expect slots.occupied.words == [0b11] and slots.occupied_count == 2 and slots.groups == [0]
}

test "a steady turnover needs no more slots" {
  var slots = Slots.new()
  for _ in 0..1000 {
    _ = try slots.occupy()
    _ = slots.retain(Bits {})
  }

  expect slots.generations.size == 1
}

test "a slot is retired before its generation can wrap around" {
  var slots = Slots.new()
  _ = try slots.occupy()
  _ = slots.retain(Bits {})
  slots.generations[0] = retired_generation - 2
  last = try slots.occupy()
  _ = slots.retain(Bits {})
  expect last.slot == 0 and (try slots.occupy()).slot == 1 and not slots.has(last)
}

test "slots are reused in rising order, and empty groups aren't listed" {
  var slots = Slots.new()
  for _ in 0..200 { _ = try slots.occupy() }
  _ = slots.retain(Bits { words: [0, 1] })
  expect slots.groups == [1]
  for slot in 0..201 {
    if slot != 64 { expect (try slots.occupy()).slot == slot }
  }

  expect slots.groups == [1, 0, 2, 3]
}
