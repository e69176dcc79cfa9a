// Sets of slots, with a bit for each, so that a collection can deal with 64 slots at a time.

pub const group_size = 64

// Some of the slots from `index * group_size` on.
pub data Group { index: u32, bits: u64 }

pub fn Group.size(self) -> Size { @bits.count_ones() }

// Visits the slots in rising order.
pub inline fn Group.each(self, visit: fn(u32)) {
  var left = @bits
  while left != 0 {
    visit(@index * group_size + u32(left.trailing_zeros()))
    left &= left - 1
  }
}

pub fn group_of(slot: u32) -> u32 { slot / group_size }

pub fn bit_of(slot: u32) -> u64 { u64(1) << (slot % group_size) }

// It has a word for each group, and has to be made to `cover` a slot before that's added.
pub data Bits { words: List<u64> = [] }

pub fn Bits.cover(edit self, slot_count: Size) {
  @words.grow_to(slot_count.ceil_div(group_size), 0)
}

// A group that isn't covered has no members.
pub fn Bits.word(self, group: u32) -> u64 { @words.get(group) else 0 }

pub fn Bits.has(self, slot: u32) -> Bool { @word(group_of(slot)) & bit_of(slot) != 0 }

pub fn Bits.add(edit self, slot: u32) { @words[group_of(slot)] |= bit_of(slot) }

pub fn Bits.remove(edit self, slot: u32) { @words[group_of(slot)] &= ~bit_of(slot) }

pub fn Bits.remove_all(edit self, group: Group) {
  if edit @words.get(group.index) is some(word) { word &= ~group.bits }
}
