// Sets of slots, with a bit for each, so that a collection can deal with 64 slots at a time.

pub const group_size = 64

pub type GroupIndex = u32 where it < (1 << 32) / group_size

// Some of the slots from `index * group_size` on.
pub data Group { index: GroupIndex, bits: u64 }

pub spec fn Group.has(self, slot: u32) -> Bool {
  opaque
  group_of(slot) == @index and @bits & bit_of(slot) != 0
}

pub fn Group.size(self) -> Size {
  claim if result == 0 {
    every slot: u32 { not @has(slot) }
  }

  @bits.count_ones()
}

pub fn Group.is_empty(self) -> Bool {
  claim result == every slot: u32 { not @has(slot) }

  prove @bits == 0 or @has(@index * group_size + u32(@bits.trailing_zeros()))
  @bits == 0
}

// A group gives up its slots in rising order.
pub Group is Iterator {
  inline fn next(edit self) -> u32? {
    claim @index == old @index
    claim if result is some(first) {
      (old self).has(first)
    } else {
      every slot: u32 { not (old self).has(slot) }
    }

    claim every slot: u32 { @has(slot) == ((old self).has(slot) and slot != result) }

    if @bits == 0 { return none }
    first = @index * group_size + u32(@bits.trailing_zeros())
    @bits &= @bits - 1
    first
  }
}

pub fn Group.remove(edit self, slot: u32) {
  claim every other: u32 {
    if @has(other) { (old self).has(other) and other != slot }
  }

  @bits &= ~bit_of(slot)
}

pub fn Group.within(self, set: Bits) -> Group {
  claim result.index == @index
  claim every slot: u32 { result.has(slot) == (@has(slot) and set.has(slot)) }

  Group { index: @index, bits: @bits & set.word(@index) }
}

pub fn Group.without(self, set: Bits) -> Group {
  claim result.index == @index
  claim every slot: u32 { result.has(slot) == (@has(slot) and not set.has(slot)) }

  Group { index: @index, bits: @bits & ~set.word(@index) }
}

pub spec fn any_has(groups: [Group], slot: u32) -> Bool {
  any group in groups { group.has(slot) }
}

pub fn group_of(slot: u32) -> GroupIndex { slot / group_size }

pub fn bit_of(slot: u32) -> u64 { u64(1) << (slot % group_size) }

// It has a word for each group, and has to be made to `cover` a slot before that's added.
pub data Bits { words: List<u64> = [] }

pub fn Bits.cover(edit self, slot_count: Size) {
  claim every slot: u32 { @has(slot) == (old self).has(slot) }

  @words.grow_to(slot_count.ceil_div(group_size), 0)
}

// A group that isn't covered has no members.
pub fn Bits.word(self, group: u32) -> u64 { @words.get(group) else 0 }

pub fn Bits.group(self, index: GroupIndex) -> Group {
  claim result.index == index
  claim every slot: u32 { result.has(slot) == (group_of(slot) == index and @has(slot)) }

  Group { index, bits: @word(index) }
}

pub fn Bits.has(self, slot: u32) -> Bool { @word(group_of(slot)) & bit_of(slot) != 0 }

pub fn Bits.add(edit self, slot: u32) {
  claim every other: u32 { @has(other) == (other == slot or (old self).has(other)) }

  @words[group_of(slot)] |= bit_of(slot)
}

pub fn Bits.remove(edit self, slot: u32) {
  claim every other: u32 { @has(other) == (other != slot and (old self).has(other)) }

  @words[group_of(slot)] &= ~bit_of(slot)
}

pub fn Bits.remove_all(edit self, group: Group) {
  claim every slot: u32 { @has(slot) == ((old self).has(slot) and not group.has(slot)) }

  if edit @words.get(group.index) is some(word) { word &= ~group.bits }
}

pub fn Bits.add_all(edit self, group: Group) {
  claim every slot: u32 { @has(slot) == ((old self).has(slot) or group.has(slot)) }

  @words[group.index] |= group.bits
}

pub fn Bits.clear_group(edit self, index: GroupIndex) {
  claim every slot: u32 {
    @has(slot) == (group_of(slot) != index and (old self).has(slot))
  }

  @words[index] = 0
}
