// A side table's entries, as slots. Both objects of an entry are always present, since the entry
// goes with its owner, and keeps its attachment until then.
//
// A table that covers much of the heap is a *column*, which is indexed by the owner's slot. That
// needs no hashing, and has every entry already waiting on its key.
import ./bits { Bits, group_of, group_size }

// A table becomes a column once it has an entry for one slot in 16, and stops being one at one in
// 64. So a column's size, and the cost of looking in it for each object, are linear in its entries.
const slots_per_entry_to_enter = 16
const slots_per_entry_to_leave = 64
const smallest_column = 32

pub type Entries = sparse(Map<u32, u32>) | column(Column)

// A table's entries, and the slot that the table itself is in.
pub data SideTable { slot: u32, entries: Entries = :sparse(Map()) }

// A walk backward through the table with this number and slot, which can span many steps. The
// entries before its place have yet to be visited.
pub data Scan { number: u32, slot: u32, place: Size }

pub data Column {
  owners: Bits = Bits {},
  attachments: List<u32> = [],  // By slot, for the owners.
  size: Size = 0,
}

pub fn SideTable.column(self) -> read Column {
  :column(column) = @entries else panic("a table keeps its form while it's marked")
  column
}

pub fn Entries.get(self, owner: u32) -> u32? {
  match self {
    :sparse(map) => map.get(owner)
    :column(column) => column.get(owner)
  }
}

// Adds or replaces an entry. `slot_count` is how many slots the heap has, and `scan` is the one
// that's under way, in this table or any other. It still misses none of the entries that it had.
pub fn SideTable.put(edit self, owner: u32, attachment: u32, slot_count: Size, edit scan: Scan?) {
  if @entries is :column(column) and owner >= column.attachments.size {
    @entries.refit(slot_count)

    // A column that becomes a map keeps its order, so the scan's place moves to match.
    if @entries is :sparse(map) and edit scan is some(current) and current.slot == @slot {
      current.place = map.count((other, _) => other < current.place)
    }
  }

  match edit @entries {
    :column(column) => column.put(owner, attachment)
    :sparse(map) => {
      map[owner] = attachment

      // A map that's being scanned stays one, since a column would reorder it.
      if scan?.slot != @slot { @entries.refit(slot_count) }
    }
  }
}

pub fn Entries.remove(edit self, owner: u32) -> u32? {
  match edit self {
    :sparse(map) => map.swap_remove(owner)
    :column(column) => {
      attachment = try column.get(owner)
      column.owners.remove(owner)
      column.size -= 1
      attachment
    }
  }
}

// Visits each owner and its attachment.
pub fn Entries.each(self, visit: fn(u32, u32)) {
  match self {
    :sparse(map) => for owner, attachment in map { visit(owner, attachment) }
    :column(column) => for index in 0..column.owners.words.size {
      for owner in column.owners.group(u32(index)) { visit(owner, column.attachments[owner]) }
    }
  }
}

// Each entry has a *place* below this, which is its position in a map or its owner in a column.
pub fn Entries.place_count(self) -> Size {
  match self {
    :sparse(map) => map.size
    :column(column) => if column.size == 0 { 0 } else { column.attachments.size }
  }
}

// Moves back to the entry before this place, and returns its owner and attachment. While the form
// stays the same, no entry moves to a later place, so a scan misses none that's there throughout.
pub inline fn Entries.previous(self, edit place: Size) -> (u32, u32)? {
  match self {
    :sparse(map) => {
      place = try Size.of(min(place, map.size) - 1)
      (map.key_at(place), map.value_at(place))
    }
    :column(column) => {
      while place > 0 {
        place -= 1
        owner = u32(place)
        if column.get(owner) is some(attachment) { return (owner, attachment) }
        if column.owners.word(group_of(owner)) == 0 { place -= place % group_size }
      }

      none
    }
  }
}

// Removes the entries of the other owners.
pub fn Entries.retain(edit self, survivors: Bits) {
  match edit self {
    :sparse(map) => map.retain((owner, _) => survivors.has(owner))
    :column(column) => for index, edit owners in column.owners.words {
      dead = owners & ~survivors.word(u32(index))
      if dead == 0 { continue }
      owners &= ~dead
      column.size -= dead.count_ones()
    }
  }
}

// Changes to the other form, if that suits a heap with this many slots.
pub fn Entries.refit(edit self, slot_count: Size) {
  match self {
    :sparse(map) => if map.size >= max(smallest_column, slot_count / slots_per_entry_to_enter) {
      var column = Column {}
      @each((owner, attachment) => column.put(owner, attachment))
      self = :column(column)
    }
    :column(column) => if column.size < slot_count / slots_per_entry_to_leave {
      var map = Map<u32, u32>()
      @each((owner, attachment) => { map[owner] = attachment })
      self = :sparse(map)
    }
  }
}

pub fn Column.get(self, owner: u32) -> u32? {
  if @owners.has(owner) { @attachments[owner] } else { none }
}

fn Column.put(edit self, owner: u32, attachment: u32) {
  if owner >= @attachments.size {
    @owners.cover(Int(owner) + 1)
    @attachments.grow_to(@owners.words.size * group_size, 0)
  }

  @size += Int(not @owners.has(owner))
  @owners.add(owner)
  @attachments[owner] = attachment
}
