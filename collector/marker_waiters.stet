// The ephemerons that are waiting on their keys, while the marker marks all at once.
//
// One that's met before its key joins a list on that key. A column's entries are already stored by
// key, so they all start waiting at once, when their table is traced.
import ./bits { Bits, GroupIndex, group_of }
import ./entries { Column, SideTable }
import ./frontier { Frontier }
import ./shortcuts { Chains }
import ./slots { Slots }

// A link in a list of waiters is a position in `MarkerWaiters.waiters`, counted from 1.
const end_of_list: u32 = 0

// An ephemeron's value, and the link to the next that waits on the same key.
data Waiter { key: ProofOnly<u32>, value: u32, next: u32 }

// A column whose table has been traced, and how many waiters there were by then.
pub data OpenColumn { table: u32, waiters_before: u32 }

pub type MarkerWaiters {
  waiters: List<Waiter> = [],
  keys: Bits = Bits {},
  key_groups: List<GroupIndex> = [],  // The groups that have any keys.
  first_links: List<u32> = [],        // By slot, for the keys.
  pub readonly columns: List<OpenColumn> = [],
}
  // A key's list has all of its waiters, and no others.
  claim every key: u32 {
    if @keys.has(key) {
      key < @first_links.size and is_latest(@first_links[key], key, @waiters, @waiters.size)
    }
  }
  claim every waiter in @waiters { @keys.has(waiter.key) }
  claim are_linked(@waiters)
  claim every key: u32 {
    if @keys.has(key) { @key_groups.has(group_of(key)) }
  }

// Whether the link is to the last of the first `count` waiters that has this key, if there is one.
spec fn is_latest(link: u32, key: u32, waiters: [Waiter], count: Int) -> Bool {
  link <= count <= waiters.size
    and (link == end_of_list or waiters[link - 1].key == key)
    and every at in Int(link)..count { waiters[at].key != key }
}

spec fn are_linked(waiters: [Waiter]) -> Bool {
  opaque
  every at, waiter in waiters { is_latest(waiter.next, waiter.key, waiters, at) }
}

// Whether an ephemeron with this key and value is in a list.
pub spec fn MarkerWaiters.lists(self, key: u32, value: u32) -> Bool {
  opaque
  any waiter in @waiters { waiter.key == key and waiter.value == value }
}

// Whether an ephemeron with this value waits on any of these keys, in a list or in a column.
pub spec fn MarkerWaiters.wakes(self, keys: [u32], value: u32, tables: [SideTable]) -> Bool {
  @lists_any(keys, value) or any open in @columns { attaches(tables, open.table, keys, value) }
}

spec fn MarkerWaiters.lists_any(self, keys: [u32], value: u32) -> Bool {
  opaque
  any key in keys { @lists(key, value) }
}

spec fn attaches(tables: [SideTable], table: u32, keys: [u32], value: u32) -> Bool {
  opaque
  table < tables.size
    and tables[table].entries is :column(column)
    and maps_to(keys, column.owners, column.attachments, value)
}

spec fn maps_to(keys: [u32], present: Bits, items: [u32], item: u32) -> Bool {
  opaque
  any key in keys { present.has(key) and items.get(key) == item }
}

pub fn MarkerWaiters.new() -> MarkerWaiters { MarkerWaiters {} }

pub fn MarkerWaiters.clear(edit self, slots: Slots) {
  claim @is_empty()

  @keys.cover(slots.count())
  for at, index in @key_groups {
    invariant every key: u32 {
      if @keys.has(key) {
        (old @keys).has(key) and not @key_groups[..at].has(group_of(key))
      }
    }

    @keys.clear_group(index)
  }

  @key_groups.clear()
  @waiters.clear()
  @columns.clear()
}

pub fn MarkerWaiters.add(edit self, key: u32, value: u32) {
  claim every k: u32 {
    every v: u32 {
      @lists(k, v) == ((k == key and v == value) or (old self).lists(k, v))
    }
  }

  @waiters.push(Waiter { key: proof_only(key), value, next: @first_link(key) })
  if key >= @first_links.size { @first_links.grow_to(Int(key) + 1, end_of_list) }
  @first_links[key] = u32(@waiters.size)
  if @keys.group(group_of(key)).is_empty() { @key_groups.push(group_of(key)) }
  @keys.add(key)
}

pub fn MarkerWaiters.add_column(edit self, table: u32) {
  @columns.push(OpenColumn { table, waiters_before: u32(@waiters.size) })
}

pub fn MarkerWaiters.is_empty(self) -> Bool { @waiters.is_empty() and @columns.is_empty() }

// Marks the value of each ephemeron that waits on any of these keys, and nothing else.
pub fn MarkerWaiters.wake(
  self,
  keys: [u32],
  tables: [SideTable],
  edit frontier: Frontier,
  edit scratch: List<u32>,
  prefetch: fn(u32),
) {
  claim every slot: u32 {
    frontier.marks.has(slot) == ((old frontier.marks).has(slot) or @wakes(keys, slot, tables))
  }

  claim frontier.has_grown_from(old frontier)

  if scratch.size < keys.size { scratch.grow_to(keys.size, 0) }
  @wake_lists(keys, edit frontier, edit scratch, prefetch)
  for at, open in @columns {
    invariant every slot: u32 {
      frontier.marks.has(slot)
        == ((old frontier.marks).has(slot)
          or @lists_any(keys, slot)
          or any i in 0..at { attaches(tables, @columns[i].table, keys, slot) })
    }

    wake_column(tables, open.table, keys, edit frontier, edit scratch, prefetch)
  }
}

inline fn MarkerWaiters.wake_lists(
  self,
  keys: [u32],
  edit frontier: Frontier,
  edit scratch: [u32],
  prefetch: fn(u32),
) {
  claim every slot: u32 {
    frontier.marks.has(slot) == ((old frontier.marks).has(slot) or @lists_any(keys, slot))
  }

  claim frontier.has_grown_from(old frontier)

  if @waiters.is_empty() { return }
  count = select(keys, @keys, edit scratch)
  present = scratch[..count]
  for key in present { @first_links.prefetch(key) }
  for at, key in present {
    invariant every slot: u32 {
      frontier.marks.has(slot)
        == ((old frontier.marks).has(slot) or any i in 0..at { @lists(present[i], slot) })
    }

    @wake_list(key, edit frontier, prefetch)
  }
}

inline fn MarkerWaiters.wake_list(self, key: u32, edit frontier: Frontier, prefetch: fn(u32)) {
  claim every slot: u32 {
    frontier.marks.has(slot) == ((old frontier.marks).has(slot) or @lists(key, slot))
  }

  claim frontier.has_grown_from(old frontier)

  var link = @first_link(key)
  while link != end_of_list {
    invariant link <= @waiters.size and (link == end_of_list or @waiters[link - 1].key == key)
    invariant every slot: u32 {
      if frontier.marks.has(slot) { (old frontier.marks).has(slot) or @lists(key, slot) }
    }

    invariant every at in Int(link)..@waiters.size {
      if @waiters[at].key == key { frontier.marks.has(@waiters[at].value) }
    }

    waiter = @waiters[link - 1]
    if frontier.mark(waiter.value) { prefetch(waiter.value) }
    link = waiter.next
  }
}

inline fn wake_column(
  tables: [SideTable],
  table: u32,
  keys: [u32],
  edit frontier: Frontier,
  edit scratch: [u32],
  prefetch: fn(u32),
) {
  claim every slot: u32 {
    frontier.marks.has(slot)
      == ((old frontier.marks).has(slot) or attaches(tables, table, keys, slot))
  }

  claim frontier.has_grown_from(old frontier)

  column = tables[table].column()
  count = look_up(keys, column.owners, column.attachments, edit scratch)
  values = scratch[..count]
  for at, value in values {
    invariant every slot: u32 {
      frontier.marks.has(slot) == ((old frontier.marks).has(slot) or values[..at].has(slot))
    }

    if frontier.mark(value) { prefetch(value) }
  }
}

// Finds the items of the keys that are present, and returns how many there are. Nothing here
// branches on what it finds, so the cache misses all overlap.
fn look_up(keys: [u32], present: Bits, items: [u32], edit found: [u32]) -> Size {
  claim result <= found.size
  claim every item: u32 {
    found[..result].has(item) == maps_to(keys, present, items, item)
  }

  count = select(keys, present, edit found)
  spec selected = found[..count]
  for at in 0..count {
    invariant every i in 0..count {
      if i < at { items.get(selected[i]) == found[i] } else { found[i] == selected[i] }
    }

    found[at] = items[found[at]]
  }

  prove every i in 0..count {
    selected.has(selected[i]) and maps_to(keys, present, items, found[i])
  }

  prove every key in keys {
    if present.has(key) {
      selected.has(key) and key < items.size and found[..count].has(items[key])
    }
  }

  count
}

// Finds the keys that are present, and returns how many there are.
inline fn select(keys: [u32], present: Bits, edit found: [u32]) -> Size {
  claim result <= found.size
  claim every key: u32 {
    found[..result].has(key) == (keys.has(key) and present.has(key))
  }

  var count: Size = 0
  for key in keys {
    found[count] = key
    count += Int(present.has(key))
  }

  count
}

// Visits the value of each ephemeron that has waited on this key, even if it has been woken since.
// The latest to wait is first, whichever form its table has.
pub inline fn MarkerWaiters.each_value(self, key: u32, tables: [SideTable], visit: fn(u32)) {
  var link = @first_link(key)
  for open in reverse @columns {
    link = @follow(link, open.waiters_before, visit)
    if tables[open.table].column().get(key) is some(value) { visit(value) }
  }

  _ = @follow(link, end_of_list, visit)
}

fn MarkerWaiters.first_link(self, key: u32) -> u32 {
  if @keys.has(key) { @first_links[key] } else { end_of_list }
}

// Follows a list until its link is no greater than `end`, and returns that link.
inline fn MarkerWaiters.follow(self, start: u32, end: u32, visit: fn(u32)) -> u32 {
  var link = start
  while link > end {
    waiter = @waiters[link - 1]
    visit(waiter.value)
    link = waiter.next
  }

  link
}

// The chains in which each key leads to the value of one of the ephemerons that wait on it.
pub type WaitingChains { waiting: read MarkerWaiters, columns: List<read Column>, slot_count: Size }

pub fn MarkerWaiters.chains(self, tables: [SideTable], slot_count: Size) -> WaitingChains {
  var columns = List<read Column>()
  for open in @columns { columns.push(tables[open.table].column()) }
  WaitingChains { waiting: self, columns, slot_count }
}

pub WaitingChains is Chains {
  fn link_count(self) -> Size { @slot_count }

  fn next(self, link: u32) -> u32? {
    for column in @columns {
      if column.get(link) is some(value) { return value }
    }

    first = @waiting.first_link(link)
    if first == end_of_list { none } else { @waiting.waiters[first - 1].value }
  }

  fn prefetch(self, link: u32) {
    for column in @columns { column.attachments.prefetch(link) }
    if not @waiting.waiters.is_empty() { @waiting.first_links.prefetch(link) }
  }
}
