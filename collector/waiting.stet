// The ephemerons that are waiting on their keys, during one marking.
//
// One that's met before its key joins a list on that key. A column's entries are already stored by
// key, so they all start waiting at once, when their table is traced.
import ./bits { Bits, group_of }
import ./entries { Column, SideTable }
import ./shortcuts { Chains }
import ./slots { Slots }

// A link in a list of waiters is a position in `Waiting.waiters`, counted from 1.
const end_of_list: u32 = 0

// An ephemeron's value, and the link to the next that waits on the same key.
data Waiter { value: u32, next: u32 }

// A column whose table has been traced, and how many waiters there were by then.
pub data OpenColumn { table: u32, waiters_before: u32 }

pub type Waiting {
  waiters: List<Waiter> = [],
  keys: Bits = Bits {},
  key_groups: List<u32> = [],   // The groups that have any keys.
  first_links: List<u32> = [],  // By slot, for the keys.
  pub readonly columns: List<OpenColumn> = [],
}

pub fn Waiting.new() -> Waiting { Waiting {} }

pub fn Waiting.clear(edit self, slots: Slots) {
  @keys.cover(slots.count())
  for index in @key_groups { @keys.words[index] = 0 }
  @key_groups.clear()
  @waiters.clear()
  @columns.clear()
}

pub fn Waiting.add(edit self, key: u32, value: u32) {
  @waiters.push(Waiter { value, next: @first_link(key) })
  if key >= @first_links.size { @first_links.grow_to(Int(key) + 1, end_of_list) }
  @first_links[key] = u32(@waiters.size)
  if @keys.word(group_of(key)) == 0 { @key_groups.push(group_of(key)) }
  @keys.add(key)
}

pub fn Waiting.add_column(edit self, table: u32) {
  @columns.push(OpenColumn { table, waiters_before: u32(@waiters.size) })
}

pub fn Waiting.is_empty(self) -> Bool { @waiters.is_empty() and @columns.is_empty() }

// Visits the value of each ephemeron that waits on any of these keys.
pub inline fn Waiting.wake(
  self,
  keys: [u32],
  tables: [SideTable],
  edit scratch: List<u32>,
  visit: fn(u32),
) {
  if scratch.size < keys.size { scratch.grow_to(keys.size, 0) }
  if not @waiters.is_empty() {
    count = look_up(keys, @keys, @first_links, edit scratch)
    for link in scratch[..count] { _ = @follow(link, end_of_list, visit) }
  }

  for open in @columns {
    column = tables[open.table].column()
    count = look_up(keys, column.owners, column.attachments, edit scratch)
    for value in scratch[..count] { visit(value) }
  }
}

// Finds the items of the keys that are present, and returns how many there are. Nothing here
// branches on what it finds, so the cache misses all overlap.
fn look_up(keys: [u32], present: Bits, items: [u32], edit found: [u32]) -> Size {
  var count: Size = 0
  for key in keys {
    found[count] = key
    count += Int(present.has(key))
  }

  for edit key in found[..count] { key = items[key] }
  count
}

// Visits the value of each ephemeron that has waited on this key, even if it has been woken since.
// The latest to wait is first, whichever form its table has.
pub inline fn Waiting.each_value(self, key: u32, tables: [SideTable], visit: fn(u32)) {
  var link = @first_link(key)
  for open in reverse @columns {
    link = @follow(link, open.waiters_before, visit)
    if tables[open.table].column().get(key) is some(value) { visit(value) }
  }

  _ = @follow(link, end_of_list, visit)
}

fn Waiting.first_link(self, key: u32) -> u32 {
  if @keys.has(key) { @first_links[key] } else { end_of_list }
}

// Follows a list until its link is no greater than `end`, and returns that link.
inline fn Waiting.follow(self, start: u32, end: u32, visit: fn(u32)) -> u32 {
  var link = start
  while link > end {
    waiter = @waiters[link - 1]
    visit(waiter.value)
    link = waiter.next
  }

  link
}

// The chains in which each key leads to the value of one of the ephemerons that wait on it.
pub type WaitingChains { waiting: read Waiting, columns: List<read Column>, slot_count: Size }

pub fn Waiting.chains(self, tables: [SideTable], slot_count: Size) -> WaitingChains {
  var columns = List<read Column>()
  for open in @columns { columns.push(tables[open.table].column()) }
  WaitingChains { waiting: self, columns, slot_count }
}

pub WaitingChains is Chains {
  fn link_count(self) -> Size { @slot_count }

  fn next(self, link: u32) -> u32? {
    for column in @columns {
      if column.get(link) is some(value) { return value }
    }

    first = @waiting.first_link(link)
    if first == end_of_list { none } else { @waiting.waiters[first - 1].value }
  }

  fn prefetch(self, link: u32) {
    for column in @columns { column.attachments.prefetch(link) }
    if not @waiting.waiters.is_empty() { @waiting.first_links.prefetch(link) }
  }
}
