// The ephemerons that are waiting on their keys, during one marking.
//
// One that's met before its key joins a list on that key. A column's entries are already stored by
// key, so they all start waiting at once, when their table is traced.
import ./bits { Bits }
import ./objects { Objects }
import ./slots { Slots }
import ./tracing { Traced }

// A link in a list of waiters is a position in `Waiting.waiters`, counted from 1.
const end_of_list: u32 = 0

// An ephemeron's value, and the link to the next that waits on the same key.
data Waiter { value: u32, next: u32 }

// A column whose table has been traced, and how many waiters there were by then.
pub data OpenColumn { table: u32, waiters_before: u32 }

pub type Waiting {
  waiters: List<Waiter> = [],
  keys: Bits = Bits {},
  first_links: List<u32> = [],  // By slot, for the keys.
  pub readonly columns: List<OpenColumn> = [],
}

pub fn Waiting.new() -> Waiting { Waiting {} }

pub fn Waiting.clear(edit self, slots: Slots) {
  @keys.cover(slots.count())
  for index in slots.groups { @keys.words[index] = 0 }
  @waiters.clear()
  @columns.clear()
}

pub fn Waiting.add(edit self, key: u32, value: u32) {
  @waiters.push(Waiter { value, next: @first_link(key) })
  if key >= @first_links.size { @first_links.grow_to(Int(key) + 1, end_of_list) }
  @first_links[key] = u32(@waiters.size)
  @keys.add(key)
}

pub fn Waiting.add_column(edit self, table: u32) {
  @columns.push(OpenColumn { table, waiters_before: u32(@waiters.size) })
}

// Says that these keys will soon be woken.
pub inline fn Waiting.prefetch<T: Traced>(self, keys: [u32], objects: Objects<T>) {
  if not @waiters.is_empty() {
    for key in keys { @first_links.prefetch(key) }
  }

  for open in @columns {
    column = objects.column(open.table)
    for key in keys { column.attachments.prefetch(key) }
  }
}

// Visits the value of each ephemeron that waits on any of these keys.
pub inline fn Waiting.wake<T: Traced>(self, keys: [u32], objects: Objects<T>, visit: fn(u32)) {
  if not @waiters.is_empty() {
    for key in keys { _ = @follow(@first_link(key), end_of_list, visit) }
  }

  for open in @columns {
    column = objects.column(open.table)
    for key in keys {
      if column.get(key) is some(value) { visit(value) }
    }
  }
}

// Visits the value of each ephemeron that has waited on this key, even if it has been woken since.
// The latest to wait is first, whichever form its table has.
pub inline fn Waiting.each_value<T: Traced>(self, key: u32, objects: Objects<T>, visit: fn(u32)) {
  var link = @first_link(key)
  for open in reverse @columns {
    link = @follow(link, open.waiters_before, visit)
    if objects.column(open.table).get(key) is some(value) { visit(value) }
  }

  _ = @follow(link, end_of_list, visit)
}

// The value of one of the ephemerons that wait on this key.
pub inline fn Waiting.first_value<T: Traced>(self, key: u32, objects: Objects<T>) -> u32? {
  for open in @columns {
    if objects.column(open.table).get(key) is some(value) { return value }
  }

  if @keys.has(key) { @waiters[@first_links[key] - 1].value } else { none }
}

fn Waiting.first_link(self, key: u32) -> u32 {
  if @keys.has(key) { @first_links[key] } else { end_of_list }
}

// Follows a list until its link is no greater than `end`, and returns that link.
inline fn Waiting.follow(self, start: u32, end: u32, visit: fn(u32)) -> u32 {
  var link = start
  while link > end {
    waiter = @waiters[link - 1]
    visit(waiter.value)
    link = waiter.next
  }

  link
}
