// Finds what's reachable. Each object is traced once, and nothing here recurses.
//
// An ephemeron whose key isn't marked yet joins a list on that key, and is woken when the key is
// traced. So each ephemeron is looked at no more than twice, whatever order they're met in.
// A column's entries are stored by key, so they all start waiting as soon as their table is traced.
//
// Marking has two phases. The first finds the live objects. The second finds the *condemned* ones,
// which are dead, but which a finaliser that's due can reach.
import ./bits { Bits, Group, bit_of, group_of }
import ./objects { Objects }
import ./slots { Slots }
import ./tracing { Traced, Tracer }

// Objects are traced in batches, and then their targets are marked. That lets the cache misses
// within each batch overlap.
const batch_size = 128

// A link in a list of waiters is a position in `Marker.waiters`, counted from 1.
const end_of_list: u32 = 0

// An ephemeron that was met before its key, and the link to the next that waits on the same key.
data Waiter { value: u32, next: u32 }

// A column whose table has been traced, and how many waiters there were by then.
data OpenColumn { table: u32, waiters_before: u32 }

// A group's condemned slots, and how many others are numbered ahead of them.
data Condemned { bits: u64 = 0, first_position: u32 = 0 }

// Of the sets and lists that go by slot or by group, only the parts that are in use mean anything.
pub type Marker {
  pub readonly marks: Bits = Bits {},
  untraced: List<u32> = [],  // A stack of the marked objects that have yet to be traced.
  batch: List<u32> = [],
  tracer: Tracer = Tracer.new(),

  waiters: List<Waiter> = [],
  awaited_keys: Bits = Bits {},
  first_waiters: List<u32> = [],  // By slot, for the awaited keys.
  columns: List<OpenColumn> = [],

  is_condemning: Bool = false,
  pub readonly alive: Bits = Bits {},  // What the first phase marked, once the second has begun.
  condemned: List<Condemned> = [],     // By group, once the second has ended.
  pub readonly condemned_count: Size = 0,
}

pub fn Marker.new() -> Marker { Marker {} }

// Unmarks every object, and forgets the ephemerons that were waiting.
pub fn Marker.reset(edit self, slots: Slots) {
  @marks.cover(slots.count())
  @awaited_keys.cover(slots.count())
  for index in slots.groups {
    @marks.words[index] = 0
    @awaited_keys.words[index] = 0
  }

  @waiters.clear()
  @columns.clear()
  @is_condemning = false
}

// Marks an object, and queues it for `spread`.
pub inline fn Marker.mark(edit self, slot: u32) {
  if @marks.has(slot) { return }
  @marks.add(slot)
  @untraced.push(slot)
}

// Marks everything that the marked objects lead to.
pub fn Marker.spread<T: Traced>(edit self, objects: Objects<T>) {
  @untraced.reverse()  // The first that was marked is traced first.
  while not @untraced.is_empty() {
    @batch.clear()
    while @batch.size < batch_size and @untraced.pop() is some(slot) { @batch.push(slot) }
    for slot in @batch { objects.trace(slot, edit @tracer) }
    for at in 0..@batch.size { @wake(@batch[at]) }
    for at in 0..@columns.size {
      column = objects.column(@columns[at].table)
      for key_at in 0..@batch.size {
        if column.get(@batch[key_at]) is some(value) { @mark(value) }
      }
    }

    for at in 0..@tracer.references.size {
      target = @tracer.references[at]
      if not @marks.has(target.slot) and objects.slots.has(target) { @mark(target.slot) }
    }

    for at in 0..@tracer.ephemerons.size {
      ephemeron = @tracer.ephemerons[at]
      if ephemeron.is_whole(objects.slots) {
        @mark_or_wait(ephemeron.key.slot, ephemeron.value.slot)
      }
    }

    for at in 0..@tracer.tables.size { @open_table(@tracer.tables[at], objects) }
    @tracer.clear()
  }
}

fn Marker.open_table<T: Traced>(edit self, table: u32, objects: Objects<T>) {
  match objects.entries(table) {
    :sparse(map) => for key, value in map { @mark_or_wait(key, value) }
    :column(column) => {
      @columns.push(OpenColumn { table, waiters_before: u32(@waiters.size) })

      // The keys that have been traced already won't wake their entries.
      for index, owners in column.owners.words {
        keys = Group { index: u32(index), bits: owners & @marks.words[index] }
        keys.each(key => @mark(column.attachments[key]))
      }
    }
  }
}

fn Marker.mark_or_wait(edit self, key: u32, value: u32) {
  if @marks.has(key) {
    @mark(value)

    // Ordering needs to find the ephemerons of a condemned key, so those join its list too.
    if not @is_condemning or @alive.has(key) { return }
  }

  @waiters.push(Waiter { value, next: @first_waiter(key) })
  @first_waiters.grow_to(Int(key) + 1, end_of_list)
  @first_waiters[key] = u32(@waiters.size)
  @awaited_keys.add(key)
}

fn Marker.first_waiter(self, key: u32) -> u32 {
  if @awaited_keys.has(key) { @first_waiters[key] } else { end_of_list }
}

fn Marker.wake(edit self, key: u32) {
  var link = @first_waiter(key)
  while link != end_of_list {
    waiter = @waiters[link - 1]
    @mark(waiter.value)
    link = waiter.next
  }
}

// Visits the value of each ephemeron that has waited on this key, even if it has been woken since.
// The latest to wait is first, whichever form its table has.
pub fn Marker.each_waiting_value<T: Traced>(self, key: u32, objects: Objects<T>, visit: fn(u32)) {
  var link = @first_waiter(key)
  for open in reverse @columns {
    link = @visit_waiters(link, open.waiters_before, visit)
    if objects.column(open.table).get(key) is some(value) { visit(value) }
  }

  _ = @visit_waiters(link, end_of_list, visit)
}

// Follows a list until its link is no greater than `end`, and returns that link.
inline fn Marker.visit_waiters(self, start: u32, end: u32, visit: fn(u32)) -> u32 {
  var link = start
  while link > end {
    waiter = @waiters[link - 1]
    visit(waiter.value)
    link = waiter.next
  }

  link
}

// The second phase, which starts from the unmarked objects that have a finaliser pending, and
// returns how many those are. The ephemerons that are waiting carry over to it.
pub fn Marker.condemn<T: Traced>(edit self, pending: Bits, objects: Objects<T>) -> Size {
  slots = objects.slots
  if slots.groups.all(index => pending.word(index) & ~@marks.word(index) == 0) { return 0 }

  @is_condemning = true
  @alive.cover(slots.count())
  for index in slots.groups {
    @alive.words[index] = @marks.word(index)
    Group { index, bits: pending.word(index) & ~@marks.word(index) }.each(slot => @mark(slot))
  }

  due_count = @untraced.size
  @spread(objects)
  @number_the_condemned(slots)
  due_count
}

fn Marker.number_the_condemned(edit self, slots: Slots) {
  @condemned.grow_to(@marks.words.size, Condemned {})
  @condemned_count = 0
  for index in slots.groups {
    bits = @marks.word(index) & ~@alive.word(index)
    @condemned[index] = Condemned { bits, first_position: u32(@condemned_count) }
    @condemned_count += bits.count_ones()
  }
}

pub fn Marker.is_condemned(self, slot: u32) -> Bool {
  @condemned[group_of(slot)].bits & bit_of(slot) != 0
}

// A condemned object's number, counted from 0.
pub fn Marker.position(self, slot: u32) -> u32 {
  group = @condemned[group_of(slot)]
  group.first_position + u32((group.bits & (bit_of(slot) - 1)).count_ones())
}
