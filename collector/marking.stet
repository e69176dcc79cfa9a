// Finds what's reachable. Nothing here recurses, and nothing unreachable is traced. An object is
// traced once, or on several cores at most once for each of them.
//
// An ephemeron whose key isn't marked yet waits on that key, and is woken when the key is traced.
// So nothing is rescanned, whatever order the ephemerons are met in.
//
// Marking has two phases. The first finds the live objects. The second finds the *condemned* ones,
// which are dead, but which a finaliser that's due can reach.
import ./bits { Bits, Group, bit_of, group_of }
import ./frontier { Batch, Frontier }
import ./marker_waiters { MarkerWaiters }
import ./objects { Objects }
import ./relay
import ./shortcuts { Shortcuts }
import ./slots { Slots }
import ./team { Team }
import ./tracing { Traced }

// Fewer objects than this aren't worth waking other cores for.
const least_to_share = 8192

// The objects whose finalisers are due are queued in at most this many goes, to keep the stack
// small.
const helpings = 8

// A group's condemned slots, and how many others are numbered ahead of them.
data Condemned { bits: u64 = 0, first_position: u32 = 0 }

// Of the sets and lists that go by group, only the groups that are in use mean anything.
pub type Marker {
  frontier: Frontier = Frontier {},
  batch: Batch = Batch {},
  pub readonly waiting: MarkerWaiters = MarkerWaiters.new(),
  team: Team = Team.new(),

  is_condemning: Bool = false,
  pub readonly alive: Bits = Bits {},  // What the first phase marked, once the second has begun.
  condemned: List<Condemned> = [],     // By group, once the second has ended.
  pub readonly condemned_count: Size = 0,
}

pub fn Marker.new() -> Marker { Marker {} }

pub fn Marker.marks(self) -> read Bits { @frontier.marks }

// Unmarks every object, and forgets the ephemerons that were waiting.
pub fn Marker.reset(edit self, slots: Slots) {
  @frontier.marks.cover(slots.count())
  for index in slots.groups { @frontier.marks.clear_group(index) }
  @waiting.clear(slots)
  @is_condemning = false
}

// Starts from the marks that a marking in steps has made, with no ephemerons waiting.
pub fn Marker.adopt(edit self, marks: Bits, slots: Slots) {
  @reset(slots)
  for index in slots.groups { @frontier.marks.add_all(marks.group(index)) }
}

// Has a marked holder's ephemerons wait again. `waiters` has all of those whose keys and values are
// unmarked.
pub fn Marker.restore_waiters<T: Traced>(
  edit self,
  holder: u32,
  waiters: [(u32, u32)],
  objects: Objects<T>,
) {
  if objects.table_number(holder) is some(table) and objects.tables[table].entries is :column(_) {
    @waiting.add_column(table)
  } else {
    for (key, value) in waiters { @waiting.add(key, value) }
  }
}

pub fn Marker.has_marked_all(self, set: Bits, slots: Slots) -> Bool {
  slots.groups.all(index => set.word(index) & ~@marks().word(index) == 0)
}

// Marks an object, and queues it for `spread`.
pub fn Marker.mark(edit self, slot: u32) { _ = @frontier.mark(slot) }

// Marks everything that the marked objects lead to.
pub fn Marker.spread<T: Traced>(edit self, objects: Objects<T>) {
  @frontier.untraced.reverse()  // The first that was marked is traced first.
  var traced = 0, shortcuts: Shortcuts? = none
  while not @frontier.untraced.is_empty() {
    if traced < objects.slots.price_of_a_pass() {
      traced += @frontier.step(edit @batch, objects, @waiting, T.trace)
    } else {
      if @frontier.is_narrow() { @leap(edit shortcuts, objects) }
      if not @frontier.is_narrow() { @share(objects) }
      traced = 0
    }

    @place_ephemerons(objects)
  }
}

// Has other cores help with the frontier, as far as the objects' type allows.
fn Marker.share<T: Traced>(edit self, objects: Objects<T>) {
  marked = objects.slots.groups.sum(index => @marks().word(index).count_ones())
  most_left = objects.slots.occupied_count - marked + @frontier.untraced.size
  if most_left < least_to_share { return }
  if T.can_trace_on_any_core and T.any_core_trace is some(trace_value) {
    @team.advance(edit @frontier, edit @batch.tracer, objects, @waiting, most_left, trace_value)
  } else {
    relay.advance(edit @frontier, edit @batch.tracer, objects, @waiting)
  }
}

// Widens the frontier, if it's on a chain of ephemerons. Shortcuts are found the first time.
fn Marker.leap<T: Traced>(edit self, edit shortcuts: Shortcuts?, objects: Objects<T>) {
  chains = @waiting.chains(objects.tables, objects.slots.count())
  starts = @frontier.untraced.filter(slot => chains.next(slot) is not none)
  if starts.is_empty() { return }

  // A shortcut only leads where the waiting ephemerons do, so it can't change what gets marked.
  found = shortcuts.take() else Shortcuts.find(chains)
  for start in starts { found.hop(start, chains, slot => @frontier.mark(slot)) }
  shortcuts = found
}

// Each ephemeron that the frontier has met either marks its value or starts to wait.
fn Marker.place_ephemerons<T: Traced>(edit self, objects: Objects<T>) {
  for at in 0..@batch.tracer.ephemerons.size {
    ephemeron = @batch.tracer.ephemerons[at]
    if ephemeron.is_whole(objects.slots) { @mark_or_wait(ephemeron.key.slot, ephemeron.value.slot) }
  }

  for at in 0..@batch.tracer.tables.size { @open_table(@batch.tracer.tables[at], objects) }
  @batch.tracer.clear()
}

fn Marker.open_table<T: Traced>(edit self, table: u32, objects: Objects<T>) {
  match objects.tables[table].entries {
    :sparse(map) => for key, value in map { @mark_or_wait(key, value) }
    :column(column) => {
      // Several helpers may have met the table.
      if @waiting.columns.any(open => open.table == table) { return }
      @waiting.add_column(table)

      // The keys that have been traced already won't wake their entries.
      for index in 0..column.owners.words.size {
        keys = column.owners.group(u32(index)).within(@marks())
        for key in keys { @mark(column.attachments[key]) }
      }
    }
  }
}

fn Marker.mark_or_wait(edit self, key: u32, value: u32) {
  if @marks().has(key) {
    @mark(value)

    // Ordering needs to find the ephemerons of a condemned key, so those join its list too.
    if not @is_condemning or @alive.has(key) { return }
  }

  @waiting.add(key, value)
}

// The second phase, which starts from the unmarked objects that have a finaliser pending, and
// returns how many those are. The ephemerons that are waiting carry over to it.
pub fn Marker.condemn<T: Traced>(edit self, pending: Bits, objects: Objects<T>) -> Size {
  slots = objects.slots
  if @has_marked_all(pending, slots) { return 0 }

  @is_condemning = true
  @alive.cover(slots.count())
  for index in slots.groups {
    @alive.words[index] = @marks().word(index)
    @frontier.marks.words[index] |= pending.word(index)
  }

  var due_count = 0
  for index in slots.groups {
    due = pending.group(index).without(@alive)
    for slot in due { @frontier.untraced.push(slot) }
    due_count += due.size()
    if @frontier.untraced.size > slots.occupied_count / helpings + least_to_share {
      @spread(objects)
    }
  }

  @spread(objects)
  @number_the_condemned(slots)
  due_count
}

fn Marker.number_the_condemned(edit self, slots: Slots) {
  @condemned.grow_to(@marks().words.size, Condemned {})
  @condemned_count = 0
  for index in slots.groups {
    bits = @marks().word(index) & ~@alive.word(index)
    @condemned[index] = Condemned { bits, first_position: u32(@condemned_count) }
    @condemned_count += bits.count_ones()
  }
}

// In order of their positions.
pub fn Marker.condemned_slots(self, slots: Slots) -> List<u32> {
  var found = List<u32>()
  found.reserve_exact(@condemned_count)
  for index in slots.groups {
    group = Group { index, bits: @condemned[index].bits }
    for slot in group { found.push(slot) }
  }

  found
}

pub fn Marker.is_condemned(self, slot: u32) -> Bool {
  @condemned[group_of(slot)].bits & bit_of(slot) != 0
}

// A condemned object's number, counted from 0.
pub fn Marker.position(self, slot: u32) -> u32 {
  group = @condemned[group_of(slot)]
  group.first_position + u32((group.bits & (bit_of(slot) - 1)).count_ones())
}
