// Finds what's reachable a little at a time, while the heap is in use.
//
// The heap reports each change that could lead from a root or a marked object to an unmarked one.
// So whenever there's no work left, all that the roots lead to is marked. Changing an unmarked
// object marks nothing, since it will be traced as it is if marking ever gets there.
//
// The work that changes make doesn't come out of the budget. So every step gets that much further
// through what was there at the start, however fast the heap grows.
import ./bits { Bits }
import ./deferred { Deferred }
import ./frontier { Batch, Frontier }
import ./marking { Marker }
import ./objects { Objects }
import ./slots { Handle, Slots }
import ./tracing { Traced }

const batch_size = 128

// A table whose entries before some place have yet to be followed.
data Scan { number: u32, slot: u32, place: Size }

pub type Stepper {
  frontier: Frontier = Frontier {},
  batch: Batch = Batch {},
  deferred: Deferred = Deferred.new(),
  woken: List<u32> = [],      // The marked keys that may still have waiters.
  unscanned: List<u32> = [],  // The numbers of the traced tables that have yet to be scanned.
  scan: Scan? = none,

  // Roots are visited from the last to the first. Removing one moves the last into its place, so
  // none is missed.
  roots_left: Size = 0,

  // The marked objects that are new or have been edited, and so have to be traced in the next step.
  changed: Frontier = Frontier {},

  // Work that the next step does beyond its budget, to make up for what changes add to later ones.
  credit: Int = 0,
}
  claim every method except [clear] {
    every other: u32 {
      if (old self).marks().has(other) { @marks().has(other) }
    }
  }

pub fn Stepper.new() -> Stepper { Stepper {} }

pub fn Stepper.marks(self) -> read Bits { @frontier.marks }

// It has to be new or cleared.
pub fn Stepper.start(edit self, root_count: Size, slots: Slots) {
  @cover(slots.count())
  @roots_left = root_count
}

fn Stepper.cover(edit self, slot_count: Size) {
  @frontier.marks.cover(slot_count)
  @changed.marks.cover(slot_count)
}

// Forgets its marks and its work. Call this before any slot is vacated.
pub fn Stepper.clear(edit self, slots: Slots) {
  for index in slots.groups {
    @frontier.marks.clear_group(index)
    @changed.marks.clear_group(index)
  }

  @frontier.untraced.clear()
  @changed.untraced.clear()
  @deferred.clear(slots)
  @woken.clear()
  @unscanned.clear()
  @scan = none
  @credit = 0
}

pub fn Stepper.note_new(edit self, slot: u32) {
  @cover(Int(slot) + 1)
  @frontier.marks.add(slot)
  @changed.mark(slot)
}

pub fn Stepper.note_edit(edit self, slot: u32) {
  claim @frontier == old @frontier
  claim every other: u32 {
    @changed.marks.has(other)
      == ((old @changed.marks).has(other) or (other == slot and @marks().has(slot)))
  }

  if @marks().has(slot) { @changed.mark(slot) }
}

pub fn Stepper.note_root(edit self, slot: u32) {
  claim @marks().has(slot) and @frontier.has_grown_from(old @frontier)

  @frontier.mark(slot)
}

pub fn Stepper.note_entry(edit self, table: u32, owner: u32, attachment: u32) {
  if @marks().has(table) {
    @deferred.remove_entry(table, owner)
    @follow_entry(table, owner, attachment)
  }

  // A scan may meet the entry too, and each of the two may leave a waiter to be woken.
  @credit += 3
}

pub fn Stepper.note_detached(edit self, table: u32, owner: u32) {
  @deferred.remove_entry(table, owner)
}

// Catches up with the changes, and then marks for as long as the budget lasts. If any of it is
// left, marking is complete.
pub fn Stepper.advance<T: Traced>(
  edit self,
  edit budget: Int,
  roots: Map<Handle, Int>,
  objects: Objects<T>,
) {
  @roots_left = min(@roots_left, roots.size)
  @trace_changed(objects)
  _ = @spend(replace(edit @credit, 0), roots, objects)
  budget = @spend(budget, roots, objects)
}

fn Stepper.trace_changed<T: Traced>(edit self, objects: Objects<T>) {
  waiting_before = @deferred.size
  while @changed.untraced.pop() is some(slot) {
    @changed.marks.remove(slot)
    objects.trace(slot, edit @batch.tracer, T.trace)
    @replace_ephemerons(slot, objects.slots)
    @frontier.mark_targets(edit @batch, objects.slots, _ => {})
  }

  @batch.tracer.tables.clear()  // These are new, so `note_entry` has seen all their entries.
  @credit += max(0, @deferred.size - waiting_before)
}

// Does up to this much work, and returns what's left of the allowance.
fn Stepper.spend<T: Traced>(
  edit self,
  allowance: Int,
  roots: Map<Handle, Int>,
  objects: Objects<T>,
) -> Int {
  // It only stops early when there's nothing left to do.
  claim if result > 0 {
    @frontier.untraced.is_empty()
      and @woken.is_empty()
      and @roots_left == 0
      and @scan is none
      and @unscanned.is_empty()
  }

  var left = allowance
  while left > 0 {
    if not @frontier.untraced.is_empty() {
      left -= @trace_batch(min(left, batch_size), objects)
    } else if @woken.last() is some(key) {
      if @deferred.wake_one(key) is some(value) { @frontier.mark(value) }
      if not @deferred.has(key) { _ = @woken.pop() }
      left -= 1
    } else if @roots_left > 0 {
      @roots_left -= 1

      // A root that's newly marked is paid for when it's traced.
      if not @frontier.mark(roots.key_at(@roots_left).slot) { left -= 1 }
    } else if @scan is not none or not @unscanned.is_empty() {
      left -= @scan_batch(min(left, batch_size), objects)
    } else {
      break
    }
  }

  left
}

// Traces up to this many objects, and returns how many.
fn Stepper.trace_batch<T: Traced>(edit self, limit: Size, objects: Objects<T>) -> Size {
  @frontier.refill(edit @batch, limit)
  for at in 0..@batch.slots.size {
    slot = @batch.slots[at]
    if @deferred.has(slot) { @woken.push(slot) }
    objects.trace(slot, edit @batch.tracer, T.trace)
    if not @batch.tracer.ephemerons.is_empty() { @replace_ephemerons(slot, objects.slots) }
  }

  @frontier.mark_targets(edit @batch, objects.slots, slot => objects.prefetch(slot))
  for table in @batch.tracer.tables {
    if objects.tables[table].entries.place_count() > 0 { @unscanned.push(table) }
  }

  @batch.tracer.tables.clear()
  @batch.slots.size
}

// Deals with the ephemerons that this object has just reported, in place of any earlier ones.
fn Stepper.replace_ephemerons(edit self, holder: u32, slots: Slots) {
  @deferred.remove_held(holder)
  while @batch.tracer.ephemerons.pop() is some(ephemeron) {
    (key, value) = (ephemeron.key.slot, ephemeron.value.slot)
    if ephemeron.is_whole(slots) and not @try_to_mark(key, value) {
      @deferred.add_held(holder, key, value)
    }
  }
}

// Follows up to this many of one table's entries, and returns how many.
fn Stepper.scan_batch<T: Traced>(edit self, limit: Size, objects: Objects<T>) -> Size {
  var scan = @scan.take() else {
    number = @unscanned.pop() else panic("a table is left to scan")
    Scan {
      number,
      slot: objects.tables[number].slot,
      place: objects.tables[number].entries.place_count(),
    }
  }

  entries = objects.tables[scan.number].entries
  for followed in 0..limit {
    (owner, attachment) = entries.previous(edit scan.place) else return followed
    @follow_entry(scan.slot, owner, attachment)
  }

  @scan = scan
  limit
}

// Whether it's partway through this table, which has to keep its form until it's done.
pub fn Stepper.is_scanning(self, table: u32) -> Bool { @scan?.slot == table }

inline fn Stepper.follow_entry(edit self, table: u32, owner: u32, attachment: u32) {
  if not @try_to_mark(owner, attachment) { @deferred.add_entry(table, owner, attachment) }
}

// Marks an ephemeron's value, or returns false if that has to wait for the key.
inline fn Stepper.try_to_mark(edit self, key: u32, value: u32) -> Bool {
  if @marks().has(value) { return true }
  if not @marks().has(key) { return false }
  @frontier.mark(value)
  true
}

// Once the marker has adopted the marks, gives it the ephemerons that are still waiting.
pub fn Stepper.hand_over_waiters<T: Traced>(
  self,
  edit marker: Marker,
  roots: Map<Handle, Int>,
  objects: Objects<T>,
) {
  // The rooted holders go first, as they would in a whole collection.
  waiters = @deferred.by_holder(objects.slots)
  var holders = waiters.keys()
  holders.sort_by_int(holder => roots.position(objects.slots.handle(holder)) else roots.size)
  for holder in holders { marker.restore_waiters(holder, waiters[holder], objects) }
}
