// Finds what's reachable a little at a time, while the heap is in use.
//
// The heap reports each change that could lead from a root or a marked object to an unmarked one.
// So whenever there's no work left, all that the roots lead to is marked. Changing an unmarked
// object marks nothing, since it will be traced as it is if marking ever gets there. A new object
// starts unmarked too, so it keeps nothing alive until something leads to it.
//
// This module only marks. accounts.stet decides what the work costs, and new_objects.stet decides
// what a flood of new objects gets.
import ./accounts { Accounts }
import ./bits { Bits }
import ./entries { Scan }
import ./frontier { Batch, Frontier }
import ./marking { Marker }
import ./new_objects { NewObjects }
import ./objects { Objects }
import ./phase { Phase }
import ./slots { Handle, Slots }
import ./stepper_waiters { StepperWaiters }
import ./tracing { Traced }

const batch_size = 128

pub type Stepper {
  frontier: Frontier = Frontier {},
  batch: Batch = Batch {},
  waiting: StepperWaiters = StepperWaiters.new(),
  woken: List<u32> = [],      // The marked keys that may still have waiters.
  unscanned: List<u32> = [],  // The numbers of the traced tables that have yet to be scanned.
  scan: Scan? = none,

  // Roots are visited from the last to the first. Removing one moves the last into its place, so
  // none is missed.
  roots_left: Size = 0,

  // The marked objects that have been edited, and so have to be traced again in the next step.
  changed: Frontier = Frontier {},

  accounts: Accounts = Accounts.new(),
  pub readonly new_objects: NewObjects = NewObjects.new(),
}
  claim every method except [clear] {
    every other: u32 {
      if (old self).marks().has(other) { @marks().has(other) }
    }
  }

pub fn Stepper.new() -> Stepper { Stepper {} }

pub fn Stepper.marks(self) -> read Bits { @frontier.marks }

// It has to be new or cleared.
pub fn Stepper.start(edit self, root_count: Size, slots: Slots) {
  @cover(slots.count())
  @roots_left = root_count
  @new_objects.start(slots)
}

fn Stepper.cover(edit self, slot_count: Size) {
  @frontier.marks.cover(slot_count)
  @changed.marks.cover(slot_count)
}

// Forgets its marks and its work. Call this before any slot is vacated.
pub fn Stepper.clear(edit self, slots: Slots) {
  for index in slots.groups {
    @frontier.marks.clear_group(index)
    @changed.marks.clear_group(index)
  }

  @frontier.untraced.clear()
  @changed.untraced.clear()
  @waiting.clear(slots)
  @woken.clear()
  @unscanned.clear()
  @scan = none
  @accounts = Accounts.new()
  @new_objects.clear(slots)
}

pub fn Stepper.note_new(edit self, slot: u32, phase: Phase) {
  // Until the dead have been found, allocating keeps nothing alive.
  claim if phase is not :found_the_dead {
    every other: u32 { @marks().has(other) == (old self).marks().has(other) }
  }

  @cover(Int(slot) + 1)
  @accounts.note_new()
  @new_objects.add(slot)
  if @new_objects.must_be_kept(phase) { @frontier.mark(slot) }
}

pub fn Stepper.note_edit(edit self, slot: u32) {
  claim @frontier == old @frontier
  claim every other: u32 {
    @changed.marks.has(other)
      == ((old @changed.marks).has(other) or (other == slot and @marks().has(slot)))
  }

  if @marks().has(slot) { @changed.mark(slot) }
}

pub fn Stepper.note_root(edit self, slot: u32) {
  claim @marks().has(slot) and @frontier.has_grown_from(old @frontier)

  @frontier.mark(slot)
}

pub fn Stepper.note_entry(edit self, table: u32, owner: u32, attachment: u32, phase: Phase) {
  for slot in [table, owner] {
    if not @new_objects.has(slot) { continue }
    @new_objects.count_use()
    if @new_objects.must_be_kept(phase) { @frontier.mark(slot) }
  }

  if @marks().has(table) {
    @waiting.remove_entry(table, owner)
    @follow_entry(table, owner, attachment)
  }

  @accounts.note_entry()
}

// Every entry is put in its table from here, in steps or not, because that takes the scan.
pub inline fn Stepper.put_entry<T: Traced>(
  edit self,
  edit objects: Objects<T>,
  table: Handle,
  owner: u32,
  attachment: u32,
) {
  objects.put_entry(table, owner, attachment, edit @scan)
}

pub fn Stepper.note_detached(edit self, table: u32, owner: u32) {
  @waiting.remove_entry(table, owner)
}

// Catches up with the changes, and then marks for as long as the budget lasts. If any of it is
// left, marking is complete.
pub fn Stepper.advance<T: Traced>(
  edit self,
  edit budget: Int,
  roots: Map<Handle, Int>,
  objects: Objects<T>,
) {
  @roots_left = min(@roots_left, roots.size)
  @trace_changed(objects)
  @trace_unpaid(objects)
  credit = @accounts.take_credit()
  _ = @spend(credit, roots, objects)
  budget = @spend(budget, roots, objects)
}

// Marks every new object and all that those lead to, outside any budget.
pub fn Stepper.keep_new<T: Traced>(edit self, roots: Map<Handle, Int>, objects: Objects<T>) {
  for index in objects.slots.groups {
    for slot in @new_objects.group(index).without(@marks()) { @frontier.mark(slot) }
  }

  _ = @spend(Int.max_value(), roots, objects)
}

fn Stepper.trace_changed<T: Traced>(edit self, objects: Objects<T>) {
  while @changed.untraced.pop() is some(slot) {
    @changed.marks.remove(slot)
    waiting_before = @waiting.size
    objects.trace(slot, edit @batch.tracer, T.trace)
    @replace_ephemerons(slot, objects.slots)
    @accounts.note_edit_traced(waiters_gained: @waiting.size - waiting_before)
    @frontier.mark_targets(edit @batch, objects.slots, _ => {})
  }

  @batch.tracer.tables.clear()  // A table only changes through its entries.
}

// Traces the new objects that marking has already met, which shows what they really cost.
fn Stepper.trace_unpaid<T: Traced>(edit self, objects: Objects<T>) {
  while @accounts.has_unpaid() and @frontier.untraced.last() is some(slot) {
    if not @new_objects.has(slot) { return }
    waiting_before = @waiting.size
    _ = @trace_batch(1, objects)
    @accounts.note_new_traced(has_left_waiters: @waiting.size > waiting_before)
  }
}

// Does up to this much work, and returns what's left of the allowance.
fn Stepper.spend<T: Traced>(
  edit self,
  allowance: Int,
  roots: Map<Handle, Int>,
  objects: Objects<T>,
) -> Int {
  // It only stops early when there's nothing left to do.
  claim if result > 0 {
    @frontier.untraced.is_empty()
      and @woken.is_empty()
      and @roots_left == 0
      and @scan is none
      and @unscanned.is_empty()
  }

  var left = allowance
  while left > 0 {
    if not @frontier.untraced.is_empty() {
      left -= @trace_batch(min(left, batch_size), objects)
    } else if @woken.last() is some(key) {
      left -= @wake_one(key)
      if not @waiting.has(key) { _ = @woken.pop() }
    } else if @roots_left > 0 {
      @roots_left -= 1

      // A root that's newly marked is paid for when it's traced.
      if not @frontier.mark(roots.key_at(@roots_left).slot) { left -= 1 }
    } else if @scan is not none or not @unscanned.is_empty() {
      left -= @scan_batch(min(left, batch_size), objects)
    } else {
      break
    }
  }

  left
}

// Wakes one of the key's waiters, if it still has any, and returns the cost.
inline fn Stepper.wake_one(edit self, key: u32) -> Size {
  (holder, value) = @waiting.wake_one(key) else return 1
  @frontier.mark(value)
  involves_new = @new_objects.has(holder) or @new_objects.has(key) or @new_objects.has(value)
  if involves_new { @accounts.charge_to_run() } else { 1 }
}

// Traces up to this many objects, and returns how many.
fn Stepper.trace_batch<T: Traced>(edit self, limit: Size, objects: Objects<T>) -> Size {
  @frontier.refill(edit @batch, limit)
  for at in 0..@batch.slots.size {
    slot = @batch.slots[at]
    if @waiting.has(slot) { @woken.push(slot) }
    objects.trace(slot, edit @batch.tracer, T.trace)
    if not @batch.tracer.ephemerons.is_empty() { @replace_ephemerons(slot, objects.slots) }
  }

  @frontier.mark_targets(edit @batch, objects.slots, slot => objects.prefetch(slot))
  for table in @batch.tracer.tables {
    if objects.tables[table].entries.place_count() > 0 { @unscanned.push(table) }
  }

  @batch.tracer.tables.clear()
  @batch.slots.size
}

// Deals with the ephemerons that this object has just reported, in place of any earlier ones.
fn Stepper.replace_ephemerons(edit self, holder: u32, slots: Slots) {
  @waiting.remove_held(holder)
  others = @waiting.size
  while @batch.tracer.ephemerons.pop() is some(ephemeron) {
    (key, value) = (ephemeron.key.slot, ephemeron.value.slot)
    if ephemeron.is_whole(slots) and not @try_to_mark(key, value) {
      @waiting.add_held(holder, key, value)
    }
  }

  @accounts.note_waiters(@waiting.size - others)
}

// Follows up to this many of one table's entries, and returns how many.
fn Stepper.scan_batch<T: Traced>(edit self, limit: Size, objects: Objects<T>) -> Size {
  var scan = @scan.take() else {
    number = @unscanned.pop() else panic("a table is left to scan")
    Scan {
      number,
      slot: objects.tables[number].slot,
      place: objects.tables[number].entries.place_count(),
    }
  }

  entries = objects.tables[scan.number].entries
  for followed in 0..limit {
    (owner, attachment) = entries.previous(edit scan.place) else return followed
    @follow_entry(scan.slot, owner, attachment)
  }

  @scan = scan
  limit
}

inline fn Stepper.follow_entry(edit self, table: u32, owner: u32, attachment: u32) {
  if not @try_to_mark(owner, attachment) { @waiting.add_entry(table, owner, attachment) }
}

// Marks an ephemeron's value, or returns false if that has to wait for the key.
inline fn Stepper.try_to_mark(edit self, key: u32, value: u32) -> Bool {
  if @marks().has(value) { return true }
  if not @marks().has(key) { return false }
  @frontier.mark(value)
  true
}

// Once the marker has adopted the marks, gives it the ephemerons that are still waiting.
pub fn Stepper.hand_over_waiters<T: Traced>(
  self,
  edit marker: Marker,
  roots: Map<Handle, Int>,
  objects: Objects<T>,
) {
  // The rooted holders go first, as they would in a whole collection.
  waiters = @waiting.by_holder(objects.slots)
  var holders = waiters.keys()
  holders.sort_by_int(holder => roots.position(objects.slots.handle(holder)) else roots.size)
  for holder in holders { marker.restore_waiters(holder, waiters[holder], objects) }
}
