// A tracing heap with ephemerons, weak references and ordered finalisers.
//
// Objects are reached by handles. Holding a handle doesn't keep an object alive: it survives a
// collection only if a root leads to it. Nothing is reclaimed until you call `collect`, or
// `collect_step` ends a collection.

pub module

import ./collector/deaths { Deaths }
import ./collector/finalisers { Finalisers }
import ./collector/marking { Marker }
import ./collector/objects { Objects }
import ./collector/ordering
import ./collector/phase { Phase }
import ./collector/queue { Queue }
import ./collector/slots
import ./collector/stepping { Stepper }
import ./collector/tracing

pub type Handle = slots.Handle
pub type Tracer = tracing.Tracer
pub trait Traced = tracing.Traced

// A side table, in which each entry is an ephemeron from an owner to its attachment. The table is
// itself an object in the heap, so root its handle or refer to it.
pub type Table { pub readonly handle: Handle }

Table is Equal

// A reference that doesn't keep its target alive. A Handle works until its object is reclaimed, but
// this clears as soon as the object is found dead, and stays clear if a finaliser revives it.
pub type Weak { target: Handle, deaths_before: Int }

Weak is Equal

// A call that fails with one of these has changed nothing.
pub type Problem = full | reclaimed | not_rooted | already_registered

Problem is Shown {
  fn text(self) -> Text {
    match self {
      :full => "the heap has no slots left"
      :reclaimed => "the object has been reclaimed"
      :not_rooted => "the object isn't a root"
      :already_registered => "the object has a finaliser, or has had one"
    }
  }
}

// How many objects a collection dealt with.
pub data Collection {
  reclaimed: Size,
  finalised: Size = 0,

  // The finalisers that fell due while others ran. Their objects, and all that those reach, are
  // kept for the next collection.
  postponed: Size = 0,
}

// Whether a collection in steps has more to do, or else its totals.
pub type Progress = more | done(Collection)

// A heap can't be copied, since the copy would run the same finalisers again.
pub unique type TracedHeap<T: Traced> {
  objects: Objects<T> = Objects.new(),
  roots: Map<Handle, Int> = Map(),  // How many times each was rooted.
  finalisers: Finalisers = Finalisers.new(),
  deaths: Deaths = Deaths.new(),

  phase: Phase = :idle,
  pub readonly is_finalising: Bool = false,  // Whether a finaliser is running at this moment.

  // The marker marks all at once, and the stepper in steps, when it has to be told of every change.
  // They're kept between collections only to reuse their memory.
  marker: Marker = Marker.new(),
  stepper: Stepper = Stepper.new(),

  // The slots that this collection has yet to finalise. They're kept here so that they can't be
  // taken for another heap's, even if a finaliser swaps the two.
  queue: Queue = Queue.new(),
}
  // Each of these rules is a spec function below, which compares the heap with how it was before a
  // call. They all leave out `get_to_edit`, which only lends a value, and the three methods that
  // call a finaliser, since that could replace the whole heap. So those three should set nothing
  // but `phase` and `is_finalising`, and make their other changes through other methods.
  claim every method except [get_to_edit, collect, collect_step, run_finalisers] {
    @expired_handles_stay_so(old self)
      and @cleared_references_stay_so(old self)
      and @started_finalisers_stay_so(old self)
  }
  // This one is apart from those only because the prover is slow to prove them together.
  claim every method except [get_to_edit, collect, collect_step, run_finalisers] {
    @weak_references_work_until_cleared(old self)
  }
  // Only registering makes a finaliser wait to run, so one that's withdrawn stays so until then.
  claim every method except [
    get_to_edit,
    collect,
    collect_step,
    run_finalisers,
    register_finaliser,
  ] { @has_gained_no_finaliser(old self) }
  // Only the end of a collection can take an object away.
  claim every method except [
    get_to_edit,
    collect,
    collect_step,
    run_finalisers,
    finish_collection,
    sweep,
  ] { @has_kept_every_object(old self) }

// A handle whose object has been reclaimed never works again, however its slot is reused.
spec fn TracedHeap.expired_handles_stay_so(self, before: TracedHeap<T>) -> Bool {
  every handle: Handle {
    if before.objects.slots.has_expired(handle) { @objects.slots.has_expired(handle) }
  }
}

// A weak reference only stops working by clearing.
spec fn TracedHeap.weak_references_work_until_cleared(self, before: TracedHeap<T>) -> Bool {
  every weak: Weak {
    if before.is_intact(weak) { @is_intact(weak) or @has_cleared(weak) }
  }
}

// A weak reference that has cleared never works again, even if its target is revived.
spec fn TracedHeap.cleared_references_stay_so(self, before: TracedHeap<T>) -> Bool {
  every weak: Weak {
    if before.has_cleared(weak) { @has_cleared(weak) }
  }
}

// The heap never forgets that an object's finaliser has started, so that can't run twice.
spec fn TracedHeap.started_finalisers_stay_so(self, before: TracedHeap<T>) -> Bool {
  every handle: Handle {
    if before.is_past_finalising(handle) { @is_past_finalising(handle) }
  }
}

// Each finaliser that's waiting to run was waiting before.
spec fn TracedHeap.has_gained_no_finaliser(self, before: TracedHeap<T>) -> Bool {
  every slot: u32 {
    if @finalisers.pending.has(slot) { before.finalisers.pending.has(slot) }
  }
}

// Each handle that worked still does, and leads to the same value.
spec fn TracedHeap.has_kept_every_object(self, before: TracedHeap<T>) -> Bool {
  every handle: Handle {
    if before.has(handle) { @has(handle) and identical(@get(handle), before.get(handle)) }
  }
}

spec fn TracedHeap.is_intact(self, weak: Weak) -> Bool {
  @objects.slots.has(weak.target) and @deaths.total(weak.target.slot) == weak.deaths_before
}

// Whether the target has been reclaimed or found dead since the reference was made.
spec fn TracedHeap.has_cleared(self, weak: Weak) -> Bool {
  @objects.slots.has_expired(weak.target)
    or (@objects.slots.has(weak.target) and @deaths.total(weak.target.slot) > weak.deaths_before)
}

// Whether the object's finaliser has started, or the object has been reclaimed.
spec fn TracedHeap.is_past_finalising(self, handle: Handle) -> Bool {
  @objects.slots.has_expired(handle)
    or (@objects.slots.has(handle) and @finalisers.has_started(handle.slot))
}

pub fn TracedHeap.new() -> TracedHeap<T> { TracedHeap {} }

// The number of objects that haven't been reclaimed, including tables.
pub fn TracedHeap.size(self) -> Size { @objects.slots.occupied_count }

// Adds an object. It isn't a root, so root it or refer to it before the next collection or step,
// or in a finaliser, before this one ends.
pub inline fn TracedHeap.allocate(edit self, take value: T) -> Handle fails Problem {
  // The handle is a new one and leads to the value.
  claim if succeeds {
    not (old self).has(result) and not (old @objects.slots).has_expired(result)
  }

  claim if succeeds {
    identical(@get(result), some(old value))
  } else {
    @objects.slots.count() >= 1 << 32
  }

  handle = @objects.add_value(value) else fail Problem.full
  if @phase.is_in_steps() { @stepper.note_new(handle.slot, @phase) }
  handle
}

// Whether the object is still in the heap. Once this is false, it stays false.
pub fn TracedHeap.has(self, handle: Handle) -> Bool { @objects.slots.has(handle) }

fn TracedHeap.check_present(self, handle: Handle) {
  if not @has(handle) { fail Problem.reclaimed }
}

// The object's value, to read, or none if it has been reclaimed or is a table.
pub fn TracedHeap.get(self, handle: Handle) -> read T? { @objects.get(handle) }

// Like `get`, but `edit widget = heap.get_to_edit(handle) else …` changes the value in place.
pub fn TracedHeap.get_to_edit(edit self, handle: Handle) -> edit T? {
  if @phase.is_in_steps() and @has(handle) { @stepper.note_edit(handle.slot) }
  @objects.get(handle)
}

// Keeps an object alive until it has been unrooted as many times as it was rooted.
pub fn TracedHeap.root(edit self, handle: Handle) fails Problem {
  @check_present(handle)
  @roots.increment(handle)
  if @phase.is_in_steps() { @stepper.note_root(handle.slot) }
}

pub fn TracedHeap.unroot(edit self, handle: Handle) fails Problem {
  @check_present(handle)
  edit count = @roots.get(handle) else fail Problem.not_rooted
  count -= 1
  if count == 0 { _ = @roots.swap_remove(handle) }
}

// A weak reference can be copied and kept anywhere, in the heap or outside it, and isn't traced.
pub fn TracedHeap.weak(self, target: Handle) -> Weak fails Problem {
  claim succeeds == @has(target)
  claim if succeeds { result.target == target and @is_intact(result) }

  @check_present(target)
  Weak { target, deaths_before: @deaths.count(target.slot) }
}

// The target, or none if a collection has found it dead since the reference was made.
pub fn TracedHeap.upgrade(self, weak: Weak) -> Handle? {
  claim if @is_intact(weak) { result == weak.target } else { result is none }
  claim if @has_cleared(weak) { result is none }

  if @has(weak.target) and @deaths.count(weak.target.slot) == weak.deaths_before {
    weak.target
  } else {
    none
  }
}

// Adds an empty side table. Like any new object, it isn't a root.
pub fn TracedHeap.allocate_table(edit self) -> Table fails Problem {
  handle = @objects.add_table() else fail Problem.full
  if @phase.is_in_steps() { @stepper.note_new(handle.slot, @phase) }
  Table { handle }
}

// Gives the owner an attachment, in place of any that it had in this table. The entry keeps the
// attachment alive while the table and the owner are reachable, and goes when the owner is
// reclaimed.
pub fn TracedHeap.attach(edit self, table: Table, owner: Handle, attachment: Handle) fails Problem {
  @check_present(table.handle)
  @check_present(owner)
  @check_present(attachment)
  if @phase.is_in_steps() {
    @stepper.note_entry(table.handle.slot, owner.slot, attachment.slot, @phase)
  }

  @stepper.put_entry(edit @objects, table.handle, owner.slot, attachment.slot)
}

// The owner's attachment, if it has one. It fails if the table has been reclaimed, so that a table
// that nobody rooted doesn't pass for an empty one.
pub fn TracedHeap.attachment(self, table: Table, owner: Handle) -> Handle? fails Problem {
  @check_present(table.handle)
  attachment = try @objects.entries(table.handle).get(owner.slot)
  if @has(owner) { @objects.slots.handle(attachment) } else { none }
}

// Removes the owner's entry, and returns the attachment that it had.
pub fn TracedHeap.detach(edit self, table: Table, owner: Handle) -> Handle? fails Problem {
  @check_present(table.handle)
  if not @has(owner) { return none }
  attachment = try @objects.entries(table.handle).remove(owner.slot)
  if @phase.is_in_steps() { @stepper.note_detached(table.handle.slot, owner.slot) }
  @objects.slots.handle(attachment)
}

// Each (owner, attachment) in the table, in no particular order.
pub fn TracedHeap.attachments(self, table: Table) -> List<(Handle, Handle)> fails Problem {
  @check_present(table.handle)
  var found = List<(Handle, Handle)>()
  @objects.entries(table.handle).each((owner, attachment) => {
    found.push((@objects.slots.handle(owner), @objects.slots.handle(attachment)))
  })

  found
}

// Has `collect` pass this object to its `finalise` when the object dies. An object can't be
// registered while its finaliser is waiting, or once that has started, even if it's revived.
pub fn TracedHeap.register_finaliser(edit self, handle: Handle) fails Problem {
  claim succeeds
    == ((old self).has(handle)
      and not (old self).is_past_finalising(handle)
      and not (old @finalisers.pending).has(handle.slot))
  claim if fails { identical(self, old self) }

  @check_present(handle)
  if not @finalisers.register(handle.slot) { fail :already_registered }
}

// Says whether the object's finaliser was waiting to run. If so, it won't run even if it was due,
// and the object can be registered afresh. It's too late for one that has started.
pub fn TracedHeap.withdraw_finaliser(edit self, handle: Handle) -> Bool fails Problem {
  claim succeeds == (old self).has(handle)
  claim if succeeds { result == (old @finalisers.pending).has(handle.slot) }

  // This finaliser is no longer waiting, and the object can be registered unless it had started.
  claim if succeeds {
    every slot: u32 {
      @finalisers.pending.has(slot) == (slot != handle.slot and (old @finalisers.pending).has(slot))
    }
  }

  claim every other: Handle {
    @is_past_finalising(other) == (old self).is_past_finalising(other)
  }

  // It touches no object, root, table or weak reference, and nothing at all if none was waiting.
  claim identical(self, TracedHeap { ..old self, finalisers: @finalisers, queue: @queue })
  claim (succeeds and result) or identical(self, old self)

  @check_present(handle)
  if not @finalisers.withdraw(handle.slot) { return false }
  @queue.remove(handle.slot)
  true
}

// Finalises and reclaims the objects that the roots don't lead to, in time linear in the heap.
//
// `finalise` is called for each dead object that's registered, before anything is reclaimed. Each
// object goes ahead of those it leads to, and a strong cycle goes in the order it was registered.
//
// `finalise` may do anything with the heap but collect it or replace it. What it makes reachable
// again survives, though the finalisers that were due still run. If it fails, the collection stops
// with nothing reclaimed, and the finalisers that hadn't started are left for the next one.
//
// If a collection in steps is under way, it's first ended in the same way, but with no failure.
pub fn TracedHeap.collect<T: Traced, E>(
  edit self,
  finalise: fn(edit TracedHeap<T>, Handle) fails E,
) -> Collection fails E {
  if @is_finalising { panic("a finaliser can't start a collection") }

  if @is_collecting() { @abandon_collection() }
  @phase = :whole
  if @mark() == 0 { return Collection { reclaimed: @sweep() } }

  @queue_finalisers(@due_in_order())
  _ = @run_finalisers(Int.max_value(), finalise)

  // The finalisers may have changed any root or reference, so the marks are out of date.
  postponed = @mark()
  @finish_collection(postponed)
}

// Does one step of a collection, and starts one if none is under way. The heap can be used freely
// between steps. The rules are those of `collect`, except that what dies or is allocated meanwhile
// may be left for the next collection. Nothing is reclaimed before the last step.
//
// Tracing an object, following a table's entry and running a finaliser each cost one, and a budget
// under 1 counts as 1. A step only goes over to catch up with what has changed since the last, or
// to find, order or reclaim the dead. Finalisers always keep to the budget.
pub fn TracedHeap.collect_step<T: Traced, E>(
  edit self,
  budget: Int,
  finalise: fn(edit TracedHeap<T>, Handle) fails E,
) -> Progress fails E {
  if @is_finalising { panic("a finaliser can't take a step of a collection") }

  var left = max(budget, 1)
  if @phase is :idle { @start_steps() }
  if @phase is :finding_the_dead {
    @mark_some(edit left)
    if left == 0 { return :more }
    if @adopt_marks() == 0 { return :done(Collection { reclaimed: @sweep() }) }
    @start_finalising_in_steps()
  }

  left -= @run_finalisers(left, finalise)

  // Marking goes on, since the dead can be revived until the last step.
  @mark_some(edit left)
  if left == 0 or not @queue.is_empty() { return :more }
  postponed = @adopt_marks()
  :done(@finish_collection(postponed))
}

// Whether a collection has started and has yet to end.
pub fn TracedHeap.is_collecting(self) -> Bool { @phase is not :idle }

// The rest of this file is in the order that a collection goes: it marks, queues the finalisers,
// runs them and ends.

// Marks what the roots lead to, and then what the finalisers that are due will need. Returns how
// many are due.
fn TracedHeap.mark(edit self) -> Size {
  @objects.refit_tables()
  @marker.reset(@objects.slots)
  for root, _ in @roots { @marker.mark(root.slot) }
  @marker.spread(@objects)
  @marker.condemn(@finalisers.pending, @objects)
}

fn TracedHeap.start_steps(edit self) {
  @phase = :finding_the_dead
  @stepper.start(@roots.size, @objects.slots)
}

// If any of the budget is left, the stepper has marked all that the roots lead to.
fn TracedHeap.mark_some(edit self, edit budget: Int) {
  @stepper.advance(edit budget, @roots, @objects)
}

// Like `mark`, once the stepper has marked all that the roots lead to.
fn TracedHeap.adopt_marks(edit self) -> Size {
  @marker.adopt(@stepper.marks(), @objects.slots)
  if @marker.has_marked_all(@finalisers.pending, @objects.slots) { return 0 }

  @objects.refit_tables()  // Condemning looks in every column for each object.
  @stepper.hand_over_waiters(edit @marker, @roots, @objects)
  @marker.condemn(@finalisers.pending, @objects)
}

// After a flood of new objects, some finalisers and those objects are left for the next collection.
fn TracedHeap.start_finalising_in_steps(edit self) {
  var due = @due_in_order()
  due.truncate(@stepper.new_objects.affordable_count(due))
  @queue_finalisers(due)
  @phase = :found_the_dead
  if @stepper.new_objects.must_be_kept(@phase) { @stepper.keep_new(@roots, @objects) }
}

fn TracedHeap.due_in_order(edit self) -> List<u32> {
  var due = @finalisers.due(@marker.alive)
  ordering.referrers_first(edit due, @marker, @objects)
  due
}

fn TracedHeap.queue_finalisers(edit self, take due: List<u32>) {
  @clear_weak_references()
  @queue.fill(due)
}

// This covers all of the dead, since a finaliser may revive any object that it has a handle to.
fn TracedHeap.clear_weak_references(edit self) {
  claim every weak: Weak {
    if (old @marker.alive).has(weak.target.slot) { @is_intact(weak) == (old self).is_intact(weak) }
  }

  @deaths.add_all_but(@marker.alive, @objects.slots)
}

// Runs the next finalisers, up to the limit, and returns how many. If one fails, that ends the
// collection.
fn TracedHeap.run_finalisers<T: Traced, E>(
  edit self,
  limit: Int,
  finalise: fn(edit TracedHeap<T>, Handle) fails E,
) -> Size fails E {
  phase = @phase
  var count = 0
  @is_finalising = true
  while count < limit and not @queue.is_empty() {
    handle = @start_next_finaliser()
    count += 1
    finalise(edit self, handle) catch failure {
      @check_not_replaced(phase)
      @is_finalising = false
      @abandon_collection()
      fail failure
    }

    @check_not_replaced(phase)
  }

  @is_finalising = false
  count
}

// How far ahead the objects to be finalised are prefetched.
const finaliser_lookahead = 16

inline fn TracedHeap.start_next_finaliser(edit self) -> Handle {
  claim @has(result) and not (old self).is_past_finalising(result) and @is_past_finalising(result)
  claim (old @finalisers.pending).has(result.slot)

  slot = @queue.pop() else panic("a finaliser is due")
  if @queue.peek(finaliser_lookahead) is some(later) { @objects.prefetch_for_get(later) }

  @finalisers.start(slot)
  @objects.slots.handle(slot)
}

fn TracedHeap.check_not_replaced(self, phase_before: Phase) {
  if not @is_finalising or @phase != phase_before { panic("a finaliser can't replace the heap") }
}

// Ends a collection with nothing reclaimed. The finalisers in the queue are left for the next.
fn TracedHeap.abandon_collection(edit self) {
  @forget_queue()
  @deaths.settle(@objects.slots.occupied, @objects.slots)
  @become_idle()
}

// Ends a collection that had finalisers due, once they've run and the heap has been marked again.
fn TracedHeap.finish_collection(edit self, postponed: Size) -> Collection {
  finalised = @queue.popped_count
  @forget_queue()
  @deaths.settle(@marker.marks(), @objects.slots)
  if postponed > 0 {
    // These objects have been found dead again, and are kept all the same.
    @deaths.add_all_but(@marker.alive, @objects.slots)
    @deaths.settle(@marker.marks(), @objects.slots)
  }

  Collection { reclaimed: @sweep(), finalised, postponed }
}

fn TracedHeap.forget_queue(edit self) {
  @finalisers.tidy()
  @queue.fill([])
}

fn TracedHeap.become_idle(edit self) {
  if @phase.is_in_steps() { @stepper.clear(@objects.slots) }
  @phase = :idle
}

// Every collection that isn't abandoned ends here. It reclaims the unmarked objects and their
// entries in tables, and returns how many objects that was.
fn TracedHeap.sweep(edit self) -> Size {
  // Just the marked objects survive, and their handles lead where they did.
  claim every handle: Handle {
    @has(handle) == ((old self).has(handle) and (old @marker).marks().has(handle.slot))
  }

  claim every handle: Handle {
    if @has(handle) {
      identical(@get(handle), (old self).get(handle))
    } else {
      @get(handle) is none
    }
  }

  was_in_steps = @phase.is_in_steps()
  @become_idle()
  size_before = @size()
  for group in @objects.retain(@marker.marks()) { @finalisers.reset(group) }

  // A whole collection does this as it starts, which a first step can't afford.
  if was_in_steps and @size() < size_before { @objects.refit_tables() }
  size_before - @size()
}
