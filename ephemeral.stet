// A tracing heap with ephemerons, weak references and ordered finalisers.
//
// Objects are reached by handles. Holding a handle doesn't keep an object alive: it survives a
// collection only if a root leads to it. Nothing is reclaimed until you call `collect`.

pub module

import ./collector/deaths { Deaths }
import ./collector/finalisers { Finalisers }
import ./collector/marking { Marker }
import ./collector/objects { Objects }
import ./collector/ordering
import ./collector/slots
import ./collector/tracing

pub type Handle = slots.Handle
pub type Tracer = tracing.Tracer
pub trait Traced = tracing.Traced

// A side table, in which each entry is an ephemeron from an owner to its attachment. The table is
// itself an object in the heap, so root its handle or refer to it.
pub type Table { pub readonly handle: Handle }

Table is Equal

// A reference that doesn't keep its target alive. A Handle works until its object is reclaimed, but
// this clears as soon as the object is found dead, and stays clear if a finaliser revives it.
pub type Weak { target: Handle, deaths_before: Int }

Weak is Equal

// A call that fails with one of these has changed nothing.
pub type Problem = full | reclaimed | not_rooted | already_registered

Problem is Shown {
  fn text(self) -> Text {
    match self {
      :full => "the heap has no slots left"
      :reclaimed => "the object has been reclaimed"
      :not_rooted => "the object isn't a root"
      :already_registered => "the object has a finaliser, or has had one"
    }
  }
}

// How many objects a collection dealt with.
pub data Collection {
  reclaimed: Size,
  finalised: Size = 0,

  // The finalisers that fell due while others ran. Their objects, and all that those reach, are
  // kept for the next collection.
  postponed: Size = 0,
}

// A heap can't be copied, since the copy would run the same finalisers again.
pub unique type TracedHeap<T: Traced> {
  objects: Objects<T> = Objects.new(),
  roots: Map<Handle, Int> = Map(),  // How many times each was rooted.
  finalisers: Finalisers = Finalisers.new(),
  pub readonly is_finalising: Bool = false,
  deaths: Deaths = Deaths.new(),
  marker: Marker = Marker.new(),  // It's kept between collections only to reuse its memory.

  // The slots that this collection has yet to finalise, with the next one last. They're kept here
  // so that they can't be taken for another heap's, even if a finaliser swaps the two.
  queue: List<u32> = [],
}
  // These leave out `get_to_edit`, which only lends a value, and the two methods that call a
  // finaliser, since that could replace the whole heap. So those two should make their changes
  // through other methods.
  claim every method except [get_to_edit, collect, run_finalisers] {
    every other: Handle {
      if (old self).is_past_finalising(other) { @is_past_finalising(other) }
    }
  }
  claim every method except [get_to_edit, collect, run_finalisers] {
    every other: Weak {
      if (old self).has_cleared(other) { @has_cleared(other) }
    }
  }
  claim every method except [get_to_edit, collect, run_finalisers] {
    every other: Weak {
      if (old self).is_intact(other) { @is_intact(other) or @has_cleared(other) }
    }
  }
  claim every method except [get_to_edit, collect, run_finalisers] {
    every other: Handle {
      if (old @objects.slots).has_expired(other) { @objects.slots.has_expired(other) }
    }
  }
  // Only the end of a collection can take an object away, and nothing else changes its value.
  claim every method except [get_to_edit, collect, run_finalisers, finish_collection, sweep] {
    every other: Handle {
      if (old self).has(other) {
        @has(other) and identical(@get(other), (old self).get(other))
      }
    }
  }

spec fn TracedHeap.is_intact(self, weak: Weak) -> Bool {
  @objects.slots.has(weak.target) and @deaths.total(weak.target.slot) == weak.deaths_before
}

// Whether the target has been reclaimed or found dead since the reference was made.
spec fn TracedHeap.has_cleared(self, weak: Weak) -> Bool {
  @objects.slots.has_expired(weak.target)
    or (@objects.slots.has(weak.target) and @deaths.total(weak.target.slot) > weak.deaths_before)
}

// Whether the object's finaliser has started, or the object has been reclaimed.
spec fn TracedHeap.is_past_finalising(self, handle: Handle) -> Bool {
  @objects.slots.has_expired(handle)
    or (@objects.slots.has(handle) and @finalisers.has_started(handle.slot))
}

pub fn TracedHeap.new() -> TracedHeap<T> { TracedHeap {} }

// The number of objects that haven't been reclaimed, including tables.
pub fn TracedHeap.size(self) -> Size { @objects.slots.occupied_count }

// Adds an object. It isn't a root, so root it or refer to it before the next collection, or
// in a finaliser, before this one ends.
pub fn TracedHeap.allocate(edit self, take value: T) -> Handle fails Problem {
  // The handle is a new one and leads to the value. All the others lead where they did.
  claim if succeeds {
    not (old self).has(result) and not (old @objects.slots).has_expired(result)
  }

  claim if succeeds {
    identical(@get(result), some(old value))
  } else {
    @objects.slots.count() >= 1 << 32
  }

  claim every other: Handle {
    if (old self).has(other) {
      @has(other) and identical(@get(other), (old self).get(other))
    }
  }

  @objects.add_value(value) else fail Problem.full
}

// Whether the object is still in the heap. Once this is false, it stays false.
pub fn TracedHeap.has(self, handle: Handle) -> Bool { @objects.slots.has(handle) }

fn TracedHeap.check_present(self, handle: Handle) {
  if not @has(handle) { fail Problem.reclaimed }
}

// The object's value, to read, or none if it has been reclaimed or is a table.
pub fn TracedHeap.get(self, handle: Handle) -> read T? { @objects.get(handle) }

// Like `get`, but `edit widget = heap.get_to_edit(handle) else …` changes the value in place.
pub fn TracedHeap.get_to_edit(edit self, handle: Handle) -> edit T? { @objects.get(handle) }

// Keeps an object alive until it has been unrooted as many times as it was rooted.
pub fn TracedHeap.root(edit self, handle: Handle) fails Problem {
  @check_present(handle)
  @roots.increment(handle)
}

pub fn TracedHeap.unroot(edit self, handle: Handle) fails Problem {
  @check_present(handle)
  edit count = @roots.get(handle) else fail Problem.not_rooted
  count -= 1
  if count == 0 { _ = @roots.swap_remove(handle) }
}

// A weak reference can be copied and kept anywhere, in the heap or outside it, and isn't traced.
pub fn TracedHeap.weak(self, target: Handle) -> Weak fails Problem {
  claim succeeds == @has(target)
  claim if succeeds { result.target == target and @is_intact(result) }

  @check_present(target)
  Weak { target, deaths_before: @deaths.count(target.slot) }
}

// The target, or none if a collection has found it dead since the reference was made.
pub fn TracedHeap.upgrade(self, weak: Weak) -> Handle? {
  claim if @is_intact(weak) { result == weak.target } else { result is none }
  claim if @has_cleared(weak) { result is none }

  if @has(weak.target) and @deaths.count(weak.target.slot) == weak.deaths_before {
    weak.target
  } else {
    none
  }
}

// Adds an empty side table. Like any new object, it isn't a root.
pub fn TracedHeap.allocate_table(edit self) -> Table fails Problem {
  Table { handle: @objects.add_table() else fail Problem.full }
}

// Gives the owner an attachment, in place of any that it had in this table. The entry keeps the
// attachment alive while the table and the owner are reachable, and goes when the owner is
// reclaimed.
pub fn TracedHeap.attach(edit self, table: Table, owner: Handle, attachment: Handle) fails Problem {
  @check_present(table.handle)
  @check_present(owner)
  @check_present(attachment)
  slot_count = @objects.slots.count()
  @objects.entries(table.handle).put(owner.slot, attachment.slot, slot_count)
}

// The owner's attachment, if it has one. It fails if the table has been reclaimed, so that a table
// that nobody rooted doesn't pass for an empty one.
pub fn TracedHeap.attachment(self, table: Table, owner: Handle) -> Handle? fails Problem {
  @check_present(table.handle)
  attachment = try @objects.entries(table.handle).get(owner.slot)
  if @has(owner) { @objects.slots.handle(attachment) } else { none }
}

// Removes the owner's entry, and returns the attachment that it had.
pub fn TracedHeap.detach(edit self, table: Table, owner: Handle) -> Handle? fails Problem {
  @check_present(table.handle)
  if not @has(owner) { return none }
  attachment = try @objects.entries(table.handle).remove(owner.slot)
  @objects.slots.handle(attachment)
}

// Each (owner, attachment) in the table, in no particular order.
pub fn TracedHeap.attachments(self, table: Table) -> List<(Handle, Handle)> fails Problem {
  @check_present(table.handle)
  var found = List<(Handle, Handle)>()
  @objects.entries(table.handle).each((owner, attachment) => {
    found.push((@objects.slots.handle(owner), @objects.slots.handle(attachment)))
  })

  found
}

// Has `collect` pass this object to its `finalise` when the object dies. An object can be
// registered only once in its life, even if it's revived.
pub fn TracedHeap.register_finaliser(edit self, handle: Handle) fails Problem {
  claim succeeds
    == ((old self).has(handle)
      and not (old self).is_past_finalising(handle)
      and not (old @finalisers.pending).has(handle.slot))
  claim if fails { identical(self, old self) }

  @check_present(handle)
  if not @finalisers.register(handle.slot) { fail :already_registered }
}

// Finalises and reclaims the objects that the roots don't lead to, in time linear in the heap.
//
// `finalise` is called for each dead object that's registered, before anything is reclaimed. Each
// object goes ahead of those it leads to, and a strong cycle goes in the order it was registered.
//
// `finalise` may do anything with the heap but collect it or replace it. What it makes reachable
// again survives, though the finalisers that were due still run. If it fails, the collection stops
// with nothing reclaimed, and the finalisers that hadn't started are left for the next one.
pub fn TracedHeap.collect<T: Traced, E>(
  edit self,
  finalise: fn(edit TracedHeap<T>, Handle) fails E,
) -> Collection fails E {
  if @is_finalising { panic("a finaliser can't start a collection") }

  if @mark() == 0 { return Collection { reclaimed: @sweep() } }

  var due = @finalisers.due(@marker.alive)
  ordering.referrers_first(edit due, @marker, @objects)

  @clear_weak_references()
  finalised = due.size
  @start_finalising(due)
  @run_finalisers(finalise) catch failure {
    @abandon_collection()
    fail failure
  }

  @finish_collection(finalised)
}

// This covers all of the dead, since a finaliser may revive any object that it has a handle to.
fn TracedHeap.clear_weak_references(edit self) {
  claim every weak: Weak {
    if (old @marker.alive).has(weak.target.slot) { @is_intact(weak) == (old self).is_intact(weak) }
  }

  @deaths.add_all_but(@marker.alive, @objects.slots)
}

fn TracedHeap.abandon_collection(edit self) {
  @deaths.settle(@objects.slots.occupied, @objects.slots)
}

fn TracedHeap.finish_collection(edit self, finalised: Size) -> Collection {
  // The finalisers may have changed any root or reference, so the marks are out of date.
  postponed = @mark()
  @deaths.settle(@marker.marks(), @objects.slots)
  if postponed > 0 {
    // These objects have been found dead again, and are kept all the same.
    @deaths.add_all_but(@marker.alive, @objects.slots)
    @deaths.settle(@marker.marks(), @objects.slots)
  }

  Collection { reclaimed: @sweep(), finalised, postponed }
}

// Marks what the roots lead to, and then what the finalisers that are due will need. Returns how
// many are due.
fn TracedHeap.mark(edit self) -> Size {
  @objects.refit_tables()
  @marker.reset(@objects.slots)
  for root, _ in @roots { @marker.mark(root.slot) }
  @marker.spread(@objects)
  @marker.condemn(@finalisers.pending, @objects)
}

fn TracedHeap.start_finalising(edit self, take due: List<u32>) {
  @is_finalising = true
  @queue = due
  @queue.reverse()
}

fn TracedHeap.run_finalisers<T: Traced, E>(
  edit self,
  finalise: fn(edit TracedHeap<T>, Handle) fails E,
) fails E {
  while not @queue.is_empty() {
    handle = @start_next_finaliser()
    finalise(edit self, handle) catch failure {
      @stop_finalising()
      fail failure
    }
  }

  @stop_finalising()
}

// How far ahead the objects to be finalised are prefetched.
const finaliser_lookahead = 16

inline fn TracedHeap.start_next_finaliser(edit self) -> Handle {
  claim @has(result) and not (old self).is_past_finalising(result) and @is_past_finalising(result)

  slot = @queue.pop() else panic("a finaliser is due")
  if @queue.get(@queue.size - finaliser_lookahead) is some(later) {
    @objects.prefetch_for_get(later)
  }

  @finalisers.start(slot)
  @objects.slots.handle(slot)
}

fn TracedHeap.stop_finalising(edit self) {
  if not @is_finalising { panic("a finaliser can't replace the heap") }
  @finalisers.forget_started()
  @queue = []
  @is_finalising = false
}

// Reclaims the unmarked objects and their entries in tables, and returns how many objects that was.
fn TracedHeap.sweep(edit self) -> Size {
  // Just the marked objects survive, and their handles lead where they did.
  claim every handle: Handle {
    @has(handle) == ((old self).has(handle) and (old @marker).marks().has(handle.slot))
  }

  claim every handle: Handle {
    if @has(handle) {
      identical(@get(handle), (old self).get(handle))
    } else {
      @get(handle) is none
    }
  }

  size_before = @size()
  for group in @objects.retain(@marker.marks()) { @finalisers.reset(group) }

  size_before - @size()
}
