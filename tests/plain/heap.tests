// The heap as it was before it was tuned, with withdrawing added, so that the fast one can be
// compared with it. Unlike the model, it's quick enough for large heaps.

import ./finalisers { Finalisers }
import ./marking { Marker }
import ./ordering
import ./slots { Slots }
import ./tracing

pub type Handle = slots.Handle
pub type Tracer = tracing.Tracer
pub trait Traced = tracing.Traced

// A side table, in which each entry is an ephemeron from an owner to its attachment. The table is
// itself an object in the heap, so root its handle or refer to it.
pub type Table { pub readonly handle: Handle }

Table is Equal

// A reference that doesn't keep its target alive. A Handle works until its object is reclaimed, but
// this clears as soon as the object is found dead, and stays clear if a finaliser revives it.
pub type Weak { target: Handle, deaths_before: Int }

Weak is Equal

// A call that fails with one of these has changed nothing.
pub type Problem = full | reclaimed | not_rooted | already_registered

Problem is Shown {
  fn text(self) -> Text {
    match self {
      :full => "the heap has no slots left"
      :reclaimed => "the object has been reclaimed"
      :not_rooted => "the object isn't a root"
      :already_registered => "the object has a finaliser, or has had one"
    }
  }
}

// How many objects a collection dealt with.
pub data Collection {
  reclaimed: Size,
  finalised: Size = 0,

  // The finalisers that fell due while others ran. Their objects, and all that those reach, are
  // kept for the next collection.
  postponed: Size = 0,
}

// Each owner's attachment.
type Entries = Map<Handle, Handle>

// A table is boxed so that it doesn't make every slot as large as a Map.
type Contents<T: Traced> = vacant | object(T) | table(Box<Entries>)

// A heap can't be copied, since the copy would run the same finalisers again.
pub unique type TracedHeap<T: Traced> {
  slots: Slots = Slots.new(),
  contents: List<Contents<T>> = [],  // By slot.
  roots: Map<Handle, Int> = Map(),   // How many times each was rooted.
  tables: List<Table> = [],
  finalisers: Finalisers = Finalisers.new(),
  pub readonly is_finalising: Bool = false,
  withdrawn: Set<u32> = Set(),  // Since finalisers last began to run.

  // How often each slot's object was found dead while finalisers were due. Raising the count
  // clears all of that object's weak references, so the heap needn't know where they are.
  deaths: List<Int> = [],

  marker: Marker = Marker.new(),  // It's kept between collections only to reuse its memory.
}

pub fn TracedHeap.new() -> TracedHeap<T> { TracedHeap {} }

// The number of objects that haven't been reclaimed, including tables.
pub fn TracedHeap.size(self) -> Size { @slots.occupied.size }

// Adds an object. It isn't a root, so root it or refer to it before the next collection.
pub fn TracedHeap.allocate(edit self, take value: T) -> Handle fails Problem {
  @store(:object(value))
}

fn TracedHeap.store(edit self, take contents: Contents<T>) -> Handle {
  handle = @slots.occupy() else fail Problem.full
  if handle.slot == @contents.size {
    @contents.push(contents)
    @deaths.push(0)
  } else {
    @contents[handle.slot] = contents
  }

  @finalisers.reset(handle.slot)
  handle
}

// Whether the object is still in the heap. Once this is false, it stays false.
pub fn TracedHeap.has(self, handle: Handle) -> Bool { @slots.has(handle) }

fn TracedHeap.check_present(self, handle: Handle) {
  if not @has(handle) { fail Problem.reclaimed }
}

// The object's value, or none if it has been reclaimed or is a table. This isn't a copy, so
// `edit widget = heap.get(handle) else …` changes it in place.
pub fn TracedHeap.get(self, handle: Handle) -> edit T? {
  if not @has(handle) { return none }
  if edit @contents[handle.slot] is :object(value) { value } else { none }
}

// Keeps an object alive until it has been unrooted as many times as it was rooted.
pub fn TracedHeap.root(edit self, handle: Handle) fails Problem {
  @check_present(handle)
  @roots.increment(handle)
}

pub fn TracedHeap.unroot(edit self, handle: Handle) fails Problem {
  @check_present(handle)
  edit count = @roots.get(handle) else fail Problem.not_rooted
  count -= 1
  if count == 0 { _ = @roots.swap_remove(handle) }
}

// A weak reference can be copied and kept anywhere, in the heap or outside it, and isn't traced.
pub fn TracedHeap.weak(self, target: Handle) -> Weak fails Problem {
  @check_present(target)
  Weak { target, deaths_before: @deaths[target.slot] }
}

// The target, or none if a collection has found it dead since the reference was made.
pub fn TracedHeap.upgrade(self, weak: Weak) -> Handle? {
  if @has(weak.target) and @deaths[weak.target.slot] == weak.deaths_before {
    weak.target
  } else {
    none
  }
}

// Adds an empty side table. Like any new object, it isn't a root.
pub fn TracedHeap.allocate_table(edit self) -> Table fails Problem {
  table = Table { handle: @store(:table(Box.of(Entries()))) }
  @tables.push(table)
  table
}

// Gives the owner an attachment, in place of any that it had in this table. The entry keeps the
// attachment alive while the table and the owner are reachable, and goes when the owner is
// reclaimed.
pub fn TracedHeap.attach(edit self, table: Table, owner: Handle, attachment: Handle) fails Problem {
  for handle in [table.handle, owner, attachment] { @check_present(handle) }
  @entries(table)[owner] = attachment
}

// The owner's attachment, if it has one. It fails if the table has been reclaimed, so that a table
// that nobody rooted doesn't pass for an empty one.
pub fn TracedHeap.attachment(self, table: Table, owner: Handle) -> Handle? fails Problem {
  @check_present(table.handle)
  @entries(table).get(owner)
}

// Removes the owner's entry, and returns the attachment that it had.
pub fn TracedHeap.detach(edit self, table: Table, owner: Handle) -> Handle? fails Problem {
  @check_present(table.handle)
  @entries(table).swap_remove(owner)
}

// Each (owner, attachment) in the table, in no particular order.
pub fn TracedHeap.attachments(self, table: Table) -> List<(Handle, Handle)> fails Problem {
  @check_present(table.handle)
  @entries(table).map((owner, attachment) => (owner, attachment))
}

fn TracedHeap.entries(self, table: Table) -> edit Entries { @contents[table.handle.slot].entries() }

fn Contents.entries(self) -> edit Entries {
  :table(entries) = edit self else panic("the table is from another heap")
  entries.value
}

// Has `collect` pass this object to its `finalise` when the object dies. An object can't be
// registered while its finaliser is waiting, or once that has started, even if it's revived.
pub fn TracedHeap.register_finaliser(edit self, handle: Handle) fails Problem {
  @check_present(handle)
  if not @finalisers.register(handle.slot) { fail :already_registered }
}

// Says whether the object's finaliser was waiting to run. If so, it no longer is.
pub fn TracedHeap.withdraw_finaliser(edit self, handle: Handle) -> Bool fails Problem {
  @check_present(handle)
  was_waiting = @finalisers.withdraw(handle.slot)
  if was_waiting { @withdrawn.add(handle.slot) }
  was_waiting
}

// Finalises and reclaims the objects that the roots don't lead to, in time linear in the heap.
//
// `finalise` is called for each dead object that's registered, before anything is reclaimed. Each
// object goes ahead of those it leads to, and a strong cycle goes in the order it was registered.
//
// `finalise` may do anything with the heap but collect it or replace it. What it makes reachable
// again survives, though the finalisers that were due still run. If it fails, the collection stops
// with nothing reclaimed, and the finalisers that hadn't started are left for the next one.
pub fn TracedHeap.collect<T: Traced, E>(
  edit self,
  finalise: fn(edit TracedHeap<T>, Handle) fails E,
) -> Collection fails E {
  if @is_finalising { panic("a finaliser can't start a collection") }

  var due = @mark()
  if due.is_empty() { return Collection { reclaimed: @sweep() } }

  ordering.referrers_first(edit due, @marker, @slots, (slot, edit tracer) => {
    @contents[slot].trace(edit tracer)
  })

  @run_finalisers(due, finalise)
  due.retain(slot => not @withdrawn.has(slot))

  // The finalisers may have changed any root or reference, so the marks are out of date.
  postponed = @mark()
  Collection { reclaimed: @sweep(), finalised: due.size, postponed: postponed.size }
}

// Marks what the roots lead to, and then what the finalisers that are due will need. Returns the
// slots of those finalisers, in the order they were registered.
fn TracedHeap.mark(edit self) -> List<u32> {
  @marker.reset(@slots)
  for root, _ in @roots { @marker.mark(root.slot) }
  @spread_marks()

  due = @finalisers.pending.filter(slot => not @marker.is_marked(slot))
  if due.is_empty() { return due }

  @clear_weak_references()
  @marker.start_condemning()

  // Ordering runs backward through the condemned, so this leaves unrelated objects as registered.
  for slot in reverse due { @marker.mark(slot) }
  @spread_marks()
  due
}

// Reclaiming an object clears them too, so this is only needed if finalisers will run first. It
// covers all of the dead, since a finaliser may revive any object that it has a handle to.
fn TracedHeap.clear_weak_references(edit self) {
  for slot in @slots.occupied {
    if not @marker.is_marked(slot) { @deaths[slot] += 1 }
  }
}

fn TracedHeap.spread_marks(edit self) {
  @marker.spread(@slots, (slot, edit tracer) => @contents[slot].trace(edit tracer))
}

fn TracedHeap.run_finalisers<T: Traced, E>(
  edit self,
  queue: [u32],
  finalise: fn(edit TracedHeap<T>, Handle) fails E,
) fails E {
  @is_finalising = true
  @withdrawn.clear()
  for slot in queue {
    if @withdrawn.has(slot) { continue }
    @finalisers.start(slot)
    finalise(edit self, @slots.handle(slot)) catch failure {
      @stop_finalising()
      fail failure
    }
  }

  @stop_finalising()
}

fn TracedHeap.stop_finalising(edit self) {
  @finalisers.forget_started()
  @is_finalising = false
}

fn Contents.trace(self, edit tracer: Tracer) {
  match self {
    :object(value) => value.trace(edit tracer)
    :table(entries) => for owner, attachment in entries.value {
      tracer.ephemeron(owner, attachment)
    }
    :vacant => panic("only occupied slots are marked")
  }
}

// Reclaims the unmarked objects and their entries in tables, and returns how many objects that was.
fn TracedHeap.sweep(edit self) -> Size {
  size_before = @size()
  @slots.retain(slot => {
    survives = @marker.is_marked(slot)
    if not survives { @contents[slot] = :vacant }
    survives
  })

  @tables.retain(table => @marker.is_marked(table.handle.slot))
  for table in @tables {
    @contents[table.handle.slot].entries().retain((owner, _) => @marker.is_marked(owner.slot))
  }

  size_before - @size()
}
