// A tracing heap with ephemerons, weak references and ordered finalisers.
//
// Objects are reached by handles. Holding a handle doesn't keep an object alive: it survives a
// collection only if a root leads to it. Nothing is reclaimed until you call `collect`.

pub module

import ./collector/marking { Marker }
import ./collector/slots { Slots }
import ./collector/tracing

pub type Handle = slots.Handle
pub type Tracer = tracing.Tracer
pub trait Traced = tracing.Traced

// A call that fails with one of these has changed nothing.
pub type Problem = full | reclaimed | not_rooted

Problem is Shown {
  fn text(self) -> Text {
    match self {
      :full => "the heap has no slots left"
      :reclaimed => "the object has been reclaimed"
      :not_rooted => "the object isn't a root"
    }
  }
}

// How many objects a collection dealt with.
pub data Collection { reclaimed: Size }

type Contents<T: Traced> = vacant | object(T)

pub unique type TracedHeap<T: Traced> {
  slots: Slots = Slots.new(),
  contents: List<Contents<T>> = [],  // By slot.
  roots: Map<Handle, Int> = Map(),   // How many times each was rooted.
  marker: Marker = Marker.new(),     // It's kept between collections only to reuse its memory.
}

pub fn TracedHeap.new() -> TracedHeap<T> { TracedHeap {} }

// The number of objects that haven't been reclaimed.
pub fn TracedHeap.size(self) -> Size { @slots.occupied.size }

// Adds an object. It isn't a root, so root it or refer to it before the next collection.
pub fn TracedHeap.allocate(edit self, take value: T) -> Handle fails Problem {
  @store(:object(value))
}

fn TracedHeap.store(edit self, take contents: Contents<T>) -> Handle {
  handle = @slots.occupy() else fail Problem.full
  if handle.slot == @contents.size {
    @contents.push(contents)
  } else {
    @contents[handle.slot] = contents
  }

  handle
}

// Whether the object is still in the heap. Once this is false, it stays false.
pub fn TracedHeap.has(self, handle: Handle) -> Bool { @slots.has(handle) }

fn TracedHeap.check_present(self, handle: Handle) {
  if not @has(handle) { fail Problem.reclaimed }
}

// The object's value, or none if it has been reclaimed. This isn't a copy, so
// `edit widget = heap.get(handle) else …` changes it in place.
pub fn TracedHeap.get(self, handle: Handle) -> edit T? {
  if not @has(handle) { return none }
  if edit @contents[handle.slot] is :object(value) { value } else { none }
}

// Keeps an object alive until it has been unrooted as many times as it was rooted.
pub fn TracedHeap.root(edit self, handle: Handle) fails Problem {
  @check_present(handle)
  @roots.increment(handle)
}

pub fn TracedHeap.unroot(edit self, handle: Handle) fails Problem {
  @check_present(handle)
  edit count = @roots.get(handle) else fail Problem.not_rooted
  count -= 1
  if count == 0 { _ = @roots.swap_remove(handle) }
}

// Reclaims every object that the roots don't lead to.
pub fn TracedHeap.collect(edit self) -> Collection {
  @mark_from_roots()
  Collection { reclaimed: @sweep() }
}

fn TracedHeap.mark_from_roots(edit self) {
  @marker.reset(@slots)
  for root, _ in @roots { @marker.mark(root.slot) }
  @marker.spread(@slots, (slot, edit tracer) => @contents[slot].trace(edit tracer))
}

fn Contents.trace(self, edit tracer: Tracer) {
  match self {
    :object(value) => value.trace(edit tracer)
    :vacant => panic("only occupied slots are marked")
  }
}

// Reclaims the unmarked objects, and returns how many there were.
fn TracedHeap.sweep(edit self) -> Size {
  size_before = @size()
  @slots.retain(slot => {
    survives = @marker.is_marked(slot)
    if not survives { @contents[slot] = :vacant }
    survives
  })

  size_before - @size()
}
