// The inner loop of marking. Objects are traced in batches, and then their targets are marked and
// prefetched, which lets the cache misses within each batch overlap.
import ./bits { Bits }
import ./marker_waiters { MarkerWaiters }
import ./objects { Objects }
import ./slots { Handle, Slots }
import ./tracing { Tracer }

const batch_size = 128

// Some objects to trace, and what they've reported. Its references are cleared as they're marked,
// but the ephemerons and tables are left for the marker to deal with.
pub data Batch { slots: List<u32> = [], tracer: Tracer = Tracer.new(), scratch: List<u32> = [] }

pub data Frontier {
  marks: Bits = Bits {},
  untraced: List<u32> = [],  // A stack of the marked objects that have yet to be traced.
}

// Whether it has kept all its marks and its work, and has queued just the objects that it marked.
pub spec fn Frontier.has_grown_from(self, before: Frontier) -> Bool {
  every slot: u32 {
    if before.marks.has(slot) {
      @marks.has(slot) and @untraced.has(slot) == before.untraced.has(slot)
    } else {
      @untraced.has(slot) == (before.untraced.has(slot) or @marks.has(slot))
    }
  }
}

// Marks an object and queues it, unless it's marked already. Returns whether it did.
pub inline fn Frontier.mark(edit self, slot: u32) -> ignorable Bool {
  claim every other: u32 {
    @marks.has(other) == (other == slot or (old @marks).has(other))
  }

  claim @has_grown_from(old self)

  if @marks.has(slot) { return false }
  @marks.add(slot)
  @untraced.push(slot)
  true
}

// Whether there are too few objects on it to overlap their cache misses, or to share them out.
pub fn Frontier.is_narrow(self) -> Bool { @untraced.size < 16 }

// Traces the objects at the top of the stack, wakes the ephemerons that wait on them, and returns
// how many objects that was.
pub inline fn Frontier.step<T: Owned + Any>(
  edit self,
  edit batch: Batch,
  objects: Objects<T>,
  waiting: MarkerWaiters,
  trace_value: fn(T, edit Tracer),
) -> Size {
  @refill(edit batch, batch_size)
  if not waiting.is_empty() {
    waiting.wake(
      batch.slots,
      objects.tables,
      edit self,
      edit batch.scratch,
      slot => objects.prefetch(slot),
    )
  }

  trace_all(batch.slots, objects, edit batch.tracer, trace_value)
  @mark_targets(edit batch, objects.slots, slot => objects.prefetch(slot))
  batch.slots.size
}

// Replaces the batch's objects with up to `limit` from the top of the stack.
pub inline fn Frontier.refill(edit self, edit batch: Batch, limit: Size) {
  claim @untraced + batch.slots == old @untraced and @marks == old @marks

  rest = max(0, @untraced.size - limit)
  batch.slots.clear()
  batch.slots.extend(@untraced[rest..])
  @untraced.truncate(rest)
}

fn trace_all<T: Owned + Any>(
  slots: [u32],
  objects: Objects<T>,
  edit tracer: Tracer,
  trace_value: fn(T, edit Tracer),
) {
  for slot in reverse slots { objects.trace(slot, edit tracer, trace_value) }
}

pub fn Frontier.mark_targets(edit self, edit batch: Batch, slots: Slots, prefetch: fn(u32)) {
  // It marks every target that's in the heap, and nothing else.
  claim every slot: u32 {
    @marks.has(slot)
      == ((old @marks).has(slot) or lead_to(old batch.tracer.references, slot, slots))
  }

  claim @has_grown_from(old self)

  for at, target in batch.tracer.references {
    invariant every slot: u32 {
      @marks.has(slot)
        == ((old @marks).has(slot) or lead_to(batch.tracer.references[..at], slot, slots))
    }

    if not @marks.has(target.slot) and slots.has(target) {
      prefetch(target.slot)
      @mark(target.slot)
    }
  }

  batch.tracer.references.clear()
}

spec fn lead_to(references: [Handle], slot: u32, slots: Slots) -> Bool {
  any target in references { target.slot == slot and slots.has(target) }
}

// Adds another's marks to these, and takes over the work that it has left.
pub simd fn Frontier.absorb(edit self, edit other: Frontier) {
  require other.marks.words.size == @marks.words.size
  claim every slot: u32 {
    @marks.has(slot) == ((old @marks).has(slot) or (old other.marks).has(slot))
  }

  claim @untraced == old @untraced + old other.untraced and other.untraced.is_empty()

  for index, edit word in @marks.words { word |= other.marks.words[index] }

  @untraced.extend(other.untraced)
  other.untraced.clear()
}
