// The inner loop of marking. Objects are traced in batches, and then their targets are marked and
// prefetched, which lets the cache misses within each batch overlap.
import ./bits { Bits, bit_of, group_of }
import ./entries { SideTable }
import ./objects { Objects }
import ./slots { Slots }
import ./tracing { Traced, Tracer }
import ./waiting { Waiting }

const batch_size = 128

// Some objects to trace, and what they've reported. Its references are cleared as they're marked,
// but the ephemerons and tables are left for the marker to deal with.
pub data Batch { slots: List<u32> = [], tracer: Tracer = Tracer.new() }

pub data Frontier {
  marks: Bits = Bits {},
  untraced: List<u32> = [],  // A stack of the marked objects that have yet to be traced.

  woken: List<u32> = [],  // Scratch space.
}

// Marks an object and queues it, unless it's marked already. Returns whether it did.
pub inline fn Frontier.mark(edit self, slot: u32) -> ignorable Bool {
  if @marks.has(slot) { return false }
  @marks.add(slot)
  @untraced.push(slot)
  true
}

// Whether there are too few objects on it to overlap their cache misses, or to share them out.
pub fn Frontier.is_narrow(self) -> Bool { @untraced.size < 16 }

// Traces the objects at the top of the stack, wakes the ephemerons that wait on them, and returns
// how many objects that was.
pub inline fn Frontier.step<T: Traced>(
  edit self,
  edit batch: Batch,
  objects: Objects<T>,
  waiting: Waiting,
) -> Size {
  @refill(edit batch, batch_size)
  if not waiting.is_empty() {
    @wake(batch.slots, waiting, objects.tables, slot => objects.prefetch(slot))
  }

  trace_all(batch.slots, objects, edit batch.tracer)
  @mark_targets(edit batch, objects.slots, slot => objects.prefetch(slot))
  batch.slots.size
}

// Replaces the batch's objects with up to `limit` from the top of the stack.
pub inline fn Frontier.refill(edit self, edit batch: Batch, limit: Size) {
  rest = max(0, @untraced.size - limit)
  batch.slots.clear()
  batch.slots.extend(@untraced[rest..])
  @untraced.truncate(rest)
}

fn trace_all<T: Traced>(slots: [u32], objects: Objects<T>, edit tracer: Tracer) {
  for slot in reverse slots { objects.trace(slot, edit tracer) }
}

// Marks the values of the ephemerons that wait on these keys.
pub fn Frontier.wake(
  edit self,
  keys: [u32],
  waiting: Waiting,
  tables: [SideTable],
  prefetch: fn(u32),
) {
  waiting.wake(keys, tables, edit @woken, value => {
    if @marks.has(value) { return }
    @marks.add(value)
    @untraced.push(value)
    prefetch(value)
  })
}

pub fn Frontier.mark_targets(edit self, edit batch: Batch, slots: Slots, prefetch: fn(u32)) {
  for target in batch.tracer.references {
    edit word = @marks.words.get(group_of(target.slot)) else continue
    if word & bit_of(target.slot) == 0 and slots.has(target) {
      word |= bit_of(target.slot)
      prefetch(target.slot)
      @untraced.push(target.slot)
    }
  }

  batch.tracer.references.clear()
}

// Adds another's marks to these, and takes over the work that it has left.
pub simd fn Frontier.absorb(edit self, edit other: Frontier) {
  require other.marks.words.size == @marks.words.size

  for index, edit word in @marks.words { word |= other.marks.words[index] }
  @untraced.extend(other.untraced)
  other.untraced.clear()
}
