// The inner loop of marking. Objects are traced in batches, and then their targets are marked and
// prefetched, which lets the cache misses within each batch overlap.
//
// Each loop is kept in a function of its own, so that it has the registers to itself.
import hint
import ./bits { Bits, bit_of, group_of }
import ./entries { SideTable }
import ./objects { Objects }
import ./slots { Handle, Slots }
import ./tracing { Traced, Tracer }
import ./waiting { Waiting }

const batch_size = 128

pub data Frontier {
  marks: Bits = Bits {},
  untraced: List<u32> = [],  // A stack of the marked objects that have yet to be traced.
  batch: List<u32> = [],

  // The ephemerons and tables that have been met are left in here, for the marker to deal with.
  tracer: Tracer = Tracer.new(),
}

pub inline fn Frontier.mark(edit self, slot: u32) {
  if @marks.has(slot) { return }
  @marks.add(slot)
  @untraced.push(slot)
}

// Whether there are too few objects on it to overlap their cache misses, or to share them out.
pub fn Frontier.is_narrow(self) -> Bool { @untraced.size < 16 }

// Traces the objects at the top of the stack, wakes the ephemerons that wait on them, and returns
// how many objects that was.
pub fn Frontier.trace_batch<T: Traced>(edit self, objects: Objects<T>, waiting: Waiting) -> Size {
  move_top(edit @untraced, edit @batch, batch_size)
  waiting.prefetch(@batch, objects.tables)
  trace_all(@batch, objects, edit @tracer)
  mark_woken(
    @batch,
    waiting,
    objects.tables,
    edit @marks.words,
    edit @untraced,
    slot => objects.prefetch(slot),
  )
  mark_targets(
    @tracer.references,
    objects.slots,
    edit @marks.words,
    edit @untraced,
    slot => objects.prefetch(slot),
  )
  @tracer.references.clear()
  @batch.size
}

// Refills the batch with up to `limit` slots from the top of the stack.
pub fn move_top(edit stack: List<u32>, edit batch: List<u32>, limit: Size) {
  rest = max(0, stack.size - limit)
  batch.clear()
  batch.extend(stack[rest..])
  stack.truncate(rest)
}

fn trace_all<T: Traced>(batch: [u32], objects: Objects<T>, edit tracer: Tracer) {
  hint.no_inline()
  for slot in reverse batch { objects.trace(slot, edit tracer) }
}

pub fn mark_woken(
  keys: [u32],
  waiting: Waiting,
  tables: [SideTable],
  edit marks: [u64],
  edit untraced: List<u32>,
  prefetch: fn(u32),
) {
  hint.no_inline()
  waiting.wake(keys, tables, value => {
    if marks[group_of(value)] & bit_of(value) == 0 {
      marks[group_of(value)] |= bit_of(value)
      prefetch(value)
      untraced.push(value)
    }
  })
}

pub fn mark_targets(
  targets: [Handle],
  slots: Slots,
  edit marks: [u64],
  edit untraced: List<u32>,
  prefetch: fn(u32),
) {
  hint.no_inline()
  for target in targets {
    edit word = marks.get(group_of(target.slot)) else continue
    if word & bit_of(target.slot) == 0 and slots.has(target) {
      word |= bit_of(target.slot)
      prefetch(target.slot)
      untraced.push(target.slot)
    }
  }
}

// Adds a helper's marks to these, and takes over the work that it has left.
pub simd fn Frontier.absorb(edit self, edit helper: Frontier) {
  require helper.marks.words.size == @marks.words.size

  for index, edit word in @marks.words { word |= helper.marks.words[index] }
  @untraced.extend(helper.untraced)
  helper.untraced.clear()
  @tracer.take_over(edit helper.tracer)
}
