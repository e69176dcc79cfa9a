// Marks on two cores, for objects that have to stay on the caller's thread. That thread does
// nothing but trace, while the other marks what it reported last and picks what it will trace next.
import ./frontier { Batch, Frontier }
import ./marker_waiters { MarkerWaiters }
import ./objects { Objects }
import ./tracing { Traced, Tracer }

// This many batches go back and forth between the cores.
const batch_count = 8
const batch_size = 2048

// Passing fewer objects than this between the cores costs more than it saves.
const least_batch = 128

// How far ahead the tracing thread prefetches.
const lookahead = 24

// Traces the frontier until there's little left on it. The ephemerons and tables that were met are
// added to `met`.
pub fn advance<T: Traced>(
  edit frontier: Frontier,
  edit met: Tracer,
  objects: Objects<T>,
  waiting: MarkerWaiters,
) {
  if frontier.untraced.size < least_batch { return }
  slots = objects.slots
  tables = objects.tables
  var batches = List.filled(batch_count, Batch {}), small_in_a_row = 0
  _ = batches.pipeline(
    Int.max_value(),
    (_, edit batch) => {
      frontier.mark_targets(edit batch, slots, _ => {})
      small_in_a_row = if frontier.untraced.size < least_batch { small_in_a_row + 1 } else { 0 }
      if small_in_a_row > batch_count { return false }

      frontier.refill(edit batch, batch_size)
      waiting.wake(batch.slots, tables, edit frontier, edit batch.scratch, _ => {})
      true
    },
    (_, edit batch) => trace_all(batch.slots, objects, edit batch.tracer),
  )

  for edit batch in batches {
    frontier.mark_targets(edit batch, slots, _ => {})
    met.take_over(edit batch.tracer)
  }
}

fn trace_all<T: Traced>(batch: [u32], objects: Objects<T>, edit tracer: Tracer) {
  for at, slot in batch {
    if batch.get(at + lookahead) is some(later) { objects.prefetch(later) }
    objects.trace(slot, edit tracer, T.trace)
  }
}
