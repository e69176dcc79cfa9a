// Marks on two cores, for objects that have to stay on the caller's thread. That thread does
// nothing but trace, while the other marks what it reported last and picks what it will trace next.
import hint
import ./frontier { Frontier, mark_targets, mark_woken, move_top }
import ./objects { Objects }
import ./slots { Slots }
import ./tracing { Traced, Tracer }
import ./waiting { Waiting }

const parcel_count = 8
const parcel_size = 2048

// Passing fewer objects than this between the cores costs more than it saves.
const least_parcel = 128

// How far ahead the tracing thread prefetches.
const lookahead = 24

// It goes back and forth, with the objects to trace and then with what they reported.
data Parcel { slots: List<u32> = [], tracer: Tracer = Tracer.new() }

// Traces the frontier until there's little left on it, and leaves the rest there along with the
// ephemerons and tables that were met.
pub fn advance<T: Traced>(edit frontier: Frontier, objects: Objects<T>, waiting: Waiting) {
  if frontier.untraced.size < least_parcel { return }
  slots = objects.slots
  tables = objects.tables
  var parcels = List.filled(parcel_count, Parcel {}), small_in_a_row = 0
  _ = parcels.pipeline(
    Int.max_value(),
    (_, edit parcel) => {
      unpack(edit parcel, edit frontier, slots)
      small_in_a_row = if frontier.untraced.size < least_parcel { small_in_a_row + 1 } else { 0 }
      if small_in_a_row > parcel_count { return false }

      move_top(edit frontier.untraced, edit parcel.slots, parcel_size)
      mark_woken(
        parcel.slots,
        waiting,
        tables,
        edit frontier.marks.words,
        edit frontier.untraced,
        _ => {},
      )
      true
    },
    (_, edit parcel) => trace_all(parcel.slots, objects, edit parcel.tracer),
  )

  for edit parcel in parcels { unpack(edit parcel, edit frontier, slots) }
}

fn unpack(edit parcel: Parcel, edit frontier: Frontier, slots: Slots) {
  mark_targets(
    parcel.tracer.references,
    slots,
    edit frontier.marks.words,
    edit frontier.untraced,
    _ => {},
  )
  parcel.tracer.references.clear()
  frontier.tracer.take_over(edit parcel.tracer)
}

fn trace_all<T: Traced>(batch: [u32], objects: Objects<T>, edit tracer: Tracer) {
  hint.no_inline()
  for at, slot in batch {
    if batch.get(at + lookahead) is some(later) { objects.prefetch(later) }
    objects.trace(slot, edit tracer)
  }
}
