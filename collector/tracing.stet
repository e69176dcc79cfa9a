// How an object tells the collector what it refers to.
import ./slots { Handle, Slots }

pub trait Traced: Owned {
  // Reports each handle in this value that should keep its object alive.
  trace(self, edit tracer: Tracer) uses nothing

  // Set this to true to have large heaps traced on several cores, which is quicker. That won't
  // compile if the type holds something that has to stay on its thread, such as a host's window, or
  // that has a cleanup.
  const can_trace_on_any_core: Bool = false

  // What other cores call, which you needn't set. Stet won't let generic code call a trait's method
  // in a parallel loop if the type has a cleanup, even in a branch that's never taken. So the test
  // is inside this constant.
  const any_core_trace: Trace<Self>? = if Self.can_trace_on_any_core { Self.trace } else { none }
}

pub type Trace<T: Any> = fn(T, edit Tracer)

pub data Ephemeron { key: Handle, value: Handle }

// An ephemeron has no effect once its key or its value has been reclaimed.
internal fn Ephemeron.is_whole(self, slots: Slots) -> Bool { slots.has(@key) and slots.has(@value) }

// Gathers the references of the objects that are being traced.
pub type Tracer {
  internal references: List<Handle> = [],
  internal ephemerons: List<Ephemeron> = [],
  internal tables: List<u32> = [],  // The numbers of the objects that were side tables.
}

// Reports a strong reference. A handle whose object has been reclaimed keeps nothing alive.
pub fn Tracer.strong(edit self, target: Handle) { @references.push(target) }

pub fn Tracer.strong_all(edit self, targets: [Handle]) {
  for target in targets { @references.push(target) }
}

// Reports an ephemeron, which keeps the value alive for as long as both the object being traced and
// the key are reachable. It doesn't keep the key alive, even if the value refers to the key.
pub fn Tracer.ephemeron(edit self, key: Handle, value: Handle) {
  @ephemerons.push(Ephemeron { key, value })
}

internal fn Tracer.new() -> Tracer { Tracer {} }

internal fn Tracer.clear(edit self) {
  @references.clear()
  @ephemerons.clear()
  @tables.clear()
}

// Moves all that the other has gathered into this one.
internal fn Tracer.take_over(edit self, edit other: Tracer) {
  claim @references == old @references + old other.references and other.references.is_empty()
  claim @ephemerons == old @ephemerons + old other.ephemerons and other.ephemerons.is_empty()
  claim @tables == old @tables + old other.tables and other.tables.is_empty()

  @references.extend(other.references)
  @ephemerons.extend(other.ephemerons)
  @tables.extend(other.tables)
  other.clear()
}
