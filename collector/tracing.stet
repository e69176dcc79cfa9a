// How an object tells the collector what it refers to.
import ./slots { Handle }

pub trait Traced: Owned {
  // Reports each handle in this value that should keep its object alive.
  trace(self, edit tracer: Tracer) uses nothing
}

// Gathers the references of the objects that are being traced.
pub type Tracer { pub readonly references: List<Handle> = [] }

// Reports a strong reference. A handle whose object has been reclaimed keeps nothing alive.
pub fn Tracer.strong(edit self, target: Handle) { @references.push(target) }

pub fn Tracer.strong_all(edit self, targets: [Handle]) { @references.extend(targets) }

internal fn Tracer.new() -> Tracer { Tracer {} }

internal fn Tracer.clear(edit self) { @references.clear() }
