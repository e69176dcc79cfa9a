// Finds what's reachable. Each object is traced once, and nothing here recurses.
import ./slots { Handle, Slots }
import ./tracing { Tracer }

// Objects are traced in batches, and then their targets are marked. That lets the cache misses
// within each batch overlap.
const batch_size = 64

pub type Marker {
  marks: List<Bool> = [],  // By slot.

  // The marked slots, in the order they were reached. Those from `traced` on are the work queue.
  reached: List<u32> = [],
  traced: Size = 0,
}

pub fn Marker.new() -> Marker { Marker {} }

// Unmarks every object.
pub fn Marker.reset(edit self, slots: Slots) {
  @marks.grow_to(slots.count(), false)
  for slot in slots.occupied { @marks[slot] = false }
  @reached.clear()
  @traced = 0
}

pub fn Marker.is_marked(self, slot: u32) -> Bool { @marks[slot] }

// Marks an object, and queues it for `spread`.
pub fn Marker.mark(edit self, slot: u32) {
  if @is_marked(slot) { return }
  @marks[slot] = true
  @reached.push(slot)
}

// Marks everything that the marked objects lead to.
pub fn Marker.spread(edit self, slots: Slots, trace: fn(u32, edit Tracer)) {
  var tracer = Tracer.new()
  while @traced < @reached.size {
    end = min(@reached.size, @traced + batch_size)
    for at in @traced..end { trace(@reached[at], edit tracer) }
    @traced = end

    for target in tracer.references {
      if slots.has(target) { @mark(target.slot) }
    }

    tracer.clear()
  }
}
