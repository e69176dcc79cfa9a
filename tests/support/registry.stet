// A toolkit that keeps its tooltips and bindings in objects of its own, and edits those all the
// time. Its widgets belong to a dialog that has been closed.
import ephemeral { Collection, Handle, Traced, TracedHeap, Tracer }

data Part { touches: Int = 0, strong: List<Handle> = [], ephemerons: List<(Handle, Handle)> = [] }

Part is Traced {
  fn trace(self, edit tracer: Tracer) {
    tracer.strong_all(@strong)
    for (key, value) in @ephemerons { tracer.ephemeron(key, value) }
  }
}

pub type Toolkit { heap: TracedHeap<Part>, registries: List<Handle>, dialog: Handle, size: Size }

// What the widgets' finalisers root.
pub type Revival = nothing | dialog_at_the_end | each_widget

pub data Outcome { totals: Collection, steps: Size }

// With two registries, one has the tooltips and the other has the bindings.
pub fn Toolkit.new(size: Size, registry_count: Size) -> Toolkit {
  var heap = TracedHeap<Part>.new(), widgets = List<Handle>()
  registries = List.filled_by(registry_count, _ => heap.allocate(Part {}))
  for registry in registries { heap.root(registry) }
  for _ in 0..size {
    widget = heap.allocate(Part {})
    heap.register_finaliser(widget)
    widgets.push(widget)
    for kind in 0..2 {
      attachment = heap.allocate(Part { strong: [widget] })
      edit registry = heap.get_to_edit(registries[kind % registry_count]) else panic("it's a root")
      registry.ephemerons.push((widget, attachment))
    }
  }

  dialog = heap.allocate(Part { strong: widgets })
  Toolkit { heap, registries, dialog, size }
}

// Collects in steps of 100, and gives none if that takes more than `most_steps`.
pub fn Toolkit.collect(
  edit self,
  revival: Revival,
  is_touched: Bool,
  most_steps: Size,
) -> Outcome? {
  var finalisers_left = @size
  dialog = @dialog
  for steps in 1..=most_steps {
    progress = @heap.collect_step(100, (edit heap, widget) => {
      finalisers_left -= 1
      match revival {
        :nothing => {}
        :dialog_at_the_end => if finalisers_left == 0 { heap.root(dialog) }
        :each_widget => heap.root(widget)
      }
    })

    if progress is :done(totals) { return Outcome { totals, steps } }
    if is_touched { @touch() }
  }

  none
}

fn Toolkit.touch(edit self) {
  for handle in @registries {
    edit registry = @heap.get_to_edit(handle) else panic("it's a root")
    registry.touches += 1
  }
}
