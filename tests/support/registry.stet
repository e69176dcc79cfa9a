// A toolkit that keeps its tooltips and bindings in objects of its own, and edits those all the
// time. Its widgets belong to a dialog that has been closed.
import ephemeral { Collection, Handle }
import ./nodes { Node, Nodes, add_ephemeron, add_nodes, node_to_edit }

pub type Toolkit { heap: Nodes, registries: List<Handle>, dialog: Handle, size: Size }

// What the widgets' finalisers root.
pub type Revival = nothing | dialog_at_the_end | each_widget

pub data Outcome { totals: Collection, steps: Size }

// With two registries, one has the tooltips and the other has the bindings.
pub fn Toolkit.new(size: Size, registry_count: Size) -> Toolkit {
  var heap = Nodes.new(), widgets = List<Handle>()
  registries = add_nodes(edit heap, registry_count)
  for registry in registries { heap.root(registry) }
  for _ in 0..size {
    widget = heap.allocate(Node {})
    heap.register_finaliser(widget)
    widgets.push(widget)
    for kind in 0..2 {
      attachment = heap.allocate(Node { strong: [widget] })
      add_ephemeron(edit heap, registries[kind % registry_count], widget, attachment)
    }
  }

  dialog = heap.allocate(Node { strong: widgets })
  Toolkit { heap, registries, dialog, size }
}

// Collects in steps of 100, and gives none if that takes more than `most_steps`.
pub fn Toolkit.collect(
  edit self,
  revival: Revival,
  is_touched: Bool,
  most_steps: Size,
) -> Outcome? {
  var finalisers_left = @size
  dialog = @dialog
  for steps in 1..=most_steps {
    progress = @heap.collect_step(100, (edit heap, widget) => {
      finalisers_left -= 1
      match revival {
        :nothing => {}
        :dialog_at_the_end => if finalisers_left == 0 { heap.root(dialog) }
        :each_widget => heap.root(widget)
      }
    })

    if progress is :done(totals) { return Outcome { totals, steps } }
    if is_touched { @touch() }
  }

  none
}

fn Toolkit.touch(edit self) {
  for registry in @registries { node_to_edit(edit @heap, registry).id += 1 }
}
