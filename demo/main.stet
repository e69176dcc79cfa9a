// A toy widget toolkit. Its tooltips and bindings live in side tables and point back at their
// owners, and they still disappear when a dialog is closed.
import ephemeral { Collection, Handle, Table, Traced, TracedHeap, Tracer, Weak }

// A real toolkit would allow some thousands. This is small enough to watch.
const budget_per_frame = 2

// The heap holds one type, so this has a case for each kind of object.
type Role = widget(List<Handle>) | tooltip(Handle) | binding(Binding) | setting

data Binding { widget: Handle, setting: Handle }
data Part { name: Text, role: Role }

Part is Traced {
  fn trace(self, edit tracer: Tracer) {
    match @role {
      :widget(children) => tracer.strong_all(children)
      :tooltip(owner) => tracer.strong(owner)
      :binding(binding) => tracer.strong_all([binding.widget, binding.setting])
      :setting => {}
    }
  }
}

type Parts = TracedHeap<Part>
type Toolkit { heap: Parts, tooltips: Table, bindings: Table, focus: Weak? = none }

fn Toolkit.new() -> Toolkit {
  var heap = Parts.new()
  tooltips = heap.allocate_table()
  bindings = heap.allocate_table()
  heap.root(tooltips.handle)
  heap.root(bindings.handle)
  Toolkit { heap, tooltips, bindings }
}

fn Toolkit.add(edit self, name: Str, take role: Role) -> Handle {
  handle = @heap.allocate(Part { name, role })
  @heap.register_finaliser(handle)
  handle
}

fn Toolkit.set_children(edit self, widget: Handle, take children: List<Handle>) {
  edit part = @heap.get_to_edit(widget) else panic("the toolkit only uses parts that it can reach")
  part.role = :widget(children)
}

fn Toolkit.set_tooltip(edit self, widget: Handle, text: Str) {
  tooltip = @add("tooltip \"{text}\"", :tooltip(widget))
  @heap.attach(@tooltips, widget, tooltip)
}

fn Toolkit.bind(edit self, widget: Handle, setting: Handle) {
  binding = @add("binding to {name_of(@heap, setting)}", :binding(Binding { widget, setting }))
  @heap.attach(@bindings, widget, binding)
}

fn Toolkit.tidy(edit self) {
  collection = @heap.collect((edit heap, handle) => Console.print("  {farewell(heap, handle)}"))
  @report(collection)
}

// Does one frame's share of a collection.
fn Toolkit.tidy_a_little(edit self) {
  progress = @heap.collect_step(budget_per_frame, (edit heap, handle) => {
    Console.print("  {farewell(heap, handle)}")
  })

  if progress is :done(collection) { @report(collection) }
}

fn Toolkit.report(self, collection: Collection) {
  tooltips = @heap.attachments(@tooltips).size.with_noun("tooltip", "tooltips")
  bindings = @heap.attachments(@bindings).size.with_noun("binding", "bindings")
  Console.print("  {collection.reclaimed} reclaimed, leaving {tooltips} and {bindings}")
  Console.print("  the focus is on {@focused() else "nothing"}")
}

fn Toolkit.focused(self) -> Str? { name_of(@heap, try @heap.upgrade(try @focus)) }

// A finaliser can read all that its object refers to, even what's dying with it.
fn farewell(heap: Parts, handle: Handle) -> Text {
  part = part_at(heap, handle)
  match part.role {
    :tooltip(owner) => "hide {part.name} over {name_of(heap, owner)}"
    :binding(binding) => "remove {part.name} from {name_of(heap, binding.widget)}"
    :widget(_) | :setting => "destroy {part.name}"
  }
}

fn part_at(heap: Parts, handle: Handle) -> read Part {
  heap.get(handle) else panic("the toolkit only uses parts that it can reach")
}

fn name_of(heap: Parts, handle: Handle) -> Str { part_at(heap, handle).name }

fn main() {
  var ui = Toolkit.new()
  volume = ui.add("volume", :setting)
  ui.heap.root(volume)

  slider = ui.add("slider", :widget([]))
  dialog = ui.add("sound dialog", :widget([slider]))
  play = ui.add("play button", :widget([]))
  window = ui.add("window", :widget([play, dialog]))
  ui.heap.root(window)

  ui.set_tooltip(play, "Play")
  ui.set_tooltip(slider, "Drag to adjust")
  ui.bind(slider, volume)
  ui.focus = ui.heap.weak(slider)

  Console.print("With the dialog open:")
  ui.tidy()

  Console.print("After closing the dialog:")
  ui.set_children(window, [play])
  ui.tidy()

  Console.print("After closing the window:")
  ui.heap.unroot(window)
  ui.tidy()

  collect_between_frames(edit ui)
}

// The toolkit goes on changing its widgets, and has nothing more to tell the heap.
fn collect_between_frames(edit ui: Toolkit) {
  mute = ui.add("mute button", :widget([]))
  menu = ui.add("menu", :widget([mute]))
  mixer = ui.add("mixer", :widget([]))
  ui.heap.root(mixer)
  ui.set_tooltip(menu, "More")
  ui.focus = ui.heap.weak(mute)

  Console.print("Frame 1, with a menu closed:")
  ui.tidy_a_little()

  Console.print("Frame 2, with its button moved to the mixer:")
  ui.set_children(menu, [])
  ui.set_children(mixer, [mute])
  ui.set_tooltip(mute, "Mute")
  ui.tidy_a_little()

  var frame = 2
  while ui.heap.is_collecting() {
    frame += 1
    Console.print("Frame {frame}:")
    ui.tidy_a_little()
  }
}
