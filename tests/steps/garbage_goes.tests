// Between steps, only a root can save a dead object. Using it doesn't, and nor does a new object
// that refers to it.
import ephemeral { Handle, Weak }
import ../support/nodes {
  Node, Nodes, add_chain, add_finalisable, add_nodes, add_rooted_table, link, step, survivors,
}

// A widget that only a weak reference leads to, beside live objects that take 11 steps to mark.
type Animation { heap: Nodes, widget: Handle, weak: Weak, events: List<Handle> = [] }

const widget_id = -1

fn Animation.new(has_finaliser: Bool) -> Animation {
  var heap = Nodes.new()
  others = add_nodes(edit heap, 100_000)
  heap.root(heap.allocate(Node { id: 0, strong: others }))
  widget = heap.allocate(Node { id: widget_id })
  if has_finaliser { heap.register_finaliser(widget) }
  weak = heap.weak(widget)
  Animation { heap, widget, weak }
}

// Allocates an event after each step, while the weak reference works, and then calls `change`.
// Returns the ids of the nodes that were finalised.
fn Animation.collect<E>(edit self, change: fn(edit Nodes, [Handle]) fails E) -> List<Int> {
  var ids = List<Int>()
  loop {
    progress = step(edit @heap, edit ids, 10_000)
    if @heap.upgrade(@weak) is some(widget) {
      @events.push(@heap.allocate(Node { id: @events.size, strong: [widget] }))
      change(edit @heap, @events)
    }

    if progress is :done(_) { return ids }
  }
}

test "a closed widget goes, though an event that nothing keeps refers to it in every frame" {
  has_finaliser = each(true, false)
  var animation = Animation.new(has_finaliser)
  expect animation.collect((edit _, _) => {}) == if has_finaliser { [widget_id] } else { [] }
  expect animation.heap.upgrade(animation.weak) is none

  expect animation.collect((edit _, _) => {}) == []
  expect not animation.heap.has(animation.widget) and animation.heap.size() == 100_001
}

test "an event that's rooted some steps later keeps its widget" {
  var animation = Animation.new(has_finaliser: true)
  for _ in 0..2 {
    expect animation.collect((edit heap, events) => if events.size == 3 { heap.root(events[0]) })
      == []
  }

  expect animation.heap.has(animation.events[0]) and animation.heap.has(animation.widget)
  expect animation.heap.upgrade(animation.weak) == animation.widget
}

test "a widget is reclaimed though events refer to it while the finalisers run" {
  var heap = Nodes.new(), ids = List<Int>()
  widget = add_finalisable(edit heap, 100)[0]
  while step(edit heap, edit ids, 10) is :more {
    _ = heap.allocate(Node { id: 0, strong: [widget] })
  }

  expect heap.size() == 0
}

test "reading or changing a dead object between steps doesn't keep it" {
  var heap = Nodes.new(), ids = List<Int>()
  chain = add_chain(edit heap, 10)
  table = add_rooted_table(edit heap)
  n = add_nodes(edit heap, 2)
  weak = heap.weak(n[0])
  while step(edit heap, edit ids) is :more {
    expect heap.upgrade(weak) == n[0] and survivors(heap, n) == [0, 1]
    link(edit heap, n[0], n[1])
    link(edit heap, n[0], chain[0])
    heap.attach(table, n[0], n[1])
  }

  expect survivors(heap, n) == [] and heap.attachments(table) == []
}
