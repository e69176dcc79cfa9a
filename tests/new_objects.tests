// Objects that are allocated between steps.
import ephemeral { Collection, Handle, Weak }
import ./support/nodes {
  Node, Nodes, add_chain, add_finalisable, add_nodes, link, step, step_to_end,
}

// A widget that only a weak reference leads to, beside live objects that take 11 steps to mark.
type Animation { heap: Nodes, widget: Handle, weak: Weak, events: List<Handle> = [] }

const widget_id = -1

fn Animation.new(has_finaliser: Bool) -> Animation {
  var heap = Nodes.new()
  others = add_nodes(edit heap, 100_000)
  heap.root(heap.allocate(Node { id: 0, strong: others }))
  widget = heap.allocate(Node { id: widget_id })
  if has_finaliser { heap.register_finaliser(widget) }
  weak = heap.weak(widget)
  Animation { heap, widget, weak }
}

// Allocates an event after each step, while the weak reference works, and then calls `change`.
// Returns the ids of the nodes that were finalised.
fn Animation.collect<E>(edit self, change: fn(edit Nodes, [Handle]) fails E) -> List<Int> {
  var ids = List<Int>()
  loop {
    progress = step(edit @heap, edit ids, 10_000)
    if @heap.upgrade(@weak) is some(widget) {
      @events.push(@heap.allocate(Node { id: @events.size, strong: [widget] }))
      change(edit @heap, @events)
    }

    if progress is :done(_) { return ids }
  }
}

test "a closed widget goes, though an event that nothing keeps refers to it in every frame" {
  has_finaliser = each(true, false)
  var animation = Animation.new(has_finaliser)
  expect animation.collect((edit _, _) => {}) == if has_finaliser { [widget_id] } else { [] }
  expect animation.heap.upgrade(animation.weak) is none

  expect animation.collect((edit _, _) => {}) == []
  expect not animation.heap.has(animation.widget) and animation.heap.size() == 100_001
}

test "an event that's rooted some steps later keeps its widget" {
  var animation = Animation.new(has_finaliser: true)
  for _ in 0..2 {
    expect animation.collect((edit heap, events) => if events.size == 3 { heap.root(events[0]) })
      == []
  }

  expect animation.heap.has(animation.events[0]) and animation.heap.has(animation.widget)
  expect animation.heap.upgrade(animation.weak) == animation.widget
}

test "a collection ends though a chain grows by objects whose ephemerons have to wait" {
  var heap = Nodes.new(), ids = List<Int>()
  var end = add_chain(edit heap, 1000)[999]
  dead = add_nodes(edit heap, 2)
  for steps in 1..=1000 {
    if step(edit heap, edit ids, 10) is :done(collection) {
      expect collection == Collection { reclaimed: 2 }
      return
    }

    expect steps < 1000
    for id in 0..100 {
      added = heap.allocate(Node { id, ephemerons: List.filled(5, (dead[0], dead[1])) })
      link(edit heap, replace(edit end, added), added)
    }
  }
}

test "a widget is reclaimed though events refer to it while the finalisers run" {
  var heap = Nodes.new(), ids = List<Int>()
  widget = add_finalisable(edit heap, 100)[0]
  while step(edit heap, edit ids, 10) is :more {
    _ = heap.allocate(Node { id: 0, strong: [widget] })
  }

  expect heap.size() == 0
}

// Starts a collection of ten live objects and some dead ones with finalisers. The last of those is
// the widget, which the events refer to. The ids of the dead start at 0, and the events' follow.
fn send_events(edit heap: Nodes, dead_count: Size, count: Size, have_finalisers: Bool) -> Weak {
  _ = add_chain(edit heap, 10)
  widget = add_finalisable(edit heap, dead_count)[dead_count - 1]
  _ = heap.collect_step(1, (edit _, _) => panic("the dead haven't been found"))
  for id in dead_count..dead_count + count {
    event = heap.allocate(Node { id, strong: [widget] })
    if have_finalisers { heap.register_finaliser(event) }
  }

  heap.weak(widget)
}

test "new objects are finalised ahead of the widget that they refer to" {
  var heap = Nodes.new(), ids = List<Int>()
  _ = send_events(edit heap, dead_count: 2, count: 12, have_finalisers: true)
  expect step_to_end(edit heap, edit ids) == Collection { reclaimed: 14, finalised: 14 }
  expect ids.last() == 1
}

test "a flood of events goes in the next collection, and their widget is finalised in this" {
  var heap = Nodes.new(), ids = List<Int>()
  weak = send_events(edit heap, dead_count: 2, count: 1000, have_finalisers: false)
  expect step_to_end(edit heap, edit ids) == Collection { reclaimed: 1, finalised: 2 }
  expect heap.upgrade(weak) is none
  expect step_to_end(edit heap, edit ids) == Collection { reclaimed: 1001 }
}

test "a flood of finalisers waits for the next collection, and so does the widget's that follows" {
  var heap = Nodes.new(), ids = List<Int>()
  weak = send_events(edit heap, dead_count: 2, count: 1000, have_finalisers: true)
  expect step_to_end(edit heap, edit ids) == Collection { reclaimed: 1, finalised: 13 }
  expect heap.upgrade(weak) is none and ids.has(0) and not ids.has(1)
  expect step_to_end(edit heap, edit ids) == Collection { reclaimed: 1001, finalised: 989 }
  expect ids.last() == 1
}

test "events are only kept for the next collection once they outnumber the heap at the start" {
  var heap = Nodes.new(), ids = List<Int>()
  (count, reclaimed, left) = each((11, 12, 0), (12, 0, 13))
  weak = send_events(edit heap, dead_count: 1, count, have_finalisers: false)
  expect step_to_end(edit heap, edit ids) == Collection { reclaimed, finalised: 1 }
  expect heap.upgrade(weak) is none
  expect step_to_end(edit heap, edit ids) == Collection { reclaimed: left }
}

test "as many new objects are finalised as the heap had at the start, and then their widget" {
  var heap = Nodes.new(), ids = List<Int>()
  weak = send_events(edit heap, dead_count: 1, count: 11, have_finalisers: true)
  expect step_to_end(edit heap, edit ids) == Collection { reclaimed: 12, finalised: 12 }
  expect heap.upgrade(weak) is none and ids.last() == 0
}

test "one new finaliser too many waits for the next collection, and so does its widget's" {
  var heap = Nodes.new(), ids = List<Int>()
  weak = send_events(edit heap, dead_count: 1, count: 12, have_finalisers: true)
  expect step_to_end(edit heap, edit ids) == Collection { reclaimed: 0, finalised: 11 }
  expect heap.upgrade(weak) is none and not ids.has(0)
  expect step_to_end(edit heap, edit ids) == Collection { reclaimed: 13, finalised: 2 }
  expect ids.last() == 0 and ids.sorted() == List.filled_by(13, id => id)
}
