// New objects that outnumber the heap at the start may be left for the next collection.
import ephemeral { Collection, Weak }
import ../support/nodes { Node, Nodes, add_chain, add_finalisable, step_to_end }

// Starts a collection of ten live objects and some dead ones with finalisers. The last of those is
// the widget, which the events refer to. The ids of the dead start at 0, and the events' follow.
fn send_events(edit heap: Nodes, dead_count: Size, count: Size, have_finalisers: Bool) -> Weak {
  _ = add_chain(edit heap, 10)
  widget = add_finalisable(edit heap, dead_count)[dead_count - 1]
  _ = heap.collect_step(1, (edit _, _) => panic("the dead haven't been found"))
  for id in dead_count..dead_count + count {
    event = heap.allocate(Node { id, strong: [widget] })
    if have_finalisers { heap.register_finaliser(event) }
  }

  heap.weak(widget)
}

test "events are only kept for the next collection once they outnumber the heap at the start" {
  var heap = Nodes.new(), ids = List<Int>()
  (count, reclaimed, left) = each((11, 12, 0), (12, 0, 13))
  weak = send_events(edit heap, dead_count: 1, count, have_finalisers: false)
  expect step_to_end(edit heap, edit ids) == Collection { reclaimed, finalised: 1 }
  expect heap.upgrade(weak) is none
  expect step_to_end(edit heap, edit ids) == Collection { reclaimed: left }
}

test "a flood of events goes in the next collection, and their widget is finalised in this" {
  var heap = Nodes.new(), ids = List<Int>()
  weak = send_events(edit heap, dead_count: 2, count: 1000, have_finalisers: false)
  expect step_to_end(edit heap, edit ids) == Collection { reclaimed: 1, finalised: 2 }
  expect heap.upgrade(weak) is none
  expect step_to_end(edit heap, edit ids) == Collection { reclaimed: 1001 }
}

test "new objects are finalised ahead of the widget that they refer to" {
  var heap = Nodes.new(), ids = List<Int>()
  _ = send_events(edit heap, dead_count: 2, count: 12, have_finalisers: true)
  expect step_to_end(edit heap, edit ids) == Collection { reclaimed: 14, finalised: 14 }
  expect ids.last() == 1
}

test "as many new objects are finalised as the heap had at the start, and then their widget" {
  var heap = Nodes.new(), ids = List<Int>()
  weak = send_events(edit heap, dead_count: 1, count: 11, have_finalisers: true)
  expect step_to_end(edit heap, edit ids) == Collection { reclaimed: 12, finalised: 12 }
  expect heap.upgrade(weak) is none and ids.last() == 0
}

test "one new finaliser too many waits for the next collection, and so does its widget's" {
  var heap = Nodes.new(), ids = List<Int>()
  weak = send_events(edit heap, dead_count: 1, count: 12, have_finalisers: true)
  expect step_to_end(edit heap, edit ids) == Collection { reclaimed: 0, finalised: 11 }
  expect heap.upgrade(weak) is none and not ids.has(0)
  expect step_to_end(edit heap, edit ids) == Collection { reclaimed: 13, finalised: 2 }
  expect ids.last() == 0 and ids.sorted() == List.filled_by(13, id => id)
}

test "a flood of finalisers waits for the next collection, and so does the widget's that follows" {
  var heap = Nodes.new(), ids = List<Int>()
  weak = send_events(edit heap, dead_count: 2, count: 1000, have_finalisers: true)
  expect step_to_end(edit heap, edit ids) == Collection { reclaimed: 1, finalised: 13 }
  expect heap.upgrade(weak) is none and ids.has(0) and not ids.has(1)
  expect step_to_end(edit heap, edit ids) == Collection { reclaimed: 1001, finalised: 989 }
  expect ids.last() == 1
}
