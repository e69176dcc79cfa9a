// Collections in steps, with the heap in use between them.
import ephemeral { Collection }
import runtime
import sim
import tasks
import ./support/collecting { Jammed }
import ./support/nodes {
  Node, Nodes, add_chain, add_ephemeron, add_finalisable, add_nodes, add_rooted_table, collect,
  link, node_to_edit, step, step_to_end, survivors,
}

test "a tooltip and then its button are finalised, and both can be read until the last step" {
  var heap = Nodes.new(), ids = List<Int>()
  table = add_rooted_table(edit heap)
  n = add_finalisable(edit heap, 2)
  heap.attach(table, n[0], n[1])
  link(edit heap, n[1], n[0])
  budget = each(1, 0, Int.min_value())
  loop {
    finalised_before = ids.size
    progress = step(edit heap, edit ids, budget)
    expect ids.size <= finalised_before + 1
    if progress is :done(collection) {
      expect collection == Collection { reclaimed: 2, finalised: 2 }
      break
    }

    expect heap.is_collecting() and survivors(heap, n) == [0, 1]
  }

  expect ids == [1, 0] and not heap.is_collecting()
}

test "a reference that moves from one root to another between steps keeps its target" {
  var heap = Nodes.new(), ids = List<Int>()
  n = add_nodes(edit heap, 3)
  for root in n[..2] { heap.root(root) }
  (a, b) = if each(false, true) { (n[0], n[1]) } else { (n[1], n[0]) }
  link(edit heap, a, n[2])
  weak = heap.weak(n[2])
  for _ in 0..each(1, 2, 3) { expect step(edit heap, edit ids) is :more }

  link(edit heap, b, n[2])
  node_to_edit(edit heap, a).strong.clear()
  expect step_to_end(edit heap, edit ids).reclaimed == 0 and heap.upgrade(weak) == n[2]
}

test "an object that's rooted through its weak reference keeps all that it leads to" {
  var heap = Nodes.new(), ids = List<Int>()
  _ = add_chain(edit heap, 100)
  table = add_rooted_table(edit heap)
  n = add_nodes(edit heap, 3)
  heap.register_finaliser(n[0])
  weak = heap.weak(n[0])
  link(edit heap, n[0], n[1])
  heap.attach(table, n[1], n[2])
  for _ in 0..10 { expect step(edit heap, edit ids) is :more }

  expect heap.upgrade(weak) == n[0]
  heap.root(n[0])
  expect step_to_end(edit heap, edit ids) == Collection { reclaimed: 0 }
  expect heap.attachment(table, n[1]) == n[2]
}

test "an object that's revived between steps survives, and its finaliser still runs" {
  var heap = Nodes.new(), ids = List<Int>()
  n = add_chain(edit heap, 3)
  heap.unroot(n[0])
  for handle in n[..2] { heap.register_finaliser(handle) }
  weak = heap.weak(n[2])
  while ids.is_empty() { expect step(edit heap, edit ids) is :more }

  heap.root(n[1])
  expect step_to_end(edit heap, edit ids) == Collection { reclaimed: 1, finalised: 2 }
  expect ids == [0, 1] and survivors(heap, n) == [1, 2] and heap.upgrade(weak) is none
}

test "an ephemeron that's removed between steps doesn't order the finalisers, and its twin does" {
  var heap = Nodes.new(), ids = List<Int>()
  chain = add_chain(edit heap, 10)
  n = add_finalisable(edit heap, 2)
  for holder in chain[..2] { add_ephemeron(edit heap, holder, n[1], n[0]) }
  for _ in 0..5 { expect step(edit heap, edit ids) is :more }

  (first, last) = each((0, 1), (0, 0), (1, 1))
  for holder in chain[first..=last] { node_to_edit(edit heap, holder).ephemerons.clear() }
  expect step_to_end(edit heap, edit ids) == Collection { reclaimed: 2, finalised: 2 }
  expect ids == if first != last { [0, 1] } else { [1, 0] }
}

test "an entry that's detached or replaced between steps doesn't order the finalisers" {
  var heap = Nodes.new(), ids = List<Int>()
  table = add_rooted_table(edit heap)
  n = add_finalisable(edit heap, 2)
  heap.attach(table, n[1], n[0])

  // The first step traces the table, and the second leaves the entry waiting.
  for _ in 0..each(1, 2) { expect step(edit heap, edit ids) is :more }

  if each(false, true) { heap.attach(table, n[1], n[1]) } else { _ = heap.detach(table, n[1]) }
  expect step_to_end(edit heap, edit ids) == Collection { reclaimed: 2, finalised: 2 }
  expect ids == [0, 1]
}

test "a whole collection ends one in steps, and starts afresh" {
  var heap = Nodes.new(), ids = List<Int>()
  chain = add_chain(edit heap, 100)
  for _ in 0..10 { expect step(edit heap, edit ids) is :more }

  heap.unroot(chain[0])
  expect collect(edit heap) == 100 and not heap.is_collecting()
}

test "a whole collection takes over the finalisers that steps hadn't started" {
  var heap = Nodes.new(), ids = List<Int>()
  n = add_finalisable(edit heap, 3)
  weak = heap.weak(n[2])
  expect step(edit heap, edit ids) is :more and ids == [0]

  heap.root(n[2])
  collection =
    heap.collect((edit inner, handle) => { expect handle == n[1] and inner.is_collecting() })
  expect collection == Collection { reclaimed: 2, finalised: 1 } and not heap.is_collecting()
  expect heap.upgrade(weak) is none

  heap.unroot(n[2])
  expect step_to_end(edit heap, edit ids) == Collection { reclaimed: 1, finalised: 1 }
  expect ids == [0, 2]
}

test "a finaliser that's registered on a dead object between steps is postponed" {
  var heap = Nodes.new(), ids = List<Int>()
  n = add_nodes(edit heap, 3)
  heap.register_finaliser(n[0])
  link(edit heap, n[1], n[2])
  expect step(edit heap, edit ids) is :more and ids == [0]

  heap.register_finaliser(n[1])
  expect step_to_end(edit heap, edit ids) == Collection { reclaimed: 1, finalised: 1, postponed: 1 }
  expect step_to_end(edit heap, edit ids) == Collection { reclaimed: 2, finalised: 1 }
  expect ids == [0, 1]
}

test "reading or changing a dead object between steps doesn't keep it" {
  var heap = Nodes.new(), ids = List<Int>()
  chain = add_chain(edit heap, 10)
  table = add_rooted_table(edit heap)
  n = add_nodes(edit heap, 2)
  weak = heap.weak(n[0])
  while step(edit heap, edit ids) is :more {
    expect heap.upgrade(weak) == n[0] and survivors(heap, n) == [0, 1]
    link(edit heap, n[0], n[1])
    link(edit heap, n[0], chain[0])
    heap.attach(table, n[0], n[1])
  }

  expect survivors(heap, n) == [] and heap.attachments(table) == []
}

test "a collection ends though a chain grows faster than the budget" {
  var heap = Nodes.new(), ids = List<Int>()
  var end = add_chain(edit heap, 1000)[999], steps = 1
  _ = add_nodes(edit heap, 50)
  loop {
    if step(edit heap, edit ids, 10) is :done(collection) {
      expect collection == Collection { reclaimed: 50 }
      break
    }

    steps += 1
    expect steps <= 101
    for added in add_nodes(edit heap, 100) { link(edit heap, replace(edit end, added), added) }
  }
}

test "a failing finaliser ends a collection in steps" {
  var heap = Nodes.new(), ids = List<Int>()
  n = add_finalisable(edit heap, 3)
  expect step(edit heap, edit ids) is :more and ids == [0]
  expect heap.collect_step(1, (edit _, handle) => {
    if handle == n[1] { fail Jammed {} }
  }) fails Jammed { .. }

  expect survivors(heap, n) == [0, 1, 2] and not heap.is_collecting()
  expect step_to_end(edit heap, edit ids) == Collection { reclaimed: 3, finalised: 1 }
  expect ids == [0, 2]
}

test "a finaliser can't take a step" {
  is_whole = each(false, true)
  sim.allow_panics(1)
  expect tasks.isolated(() => {
    var heap = Nodes.new(), ids = List<Int>()
    _ = add_finalisable(edit heap, 1)
    if is_whole {
      _ = heap.collect((edit inner, _) => { _ = step(edit inner, edit ids) })
    } else {
      _ = heap.collect_step(1, (edit inner, _) => { _ = step(edit inner, edit ids) })
    }
  }) fails tasks.StopReport { .. }

  expect runtime.last_stop()?.message == "a finaliser can't take a step of a collection"
}

test "a tooltip that's attached between steps survives, even with the greatest budget" {
  var heap = Nodes.new(), ids = List<Int>()
  table = add_rooted_table(edit heap)
  [widget, timer] = add_nodes(edit heap, 2) else panic("there are two")
  heap.root(widget)
  heap.register_finaliser(timer)
  expect step(edit heap, edit ids) is :more

  tooltip = heap.allocate(Node { id: 2, strong: [widget] })
  heap.attach(table, widget, tooltip)
  progress = step(edit heap, edit ids, Int.max_value())
  expect progress == :done(Collection { reclaimed: 1, finalised: 1 })
  expect heap.attachment(table, widget) == tooltip and heap.has(tooltip)
}
