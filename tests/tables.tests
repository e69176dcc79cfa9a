import ephemeral { Collection }
import ./support/collecting { collect_with }
import ./support/nodes { Nodes, add_nodes, add_rooted_table, collect, link, survivors }

test "a tooltip that points back lasts as long as its owner, and no longer" {
  var heap = Nodes.new()
  [owner, tooltip] = add_nodes(edit heap, 2) else panic("there are two")
  tooltips = add_rooted_table(edit heap)
  heap.root(owner)
  heap.attach(tooltips, owner, tooltip)
  link(edit heap, tooltip, owner)
  expect collect(edit heap) == 0
  expect heap.attachment(tooltips, owner) == tooltip

  heap.unroot(owner)
  expect collect(edit heap) == 2
  expect heap.attachment(tooltips, owner) is none and heap.attachments(tooltips).is_empty()
}

test "an attachment that's replaced or detached is let go" {
  var heap = Nodes.new()
  n = add_nodes(edit heap, 3)
  table = heap.allocate_table()
  heap.root(n[0])
  link(edit heap, n[0], table.handle)
  heap.attach(table, n[0], n[1])
  heap.attach(table, n[0], n[2])
  _ = collect(edit heap)
  expect survivors(heap, n) == [0, 2]
  expect heap.attach(table, n[0], n[1]) fails :reclaimed
  expect heap.attach(table, n[1], n[0]) fails :reclaimed

  expect heap.detach(table, n[0]) == n[2]
  _ = collect(edit heap)
  expect survivors(heap, n) == [0]
}

test "a table that dies takes its attachments with it, and can't be used again" {
  var heap = Nodes.new()
  n = add_nodes(edit heap, 2)
  table = heap.allocate_table()
  heap.root(n[0])
  heap.attach(table, n[0], n[1])
  link(edit heap, n[1], table.handle)
  expect heap.get(table.handle) is none

  _ = collect(edit heap)
  expect survivors(heap, n) == [0]
  expect heap.attach(table, n[0], n[0]) fails :reclaimed
  expect heap.attachment(table, n[0]) fails :reclaimed
  expect heap.attachments(table) fails :reclaimed
  expect heap.detach(table, n[0]) fails :reclaimed
}

test "an old handle doesn't find the attachment of the object that took its slot" {
  var heap = Nodes.new()
  table = add_rooted_table(edit heap)
  gone = add_nodes(edit heap, each(1, 100))
  _ = collect(edit heap)

  owners = add_nodes(edit heap, gone.size)
  for owner in owners { heap.attach(table, owner, owner) }
  expect owners[0].slot == gone[0].slot
  expect heap.attachment(table, gone[0]) is none and heap.detach(table, gone[0]) is none
  expect heap.attachment(table, owners[0]) == owners[0]
}

test "a table that's an attachment goes with its owner, and takes its own attachments" {
  var heap = Nodes.new()
  budget = each<Int?>(none, 1)
  [widget, tooltip] = add_nodes(edit heap, 2) else panic("there are two")
  first = add_rooted_table(edit heap)
  second = heap.allocate_table()
  heap.root(widget)
  heap.attach(first, widget, second.handle)
  heap.attach(second, widget, tooltip)
  link(edit heap, tooltip, widget)
  weak = heap.weak(second.handle)
  expect collect_with(edit heap, budget, (edit _, _) => {}) == Collection { reclaimed: 0 }
  expect heap.upgrade(weak) == second.handle

  heap.unroot(widget)
  expect collect_with(edit heap, budget, (edit _, _) => {}) == Collection { reclaimed: 3 }
  expect heap.upgrade(weak) is none and heap.attachments(first).is_empty()
}
