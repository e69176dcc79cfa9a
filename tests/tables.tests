import ./nodes { Nodes, add_nodes, link, survivors }

test "a tooltip that points back lasts as long as its owner, and no longer" {
  var heap = Nodes.new()
  [owner, tooltip] = add_nodes(edit heap, 2) else panic("there are two")
  tooltips = heap.allocate_table()
  heap.root(tooltips.handle)
  heap.root(owner)
  heap.attach(tooltips, owner, tooltip)
  link(edit heap, tooltip, owner)
  expect heap.collect().reclaimed == 0
  expect heap.attachment(tooltips, owner) == tooltip

  heap.unroot(owner)
  expect heap.collect().reclaimed == 2
  expect heap.attachment(tooltips, owner) is none and heap.attachments(tooltips).is_empty()
}

test "an attachment that's replaced or detached is let go" {
  var heap = Nodes.new()
  n = add_nodes(edit heap, 3)
  table = heap.allocate_table()
  heap.root(n[0])
  link(edit heap, n[0], table.handle)
  heap.attach(table, n[0], n[1])
  heap.attach(table, n[0], n[2])
  _ = heap.collect()
  expect survivors(heap, n) == [0, 2]
  expect heap.attach(table, n[0], n[1]) fails :reclaimed
  expect heap.attach(table, n[1], n[0]) fails :reclaimed

  expect heap.detach(table, n[0]) == n[2]
  _ = heap.collect()
  expect survivors(heap, n) == [0]
}

test "a table that dies takes its attachments with it, and can't be used again" {
  var heap = Nodes.new()
  n = add_nodes(edit heap, 2)
  table = heap.allocate_table()
  heap.root(n[0])
  heap.attach(table, n[0], n[1])
  link(edit heap, n[1], table.handle)
  expect heap.get(table.handle) is none

  _ = heap.collect()
  expect survivors(heap, n) == [0]
  expect heap.attach(table, n[0], n[0]) fails :reclaimed
  expect heap.attachment(table, n[0]) fails :reclaimed
  expect heap.attachments(table) fails :reclaimed
  expect heap.detach(table, n[0]) fails :reclaimed
}
