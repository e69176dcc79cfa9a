// Whatever I do between steps, nothing is found dead or reclaimed while a root leads to it.
import ephemeral { Collection }
import random
import ../support/nodes {
  Node, Nodes, add_chain, add_nodes, add_rooted_table, link, node_to_edit, step, step_to_end,
}

test "a reference that moves from one root to another between steps keeps its target" {
  var heap = Nodes.new(), ids = List<Int>()
  n = add_nodes(edit heap, 3)
  for root in n[..2] { heap.root(root) }
  (a, b) = if each(false, true) { (n[0], n[1]) } else { (n[1], n[0]) }
  link(edit heap, a, n[2])
  weak = heap.weak(n[2])
  for _ in 0..each(1, 2, 3) { expect step(edit heap, edit ids) is :more }

  link(edit heap, b, n[2])
  node_to_edit(edit heap, a).strong.clear()
  expect step_to_end(edit heap, edit ids).reclaimed == 0 and heap.upgrade(weak) == n[2]
}

test "an object that's rooted through its weak reference keeps all that it leads to" {
  var heap = Nodes.new(), ids = List<Int>()
  _ = add_chain(edit heap, 100)
  table = add_rooted_table(edit heap)
  n = add_nodes(edit heap, 3)
  heap.register_finaliser(n[0])
  weak = heap.weak(n[0])
  link(edit heap, n[0], n[1])
  heap.attach(table, n[1], n[2])
  for _ in 0..10 { expect step(edit heap, edit ids) is :more }

  expect heap.upgrade(weak) == n[0]
  heap.root(n[0])
  expect step_to_end(edit heap, edit ids) == Collection { reclaimed: 0 }
  expect heap.attachment(table, n[1]) == n[2]
}

test "a tooltip that's attached between steps survives, even with the greatest budget" {
  var heap = Nodes.new(), ids = List<Int>()
  table = add_rooted_table(edit heap)
  [widget, timer] = add_nodes(edit heap, 2) else panic("there are two")
  heap.root(widget)
  heap.register_finaliser(timer)
  expect step(edit heap, edit ids) is :more

  tooltip = heap.allocate(Node { id: 2, strong: [widget] })
  heap.attach(table, widget, tooltip)
  progress = step(edit heap, edit ids, Int.max_value())
  expect progress == :done(Collection { reclaimed: 1, finalised: 1 })
  expect heap.attachment(table, widget) == tooltip and heap.has(tooltip)
}

// A step can stop partway through a table, which may then change in any way.
test "steps miss no entry of a table that shrinks, grows and changes its form" (seed: u32) {
  var rng = random.new(seed), heap = Nodes.new(), ids = List<Int>()
  table = add_rooted_table(edit heap)
  var owners = add_nodes(edit heap, rng.between(10, 80))
  _ = add_nodes(edit heap, rng.below(300))
  owners.append(add_nodes(edit heap, rng.between(10, 40)))
  for owner in owners { heap.root(owner) }
  rng.shuffle(edit owners)
  var unused = owners.split_off(rng.between(10, owners.size))
  for at, attachment in add_nodes(edit heap, owners.size) {
    heap.attach(table, owners[at], attachment)
  }

  while step(edit heap, edit ids, 4) is :more {
    if rng.chance(0.2) and not owners.is_empty() {
      _ = heap.detach(table, owners.swap_remove(rng.below(owners.size)))
    }

    if not rng.chance(0.1) { continue }

    // Beyond so many slots, an owner is too far away for a column.
    if rng.chance(0.2) { unused.push(add_nodes(edit heap, 8000)[7999]) }
    for owner in unused.split_off(rng.below(unused.size + 1)) { heap.attach(table, owner, owner) }
  }

  for (owner, attachment) in heap.attachments(table) {
    expect heap.has(owner) and heap.has(attachment)
  }

  for owner in owners { expect heap.attachment(table, owner) is not none }
}
