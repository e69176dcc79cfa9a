// A step can stop partway through a table, which may then change in any way.
import random
import ./support/nodes { Nodes, add_nodes, add_rooted_table, collect, step, step_to_end }

test "steps miss no entry of a table that shrinks, grows and changes its form" (seed: u32) {
  var rng = random.new(seed), heap = Nodes.new(), ids = List<Int>()
  table = add_rooted_table(edit heap)
  var owners = add_nodes(edit heap, rng.between(10, 80))
  _ = add_nodes(edit heap, rng.below(300))
  owners.append(add_nodes(edit heap, rng.between(10, 40)))
  for owner in owners { heap.root(owner) }
  rng.shuffle(edit owners)
  var unused = owners.split_off(rng.between(10, owners.size))
  for at, attachment in add_nodes(edit heap, owners.size) {
    heap.attach(table, owners[at], attachment)
  }

  while step(edit heap, edit ids, 4) is :more {
    if rng.chance(0.2) and not owners.is_empty() {
      _ = heap.detach(table, owners.swap_remove(rng.below(owners.size)))
    }

    if not rng.chance(0.1) { continue }

    // Beyond so many slots, an owner is too far away for a column.
    if rng.chance(0.2) { unused.push(add_nodes(edit heap, 8000)[7999]) }
    for owner in unused.split_off(rng.below(unused.size + 1)) { heap.attach(table, owner, owner) }
  }

  for (owner, attachment) in heap.attachments(table) {
    expect heap.has(owner) and heap.has(attachment)
  }

  for owner in owners { expect heap.attachment(table, owner) is not none }
}

test "steps that were interrupted in a table leave nothing for the next collection to follow" {
  var heap = Nodes.new(), ids = List<Int>()
  n = add_nodes(edit heap, 6)
  tables = [add_rooted_table(edit heap), add_rooted_table(edit heap)]
  for table in tables {
    for at in 0..3 { heap.attach(table, n[at], n[at + 3]) }
  }

  for owner in n[..3] { heap.root(owner) }
  for _ in 0..each(1..15) { expect step(edit heap, edit ids) is :more }

  expect collect(edit heap) == 0
  for table in tables { heap.unroot(table.handle) }
  expect step_to_end(edit heap, edit ids).reclaimed == 5
}
