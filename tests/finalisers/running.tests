// A finaliser runs once its object is dead, and finds everything intact.
import ephemeral { Collection, Handle }
import ../support/nodes {
  Nodes, add_finalisable, add_nodes, add_rooted_table, finalised, link, step, survivors,
}

test "a finaliser runs once its object is dead, and the object goes in the same collection" {
  var heap = Nodes.new()
  n = add_finalisable(edit heap, 1)
  heap.root(n[0])
  expect finalised(edit heap).is_empty()

  heap.unroot(n[0])
  expect finalised(edit heap) == [0] and heap.size() == 0
  expect heap.register_finaliser(n[0]) fails :reclaimed

  // The slot's next object can have a finaliser of its own.
  _ = add_finalisable(edit heap, 1)
  expect finalised(edit heap) == [0]
}

test "a finaliser finds its object's attachments, and what they refer to" {
  var heap = Nodes.new()
  n = add_nodes(edit heap, 3)
  table = add_rooted_table(edit heap)
  heap.register_finaliser(n[0])
  heap.attach(table, n[0], n[1])
  link(edit heap, n[1], n[2])

  collection = heap.collect((edit inner, handle) => {
    expect inner.attachment(table, handle) == n[1] and survivors(inner, n) == [0, 1, 2]
  })

  expect collection == Collection { reclaimed: 3, finalised: 1 }
}

test "what a finaliser allocates has to be reachable by the end of that collection" {
  var heap = Nodes.new(), made = List<Handle>()
  _ = add_finalisable(edit heap, 1)
  _ = heap.collect((edit inner, _) => {
    made = add_nodes(edit inner, 2)
    inner.root(made[1])
  })

  expect survivors(heap, made) == [1]
}

test "a tooltip and then its button are finalised, and both can be read until the last step" {
  var heap = Nodes.new(), ids = List<Int>()
  table = add_rooted_table(edit heap)
  n = add_finalisable(edit heap, 2)
  heap.attach(table, n[0], n[1])
  link(edit heap, n[1], n[0])
  budget = each(1, 0, Int.min_value())
  loop {
    finalised_before = ids.size
    progress = step(edit heap, edit ids, budget)
    expect ids.size <= finalised_before + 1
    if progress is :done(collection) {
      expect collection == Collection { reclaimed: 2, finalised: 2 }
      break
    }

    expect heap.is_collecting() and survivors(heap, n) == [0, 1]
  }

  expect ids == [1, 0] and not heap.is_collecting()
}
