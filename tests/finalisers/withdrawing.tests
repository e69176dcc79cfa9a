// Withdrawing a finaliser. A test with a budget of none collects all at once.
import ephemeral { Collection }
import ../support/collecting { collect_with }
import ../support/nodes {
  Nodes, add_finalisable, add_nodes, link, node, step, step_to_end, survivors,
}

// Collects, and checks the totals and the ids of the nodes that are finalised.
fn expect_collection(edit heap: Nodes, budget: Int?, expected_ids: [Int], reclaimed: Size) {
  var ids = List<Int>()
  totals = collect_with(edit heap, budget, (edit inner, handle) => ids.push(node(inner, handle).id))
  expect ids == expected_ids and totals == Collection { reclaimed, finalised: ids.size }
}

test "withdrawing says whether a finaliser was waiting, and fails once the object is reclaimed" {
  var heap = Nodes.new()
  a = add_finalisable(edit heap, 1)[0]
  weak = heap.weak(a)
  expect heap.withdraw_finaliser(a)
  expect not heap.withdraw_finaliser(a)
  expect heap.upgrade(weak) == a
  expect_collection(edit heap, each<Int?>(none, 1), [], reclaimed: 1)
  expect heap.withdraw_finaliser(a) fails :reclaimed

  // The old handle doesn't reach the finaliser of the slot's next object.
  _ = add_finalisable(edit heap, 1)
  expect heap.withdraw_finaliser(a) fails :reclaimed
  expect_collection(edit heap, none, [0], reclaimed: 1)
}

test "the new registration gives a finaliser its place in the order" {
  var heap = Nodes.new()
  n = add_finalisable(edit heap, 3)
  expect heap.withdraw_finaliser(n[0])
  heap.register_finaliser(n[0])
  expect_collection(edit heap, each<Int?>(none, 1), [1, 2, 0], reclaimed: 3)
}

test "an object whose finaliser is withdrawn stays intact for others, and still orders them" {
  var heap = Nodes.new(), ids = List<Int>()
  n = add_nodes(edit heap, 3)
  for at in 0..2 { link(edit heap, n[at], n[at + 1]) }
  for handle in reverse n { heap.register_finaliser(handle) }
  expect heap.withdraw_finaliser(n[1])
  collection = collect_with(edit heap, each<Int?>(none, 1), (edit inner, handle) => {
    expect survivors(inner, n) == [0, 1, 2]
    ids.push(node(inner, handle).id)
  })

  expect ids == [0, 2] and collection == Collection { reclaimed: 3, finalised: 2 }
}

test "a dialog's finaliser can withdraw its button's" {
  var heap = Nodes.new()
  n = add_finalisable(edit heap, 2)
  (button, dialog) = (n[0], n[1])
  link(edit heap, dialog, button)
  collection = collect_with(edit heap, each<Int?>(none, 1, 2, 100), (edit inner, handle) => {
    expect handle == dialog and inner.withdraw_finaliser(button)
  })

  expect collection == Collection { reclaimed: 2, finalised: 1 }
}

test "a finaliser that's due can be withdrawn between steps" {
  var heap = Nodes.new(), ids = List<Int>()
  n = add_finalisable(edit heap, 3)
  expect step(edit heap, edit ids) is :more and ids == [0]

  expect heap.withdraw_finaliser(n[1])
  expect step_to_end(edit heap, edit ids) == Collection { reclaimed: 3, finalised: 2 }
  expect ids == [0, 2]
}

test "a finaliser that was due is postponed if it's withdrawn and registered again" {
  var heap = Nodes.new(), ids = List<Int>()
  n = add_finalisable(edit heap, 3)
  expect step(edit heap, edit ids) is :more and ids == [0]

  for _ in 0..each(1, 5) {
    expect heap.withdraw_finaliser(n[1])
    heap.register_finaliser(n[1])
  }

  expect step_to_end(edit heap, edit ids) == Collection { reclaimed: 2, finalised: 2, postponed: 1 }
  expect ids == [0, 2]
  expect_collection(edit heap, each<Int?>(none, 1), [1], reclaimed: 1)
}

test "a postponed finaliser that's withdrawn keeps nothing, and weak references stay clear" {
  var heap = Nodes.new()
  budget = each<Int?>(none, 1)
  n = add_nodes(edit heap, 3)
  for at in 0..2 { link(edit heap, n[at], n[at + 1]) }
  heap.register_finaliser(n[0])
  weak = heap.weak(n[1])
  collection = collect_with(edit heap, budget, (edit inner, _) => inner.register_finaliser(n[1]))
  expect collection == Collection { reclaimed: 1, finalised: 1, postponed: 1 }

  expect heap.withdraw_finaliser(n[1]) and heap.upgrade(weak) is none
  expect_collection(edit heap, budget, [], reclaimed: 2)
}

test "a withdrawn registration doesn't pass to the slot's next object" {
  var heap = Nodes.new()
  budget = each<Int?>(none, 1)

  // With other finalisers waiting, the withdrawn one isn't forgotten straight away.
  for other in add_finalisable(edit heap, each(0, 5)) { heap.root(other) }
  expect heap.withdraw_finaliser(add_finalisable(edit heap, 1)[0])
  expect_collection(edit heap, budget, [], reclaimed: 1)

  for handle in reverse add_nodes(edit heap, 2) { heap.register_finaliser(handle) }
  expect_collection(edit heap, budget, [1, 0], reclaimed: 2)
}

test "it's too late to withdraw a finaliser that has started, so it can't be made to run twice" {
  var heap = Nodes.new()
  budget = each<Int?>(none, 1)
  a = add_finalisable(edit heap, 1)[0]
  collection = collect_with(edit heap, budget, (edit inner, _) => {
    inner.root(a)
    expect not inner.withdraw_finaliser(a)
    expect inner.register_finaliser(a) fails :already_registered
  })

  expect collection == Collection { reclaimed: 0, finalised: 1 }
  expect not heap.withdraw_finaliser(a)
  expect heap.register_finaliser(a) fails :already_registered
  heap.unroot(a)
  expect_collection(edit heap, budget, [], reclaimed: 1)
}

test "finalisers that are withdrawn between steps take none of the budget" {
  var heap = Nodes.new(), ids = List<Int>()
  n = add_finalisable(edit heap, 100)
  expect step(edit heap, edit ids) is :more and ids == [0]

  for handle in n[2..98] { expect heap.withdraw_finaliser(handle) }
  expect step(edit heap, edit ids, 2) is :more and ids == [0, 1, 98]
  expect step(edit heap, edit ids, 2) == :done(Collection { reclaimed: 100, finalised: 4 })
}

test "nor do those that are withdrawn within the step" {
  var heap = Nodes.new()
  n = add_finalisable(edit heap, 100)
  progress = heap.collect_step(2, (edit inner, _) => {
    for handle in n[1..] { expect inner.withdraw_finaliser(handle) }
  })

  expect progress == :done(Collection { reclaimed: 100, finalised: 1 })
}

test "withdrawing a dialog's finaliser and rooting it doesn't stop its button's" {
  var heap = Nodes.new(), ids = List<Int>()
  n = add_finalisable(edit heap, 3)
  [window, dialog, button] = n else panic("there are three")
  link(edit heap, window, dialog)
  link(edit heap, dialog, button)
  expect step(edit heap, edit ids) is :more and ids == [0]

  expect heap.withdraw_finaliser(dialog)
  heap.root(dialog)
  expect step_to_end(edit heap, edit ids) == Collection { reclaimed: 1, finalised: 2 }
  expect ids == [0, 2] and survivors(heap, n) == [1, 2]
}
