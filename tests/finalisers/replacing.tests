// A finaliser is lent the whole heap, so nothing stops it from putting another in its place.
import random
import runtime
import sim
import tasks
import ../support/collecting { Jammed, collect_with }
import ../support/nodes { Nodes, add_finalisable, collect, node, node_to_edit }

test "a finaliser that swaps in another heap can't have a rooted object finalised" {
  sim.allow_panics(1)
  expect tasks.isolated(() => {
    var heap = Nodes.new(), other = Nodes.new(), finalised = List<Int>()
    _ = add_finalisable(edit heap, 2)
    for handle in add_finalisable(edit other, 2) {
      other.root(handle)
      node_to_edit(edit other, handle).id += 100
    }

    _ = heap.collect((edit inner, handle) => {
      finalised.push(node(inner, handle).id)
      if finalised.size == 1 { swap(edit inner, edit other) }
    })

    finalised
  }) fails tasks.StopReport { .. }
}

// Returns a heap of nodes with finalisers, some of them rooted, and the ids of the dead ones. The
// first node is always dead.
fn partly_dead(edit rng: random.Rng, first_id: Int) -> (Nodes, List<Int>) {
  var heap = Nodes.new(), dead = List<Int>()
  for at, handle in add_finalisable(edit heap, rng.between(1, 8)) {
    node_to_edit(edit heap, handle).id = first_id + at
    if at > 0 and rng.chance(0.5) { heap.root(handle) } else { dead.push(first_id + at) }
  }

  (heap, dead)
}

test "a collection panics as soon as its heap has been replaced" (seed: u32) {
  is_new = each(false, true)
  should_fail = each(false, true)
  budget = each<Int?>(none, 1, 100)
  sim.allow_panics(1)
  expect tasks.isolated(() => {
    var rng = random.new(seed)
    var (heap, dead) = partly_dead(edit rng, 0)
    var other = if is_new { Nodes.new() } else { partly_dead(edit rng, 100).0 }
    var turns_left = rng.between(1, dead.size)
    _ = collect_with(edit heap, budget, (edit inner, _) => {
      if turns_left == 0 { panic("the collection went on") }
      turns_left -= 1
      if turns_left > 0 { return }
      swap(edit inner, edit other)
      if should_fail { fail Jammed {} }
    })
  }) fails tasks.StopReport { .. }

  expect runtime.last_stop()?.message == "a finaliser can't replace the heap"
}

test "swapping a heap that's in steps with one that isn't panics" {
  (outer_budget, inner_budget) = each<(Int?, Int?)>((none, 1), (1, none))
  sim.allow_panics(1)
  expect tasks.isolated(() => {
    var first = Nodes.new(), second = Nodes.new()
    _ = add_finalisable(edit first, 1)
    _ = add_finalisable(edit second, 1)
    _ = collect_with(edit first, outer_budget, (edit outer, _) => {
      _ = collect_with(edit second, inner_budget, (edit inner, _) => swap(edit inner, edit outer))
    })
  }) fails tasks.StopReport { .. }

  expect runtime.last_stop()?.message == "a finaliser can't replace the heap"
}

// Neither collection can tell that this has happened.
test "heaps that are swapped while both are finalising each finalise just their dead" (seed: u32) {
  var rng = random.new(seed), order = List<Int>()
  var (first, first_dead) = partly_dead(edit rng, 0)
  var (second, second_dead) = partly_dead(edit rng, 100)
  budget = each<Int?>(none, 1, 100)
  outcome = collect_with(edit first, budget, (edit outer, outer_handle) => {
    order.push(node(outer, outer_handle).id)
    if order.size > 1 { return }
    _ = collect_with(edit second, budget, (edit inner, inner_handle) => {
      order.push(node(inner, inner_handle).id)
      if order.size == 2 { swap(edit inner, edit outer) }
    })
  })

  expect order.filter(id => id < 100) == first_dead and order.filter(id => id >= 100) == second_dead
  expect outcome.reclaimed == second_dead.size
  expect collect(edit first) == 0 and collect(edit second) == 0
}

test "swapped heaps each count their own finalisers, and withdrawing doesn't panic" {
  var first = Nodes.new(), second = Nodes.new(), turns = 0
  _ = add_finalisable(edit first, 1)
  n = add_finalisable(edit second, 5)
  withdrawn = each(0, 4)
  outcome = first.collect((edit outer, _) => {
    turns += 1
    if turns > 1 { return }
    inner_outcome = second.collect((edit inner, _) => {
      for handle in n[1..=withdrawn] { expect inner.withdraw_finaliser(handle) }
      swap(edit inner, edit outer)
    })

    expect inner_outcome.finalised == 1
  })

  expect turns == 5 - withdrawn and outcome.reclaimed == 5
  expect outcome.finalised == turns
}
