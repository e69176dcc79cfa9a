import ./support/nodes { Nodes, add_finalisable, add_nodes, collect, link }

test "a weak reference clears when its target dies, and doesn't find the slot's next object" {
  var heap = Nodes.new()
  n = add_nodes(edit heap, 1)
  weak = heap.weak(n[0])
  heap.root(n[0])
  _ = collect(edit heap)
  expect heap.upgrade(weak) == n[0]

  heap.unroot(n[0])
  expect collect(edit heap) == 1
  _ = add_nodes(edit heap, 1)
  expect heap.upgrade(weak) is none
  expect heap.weak(n[0]) fails :reclaimed
}

// The finaliser's own object refers to node 1, but it only knows of node 2 by a stray handle.
test "weak references clear before finalisers run, and reviving doesn't restore them" {
  var heap = Nodes.new()
  n = add_nodes(edit heap, 3)
  heap.register_finaliser(n[0])
  link(edit heap, n[0], n[1])
  target = n[each(0..3)]
  weak = heap.weak(target)
  _ = heap.collect((edit inner, _) => {
    expect inner.upgrade(weak) is none
    inner.root(target)
  })

  expect heap.has(target) and heap.upgrade(weak) is none
  expect heap.upgrade(heap.weak(target)) == target
}

test "a weak reference that a finaliser makes lasts only if its target is revived" {
  var heap = Nodes.new()
  n = add_finalisable(edit heap, 1)
  should_revive = each(false, true)
  var weak = heap.weak(n[0])
  _ = heap.collect((edit inner, handle) => {
    weak = inner.weak(handle)
    if should_revive { inner.root(handle) }
  })

  expect (heap.upgrade(weak) is not none) == should_revive
}
