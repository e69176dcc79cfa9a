// How many steps a collection takes depends on what was there at its start, and not on what's
// added.
import ./nodes { Node, Nodes, add_chain, add_nodes, link, step }

const budget = 10

// Calls `change` between steps. It returns how many steps there were, and none may be reclaimed.
fn count_steps<E>(edit heap: Nodes, change: fn(edit Nodes) fails E) -> Size fails E {
  var ids = List<Int>()
  for count in 1..=1000 {
    if step(edit heap, edit ids, budget) is :done(collection) {
      if collection.reclaimed > 0 { panic("a live object was reclaimed") }
      return count
    }

    change(edit heap)
  }

  panic("the collection doesn't end")
}

test "each object and each entry costs one" {
  var heap = Nodes.new()
  chain = add_chain(edit heap, 999)
  table = heap.allocate_table()
  heap.root(table.handle)

  // The smaller table is a map, and the larger is a column.
  entry_count = each(0, 50, 900)
  for owner in chain[..entry_count] { heap.attach(table, owner, owner) }
  expect count_steps(edit heap, (edit _) => {}) == (1000 + entry_count) / budget + 1
}

type Growth = roots | entries | tables | ephemerons

test "a heap that grows faster than the budget takes no more steps" {
  var heap = Nodes.new()
  chain = add_chain(edit heap, 999)
  table = heap.allocate_table()
  link(edit heap, chain[each(0, 997)], table.handle)
  growth = each(Growth.all)
  steps = count_steps(edit heap, (edit growing) => {
    for at in 0..100 {
      // Marking gets to these two last, so an ephemeron between them has to wait.
      (key, value) = (chain[898 + at], chain[899 + at])
      var node = Node { id: at }
      if growth is :ephemerons { node.ephemerons.push((key, value)) }
      added = growing.allocate(node)
      growing.root(added)
      match growth {
        :entries => growing.attach(table, added, value)
        :tables => {
          new_table = growing.allocate_table()
          link(edit growing, added, new_table.handle)
          growing.attach(new_table, key, value)
        }
        :roots | :ephemerons => {}
      }
    }
  })

  expect steps <= 1000 / budget + 1
}

test "the ephemerons that wait on one key are spread over many steps" {
  var heap = Nodes.new()
  chain = add_chain(edit heap, 10)
  values = add_nodes(edit heap, 1000)
  heap.root(heap.allocate(Node { id: 0, ephemerons: values.map(value => (chain[9], value)) }))
  expect count_steps(edit heap, (edit _) => {}) == (1011 + 1000) / budget + 1
}
