// How many steps a collection takes depends on what was there at its start, and not on what's
// added.
import ephemeral { Collection, Handle }
import ../support/nodes {
  Node, Nodes, add_chain, add_ephemeron, add_finalisable, add_nodes, add_rooted_table, link, node,
  step,
}

const budget = 10

// Calls `change` between steps. It returns how many steps there were, and none may be reclaimed.
fn count_steps<E>(edit heap: Nodes, change: fn(edit Nodes) fails E) -> Size fails E {
  var ids = List<Int>()
  for count in 1..=1000 {
    if step(edit heap, edit ids, budget) is :done(collection) {
      if collection.reclaimed > 0 { panic("a live object was reclaimed") }
      return count
    }

    change(edit heap)
  }

  panic("the collection doesn't end")
}

test "each object and each entry costs one" {
  var heap = Nodes.new()
  chain = add_chain(edit heap, 999)
  table = add_rooted_table(edit heap)

  // The smaller table is a map, and the larger is a column.
  entry_count = each(0, 50, 900)
  for owner in chain[..entry_count] { heap.attach(table, owner, owner) }
  expect count_steps(edit heap, (edit _) => {}) == (1000 + entry_count) / budget + 1
}

test "a collection ends though a chain grows faster than the budget" {
  var heap = Nodes.new(), ids = List<Int>()
  var end = add_chain(edit heap, 1000)[999], steps = 1
  _ = add_nodes(edit heap, 50)
  loop {
    if step(edit heap, edit ids, 10) is :done(collection) {
      expect collection == Collection { reclaimed: 50 }
      break
    }

    steps += 1
    expect steps <= 101
    for added in add_nodes(edit heap, 100) { link(edit heap, replace(edit end, added), added) }
  }
}

test "a collection ends though a chain grows by objects whose ephemerons have to wait" {
  var heap = Nodes.new(), ids = List<Int>()
  var end = add_chain(edit heap, 1000)[999]
  dead = add_nodes(edit heap, 2)
  for steps in 1..=1000 {
    if step(edit heap, edit ids, 10) is :done(collection) {
      expect collection == Collection { reclaimed: 2 }
      return
    }

    expect steps < 1000
    for id in 0..100 {
      added = heap.allocate(Node { id, ephemerons: List.filled(5, (dead[0], dead[1])) })
      link(edit heap, replace(edit end, added), added)
    }
  }
}

type Growth = roots | entries | tables | ephemerons

test "a heap that grows faster than the budget takes no more steps" {
  var heap = Nodes.new()
  chain = add_chain(edit heap, 999)
  table = heap.allocate_table()
  link(edit heap, chain[each(0, 997)], table.handle)
  growth = each(Growth.all)
  steps = count_steps(edit heap, (edit growing) => {
    for at in 0..100 {
      // Marking gets to these two last, so an ephemeron between them has to wait.
      (key, value) = (chain[898 + at], chain[899 + at])
      var node = Node { id: at }
      if growth is :ephemerons { node.ephemerons.push((key, value)) }
      added = growing.allocate(node)
      growing.root(added)
      match growth {
        :entries => growing.attach(table, added, value)
        :tables => {
          new_table = growing.allocate_table()
          link(edit growing, added, new_table.handle)
          growing.attach(new_table, key, value)
        }
        :roots | :ephemerons => {}
      }
    }
  })

  expect steps <= 1000 / budget + 1
}

test "the ephemerons that wait on one key are spread over many steps" {
  var heap = Nodes.new()
  chain = add_chain(edit heap, 10)
  values = add_nodes(edit heap, 1000)
  heap.root(heap.allocate(Node { id: 0, ephemerons: values.map(value => (chain[9], value)) }))
  expect count_steps(edit heap, (edit _) => {}) == (1011 + 1000) / budget + 1
}

test "a crowd of new objects on one key pays for itself, and its waking is still spread out" {
  var heap = Nodes.new()
  chain = add_chain(edit heap, 1000)
  ephemeron_count = each(1, 5)
  var is_first = true
  steps = count_steps(edit heap, (edit growing) => if replace(edit is_first, false) {
    for id in 0..200 {
      ephemerons = List.filled(ephemeron_count, (chain[999], chain[999]))
      growing.root(growing.allocate(Node { id, ephemerons }))
    }
  })

  expect steps == 1000 / budget + 1

  // In the next collection they're old, so each of their ephemerons costs one if it has to wait.
  expect count_steps(edit heap, (edit _) => {}) == (1200 + 200 * ephemeron_count) / budget + 1
}

// What comes with each object of a new chain.
type Extra = nothing | finaliser | own_ephemerons | ephemerons_in_anchor | entry

// What a new chain hangs from.
type Anchor = marked_first | marked_last | revived | dead

// A flood can't count on later allocations to pay for it.
type Pace = steady | early_flood | flood_among_finalisers

// `last` is the last object that marking gets to.
fn grow(edit heap: Nodes, anchor: Handle, last: Handle, extra: Extra, count: Size) {
  table = heap.allocate_table()
  added = add_nodes(edit heap, count)
  for handle in [table.handle, added[0]] { link(edit heap, anchor, handle) }
  for at in 1..count {
    (previous, next) = (added[at - 1], added[at])
    link(edit heap, previous, next)
    match extra {
      :nothing => {}
      :finaliser => heap.register_finaliser(next)
      :own_ephemerons => for _ in 0..5 { add_ephemeron(edit heap, previous, last, last) }
      :ephemerons_in_anchor => for _ in 0..5 { add_ephemeron(edit heap, anchor, previous, next) }
      :entry => heap.attach(table, previous, next)
    }
  }
}

test "the steps keep to the heap at the start, wherever and whenever new objects are added" {
  set_time_limit(120s)
  var heap = Nodes.new()
  chain = add_chain(edit heap, 400)
  widgets = add_finalisable(edit heap, 98)
  dialogs = add_nodes(edit heap, 2)
  anchor = match each(Anchor.all) {
    :marked_first => chain[0]
    :marked_last => chain[398]
    :revived => dialogs[0]
    :dead => dialogs[1]
  }

  extra = each(Extra.all)
  pace = each(Pace.all)

  // Each old object may be traced and finalised, and as many new ones, with their ephemerons.
  most_steps = 5 * heap.size() / budget
  var flood = 5000, finalised = 0
  for steps in 1..=most_steps {
    progress = heap.collect_step(budget, (edit inner, handle) => {
      finalised += 1
      if handle == widgets[97] { inner.root(dialogs[0]) }
    })

    if progress is :done(_) { break }
    expect steps < most_steps
    if pace is :steady {
      grow(edit heap, anchor, chain[399], extra, 100)
    } else if flood > 0 and (pace is :early_flood or finalised > 0) {
      grow(edit heap, anchor, chain[399], extra, replace(edit flood, 0))
    }
  }

  // The widgets are finalised, and what was revived has lost nothing.
  expect widgets.all(widget => not heap.has(widget))
  for first in node(heap, dialogs[0]).strong {
    var next: Handle? = first
    while next is some(handle) {
      expect heap.has(handle)
      next = heap.get(handle)?.strong.first()
    }
  }
}
