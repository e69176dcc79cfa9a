// Collects in steps, and logs how many objects each step was allowed to trace. test/budget.py
// counts how many it did.
import ephemeral { Collection }
import ./nodes { Node, Nodes, add_chain, add_finalisable, add_nodes, add_rooted_table, link }

// Takes a step that may go over its budget by `extra`, logs that, and returns the totals if it's
// the last.
fn logged_step(edit heap: Nodes, title: Str, budget: Int, extra: Size = 0) -> Collection? {
  progress = heap.collect_step(budget, (edit _, _) => {})
  Log.line("{budget + extra} allowed in {title}")
  if progress is :done(collection) { collection } else { none }
}

fn log_to_end(edit heap: Nodes, title: Str, budget: Int, reclaimed: Size, extra: Size = 0) {
  loop {
    collection = logged_step(edit heap, title, budget, extra) else continue
    if collection.reclaimed != reclaimed { panic("wrong survivors") }
    return
  }
}

fn chain_of_a_million_entries() {
  var heap = Nodes.new()
  table = add_rooted_table(edit heap)
  nodes = add_nodes(edit heap, 1_000_001)
  for at in reverse 1..nodes.size { heap.attach(table, nodes[at - 1], nodes[at]) }
  heap.root(nodes[0])
  log_to_end(edit heap, "a live chain", 10_000, reclaimed: 0)

  heap.unroot(nodes[0])
  log_to_end(edit heap, "a dead chain", 10_000, reclaimed: 1_000_001)
}

fn wide_heap() {
  var heap = Nodes.new()
  for _ in 0..300 {
    children = add_nodes(edit heap, 300)
    heap.root(heap.allocate(Node { strong: children }))
  }

  log_to_end(edit heap, "a wide heap", 7, reclaimed: 0)
}

// Each step may trace the one object that was edited, and the one that's new.
fn changing_heap() {
  var heap = Nodes.new()
  nodes = add_nodes(edit heap, 1000)
  for node in nodes { heap.root(node) }
  while logged_step(edit heap, "a changing heap", 5, extra: 2) is none {
    added = heap.allocate(Node {})
    for _ in 0..100 { link(edit heap, nodes[999], added) }
  }
}

// Marking only gets to these long after they were added, and mustn't then trace them all at once.
fn growing_far_end() {
  var heap = Nodes.new()
  chain = add_chain(edit heap, 10_000)
  dead = add_nodes(edit heap, 2)
  var end = copy chain[chain.size - 1]

  // That's two for each new object, and one for the object that was edited.
  while logged_step(edit heap, "a growing far end", 10, extra: 2 * 20 + 1) is none {
    for _ in 0..20 {
      added = heap.allocate(Node { ephemerons: List.filled(5, (dead[0], dead[1])) })
      link(edit heap, replace(edit end, added), added)
    }
  }
}

// An edit that adds nothing leaves nothing to catch up with, but the edited object.
fn touched_registry() {
  var heap = Nodes.new()
  for node in add_nodes(edit heap, 1000) { heap.root(node) }
  dead = add_nodes(edit heap, 1000)
  ephemerons = dead.map(key => (key, dead[0])) + dead.map(key => (key, dead[1]))
  registry = heap.allocate(Node { ephemerons })
  heap.root(registry)
  while logged_step(edit heap, "a touched registry", 5, extra: 1) is none {
    _ = heap.get_to_edit(registry)
  }
}

// The root of a dead structure is much like any other, once it's revived.
fn revived_heap() {
  var heap = Nodes.new()
  children = add_nodes(edit heap, 1000)
  parent = heap.allocate(Node { strong: children })
  _ = add_finalisable(edit heap, 10)
  _ = logged_step(edit heap, "a revived heap", 5, extra: 20)

  heap.root(parent)
  log_to_end(edit heap, "a revived heap", 5, reclaimed: 10)
}

// Ordering the finalisers needs the ephemerons whose keys have died, but not their live holders.
fn holders_of_a_dead_key() {
  var heap = Nodes.new()
  dead = add_finalisable(edit heap, 2)
  for _ in 0..1000 {
    heap.root(heap.allocate(Node { ephemerons: [(dead[0], dead[1])] }))
  }

  log_to_end(edit heap, "holders of a dead key", 5, reclaimed: 2, extra: 4)
}

fn main() {
  chain_of_a_million_entries()
  wide_heap()
  changing_heap()
  growing_far_end()
  touched_registry()
  revived_heap()
  holders_of_a_dead_key()
}
