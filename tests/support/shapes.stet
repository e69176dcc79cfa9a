// Heaps in awkward shapes, for the scripts that measure how a collection's work grows.
import ephemeral { Collection, Handle }
import random
import ./collecting { collect_with }
import ./nodes { NodeOn, NodesOn, add_ephemeron, add_rooted_table, link, link_in_turn }

// In each shape, the first node keeps all the others alive, and finalisers have to run in the order
// of the nodes.
pub table Shape             | has_finalisers: Bool {
  strong_chain              | false
  wide_tree                 | false
  random_graph              | false
  backward_ephemeron_chain  | false
  shuffled_ephemeron_chain  | false
  chain_of_tables           | false
  chain_over_large_tables   | false
  chain_over_small_tables   | false
  crowd_on_one_key          | false
  finaliser_chain           | true
  finaliser_ring            | true
  finaliser_ephemeron_chain | true
  outgrown_tables           | true
}

fn connect<cores>(edit heap: NodesOn<cores>, shape: Shape, nodes: [Handle], edit rng: random.Rng) {
  last = nodes[nodes.size - 1]
  match shape {
    :strong_chain | :finaliser_chain | :outgrown_tables => link_in_turn(edit heap, nodes)
    :finaliser_ring => link_in_turn(edit heap, nodes + [nodes[0]])
    :wide_tree => for at in 1..nodes.size { link(edit heap, nodes[(at - 1) / 5], nodes[at]) }
    :random_graph => {
      link_in_turn(edit heap, nodes)
      for from in nodes {
        for _ in 0..3 { link(edit heap, from, nodes[rng.below(nodes.size)]) }
      }
    }
    :backward_ephemeron_chain | :shuffled_ephemeron_chain | :finaliser_ephemeron_chain => {
      table = add_rooted_table(edit heap)
      var links = List.filled_by(nodes.size - 1, at => nodes.size - 1 - at)
      if shape is :shuffled_ephemeron_chain { rng.shuffle(edit links) }
      for at in links { heap.attach(table, nodes[at - 1], nodes[at]) }
    }
    :chain_of_tables => for at in reverse 1..nodes.size {
      table = add_rooted_table(edit heap)
      heap.attach(table, nodes[at - 1], nodes[at])
    }
    :chain_over_large_tables | :chain_over_small_tables => {
      // With 15 tables, each has just enough of the entries to be a column.
      count = if shape is :chain_over_large_tables { 15 } else { 20 }
      tables = List.filled_by(count, _ => add_rooted_table(edit heap))
      for at in reverse 1..nodes.size { heap.attach(tables[at % count], nodes[at - 1], nodes[at]) }
    }
    :crowd_on_one_key => {
      half = nodes.size / 2
      link_in_turn(edit heap, nodes[..half] + [last])
      for at in 0..half { add_ephemeron(edit heap, nodes[at], last, nodes[half + at]) }
    }
  }
}

// While the heap is small, even a few owners are enough to make a table a column.
fn add_columns<cores>(edit heap: NodesOn<cores>, owners: [Handle]) {
  for _ in 0..400 {
    table = add_rooted_table(edit heap)
    for owner in owners { heap.attach(table, owner, owner) }
  }
}

// Returns the nodes, which are scattered over the heap so that the cache is of little help.
fn build<cores>(edit heap: NodesOn<cores>, shape: Shape, size: Size) -> List<Handle> {
  var rng = random.new(1), nodes = List<Handle>()
  for _ in 0..size {
    nodes.push(heap.allocate(NodeOn<cores> {}))
    if shape is :outgrown_tables and nodes.size == 32 { add_columns(edit heap, nodes) }
  }

  rng.shuffle(edit nodes)
  connect(edit heap, shape, nodes, edit rng)

  if shape.has_finalisers {
    // A ring goes as it was registered. The others have to be put in order.
    registered = if shape is :finaliser_ring { copy nodes } else { nodes.reversed() }
    for handle in registered { heap.register_finaliser(handle) }
  }

  nodes
}

fn collect<cores>(edit heap: NodesOn<cores>, budget: Int?, reclaimed: Size, finalised: [Handle]) {
  var order = List<Handle>()
  collection = collect_with(edit heap, budget, (edit _, handle) => order.push(handle))
  if collection != Collection { reclaimed, finalised: finalised.size } { panic("wrong survivors") }
  if order != finalised { panic("the finalisers ran in the wrong order") }
}

pub type Phase = built | all_alive | all_dead | afterward

// Builds the shape in an empty heap and collects it, checking the results. It calls `finish` at the
// end of each phase. The collections are in steps if there's a budget.
pub fn exercise<cores>(
  take heap: NodesOn<cores>,
  shape: Shape,
  size: Size,
  budget: Int?,
  finish: fn(Phase),
) {
  nodes = build(edit heap, shape, size)
  heap.root(nodes[0])
  finish(:built)

  collect(edit heap, budget, 0, [])
  finish(:all_alive)

  heap.unroot(nodes[0])
  collect(edit heap, budget, size, if shape.has_finalisers { nodes[..] } else { [] })
  finish(:all_dead)

  // A heap that has emptied mustn't go on paying for the size that it had, with garbage or without.
  for _ in 0..size / (heap.size() + 20) {
    collect(edit heap, budget, 0, [])
    garbage = [heap.allocate(NodeOn<cores> {}), heap.allocate(NodeOn<cores> {})]
    for handle in garbage { heap.register_finaliser(handle) }
    collect(edit heap, budget, garbage.size, garbage)
  }

  finish(:afterward)
}
