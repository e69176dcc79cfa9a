// The object that the tests and scripts fill their heaps with, and helpers for those heaps.
import ephemeral { Collection, Handle, Progress, Table, Traced, TracedHeap, Tracer }

// It's traced on one core, or on any.
pub data NodeOn<cores> {
  id: Int = 0,
  strong: List<Handle> = [],
  ephemerons: List<(Handle, Handle)> = [],
}

pub NodeOn<cores> is Traced {
  can_trace_on_any_core = cores > 1

  fn trace(self, edit tracer: Tracer) {
    // test/budget.py puts a debug print here, in a copy of this file.
    tracer.strong_all(@strong)
    for (key, value) in @ephemerons { tracer.ephemeron(key, value) }
  }
}

pub type NodesOn<cores> = TracedHeap<NodeOn<cores>>

pub type Node = NodeOn<1>
pub type Nodes = NodesOn<1>

// Adds nodes whose ids are their positions in the result.
pub fn add_nodes<cores>(edit heap: NodesOn<cores>, count: Size) -> List<Handle> {
  var handles = List<Handle>()
  for id in 0..count { handles.push(heap.allocate(NodeOn<cores> { id })) }
  handles
}

pub fn node(heap: Nodes, handle: Handle) -> read Node {
  heap.get(handle) else panic("the node was reclaimed")
}

pub fn node_to_edit<cores>(edit heap: NodesOn<cores>, handle: Handle) -> edit NodeOn<cores> {
  heap.get_to_edit(handle) else panic("the node was reclaimed")
}

pub fn link<cores>(edit heap: NodesOn<cores>, from: Handle, to: Handle) {
  node_to_edit(edit heap, from).strong.push(to)
}

// Links each node to the next.
pub fn link_in_turn<cores>(edit heap: NodesOn<cores>, nodes: [Handle]) {
  for at in 1..nodes.size { link(edit heap, nodes[at - 1], nodes[at]) }
}

pub fn add_ephemeron<cores>(edit heap: NodesOn<cores>, holder: Handle, key: Handle, value: Handle) {
  node_to_edit(edit heap, holder).ephemerons.push((key, value))
}

pub fn add_rooted_table<T: Traced>(edit heap: TracedHeap<T>) -> Table {
  table = heap.allocate_table()
  heap.root(table.handle)
  table
}

// The ids of those that are still in the heap.
pub fn survivors(heap: Nodes, handles: [Handle]) -> List<Int> {
  handles.filter_map(handle => heap.get(handle)?.id)
}

// Collects a heap in which no finaliser is due, and returns how many objects were reclaimed.
pub fn collect(edit heap: Nodes) -> Size {
  heap.collect((edit _, _) => panic("no finaliser is due")).reclaimed
}

// Collects, and returns the ids of the nodes that were finalised, in order.
pub fn finalised(edit heap: Nodes) -> List<Int> {
  var ids = List<Int>()
  _ = heap.collect((edit inner, handle) => ids.push(node(inner, handle).id))
  ids
}

// Like add_nodes, but each gets a finaliser, in order of their ids.
pub fn add_finalisable(edit heap: Nodes, count: Size) -> List<Handle> {
  handles = add_nodes(edit heap, count)
  for handle in handles { heap.register_finaliser(handle) }
  handles
}

// Adds a chain of strong references, and roots its first node.
pub fn add_chain(edit heap: Nodes, count: Size) -> List<Handle> {
  handles = add_nodes(edit heap, count)
  link_in_turn(edit heap, handles)
  heap.root(handles[0])
  handles
}

// Takes one step, and adds the ids of the nodes that it finalises.
pub fn step(edit heap: Nodes, edit ids: List<Int>, budget: Int = 1) -> Progress {
  heap.collect_step(budget, (edit inner, handle) => ids.push(node(inner, handle).id))
}

// Takes steps until the collection ends.
pub fn step_to_end(edit heap: Nodes, edit ids: List<Int>, budget: Int = 1) -> Collection {
  loop {
    if step(edit heap, edit ids, budget) is :done(collection) { return collection }
  }
}
