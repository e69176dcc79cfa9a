// The object that the tests fill their heaps with.
import ephemeral { Collection, Handle, Progress, Traced, TracedHeap, Tracer }

pub data Node { id: Int, strong: List<Handle> = [], ephemerons: List<(Handle, Handle)> = [] }

pub Node is Traced {
  fn trace(self, edit tracer: Tracer) {
    tracer.strong_all(@strong)
    for (key, value) in @ephemerons { tracer.ephemeron(key, value) }
  }
}

pub type Nodes = TracedHeap<Node>

// Adds nodes whose ids are their positions in the result.
pub fn add_nodes(edit heap: Nodes, count: Size) -> List<Handle> {
  var handles = List<Handle>()
  for id in 0..count { handles.push(heap.allocate(Node { id })) }
  handles
}

pub fn node(heap: Nodes, handle: Handle) -> read Node {
  heap.get(handle) else panic("the node was reclaimed")
}

pub fn node_to_edit(edit heap: Nodes, handle: Handle) -> edit Node {
  heap.get_to_edit(handle) else panic("the node was reclaimed")
}

pub fn link(edit heap: Nodes, from: Handle, to: Handle) {
  node_to_edit(edit heap, from).strong.push(to)
}

pub fn add_ephemeron(edit heap: Nodes, holder: Handle, key: Handle, value: Handle) {
  node_to_edit(edit heap, holder).ephemerons.push((key, value))
}

// The ids of those that are still in the heap.
pub fn survivors(heap: Nodes, handles: [Handle]) -> List<Int> {
  handles.filter_map(handle => heap.get(handle)?.id)
}

// Collects a heap in which no finaliser is due, and returns how many objects were reclaimed.
pub fn collect(edit heap: Nodes) -> Size {
  heap.collect((edit _, _) => panic("no finaliser is due")).reclaimed
}

// Collects, and returns the ids of the nodes that were finalised, in order.
pub fn finalised(edit heap: Nodes) -> List<Int> {
  var ids = List<Int>()
  _ = heap.collect((edit inner, handle) => ids.push(node(inner, handle).id))
  ids
}

// Like add_nodes, but each gets a finaliser, in order of their ids.
pub fn add_finalisable(edit heap: Nodes, count: Size) -> List<Handle> {
  handles = add_nodes(edit heap, count)
  for handle in handles { heap.register_finaliser(handle) }
  handles
}

// Adds a chain of strong references, and roots its first node.
pub fn add_chain(edit heap: Nodes, count: Size) -> List<Handle> {
  handles = add_nodes(edit heap, count)
  for at in 1..count { link(edit heap, handles[at - 1], handles[at]) }
  heap.root(handles[0])
  handles
}

// Takes one step, and adds the ids of the nodes that it finalises.
pub fn step(edit heap: Nodes, edit ids: List<Int>, budget: Int = 1) -> Progress {
  heap.collect_step(budget, (edit inner, handle) => ids.push(node(inner, handle).id))
}

// Takes steps until the collection ends.
pub fn step_to_end(edit heap: Nodes, edit ids: List<Int>, budget: Int = 1) -> Collection {
  loop {
    if step(edit heap, edit ids, budget) is :done(collection) { return collection }
  }
}
