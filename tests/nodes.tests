// The object that the tests fill their heaps with.
import ephemeral { Handle, Traced, TracedHeap, Tracer }

pub data Node { id: Int, strong: List<Handle> = [], ephemerons: List<(Handle, Handle)> = [] }

pub Node is Traced {
  fn trace(self, edit tracer: Tracer) {
    tracer.strong_all(@strong)
    for (key, value) in @ephemerons { tracer.ephemeron(key, value) }
  }
}

pub type Nodes = TracedHeap<Node>

// Adds nodes whose ids are their positions in the result.
pub fn add_nodes(edit heap: Nodes, count: Size) -> List<Handle> {
  var handles = List<Handle>()
  for id in 0..count { handles.push(heap.allocate(Node { id })) }
  handles
}

pub fn node(heap: Nodes, handle: Handle) -> edit Node {
  heap.get(handle) else panic("the node was reclaimed")
}

pub fn link(edit heap: Nodes, from: Handle, to: Handle) { node(edit heap, from).strong.push(to) }

pub fn add_ephemeron(edit heap: Nodes, holder: Handle, key: Handle, value: Handle) {
  node(edit heap, holder).ephemerons.push((key, value))
}

// The ids of those that are still in the heap.
pub fn survivors(heap: Nodes, handles: [Handle]) -> List<Int> {
  handles.filter_map(handle => heap.get(handle)?.id)
}
