// The graph of the condemned objects, which finalisers are ordered by. Its nodes are their
// positions. An ephemeron leads to its value from both its holder and its key.
import parallel
import ./marking { Marker }
import ./objects { Objects }
import ./shortcuts { Chains }
import ./tracing { Trace, Traced, Tracer }

// Which references a search follows.
pub type Edges = strong | all

// The nodes are traced in parts of this many, which several cores can share.
const part_size = 2048

// A node's head has one of these kinds in its low bits. Above those is the target of its only edge,
// so that a chain takes one word for each node, or else the place of its record in its part's list.
const no_edges = 0
const one_strong_edge = 1
const one_ephemeron_edge = 2
const several_edges = 3
const kinds = 4

pub type Graph {
  heads: List<u32>,

  // Each record has the number of strong edges, the number of all edges, and then their targets.
  records: List<List<u32>>,
}

pub fn Graph.of<T: Traced>(marker: Marker, objects: Objects<T>) -> Graph {
  var heads = marker.condemned_slots(objects.slots)
  var records = List.filled(heads.size.ceil_div(part_size), List<u32>())
  if T.can_trace_on_any_core and T.any_core_trace is some(trace_value) {
    trace_parts_at_once(edit heads, edit records, marker, objects, trace_value)
  } else {
    for part in 0..records.size {
      records[part] = trace_part(edit heads.chunk_up_to(part, part_size), marker, objects, T.trace)
    }
  }

  Graph { heads, records }
}

fn trace_parts_at_once<T: Owned + Any>(
  edit slots: [u32],
  edit records: [List<u32>],
  marker: Marker,
  objects: Objects<T>,
  take trace_value: Trace<T>,
) {
  parallel.each_index(records.size, part => {
    records[part] =
      trace_part(edit slots.chunk_up_to(part, part_size), marker, objects, trace_value)
  })
}

// Replaces each slot with its head, and returns the records.
fn trace_part<T: Owned + Any>(
  edit slots: [u32],
  marker: Marker,
  objects: Objects<T>,
  trace_value: fn(T, edit Tracer),
) -> List<u32> {
  var records = List<u32>(), tracer = Tracer.new()
  for edit slot in slots {
    start = records.size
    records.extend([0, 0])
    objects.trace(slot, edit tracer, trace_value)
    for target in tracer.references {
      if objects.slots.has(target) { add_edge(edit records, target.slot, marker) }
    }

    strong_count = records.size - start - 2
    each_ephemeron_value(
      slot,
      tracer,
      marker,
      objects,
      value => add_edge(edit records, value, marker),
    )
    tracer.clear()

    count = records.size - start - 2
    if count > 1 {
      records[start] = u32(strong_count)
      records[start + 1] = u32(count)
      slot = head(several_edges, start)
    } else {
      kind = if strong_count == 1 { one_strong_edge } else { one_ephemeron_edge }
      slot = if count == 0 { no_edges } else { head(kind, records[start + 2]) }
      records.truncate(start)
    }
  }

  records
}

inline fn add_edge(edit records: List<u32>, target: u32, marker: Marker) {
  if marker.is_condemned(target) { records.push(marker.position(target)) }
}

fn head(kind: Int, number: Size) -> u32 {
  u32.of(number * kinds + kind)
    else panic("finalisers can't be ordered among more than 2^30 objects or references")
}

// Visits the values of the ephemerons that this object holds, which are in the tracer, and then of
// those that it's the key of.
inline fn each_ephemeron_value<T: Owned + Any>(
  slot: u32,
  tracer: Tracer,
  marker: Marker,
  objects: Objects<T>,
  visit: fn(u32),
) {
  for ephemeron in tracer.ephemerons {
    if ephemeron.is_whole(objects.slots) and marker.marks().has(ephemeron.key.slot) {
      visit(ephemeron.value.slot)
    }
  }

  for table in tracer.tables {
    objects.tables[table].entries.each((key, value) => if marker.marks().has(key) { visit(value) })
  }

  marker.waiting.each_value(slot, objects.tables, visit)
}

pub fn Graph.node_count(self) -> Size { @heads.size }

// Whether each node has one edge at most, and that's an ephemeron's.
pub fn Graph.has_only_ephemeron_chains(self) -> Bool {
  @heads.all(word => word % kinds == no_edges or word % kinds == one_ephemeron_edge)
}

pub inline fn Graph.each_target_backward(self, node: u32, which: Edges, visit: fn(u32)) {
  number = @heads[node] / kinds
  kind = @heads[node] % kinds
  if kind == several_edges {
    record = @records[node / part_size][number..]
    count = if which is :strong { record[0] } else { record[1] }
    for target in reverse record[2..Int(count) + 2] { visit(target) }
  } else if kind == one_strong_edge or (kind == one_ephemeron_edge and which is :all) {
    visit(number)
  }
}

// A chain goes through the nodes that have just one edge.
pub Graph is Chains {
  fn link_count(self) -> Size { @heads.size }

  fn next(self, link: u32) -> u32? {
    kind = @heads[link] % kinds
    if kind == one_strong_edge or kind == one_ephemeron_edge { @heads[link] / kinds } else { none }
  }

  fn prefetch(self, link: u32) { @heads.prefetch(link) }
}
