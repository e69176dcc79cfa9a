// Decides the order of the finalisers that are due, in time linear in the condemned objects and
// their references.
import graph { Graph }
import ./marking { Marker }
import ./slots { Slots }
import ./tracing { Tracer }

// Sorts the slots so that each object is ahead of those it leads to. Where ephemerons close a
// cycle, strong references alone decide. The members of a strong cycle keep the order they came in.
pub fn referrers_first(edit due: [u32], marker: Marker, slots: Slots, trace: fn(u32, edit Tracer)) {
  if due.size < 2 { return }
  (strong, through_ephemerons) = condemned_graphs(marker, slots, trace)

  // Each sort is stable, so the later one takes precedence.
  sort_by_component(edit due, marker, strong)
  if not through_ephemerons.targets.is_empty() {
    sort_by_component(edit due, marker, union(strong, through_ephemerons))
  }
}

// Returns the graphs of strong references and of ephemerons, whose nodes are positions in
// `marker.condemned()`. An ephemeron leads to its value from both its holder and its key.
fn condemned_graphs(marker: Marker, slots: Slots, trace: fn(u32, edit Tracer)) -> (Graph, Graph) {
  var strong = Graph.new(), ephemeron_edges = List<(Int, Int)>(), tracer = Tracer.new()
  for node, slot in marker.condemned() {
    trace(slot, edit tracer)
    for target in tracer.references {
      if slots.has(target) and marker.find_condemned(target.slot) is some(to) { strong.add(to) }
    }

    strong.end_node()
    for ephemeron in tracer.ephemerons {
      if not (ephemeron.is_whole(slots) and marker.is_marked(ephemeron.key.slot)) { continue }
      value = marker.find_condemned(ephemeron.value.slot) else continue
      ephemeron_edges.push((node, value))
      if marker.find_condemned(ephemeron.key.slot) is some(key) {
        ephemeron_edges.push((key, value))
      }
    }

    tracer.clear()

    // Live holders aren't traced here, but each of their ephemerons with this key had to wait.
    marker.each_waiting_value(slot, value_slot => {
      if marker.find_condemned(value_slot) is some(value) { ephemeron_edges.push((node, value)) }
    })
  }

  through_ephemerons = Graph.from_edges(strong.node_count, ephemeron_edges)
    else panic("finalisers can't be ordered among more than 2^30 objects or references")
  (strong, through_ephemerons)
}

fn union(first: Graph, second: Graph) -> Graph {
  Graph.filled_by(first.node_count, (edit edges, node) => {
    for target in first.successors(node) { edges.add(target) }
    for target in second.successors(node) { edges.add(target) }
  })
}

// A component's label is greater than that of any other that it leads to. This has to be a radix
// sort, as `sort_by_int` is, to keep a collection linear.
fn sort_by_component(edit due: [u32], marker: Marker, references: Graph) {
  components = references.strongly_connected_components()
  due.sort_by_int(slot => {
    node = marker.find_condemned(slot) else panic("an object that's due is condemned")
    -Int(components.labels[node])
  })
}
