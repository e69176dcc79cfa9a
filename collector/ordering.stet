// Decides the order of the finalisers that are due, in time linear in the condemned objects and
// their references.
import parallel
import ./components { Components }
import ./condemned { Edges, Graph }
import ./marking { Marker }
import ./objects { Objects }
import ./tracing { Traced }

// With fewer condemned objects than this, a second core isn't worth waking.
const least_for_two_cores = 4096

// Sorts the slots so that each object is ahead of those it leads to. Where ephemerons close a
// cycle, strong references alone decide. The members of a strong cycle keep the order they came in.
pub fn referrers_first<T: Traced>(edit due: List<u32>, marker: Marker, objects: Objects<T>) {
  if due.size < 2 { return }

  // Each sort is stable, so the later one takes precedence.
  for components in take decisive_components(due, marker, objects) {
    components.sort(edit due, slot => marker.position(slot))
  }
}

// The components by strong references, unless those can't matter, and then by all references.
fn decisive_components<T: Traced>(
  due: [u32],
  marker: Marker,
  objects: Objects<T>,
) -> List<Components> {
  graph = Graph.of(marker, objects)
  if graph.has_only_ephemeron_chains() { return [search(graph, :all, due, marker)] }
  if graph.node_count() < least_for_two_cores {
    return [search(graph, :strong, due, marker), search(graph, :all, due, marker)]
  }

  (overall, strong) = parallel.both_complete(
    () => search(graph, :all, due, marker),
    () => search(graph, :strong, due, marker),
  )

  [strong, overall]
}

fn search(graph: Graph, which: Edges, due: [u32], marker: Marker) -> Components {
  Components.find(graph, which, due, slot => marker.position(slot))
}
