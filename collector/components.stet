// Finds the strongly connected components of the condemned objects, by Gabow's path-based search.
import ./condemned { Edges, Graph }
import ./shortcuts { Shortcuts }

const unvisited: u32 = 0

// A search that goes deep is probably on a chain, where it would wait for one cache miss after
// another. So once it's this deep, it keeps prefetching the next part of the chain.
const first_lookahead_depth = 512
const lookahead = 4096

// Each node's label is that of its component, and is less than that of any other component that it
// leads to. Labels count down from the number of nodes, as the components are finished.
pub data Components { labels: List<u32>, count: Size }

// Searches from the last start to the first, which leaves unrelated ones labelled in rising order.
// A node that they don't lead to has no label.
pub fn Components.find(
  graph: Graph,
  which: Edges,
  starts: [u32],
  node_of: fn(u32) -> u32,
) -> Components {
  // A node is open from its visit until its component is finished. Meanwhile its label is its place
  // in `open`, counted from 1, which is less than the label of any finished component.
  var labels = List.filled(graph.node_count(), unvisited), finished_count = 0
  var open = List<u32>(), trail = Trail {}
  var edges = List<u32>()  // The targets that are still to be visited, with the next one last.
  var shortcuts: Shortcuts? = none
  for start in reverse starts {
    var node = node_of(start), next_lookahead = first_lookahead_depth
    loop {
      if trail.meet(labels[node]) {
        trail.extend(u32(open.size), u32(edges.size))
        open.push(node)
        labels[node] = u32(open.size)
        graph.each_target_backward(node, which, target => {
          if trail.meet(labels[target]) { edges.push(target) }
        })

        if open.size == next_lookahead {
          look_ahead(node, graph, labels, edit shortcuts)
          next_lookahead += lookahead
        }
      }

      // A stretch that has no edges left is a whole component.
      while trail.pop_finished(edges.size) is some(first) {
        for member in open[first..] { labels[member] = u32(labels.size - finished_count) }
        open.truncate(first)
        finished_count += 1
      }

      node = edges.pop() else break
    }
  }

  Components { labels, count: finished_count }
}

// The search's path, in *stretches* that are each known to be within one component. A stretch has
// the open nodes from some place on, and the edges that are left from some height on.
type Trail { runs: List<Run> = [] }

// The stretches that begin at each place from `first` to `last`, all with the same height of edges.
// A chain of any length is one run.
data Run { first: u32, last: u32, first_edge: u32 }

inline fn Trail.extend(edit self, place: u32, first_edge: u32) {
  if edit @runs.last() is some(run) and run.first_edge == first_edge and run.last + 1 == place {
    run.last = place
  } else {
    @runs.push(Run { first: place, last: place, first_edge })
  }
}

// Follows an edge to a node with this label, and returns whether the node has yet to be entered. An
// edge to an open node closes a cycle, which joins the stretches since that node.
inline fn Trail.meet(edit self, label: u32) -> Bool {
  if label == unvisited { return true }
  while @runs.last() is some(run) and run.first >= label { _ = @runs.pop() }
  if edit @runs.last() is some(run) { run.last = min(run.last, label - 1) }
  false
}

// Removes the last stretch if it has no edges left, and returns the place where it began.
inline fn Trail.pop_finished(edit self, edge_count: Size) -> u32? {
  edit run = @runs.last() else return none
  if run.first_edge != edge_count { return none }
  place = run.last
  if place == run.first { _ = @runs.pop() } else { run.last -= 1 }
  place
}

fn look_ahead(from: u32, graph: Graph, labels: [u32], edit shortcuts: Shortcuts?) {
  found = shortcuts.take() else Shortcuts.find(graph)
  found.preview(from, lookahead, graph, node => labels.prefetch(node))
  shortcuts = found
}

// Sorts distinct items by their nodes' labels. It's a counting sort, which is stable and linear.
pub inline fn Components.sort(take self, edit items: List<u32>, node_of: fn(u32) -> u32) {
  lowest_label = @labels.size + 1 - @count
  var sorted = List<u32>.filled(items.size, 0)
  if items.size == @count == @labels.size {
    // Each item is a component by itself, so its label is its place.
    for item in items { sorted[@labels[node_of(item)] - lowest_label] = item }
  } else {
    var ends = List<u32>.filled(@count, 0)
    for item in items { ends[@labels[node_of(item)] - lowest_label] += 1 }
    for place in 1..ends.size { ends[place] += ends[place - 1] }
    for item in reverse items {
      edit end = ends[@labels[node_of(item)] - lowest_label]
      end -= 1
      sorted[end] = item
    }
  }

  items = sorted
}
