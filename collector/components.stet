// Finds the strongly connected components of the condemned objects, by Gabow's path-based search.
import hint
import ./condemned { Edges, Graph }
import ./shortcuts { Shortcuts }

const unvisited: u32 = 0

// A search that goes deep is probably on a chain, where it would wait for one cache miss after
// another. So once it's this deep, it keeps prefetching the next part of the chain.
const first_lookahead_depth = 512
const lookahead = 4096

// Each node's label is that of its component, and is less than that of any other component that it
// leads to. Labels count down from the number of nodes, as the components are finished.
pub data Components { labels: List<u32>, count: Size }

// Searches from the last start to the first, which leaves unrelated ones labelled in rising order.
// A node that they don't lead to has no label.
pub fn Components.find(
  graph: Graph,
  which: Edges,
  starts: [u32],
  node_of: fn(u32) -> u32,
) -> Components {
  // A node is open from its visit until its component is finished. Meanwhile its label is its place
  // in `open`, counted from 1, which is less than the label of any finished component.
  var labels = List.filled(graph.node_count(), unvisited), finished_count = 0
  var open = List<u32>(), path = List<Stretch>()
  var edges = List<u32>()  // The targets that are still to be visited, with the next one last.
  var shortcuts: Shortcuts? = none
  for start in reverse starts {
    var node = node_of(start), next_lookahead = first_lookahead_depth
    loop {
      if meet(labels[node], edit path) {
        path.push(Stretch { first: u32(open.size), first_edge: u32(edges.size) })
        open.push(node)
        labels[node] = u32(open.size)
        graph.each_target_backward(node, which, target => {
          if meet(labels[target], edit path) { edges.push(target) }
        })

        if open.size == next_lookahead {
          look_ahead(node, graph, labels, edit shortcuts)
          next_lookahead += lookahead
        }
      }

      // A stretch that has no edges left is a whole component.
      while path.last() is some(stretch) and stretch.first_edge == edges.size {
        for member in open[stretch.first..] { labels[member] = u32(labels.size - finished_count) }
        open.truncate(stretch.first)
        finished_count += 1
        _ = path.pop()
      }

      node = edges.pop() else break
    }
  }

  Components { labels, count: finished_count }
}

// A stretch of the search's path that's known to be within one component. It has the open nodes
// from `first` on, and the edges that are left from `first_edge` on.
data Stretch { first: u32, first_edge: u32 }

// Follows an edge to a node with this label, and returns whether the node has yet to be entered. An
// edge to an open node closes a cycle, which joins the stretches since that node.
inline fn meet(label: u32, edit path: List<Stretch>) -> Bool {
  if label == unvisited { return true }
  while path.last() is some(stretch) and stretch.first >= label { _ = path.pop() }
  false
}

fn look_ahead(from: u32, graph: Graph, labels: [u32], edit shortcuts: Shortcuts?) {
  hint.no_inline()
  found = shortcuts.take() else Shortcuts.find(graph)
  found.preview(from, lookahead, graph, node => labels.prefetch(node))
  shortcuts = found
}

// Sorts distinct items by their nodes' labels. It's a counting sort, which is stable and linear.
pub inline fn Components.sort(take self, edit items: List<u32>, node_of: fn(u32) -> u32) {
  lowest_label = @labels.size + 1 - @count
  var sorted = List<u32>.filled(items.size, 0)
  if items.size == @count == @labels.size {
    // Each item is a component by itself, so its label is its place.
    for item in items { sorted[@labels[node_of(item)] - lowest_label] = item }
  } else {
    var ends = List<u32>.filled(@count, 0)
    for item in items { ends[@labels[node_of(item)] - lowest_label] += 1 }
    for place in 1..ends.size { ends[place] += ends[place - 1] }
    for item in reverse items {
      edit end = ends[@labels[node_of(item)] - lowest_label]
      end -= 1
      sorted[end] = item
    }
  }

  items = sorted
}
