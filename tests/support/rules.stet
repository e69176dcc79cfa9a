// Works out from README.md's rules what a collection has to do. It says what tests/model.tests
// does, but is quick enough for a heap of any size. It shares no code with the collector.
import graph { Graph }

// A heap at one moment, by ids that are less than `count`. It names only objects that are present.
pub data Snapshot {
  count: Size,
  roots: List<Int> = [],
  pending: List<Int> = [],                 // The finalisers that have yet to start, as registered.
  strong: List<(Int, Int)> = [],           // From, to.
  ephemerons: List<(Int, Int, Int)> = [],  // Holder, key, value.
}

// What a collection of that heap has to find.
pub data Verdict {
  is_alive: List<Bool>,
  is_needed: List<Bool>,  // By a root, or by a finaliser that's due.
  due: List<Int>,
}

pub fn Snapshot.verdict(self) -> Verdict {
  is_alive = @reached(@roots)
  due = @pending.filter(id => not is_alive[id])
  Verdict { is_needed: @reached(@roots + due), is_alive, due }
}

fn Snapshot.reached(self, starts: [Int]) -> List<Bool> {
  // Each object leads to a target once a partner is reached too, which may be the object itself.
  var leads = List.filled(@count, List<(Int, Int)>())
  for (from, to) in @strong { leads[from].push((from, to)) }
  for (holder, key, value) in @ephemerons {
    leads[holder].push((key, value))
    leads[key].push((holder, value))
  }

  var is_reached = List.filled(@count, false), stack = copy starts
  while stack.pop() is some(id) {
    if is_reached[id] { continue }
    is_reached[id] = true
    for (partner, target) in leads[id] {
      if is_reached[partner] { stack.push(target) }
    }
  }

  is_reached
}

// Whether a collection may start with these finalisers, in this order.
pub fn Snapshot.allows_order(self, verdict: Verdict, finalised: [Int]) -> Bool {
  // Those that haven't run share the last turn.
  var turns = List<Int?>.filled(@count, none)
  for id in verdict.due { turns[id] = finalised.size }
  for turn, id in finalised {
    if turns[id] != finalised.size { return false }
    turns[id] = turn
  }

  strong = @strong.filter(((from, to)) => verdict.is_needed[from] and not verdict.is_alive[to])
  var all = copy strong
  for (holder, key, value) in @ephemerons {
    if verdict.is_needed[holder] and verdict.is_needed[key] and not verdict.is_alive[value] {
      all.extend([(holder, value), (key, value)])
    }
  }

  strong_graph = @graph(strong)
  are_referrers_first(@graph(all), turns)
    and are_referrers_first(strong_graph, turns)
    and are_cycles_as_registered(strong_graph, verdict.due, turns)
}

fn Snapshot.graph(self, edges: [(Int, Int)]) -> Graph {
  Graph.from_edges(@count, edges) else panic("an id is out of range")
}

// Whether no object has its turn after one that it leads to, unless that one leads back.
fn are_referrers_first(edges: Graph, turns: [Int?]) -> Bool {
  components = edges.strongly_connected_components()
  var latest_referrer = List.filled(components.count, 0)
  for component in reverse 0..components.count {
    members = components.members(component)
    var latest = latest_referrer[component]
    for turn in members.filter_map(id => turns[id]) {
      if turn < latest_referrer[component] { return false }
      latest = max(latest, turn)
    }

    for id in members {
      for target in edges.successors(id) {
        edit other = latest_referrer[components.labels[target]]
        other = max(other, latest)
      }
    }
  }

  true
}

fn are_cycles_as_registered(edges: Graph, registered: [Int], turns: [Int?]) -> Bool {
  labels = edges.strongly_connected_components().labels
  cycles = registered.group_by(id => labels[id])
  cycles.all((_, members) => members.filter_map(id => turns[id]).is_sorted())
}
