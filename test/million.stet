// Collects heaps of a million objects in awkward shapes, checks the results and prints the times.
// An argument sets another size.
import ephemeral { Collection, Handle, Table, Traced, TracedHeap, Tracer }
import random

// This is ten seconds for a million objects. Rescanning a chain of that length would take hours.
const limit_per_object = 10us

data Node { strong: List<Handle> = [], ephemeron: (Handle, Handle)? = none }

Node is Traced {
  fn trace(self, edit tracer: Tracer) {
    tracer.strong_all(@strong)
    if @ephemeron is some((key, value)) { tracer.ephemeron(key, value) }
  }
}

type Nodes = TracedHeap<Node>

// In each shape, the first node keeps all the others alive, and finalisers have to run in the order
// of the nodes.
table Shape                 | has_finalisers: Bool {
  strong_chain              | false
  random_graph              | false
  backward_ephemeron_chain  | false
  shuffled_ephemeron_chain  | false
  chain_of_tables           | false
  crowd_on_one_key          | false
  finaliser_chain           | true
  finaliser_ring            | true
  finaliser_ephemeron_chain | true
}

fn node(heap: Nodes, handle: Handle) -> edit Node {
  heap.get(handle) else panic("a reachable node was reclaimed")
}

fn link_in_turn(edit heap: Nodes, nodes: [Handle]) {
  for at in 1..nodes.size { node(edit heap, nodes[at - 1]).strong.push(nodes[at]) }
}

fn rooted_table(edit heap: Nodes) -> Table {
  table = heap.allocate_table()
  heap.root(table.handle)
  table
}

fn connect(edit heap: Nodes, shape: Shape, nodes: [Handle], edit rng: random.Rng) {
  last = nodes[nodes.size - 1]
  match shape {
    :strong_chain | :finaliser_chain => link_in_turn(edit heap, nodes)
    :finaliser_ring => link_in_turn(edit heap, nodes + [nodes[0]])
    :random_graph => {
      link_in_turn(edit heap, nodes)
      for from in nodes {
        for _ in 0..3 {
          node(edit heap, from).strong.push(nodes[rng.below(nodes.size)])
        }
      }
    }
    :backward_ephemeron_chain | :shuffled_ephemeron_chain | :finaliser_ephemeron_chain => {
      table = rooted_table(edit heap)
      var links = List.filled_by(nodes.size - 1, at => nodes.size - 1 - at)
      if shape is :shuffled_ephemeron_chain { rng.shuffle(edit links) }
      for at in links { heap.attach(table, nodes[at - 1], nodes[at]) }
    }
    :chain_of_tables => for at in reverse 1..nodes.size {
      table = rooted_table(edit heap)
      heap.attach(table, nodes[at - 1], nodes[at])
    }
    :crowd_on_one_key => {
      half = nodes.size / 2
      link_in_turn(edit heap, nodes[..half] + [last])
      for at in 0..half {
        node(edit heap, nodes[at]).ephemeron = (last, nodes[half + at])
      }
    }
  }
}

// Returns the nodes, which are scattered over the heap so that the cache is of little help.
fn build(edit heap: Nodes, shape: Shape, size: Size) -> List<Handle> {
  var rng = random.new(1), nodes = List<Handle>()
  for _ in 0..size { nodes.push(heap.allocate(Node {})) }
  rng.shuffle(edit nodes)
  connect(edit heap, shape, nodes, edit rng)

  if shape.has_finalisers {
    // A ring goes as it was registered. The others have to be put in order.
    registered = if shape is :finaliser_ring { copy nodes } else { nodes.reversed() }
    for handle in registered { heap.register_finaliser(handle) }
  }

  nodes
}

fn timed_collection(edit heap: Nodes, reclaimed: Size, finalised: [Handle]) -> Duration {
  start = Clock.monotonic()
  var order = List<Handle>()
  collection = heap.collect((edit _, handle) => order.push(handle))
  elapsed = Clock.monotonic() - start
  if collection != Collection { reclaimed, finalised: finalised.size } { panic("wrong survivors") }
  if order != finalised { panic("the finalisers ran in the wrong order") }
  elapsed
}

// Returns the longest of the times that it prints.
fn measure(shape: Shape, size: Size) -> Duration {
  var heap = Nodes.new()
  nodes = build(edit heap, shape, size)
  heap.root(nodes[0])
  alive = timed_collection(edit heap, 0, [])
  heap.unroot(nodes[0])
  dead = timed_collection(edit heap, size, if shape.has_finalisers { nodes[..] } else { [] })

  // A heap that has emptied mustn't go on paying for the size that it had.
  var afterward = 0s
  rounds = size / (heap.size() + 1)
  for _ in 0..rounds { afterward += timed_collection(edit heap, 0, []) }

  print_row(shape.name, [alive, dead, afterward].map(time => "{time.ms()} ms"))
  max(alive, max(dead, afterward))
}

fn print_row(title: Str, cells: [Text]) {
  Console.print(title.pad_end(26) + cells.map(cell => cell.pad_start(12)).join(""))
}

fn requested_size() -> Size? {
  match Env.args() {
    [] => 1_000_000
    [argument] if argument.to_int() is some(size) and size >= 1000 => Size.of(size)
    else => none
  }
}

fn main() -> u8 {
  size = requested_size() else {
    Log.line("usage: million [number of objects, at least 1000]")
    return 2
  }

  print_row("{size.with_commas()} objects", ["all alive", "all dead", "afterward"])
  for shape in Shape.all {
    if measure(shape, size) > limit_per_object * size {
      Log.line("{shape.name} took too long")
      return 1
    }
  }

  0
}
