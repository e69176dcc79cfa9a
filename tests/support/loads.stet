// Runs one large load and checks its results. test/memory.py measures the memory that it takes.
import ephemeral { Collection, Handle, Traced, TracedHeap, Tracer }
import tasks
import ./collecting { collect_with }
import ./nodes { add_rooted_table }
import ./registry { Toolkit }

fn collect_registries(registry_count: Size, is_touched: Bool) {
  var ui = Toolkit.new(100_000, registry_count)
  totals = ui.collect(:nothing, is_touched, most_steps: 2000)?.totals
  if totals != Collection { reclaimed: 300_001, finalised: 100_000 } { panic("wrong survivors") }
}

// It's smaller than a Node, so that the heap's own lists are much of the memory.
data Link { next: Handle? }

Link is Traced {
  fn trace(self, edit tracer: Tracer) {
    if @next is some(next) { tracer.strong(next) }
  }
}

// A chain in which every tenth object is an owner in each table. Half of it dies, and is collected
// in steps if the size is odd.
fn exercised_heap(size: Size, table_count: Size) -> TracedHeap<Link> {
  var heap = TracedHeap<Link>.new(), next: Handle? = none
  tables = List.filled_by(table_count, _ => add_rooted_table(edit heap))
  for at in 0..size {
    link = heap.allocate(Link { next })
    next = link
    if at == size / 2 { heap.root(link) }
    if at % 10 > 0 { continue }
    heap.register_finaliser(link)
    for table in tables { heap.attach(table, link, link) }
  }

  budget: Int? = if size % 2 == 0 { none } else { 10_000 }
  _ = collect_with(edit heap, budget, (edit _, _) => {})
  if heap.size() != table_count + size / 2 + 1 { panic("wrong survivors") }
  heap
}

// The heaps have a million objects between them, which dwarfs the rest of the process.
fn keep_heaps(size: Size, table_count: Size, memory: Int) {
  tasks.isolated(limits: tasks.Limits { memory }, () => {
    var heaps = List<TracedHeap<Link>>()
    for _ in 0..1_000_000.ceil_div(size) { heaps.push(exercised_heap(size, table_count)) }
  })
}

fn main() {
  arguments = Env.args()
  match (arguments[0], arguments[1..].filter_map(argument => argument.to_int())) {
    ("untouched", [registries]) => collect_registries(registries, is_touched: false)
    ("touched", [registries]) => collect_registries(registries, is_touched: true)
    ("heaps", [size, tables, memory]) => keep_heaps(size, tables, memory)
    else => panic("usage: loads untouched|touched REGISTRIES, or loads heaps SIZE TABLES MEMORY")
  }
}
