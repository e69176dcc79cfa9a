// Decides the order of the finalisers that are due, in time linear in the condemned objects and
// their references.
//
// It finds their strongly connected components by Gabow's path-based search. That traces each
// object as it gets there, so no graph is built.
import ./marking { Marker }
import ./objects { Objects }
import ./tracing { Traced, Tracer }

// Which references a search follows. An ephemeron leads to its value from its holder and its key.
type Edges = strong | all

// Sorts the slots so that each object is ahead of those it leads to. Where ephemerons close a
// cycle, strong references alone decide. The members of a strong cycle keep the order they came in.
pub fn referrers_first<T: Traced>(edit due: List<u32>, marker: Marker, objects: Objects<T>) {
  if due.size < 2 { return }
  overall = find_components(due, :all, marker, objects)

  // Each sort is stable, so the later one takes precedence.
  if overall.has_cycles() {
    find_components(due, :strong, marker, objects).sort(edit due, marker)
  }

  overall.sort(edit due, marker)
}

// Each condemned object's label is that of its component, and is less than that of any other
// component that it leads to. Labels count down from the number of objects.
data Components { labels: List<u32>, count: Size }

fn Components.has_cycles(self) -> Bool { @count < @labels.size }

// This is a counting sort, which keeps a collection linear.
fn Components.sort(self, edit due: List<u32>, marker: Marker) {
  lowest_label = @labels.size + 1 - @count
  places = due.map(slot => u32(@labels[marker.position(slot)] - lowest_label))
  var starts = List<u32>.filled(@count + 1, 0)
  for place in places { starts[Int(place) + 1] += 1 }
  for place in 1..starts.size { starts[place] += starts[place - 1] }

  var sorted = List<u32>.filled(due.size, 0)
  for at, place in places {
    sorted[starts[place]] = due[at]
    starts[place] += 1
  }

  due = sorted
}

const unvisited: u32 = 0

// A stretch of the search's path that's known to be within one component. It has the objects in
// `Search.open` from `first` on, and their edges are in `Search.edges` from `first_edge` on.
data Stretch { first: u32, first_edge: u32 }

type Search {
  // While an object is open, its label is its place in `open`, counted from 1. That's less than the
  // label of any finished component.
  labels: List<u32>,
  finished_count: Size = 0,
  open: List<u32> = [],  // The positions of the visited objects whose components aren't finished.
  path: List<Stretch> = [],
  edges: List<u32> = [],  // The slots that are still to be visited, with the next one last.
}

fn find_components<T: Traced>(
  due: [u32],
  which: Edges,
  marker: Marker,
  objects: Objects<T>,
) -> Components {
  var search = Search { labels: List.filled(marker.condemned_count, unvisited) }
  var tracer = Tracer.new()

  // The first to finish go last, so going backward leaves unrelated objects as registered.
  for start in reverse due {
    search.edges.push(start)
    while search.edges.pop() is some(slot) {
      if search.visit(marker.position(slot)) {
        first_edge = search.edges.size
        objects.trace(slot, edit tracer)
        add_edges(edit search.edges, slot, tracer, which, marker, objects)
        search.edges[first_edge..].reverse()
        tracer.clear()
      }

      search.finish_components()
    }
  }

  Components { labels: take search.labels, count: search.finished_count }
}

// Adds the condemned objects that this one leads to. The tracer has what it reported.
fn add_edges<T: Traced>(
  edit edges: List<u32>,
  slot: u32,
  tracer: Tracer,
  which: Edges,
  marker: Marker,
  objects: Objects<T>,
) {
  for target in tracer.references {
    if objects.slots.has(target) and marker.is_condemned(target.slot) { edges.push(target.slot) }
  }

  if which is :strong { return }
  for ephemeron in tracer.ephemerons {
    counts = ephemeron.is_whole(objects.slots) and marker.marks().has(ephemeron.key.slot)
    if counts and marker.is_condemned(ephemeron.value.slot) { edges.push(ephemeron.value.slot) }
  }

  for table in tracer.tables {
    objects.entries(table).each((key, value) => {
      if marker.marks().has(key) and marker.is_condemned(value) { edges.push(value) }
    })
  }

  marker.waiting.each_value(slot, objects, value => if marker.is_condemned(value) {
    edges.push(value)
  })
}

// Follows an edge to an object, and returns whether this is its first visit.
fn Search.visit(edit self, position: u32) -> Bool {
  label = @labels[position]
  if label == unvisited {
    @path.push(Stretch { first: u32(@open.size), first_edge: u32(@edges.size) })
    @open.push(position)
    @labels[position] = u32(@open.size)
    return true
  }

  // An edge to an open object closes a cycle, which joins the stretches since that object.
  while @path.last() is some(stretch) and stretch.first >= label { _ = @path.pop() }
  false
}

// A stretch that has no edges left is a whole component.
fn Search.finish_components(edit self) {
  while @path.last() is some(stretch) and stretch.first_edge == @edges.size {
    label = u32(@labels.size - @finished_count)
    for position in @open[stretch.first..] { @labels[position] = label }
    @open.truncate(stretch.first)
    @finished_count += 1
    _ = @path.pop()
  }
}
