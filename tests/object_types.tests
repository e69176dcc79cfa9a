// The collector uses other cores, which mustn't limit what a caller's objects can hold. So these
// hold each kind of value that Stet restricts, and a mistake shows as a test that doesn't compile.
import ephemeral { Collection, Handle, Traced, TracedHeap, Tracer }
import io
import settings
import tasks
import ./support/collecting { collect_with }
import ./support/nodes { Nodes }

foreign type Window
shared type Counter { count: Int = 0 }
unique type Notice { id: Int } cleanup Log.line("dropped {id}")

unique type Widget {
  child: Handle? = none,

  // These may not be seen by another thread.
  window: Window? = none,
  counter: Counter = Counter {},
  file: io.File? = none,

  // These have cleanups.
  notices: List<Box<Notice>> = [],

  // These can't be compared, and the last can't be copied.
  password: settings.Secret? = none,
  on_click: (fn(Int) -> Int)? = none,
  document: Nodes? = none,
}

Widget is Traced {
  fn trace(self, edit tracer: Tracer) {
    if @child is some(child) { tracer.strong(child) }
  }
}

test "objects can hold restricted values, and finalisers can wait" {
  var heap = TracedHeap<Widget>.new()
  for number in 0..20_000 {
    child = heap.allocate(Widget {})
    parent = heap.allocate(Widget { child })
    heap.register_finaliser(parent)
    if number % 2 == 0 { heap.root(parent) }
  }

  budget = each<Int?>(none, 1000)
  collection = collect_with(edit heap, budget, (edit _, _) => { _ = tasks.sleep(1ms) })
  expect collection == Collection { reclaimed: 20_000, finalised: 10_000 }
}
