import ephemeral { Collection, Handle, Traced, TracedHeap, Tracer }

// Neither of these may be seen by another thread.
foreign type Window
shared type Counter { count: Int = 0 }

unique type Widget { window: Window? = none, counter: Counter = Counter {}, child: Handle? = none }

Widget is Traced {
  fn trace(self, edit tracer: Tracer) {
    if @child is some(child) { tracer.strong(child) }
  }
}

test "objects can hold values that have to stay on their thread" {
  var heap = TracedHeap<Widget>.new()
  for number in 0..20_000 {
    child = heap.allocate(Widget {})
    parent = heap.allocate(Widget { child })
    heap.register_finaliser(parent)
    if number % 2 == 0 { heap.root(parent) }
  }

  expect heap.collect((edit _, _) => {}) == Collection { reclaimed: 20_000, finalised: 10_000 }
}
