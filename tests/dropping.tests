// Reclaiming an object has to release what its value holds, and not just expire its handle.
import ephemeral { Handle, Traced, TracedHeap, Tracer }
import random
import ./support/collecting { collect_with }

port Windows {
  close(id: Int)
}

type FakeWindows { closed: List<Int> = [] }

FakeWindows is Windows {
  fn close(edit self, id: Int) { @closed.push(id) }
}

with Windows = FakeWindows {}

unique type Window { id: Int } cleanup Windows.close(id)

Window is Traced {
  fn trace(self, edit _tracer: Tracer) {}
}

test "a value is dropped once, when it's reclaimed, and after all the finalisers" (seed: u32) {
  var rng = random.new(seed), heap = TracedHeap<Window>.new(), handles = List<Handle>()
  var rooted = List<Int>(), dead = List<Int>()
  budget = each<Int?>(none, 3)
  for _ in 0..4 {
    share_with_finalisers = rng.choice([0.0, 0.5]) else panic("there are two")
    for _ in 0..rng.below(100) {
      handle = heap.allocate(Window { id: handles.size })
      if rng.chance(share_with_finalisers) { heap.register_finaliser(handle) }
      heap.root(handle)
      rooted.push(handles.size)
      handles.push(handle)
    }

    rng.shuffle(edit rooted)
    dying = rooted.split_off(rooted.size / 2)
    for id in dying { heap.unroot(handles[id]) }
    _ = collect_with(edit heap, budget, (edit _, _) => { expect Windows.closed.size == dead.size })
    dead.extend(dying)
    expect Windows.closed.sorted() == dead.sorted() and heap.size() == rooted.size
  }
}
