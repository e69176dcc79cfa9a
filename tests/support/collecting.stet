// Lets a test or a script collect in either way.
import ephemeral { Collection, Handle, Traced, TracedHeap }

// What a finaliser fails with. The id is for a test that checks which one failed.
pub data Jammed { id: Int = 0 }

// Collects in steps if there's a budget, and otherwise all at once.
pub fn collect_with<T: Traced, E>(
  edit heap: TracedHeap<T>,
  budget: Int?,
  finalise: fn(edit TracedHeap<T>, Handle) fails E,
) -> Collection fails E {
  each_step = budget else return heap.collect(finalise)
  loop {
    if heap.collect_step(each_step, finalise) is :done(collection) { return collection }
  }
}
