// Lists that go by slot are read at random, so they're much quicker in huge pages. The runtime only
// gives those to a list that grows by megabytes at a time.

const large_size = 1 << 17
const roomy_size = 1 << 21

// Call this before growing such a list to `size`. Room that isn't used takes no memory.
pub fn make_room(edit list: List<u32>, size: Size) {
  if list.size < large_size <= size < roomy_size { list.reserve(roomy_size - list.size) }
}
