// Lets marking leap along a long chain of ephemerons.
//
// Waking a chain takes one cache miss after another. So one slot in each group is a *milestone*,
// and the stretches from every milestone to the next are walked side by side, before it's known
// which are reachable. Marking then hops from one milestone to the next, and has all of those
// stretches on its frontier at once.
//
// A shortcut only leads where the waiting ephemerons do, so it can't change what gets marked.
import ./bits { group_of, group_size }
import ./frontier { Frontier }
import ./objects { Objects }
import ./tracing { Traced }
import ./waiting { Waiting }

const groups_per_job = 1024

// Chains can merge or loop, so the walks give up after this many steps for each milestone.
const steps_per_milestone = 2 * group_size
const steps_to_first_milestone = 8 * group_size

// By group, a slot that its milestone leads to, which may be the milestone itself.
pub type Shortcuts { ends: List<u32> }

// The place within the group is scrambled, so that no regular pattern of slots misses them all.
fn milestone(group: u32) -> u32 { group * group_size + ((group *% 0x9e37_79b1) >> 26) }

fn is_milestone(slot: u32) -> Bool { slot == milestone(group_of(slot)) }

// Takes time linear in the heap's slots.
pub fn Shortcuts.find<T: Traced>(waiting: Waiting, objects: Objects<T>) -> Shortcuts {
  var ends = List.filled_by(objects.slots.occupied.words.size, group => milestone(u32(group)))
  ends.parallel_chunks(groups_per_job, (_, edit chunk) => walk(edit chunk, waiting, objects))
  Shortcuts { ends }
}

// Moves each of these milestones along its chain to the next one, a step at a time for them all.
fn walk<T: Traced>(edit places: [u32], waiting: Waiting, objects: Objects<T>) {
  var walkers = List<u32>(), steps_left = places.size * steps_per_milestone
  for walker, edit place in places {
    if not objects.slots.occupied.has(place) { continue }
    place = waiting.first_value(place, objects) else continue
    walkers.push(u32(walker))
  }

  while steps_left > 0 and not walkers.is_empty() {
    steps_left -= walkers.size
    walkers.retain(walker => {
      if is_milestone(places[walker]) { return false }
      places[walker] = waiting.first_value(places[walker], objects) else return false
      waiting.prefetch([places[walker]], objects)
      true
    })
  }
}

// Marks the milestones along the chain from a marked object.
pub fn Shortcuts.leap<T: Traced>(
  self,
  start: u32,
  edit frontier: Frontier,
  waiting: Waiting,
  objects: Objects<T>,
) {
  var place = start
  for _ in 0..steps_to_first_milestone {
    if is_milestone(place) { break }
    place = waiting.first_value(place, objects) else return
  }

  while is_milestone(place) {
    place = @ends[group_of(place)]
    if frontier.marks.has(place) { return }
    frontier.mark(place)
  }
}
