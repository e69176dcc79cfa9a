// Marks on several cores at once.
//
// Each helper works through its share of the frontier with a private copy of the marks, and those
// are merged afterward, so nothing is locked and the result is the same on any number of cores.
// Helpers may trace the same object, but that takes no longer than one of them would have alone.
import ./frontier { Frontier }
import ./objects { Objects }
import ./slots { Slots }
import ./tracing { Traced }
import ./waiting { Waiting }

const helper_count = 4

// The frontier is dealt out in about this many runs. Neighbours on it often lead to the same
// objects, so they're better kept together.
const run_count = 64

// Less work than this isn't worth waking the other cores for.
const least_unmarked = 8192

pub type Team { helpers: List<Frontier> = [] }

pub fn Team.new() -> Team { Team {} }

// Traces some of the frontier, if there's enough to share, and leaves the rest on it along with
// the ephemerons and tables that were met. It also takes time for each group of slots in the heap.
pub fn Team.advance<T: Traced>(
  edit self,
  edit frontier: Frontier,
  objects: Objects<T>,
  waiting: Waiting,
) {
  if frontier.is_narrow() { return }
  unmarked = count_unmarked(frontier, objects.slots)
  if unmarked < least_unmarked { return }

  @deal(edit frontier)
  @helpers.parallel_each((_, edit helper) => {
    helper.marks.words.clear()
    helper.marks.words.extend(frontier.marks.words)

    // Stopping at a fair share limits both the wait for one helper and the work that's repeated.
    var traced = 0
    while traced < unmarked / helper_count and not helper.untraced.is_empty() {
      traced += helper.trace_batch(objects, waiting)
    }
  })

  for edit helper in @helpers { frontier.absorb(edit helper) }
}

fn count_unmarked(frontier: Frontier, slots: Slots) -> Int {
  slots.occupied_count - slots.groups.sum(index => frontier.marks.word(index).count_ones())
}

fn Team.deal(edit self, edit frontier: Frontier) {
  @helpers.grow_to(helper_count, Frontier {})
  for number, run in frontier.untraced.chunks(frontier.untraced.size.ceil_div(run_count)) {
    @helpers[number % helper_count].untraced.extend(run)
  }

  frontier.untraced.clear()
}
