// Marks on several cores at once.
//
// Each helper works through its share of the frontier with a private copy of the marks, and those
// are merged afterward, so nothing is locked and the result is the same on any number of cores.
// Helpers may trace the same object, but that takes no longer than one of them would have alone.
import ./frontier { Frontier }
import ./objects { Objects }
import ./tracing { Traced }
import ./waiting { Waiting }

const helper_count = 4

// The frontier is dealt out in about this many runs. Neighbours on it often lead to the same
// objects, so they're better kept together.
const run_count = 64

pub type Team { helpers: List<Frontier> = [] }

pub fn Team.new() -> Team { Team {} }

// Traces some of the frontier, and leaves the rest on it along with the ephemerons and tables that
// were met. `most_left` is how many objects there could still be to trace. This also takes time for
// each group of slots in the heap.
pub fn Team.advance<T: Traced>(
  edit self,
  edit frontier: Frontier,
  objects: Objects<T>,
  waiting: Waiting,
  most_left: Size,
) {
  @deal(edit frontier)
  @helpers.parallel_each((_, edit helper) => {
    helper.marks.words.clear()
    helper.marks.words.extend(frontier.marks.words)

    // Stopping at a fair share limits both the wait for one helper and the work that's repeated.
    var traced = 0
    while traced < most_left / helper_count and not helper.untraced.is_empty() {
      traced += helper.trace_batch(objects, waiting)
    }
  })

  for edit helper in @helpers { frontier.absorb(edit helper) }
}

fn Team.deal(edit self, edit frontier: Frontier) {
  @helpers.grow_to(helper_count, Frontier {})
  for number, run in frontier.untraced.chunks(frontier.untraced.size.ceil_div(run_count)) {
    @helpers[number % helper_count].untraced.extend(run)
  }

  frontier.untraced.clear()
}
