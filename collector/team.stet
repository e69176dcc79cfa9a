// Marks on several cores at once.
//
// Each helper works through its share of the frontier with a private copy of the marks, and those
// are merged afterward, so nothing is locked and the result is the same on any number of cores.
// Helpers may trace the same object, but that takes no longer than one of them would have alone.
import ./frontier { Batch, Frontier }
import ./marker_waiters { MarkerWaiters }
import ./objects { Objects }
import ./tracing { Trace, Tracer }

const helper_count = 4

// The frontier is dealt out in about this many runs. Neighbours on it often lead to the same
// objects, so they're better kept together.
const run_count = 64

data Helper { frontier: Frontier = Frontier {}, batch: Batch = Batch {} }

pub type Team { helpers: List<Helper> = [] }

pub fn Team.new() -> Team { Team {} }

// Traces some of the frontier, and leaves the rest on it. The ephemerons and tables that were met
// are added to `met`. `most_left` is how many objects there could still be to trace. This also
// takes time for each group of slots in the heap.
pub fn Team.advance<T: Owned + Any>(
  edit self,
  edit frontier: Frontier,
  edit met: Tracer,
  objects: Objects<T>,
  waiting: MarkerWaiters,
  most_left: Size,
  take trace_value: Trace<T>,
) {
  @deal(edit frontier)
  @helpers.parallel_each((_, edit helper) => {
    helper.frontier.marks.words.clear()
    helper.frontier.marks.words.extend(frontier.marks.words)

    // Stopping at a fair share limits both the wait for one helper and the work that's repeated.
    var traced = 0
    while traced < most_left / helper_count and not helper.frontier.untraced.is_empty() {
      traced += helper.frontier.step(edit helper.batch, objects, waiting, trace_value)
    }
  })

  for edit helper in @helpers {
    frontier.absorb(edit helper.frontier)
    met.take_over(edit helper.batch.tracer)
  }
}

fn Team.deal(edit self, edit frontier: Frontier) {
  @helpers.grow_to(helper_count, Helper {})
  for number, run in frontier.untraced.chunks(frontier.untraced.size.ceil_div(run_count)) {
    @helpers[number % helper_count].frontier.untraced.extend(run)
  }

  frontier.untraced.clear()
}
