// The rules judge the large heaps, so here they're checked against the model on small ones.
import random
import ../model { Model, Object }

fn random_heap(edit rng: random.Rng) -> (Snapshot, Model) {
  count = 6
  var ids = List.filled_by(count, id => id)
  rng.shuffle(edit ids)
  root_count = rng.below(2)
  strong_count = rng.below(7)
  ephemeron_count = rng.below(5)
  snapshot = Snapshot {
    count,
    roots: List.filled_by(root_count, _ => rng.below(count)),
    pending: ids[..4],
    strong: List.filled_by(strong_count, _ => (rng.below(count), rng.below(count))),
    ephemerons: List.filled_by(
      ephemeron_count,
      _ => (rng.below(count), rng.below(count), rng.below(count)),
    ),
  }

  var model = Model { objects: List.filled(count, Object {}), registered: snapshot.pending }
  for id in snapshot.roots { model.objects[id].root_count += 1 }
  for id in snapshot.pending { model.objects[id].finaliser = :waiting }
  for (from, to) in snapshot.strong { model.objects[from].strong.push(to) }
  for (holder, key, value) in snapshot.ephemerons {
    model.objects[holder].ephemerons.push((key, value))
  }

  (snapshot, model)
}

// Every way to pick some of the ids, one after another.
fn arrangements(ids: [Int]) -> List<List<Int>> {
  var found: List<List<Int>> = [[]]
  for first in ids {
    for rest in arrangements(ids.filter(id => id != first)) { found.push([first] + rest) }
  }

  found
}

test "the rules keep what the model keeps, and allow just the orders that it allows" (seed: u32) {
  var rng = random.new(seed)
  (snapshot, model) = random_heap(edit rng)
  verdict = snapshot.verdict()
  expect verdict.is_alive == model.rescan(model.roots())
  expect verdict.is_needed == model.rescan(model.roots() + model.due())
  expect verdict.due.sorted() == model.due()

  required = model.required_order().filter(((earlier, later)) => earlier != later)
  for order in arrangements(verdict.due) {
    is_allowed = required.all(((earlier, later)) => {
      turn = order.find(later) else return true
      order[..turn].has(earlier)
    })

    expect snapshot.allows_order(verdict, order) == is_allowed
  }
}

test "the rules allow no finaliser to run twice, or while its object is alive" {
  snapshot = Snapshot { count: 3, roots: [0], pending: [0, 1, 2] }
  expect snapshot.allows_order(snapshot.verdict(), [1, 2])
  expect not snapshot.allows_order(snapshot.verdict(), [1, each(0, 1)])
}
