import random

type Slot = u32 where it < 12
type Change = pop | remove(Slot) | fill(List<Slot>)

fn agree_with_a_list(changes: [Change]) {
  var queue = Queue.new(), list = List<u32>(), popped_count = 0
  for change in changes {
    match change {
      :pop => {
        popped_count += Int(not list.is_empty())
        expect queue.pop() == if list.is_empty() { none } else { list.remove(0) }
      }
      :remove(slot) => {
        queue.remove(slot)
        list.retain(other => other != slot)
      }
      :fill(slots) => {
        list.clear()
        for slot in slots { list.push_unique(slot) }
        queue.fill(list)
        popped_count = 0
      }
    }

    expect queue.size() == list.size and queue.is_empty() == list.is_empty()
    expect queue.popped_count == popped_count
  }

  for slot in list { expect queue.pop() == slot }
  expect queue.pop() is none
}

test "the queue agrees with a list" (changes: List<Change>) { agree_with_a_list(changes) }

// Generated changes seldom make gaps meet.
test "gaps join in any order, and after any refill" (seed: u32) {
  var rng = random.new(seed), changes = List<Change>()
  for _ in 0..20 {
    var slots = List.filled_by(12, at => Slot(at))
    rng.shuffle(edit slots)
    slots.truncate(rng.between(6, 12))
    changes.push(:fill(slots))
    for _ in 0..rng.below(20) {
      changes.push(if rng.chance(0.2) { :pop } else { :remove(Slot(rng.below(12))) })
    }
  }

  agree_with_a_list(changes)
}
