// Collections don't nest.
import runtime
import sim
import tasks
import ../support/nodes { Nodes, add_finalisable, finalised, step }

test "a finaliser can't start a collection" {
  sim.allow_panics(1)
  expect tasks.isolated(() => {
    var heap = Nodes.new()
    _ = add_finalisable(edit heap, 1)
    _ = heap.collect((edit inner, _) => { _ = finalised(edit inner) })
  }) fails tasks.StopReport { .. }
}

test "a finaliser can't take a step" {
  is_whole = each(false, true)
  sim.allow_panics(1)
  expect tasks.isolated(() => {
    var heap = Nodes.new(), ids = List<Int>()
    _ = add_finalisable(edit heap, 1)
    if is_whole {
      _ = heap.collect((edit inner, _) => { _ = step(edit inner, edit ids) })
    } else {
      _ = heap.collect_step(1, (edit inner, _) => { _ = step(edit inner, edit ids) })
    }
  }) fails tasks.StopReport { .. }

  expect runtime.last_stop()?.message == "a finaliser can't take a step of a collection"
}
