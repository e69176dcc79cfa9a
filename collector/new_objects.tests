// The heap started with two objects, in slots 0 and 1.
fn with_new_slots(added: [u32]) -> NewObjects {
  var slots = Slots.new(), new = NewObjects.new()
  for _ in 0..2 { _ = slots.occupy() }
  new.start(slots)
  for slot in added { new.add(slot) }
  new
}

test "new objects are kept once they and their uses outnumber the old, and the dead are found" {
  var new = with_new_slots([2, 3])
  phase = each(Phase.finding_the_dead, :found_the_dead)
  expect not new.must_be_kept(phase)

  if each(false, true) { new.add(4) } else { new.count_use() }
  expect new.must_be_kept(phase) == (phase is :found_the_dead)
}

test "finalisers stop at the first new object that there's no time for" {
  new = with_new_slots([2, 3, 4])
  expect new.affordable_count([2, 0, 3, 1]) == 4
  expect new.affordable_count([2, 0, 3, 4, 1]) == 3
}
