// Keeps the number of steps in proportion to what was there at the start, however fast the heap
// grows.
//
// The work that changes make doesn't come out of the budget. It's *credit*, which the next step
// spends beyond its budget. If that work can't be done yet, the step does as much of whatever other
// work there is.

pub type Accounts {
  credit: Int = 0,
  unpaid_count: Size = 0,  // The objects that were allocated since the last step.

  // A new object is paid for before it's known how many ephemerons it brings. So the waiters that
  // involve new objects are woken in runs, each as long as the most that one object has left
  // waiting, and each costing one. A run is no more work than it was to trace that object.
  run_length: Size = 1,
  left_in_run: Size = 0,
}

pub fn Accounts.new() -> Accounts { Accounts {} }

pub fn Accounts.note_new(edit self) { @unpaid_count += 1 }

// A scan may meet the entry too, and each of the two may leave a waiter to be woken.
pub fn Accounts.note_entry(edit self) { @credit += 3 }

// An edited object has been traced again. It may have left fewer waiters than it had before.
pub fn Accounts.note_edit_traced(edit self, waiters_gained: Int) {
  @credit += max(0, waiters_gained)
}

pub fn Accounts.has_unpaid(self) -> Bool { @unpaid_count > 0 }

// A new object costs one to trace, and one for a run if it leaves any waiters. This one has been
// traced outside the budget, so only the run is left to pay for.
pub fn Accounts.note_new_traced(edit self, has_left_waiters: Bool) {
  @unpaid_count -= 1
  @credit += Int(has_left_waiters)
}

// The new objects that haven't been traced are assumed to cost both.
pub fn Accounts.take_credit(edit self) -> Int {
  replace(edit @credit, 0) + 2 * replace(edit @unpaid_count, 0)
}

// One object, old or new, has left this many ephemerons waiting.
pub fn Accounts.note_waiters(edit self, count: Int) { @run_length = max(@run_length, count) }

// Returns the cost of waking a waiter whose holder, key or value is new.
pub inline fn Accounts.charge_to_run(edit self) -> Size {
  starts_run = @left_in_run == 0
  if starts_run { @left_in_run = @run_length }
  @left_in_run -= 1
  Int(starts_run)
}
