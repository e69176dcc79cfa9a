test "a new object earns two, or what it turns out to need if it's traced at once" {
  var accounts = Accounts.new()
  for _ in 0..3 { accounts.note_new() }
  accounts.note_new_traced(has_left_waiters: false)
  accounts.note_new_traced(has_left_waiters: true)
  expect accounts.has_unpaid() and accounts.take_credit() == 0 + 1 + 2
  expect not accounts.has_unpaid() and accounts.take_credit() == 0
}

test "an entry earns three, and an edit earns one for each waiter that it gains" {
  var accounts = Accounts.new()
  accounts.note_entry()
  for gained in [4, -2, 0] { accounts.note_edit_traced(gained) }
  expect accounts.take_credit() == 3 + 4
}

test "new waiters share one unit among as many as any one object has left waiting" {
  var accounts = Accounts.new()
  for count in [3, 2] { accounts.note_waiters(count) }
  expect List.filled_by(5, _ => accounts.charge_to_run()) == [1, 0, 0, 1, 0]
}
