fn drain(edit overdue: Overdue<Char>) -> Text {
  var order = ""
  while overdue.pop_first() is some(late) { order.push_char(late.flow) }
  order
}

test "jobs go in the order that they finished, and the oldest first within an instant" {
  var overdue = Overdue<Char>.new()
  overdue.add('a', Job { ticket: 7, size: 5 })
  overdue.end_instant()
  overdue.add('c', Job { ticket: 4, size: 5 })
  overdue.add('b', Job { ticket: 2, size: 0 })
  expect overdue.first()?.flow == 'a'
  expect drain(edit overdue) == "abc" and overdue.zero_sized.is_empty()
}

test "only a job of size 0 can leave out of turn" {
  var overdue = Overdue<Char>.new()
  for ticket, flow in "abcd".char_list() {
    overdue.add(flow, Job { ticket, size: ticket % 2 })
    overdue.end_instant()
  }

  expect overdue.remove_zero_sized(2) and not overdue.remove_zero_sized(2)
  expect not overdue.remove_zero_sized(1) and not overdue.remove_zero_sized(9)
  expect drain(edit overdue) == "abd"
}
