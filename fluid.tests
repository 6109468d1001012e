fn release_all(edit fluid: Fluid<Char>) -> Text {
  var order = ""
  while fluid.next_flow() is some(flow) {
    order.push_char(flow)
    fluid.release()
  }

  order
}

test "busy flows are served at once, by weight" {
  var fluid = Fluid<Char>.new()
  fluid.add('a', 1, 10)
  fluid.add('b', 2, 10)
  expect fluid.next_flow() == 'b'
  fluid.release()
  expect "{fluid.backlog('a')} {fluid.backlog('b')}" == "20/3 10/3"
}

test "a job that the fluid hasn't started waits, even if it would finish first" {
  var fluid = Fluid<Char>.new()
  for _ in 0..3 { fluid.add('a', 3, 1) }
  for flow in "xyz".chars { fluid.add(flow, 1, 1) }
  expect release_all(edit fluid) == "axayaz"
}

test "jobs that finish during a long send go next, in the order that they finished" {
  var fluid = Fluid<Char>.new()
  fluid.add('a', 1, 1)
  fluid.add('a', 1, 1)
  fluid.add('a', 1, 3)
  fluid.add('b', 1, 100)
  fluid.add('c', 1, 1)
  fluid.add('c', 1, 2)
  expect release_all(edit fluid) == "acbaca"
}

test "nothing is kept once the work is done" {
  var fluid = Fluid<Char>.new()
  for flow in "abcab".chars { fluid.add(flow, 3, 7) }
  _ = release_all(edit fluid)
  expect fluid.now is none and fluid.busy.is_empty() and fluid.released.is_empty()
}

test "a job of size 0 takes its turn and costs nothing" {
  var fluid = Fluid<Char>.new()
  fluid.add('a', 1, 0)
  fluid.add('b', 1, 5)
  fluid.add('b', 1, 0)
  fluid.add('c', 1, 6)
  expect release_all(edit fluid) == "abcb"
}
