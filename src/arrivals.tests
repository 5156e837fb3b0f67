import sim

with Arrivals = Lines()

fn Place.is_first(self) -> Bool { Arrivals.is_first(@gauge_id, @number) }

test "a datagram waits for all of its own gauge's earlier ones, and for no others" {
  var first: Place? = Arrivals.join(1), second: Place? = Arrivals.join(1)
  other_gauge = Arrivals.join(2)
  third = Arrivals.join(1)
  _later = Arrivals.join(1)
  expect other_gauge.is_first()

  _ = second.take()
  expect not third.is_first()
  _ = first.take()
  expect third.is_first()
}

test "a datagram that has had its turn doesn't hold up the next" {
  (first, second) = (Arrivals.join(1), Arrivals.join(1))
  expect first.wait_for_turn()
  expect second.is_first()
}

test "a panic doesn't hold up the line" {
  sim.allow_panics(1)
  _ = tasks.isolated(() => {
    _place = Arrivals.join(1)
    panic("a page's task has a bug")
  }) catch _ {}

  expect Arrivals.join(1).wait_for_turn()
}
