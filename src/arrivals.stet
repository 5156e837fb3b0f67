// The order in which each gauge's datagrams arrived, for those that are still being dealt with.
// The store may save overlapping changes in either order, so one that has to come last waits here.
import tasks

pub shared port Arrivals = Lines { join, leave, is_first }

// Each gauge's line has the numbers of its places, oldest first.
pub type Lines { by_gauge: Map<u32, List<Int>> = Map(), next_number: Int = 0 }

pub fn Lines.new() -> Lines { Lines {} }

// A datagram's place in its gauge's line. It's given up when it's dropped, even by a panic.
pub unique type Place { gauge_id: u32, number: Int } cleanup Arrivals.leave(gauge_id, number)

const moved_up = tasks.Notify.new()

fn Lines.join(edit self, gauge_id: u32) -> Place {
  number = @next_number
  @next_number += 1
  @by_gauge.get_or_insert(gauge_id, []).push(number)
  Place { gauge_id, number }
}

fn Lines.leave(edit self, gauge_id: u32, number: Int) {
  edit line = @by_gauge.get(gauge_id) else return
  line.retain(other => other != number)
  moved_up.derive(gauge_id).wake_all()
}

fn Lines.is_first(self, gauge_id: u32, number: Int) -> Bool {
  @by_gauge.get(gauge_id)?.first() == number
}

// Waits until the gauge's earlier datagrams have left the line, and then leaves it too, so that
// copies of a summary can't pile up behind each other. Returns false if it's canceled.
pub fn Place.wait_for_turn(take self) -> Bool {
  moved_up.derive(@gauge_id).wait_until(() => Arrivals.is_first(@gauge_id, @number))
}
