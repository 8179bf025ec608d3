// Numbers the connections in the order that they were opened. That has to be done as they're
// accepted, since their tasks may start, and read, in any order. It also counts the places that
// they hold.
import net
import tasks

// A connection that was opened later has a greater one.
pub type Arrival = Size

pub shared port Door = Arrivals { arrive, enter, exit, places_taken }

const entry = tasks.Notify.new()

pub type Arrivals {
  last: Arrival = 0,
  waiting: List<(net.ConnId, Arrival)> = [],  // accepted, but their tasks haven't started
  inside: Set<Arrival> = Set(),
}

pub fn Arrivals.new() -> Arrivals { Arrivals {} }

fn Arrivals.arrive(edit self, socket: net.ConnId) {
  // One that was told "busy" never enters.
  @waiting.retain(((other, _)) => Net.is_open(other))
  @last += 1
  @waiting.push((socket, @last))
}

fn Arrivals.enter(edit self, socket: net.ConnId) -> Arrival {
  at = @waiting.find_where(((other, _)) => other == socket) else panic("it was accepted here")
  (_, arrival) = @waiting.swap_remove(at)
  @inside.add(arrival)
  entry.wake_all()
  arrival
}

fn Arrivals.exit(edit self, arrival: Arrival) { @inside.swap_remove(arrival) }

fn Arrivals.places_taken(self) -> Size { @inside.size }

// Waits until this many places are taken, or until it's canceled.
pub fn wait_until_full(places: Int) {
  _ = entry.wait_until(forever, () => Door.places_taken() >= places)
}

pub fn accept(listening: net.Conn) -> Net.accept {
  accepted = Net.accept(listening)
  if accepted is :ok(socket) { Door.arrive(socket.id()) }
  accepted
}
