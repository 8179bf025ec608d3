// Numbers the connections in the order that they were opened. That has to be done as they're
// accepted, since their tasks may start, and read, in any order.
import net

// A connection that was opened later has a greater one.
pub type Arrival = Size

pub shared port Arrivals = Lobby { add, remove }

pub type Lobby {
  last: Arrival = 0,
  waiting: List<(net.ConnId, Arrival)> = [],  // accepted, but their tasks haven't started
}

pub fn Lobby.new() -> Lobby { Lobby {} }

fn Lobby.add(edit self, socket: net.ConnId) {
  // One that was told "busy" never gets a task, and so is never removed.
  @waiting.retain(((other, _)) => Net.is_open(other))
  @last += 1
  @waiting.push((socket, @last))
}

// A connection's task calls this once, to learn its number.
fn Lobby.remove(edit self, socket: net.ConnId) -> Arrival {
  at = @waiting.find_where(((other, _)) => other == socket) else panic("it was accepted here")
  (_, arrival) = @waiting.swap_remove(at)
  arrival
}

pub fn accept(listening: net.Conn) -> Net.accept {
  accepted = Net.accept(listening)
  if accepted is :ok(socket) { Arrivals.add(socket.id()) }
  accepted
}
