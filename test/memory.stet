// Tries the built server when its memory is full. It has the program's path in PROGRAM and a free
// port in PORT.
import settings
import server/listener { Connection }
import ./client { check, frame, host_prefix, max_request_size, number_at, read_reply, with_server }

// What became of some updates, and how many routes their sender has now.
data Outcome { refused: Int, own_routes: Int }

fn update(edit connection: Connection, frames: [u8]) -> Outcome {
  connection.send(concat([frames, frame(0x03, [])]))
  var refused = 0
  loop {
    reply = read_reply(edit connection)
    if reply[0] == 0x83 { return Outcome { refused, own_routes: number_at(reply, 1) } }
    check(reply[..2] == [0x81, 2], "the reason for a refusal")
    refused += 1
  }
}

// Gives each route a set of its own, which is as small as a set can be.
fn announcements(first: Int) -> List<u8> {
  List
    .filled_by(500, index => {
      next_hop = u32(first + index).be_bytes()
      frame(0x01, concat([[0, 4], next_hop, [u8(0)].repeat(8), host_prefix(first + index)]))
    })
    .join([])
}

// Announces routes until one is refused, and returns how many the collector has.
fn fill(edit connection: Connection) -> Int {
  var routes = 0
  loop {
    outcome = update(edit connection, announcements(routes))
    routes = outcome.own_routes
    if outcome.refused > 0 { return routes }
  }
}

// Returns a request that has as many copies of 0.0.0.0/0 as fit.
fn most_prefixes(kind: u8, start: [u8]) -> List<u8> {
  frame(kind, concat([start, [u8(4), 0].repeat((max_request_size - 1 - start.size) / 2)]))
}

// A full server refuses what it has no room for, and ends no connection.
fn try_largest_frames(edit collector: Connection) {
  routes = fill(edit collector)
  withdrawal = update(edit collector, most_prefixes(0x02, []))
  check(withdrawal == Outcome { refused: 0, own_routes: routes }, "a withdrawal")
}

fn main() {
  port = settings.port("PORT") else panic("PORT isn't set")
  with_server(port, "64M", collector => try_largest_frames(edit collector))
}
