// Tries the built server when its memory is full, and so are its places, with clients that are slow
// to read. It has the program's path in PROGRAM and a free port in PORT.
import net
import random
import settings
import tasks
import server/listener { Connection }
import ./client {
  announce_hosts, check, crowd, fill_with_hosts, frame, greet, own_meds, read_reply, update,
  with_server,
}

// Announces hosts that each have their own set, until it's refused. Returns how many there are.
fn fill_with_sets(edit collector: Connection) -> Int {
  var first = 0
  loop {
    outcome = update(edit collector, own_meds(first, first + 500))
    if outcome.refused > 0 { return outcome.own_routes }
    first += 500
  }
}

// Moves a route among these sets at random.
fn move_about(edit collector: Connection, sets: Int, moves: Int) {
  var rng = random.new(1)
  for _ in 0..moves by 1000 {
    _ = update(
      edit collector,
      List.filled_by(1000, _ => announce_hosts(rng.below(sets), [0])).join([]),
    )
  }
}

// Analysts take all of the places that are left, and leave their replies unread while the collector
// withdraws routes that it doesn't have.
fn try_slow_analysts(port: net.Port, edit collector: Connection, routes: Int, prefixes: [u8]) {
  sockets = crowd(port)
  check(sockets.size >= 19, "the number of analysts that were let in")
  var analysts = sockets.map(socket => listener.wrap_outgoing(socket.id(), 60s))
  for edit analyst in analysts { analyst.send(frame(0x07, []).repeat(20)) }
  _ = tasks.sleep(2s)

  check(update(edit collector, frame(0x02, prefixes)).own_routes == routes, "the routes that stay")
  for edit analyst in analysts {
    for _ in 0..20 {
      check(read_reply(edit analyst)[0] == 0x87, "a slow analyst's reply")
    }
  }
}

fn try_largest_withdrawal(port: net.Port) {
  socket = net.connect("127.0.0.1", port)
  var collector = greet(socket)
  _ = update(edit collector, own_meds(0, 4000))
  routes = fill_with_hosts(edit collector, 4000)
  try_slow_analysts(port, edit collector, routes, [u8(4), 0].repeat(32_767))
}

fn try_withdrawal_after_moves(port: net.Port) {
  socket = net.connect("127.0.0.1", port)
  var collector = greet(socket)
  routes = fill_with_sets(edit collector)
  move_about(edit collector, routes, 200_000)
  slash_24s = List.filled_by(13_000, number => concat([[4, 24, 10], u16(number).be_bytes()]))
  try_slow_analysts(port, edit collector, routes, slash_24s.join([]))
}

fn main() {
  port = settings.port("PORT") else panic("PORT isn't set")
  with_server(port, "42M", _ => try_largest_withdrawal(port))
  with_server(port, "52M", _ => try_withdrawal_after_moves(port))
}
