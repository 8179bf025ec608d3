// Tries labels on the built server at its real size: a million sets with different labels, a
// million that were crafted to share one, and the largest set. It has the program's path in PROGRAM
// and a free port in PORT.
import crc
import settings
import server/listener { Connection }
import ./client { ask, check, read_reply, totals, with_server }
import ./replies { Reply }
import ./requests {
  announce, announce_each, default_route, find_label, host, max_request_size, plain_set, twin,
  with_communities, with_med, withdraw,
}

const set_count = 1_000_000

// The reply says that this many sets have the label, and gives this one, which has one route.
fn gives(reply: Reply, sets: Int, set: [u8]) -> Bool {
  :labeled(labeled, oldest) = reply else return false
  labeled == sets and oldest.count == 1 and oldest.attributes == set
}

// Gives each of a million routes a set of its own.
fn announce_all(edit connection: Connection, set: fn(Int) -> List<u8>) {
  for first in 0..set_count by 1000 { connection.send(announce_each(first, first + 1000, set)) }

  check(totals(edit connection) == (set_count, set_count), "the totals")
}

// Asks for the labels of 10,000 sets, each of which has to be the oldest of `sets`.
fn look_up_report(edit connection: Connection, sets: Int, set: fn(Int) -> List<u8>) {
  start = Clock.monotonic()
  for first in 0..10_000 by 1000 {
    asked = List.filled_by(1000, at => set(first + at))
    connection.send(asked.flat_map(bytes => find_label(crc.crc32(0, bytes))))
    for bytes in asked {
      check(gives(read_reply(edit connection), sets, bytes), "a report's set")
    }
  }

  check(Clock.monotonic() - start < 2s, "the time that a report took")
}

fn try_different_labels(edit connection: Connection) {
  announce_all(edit connection, with_med)
  look_up_report(edit connection, 1, index => with_med(index * 100 + 7))
  check(gives(ask(edit connection, find_label(0x5a04_8a63)), 1, with_med(999_999)), "the last set")
  check(ask(edit connection, find_label(0xe959_a17a)) is :not_found, "the set after the last")
}

// If storing, finding or freeing a set took a walk through the others, this would take minutes.
fn try_one_label(edit connection: Connection) {
  announce_all(edit connection, twin)
  look_up_report(edit connection, set_count, _ => twin(0))

  // Each round frees sets from both ends.
  request = find_label(crc.crc32(0, twin(0)))
  for freed in 1000..=set_count / 2 by 1000 {
    routes = List.filled_by(1000, at => freed - 1000 + at)
    prefixes = routes.flat_map(route => host(route) + host(set_count - 1 - route))
    reply = ask(edit connection, concat([withdraw(prefixes), request]))
    left = set_count - 2 * freed
    check(
      if left > 0 { gives(reply, left, twin(freed)) } else { reply is :not_found },
      "what's left",
    )
  }
}

fn try_largest_set(edit connection: Connection) {
  room = max_request_size - 1 - plain_set.size - 2
  communities = List.filled_by(room / 4, index => u32(index))
  connection.send(announce(with_communities(communities.reversed()), default_route))
  set = with_communities(communities)
  check(gives(ask(edit connection, find_label(crc.crc32(0, set))), 1, set), "the largest set")
}

fn main() {
  port = settings.port("PORT") else panic("PORT isn't set")
  with_server(port, "2G", connection => try_different_labels(edit connection))
  with_server(port, "2G", connection => {
    try_one_label(edit connection)
    try_largest_set(edit connection)
  })
}
