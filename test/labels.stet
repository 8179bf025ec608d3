// Tries labels on the built server at its real size: a million sets with different labels, a
// million that were crafted to share one, and the largest set. It has the program's path in PROGRAM
// and a free port in PORT.
import crc
import settings
import server/listener { Connection }
import ./client {
  ask, attributes, check, frame, host_prefix, max_request_size, number_at, read_reply, totals,
  with_server, with_shared_label,
}

const set_count = 1_000_000

fn find_label(label: u32) -> List<u8> { frame(0x0b, label.be_bytes()) }

// The reply says that this many sets have the label, and gives this one, which has one route.
fn gives(reply: [u8], sets: Int, set: [u8]) -> Bool {
  reply[0] == 0x8c
    and number_at(reply, 1) == sets
    and number_at(reply, 17) == 1
    and reply[25..] == set
}

fn with_med(med: Int) -> List<u8> {
  plain = attributes([3, 7])
  concat([plain[..6], [1], u32(med).be_bytes(), plain[7..]])
}

fn twin(number: Int) -> List<u8> {
  plain = attributes([u32(number)])
  with_shared_label(plain[..plain.size - 2])
}

// Gives each of a million routes a set of its own.
fn announce_all(edit connection: Connection, set: fn(Int) -> List<u8>) {
  for first in 0..set_count by 1000 {
    batch = List.filled_by(1000, at => frame(0x01, set(first + at) + host_prefix(first + at)))
    connection.send(batch.join([]))
  }

  check(totals(edit connection) == (set_count, set_count), "the totals")
}

// Asks for the labels of 10,000 sets, each of which has to be the oldest of `sets`.
fn look_up_report(edit connection: Connection, sets: Int, set: fn(Int) -> List<u8>) {
  start = Clock.monotonic()
  for first in 0..10_000 by 1000 {
    asked = List.filled_by(1000, at => set(first + at))
    connection.send(asked.flat_map(bytes => find_label(crc.crc32(0, bytes))))
    for bytes in asked {
      check(gives(read_reply(edit connection), sets, bytes), "a report's set")
    }
  }

  check(Clock.monotonic() - start < 2s, "the time that a report took")
}

fn try_different_labels(edit connection: Connection) {
  announce_all(edit connection, with_med)
  look_up_report(edit connection, 1, index => with_med(index * 100 + 7))
  check(gives(ask(edit connection, find_label(0x5a04_8a63)), 1, with_med(999_999)), "the last set")
  check(ask(edit connection, find_label(0xe959_a17a)) == [0x85], "the set after the last")
}

// If storing, finding or freeing a set took a walk through the others, this would take minutes.
fn try_one_label(edit connection: Connection) {
  announce_all(edit connection, twin)
  look_up_report(edit connection, set_count, _ => twin(0))

  // Each round frees sets from both ends.
  request = find_label(crc.crc32(0, twin(0)))
  for freed in 1000..=set_count / 2 by 1000 {
    routes = List.filled_by(1000, at => freed - 1000 + at)
    prefixes = routes.flat_map(route => host_prefix(route) + host_prefix(set_count - 1 - route))
    reply = ask(edit connection, concat([frame(0x02, prefixes), request]))
    left = set_count - 2 * freed
    check(if left > 0 { gives(reply, left, twin(freed)) } else { reply == [0x85] }, "what's left")
  }
}

fn try_largest_set(edit connection: Connection) {
  room = max_request_size - 1 - attributes([]).size - 2
  communities = List.filled_by(room / 4, index => u32(index))
  connection.send(frame(0x01, attributes(communities.reversed()) + [4, 0]))
  set = attributes(communities)
  check(gives(ask(edit connection, find_label(crc.crc32(0, set))), 1, set), "the largest set")
}

fn main() {
  port = settings.port("PORT") else panic("PORT isn't set")
  with_server(port, "2G", connection => try_different_labels(edit connection))
  with_server(port, "2G", connection => {
    try_one_label(edit connection)
    try_largest_set(edit connection)
  })
}
