// Tries named collectors on the built server at its real size: more than a listing holds, a million
// routes that come back in part, and a full quota with one route due. It has the program's path in
// PROGRAM and a free port in PORT.
import net
import settings
import tasks
import server/listener { Connection }
import ./client {
  as_named, ask, attributes, check, frame, host_prefix, number_at, read_reply, totals, with_server,
}

fn announce(edit connection: Connection, tag: u32, first: Int, end: Int) {
  for start in first..end by 10_000 {
    var body = attributes([tag])
    for route in start..min(start + 10_000, end) {
      body.extend([4, 32])
      body.put_be32(u32(route))
    }

    connection.send(frame(0x01, body))
  }
}

// Returns a listing of these collectors, which have each left one route.
fn listing(has_more: u8, names: [Text]) -> List<u8> {
  one = u64(1).be_bytes()
  [0x8b, has_more] + names.flat_map(name => concat([[u8(name.size)], name, [0], one, one]))
}

fn try_many_names(port: net.Port, edit analyst: Connection) {
  names = List.filled_by(501, number => "c{number.zero_pad(3)}")
  for name in names {
    as_named(
      port,
      name,
      0,
      collector => collector.send(frame(0x01, attributes([1]) + host_prefix(1))),
    )
  }

  while number_at(ask(edit analyst, frame(0x03, [])), 25) > 1 { _ = tasks.sleep(10ms) }
  check(ask(edit analyst, frame(0x0a, [])) == listing(1, names[..500]), "a full listing")
  check(ask(edit analyst, frame(0x0a, "c499")) == listing(0, names[500..]), "the rest of it")
}

fn try_large_table(port: net.Port) {
  as_named(port, "big", 0, collector => announce(edit collector, 2, 0, 1_000_000))
  as_named(port, "big", 1_000_000, collector => {
    announce(edit collector, 2, 300_000, 700_000)
    ended = ask(edit collector, frame(0x09, []) + frame(0x03, []))
    check(ended[0] == 0x8a and number_at(ended, 1) == 600_000, "the end of table")

    status = read_reply(edit collector)
    check(
      [1, 9, 17].map(at => number_at(status, at))[..] == [400_000, 400_501, 2],
      "the status after it",
    )
  })
}

// The sweeper has to find one due route among ten million fresh ones.
fn try_full_quota(port: net.Port) {
  quota = 10_000_000
  as_named(port, "full", 0, collector => announce(edit collector, 1, 0, quota))
  as_named(port, "full", quota, collector => {
    announce(edit collector, 1, 1, quota)
    check(totals(edit collector) == (quota, 1), "a table that came back")

    start = Clock.monotonic()
    check(number_at(ask(edit collector, frame(0x09, [])), 1) == 1, "the one stale route")
    check(Clock.monotonic() - start < 1s, "the time that it took to go")
    check(ask(edit collector, frame(0x06, host_prefix(0))) == [0x85], "which route went")
    check(totals(edit collector) == (quota - 1, 1), "the routes that stayed")
  })
}

fn main() {
  port = settings.port("PORT") else panic("PORT isn't set")
  with_server(port, "1G", analyst => {
    try_many_names(port, edit analyst)
    try_large_table(port)
  })

  with_server(port, "2G", _ => try_full_quota(port))
}
