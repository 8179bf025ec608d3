// Tries named collectors on the built server at its real size: more than a listing holds, a million
// routes that come back in part, and a full quota with one route due. It has the program's path in
// PROGRAM and a free port in PORT.
import net
import settings
import tasks
import server/listener { Connection }
import ./client { as_named, ask, check, read_reply, status_of, totals, with_server }
import ./replies { Listed, Reply, Status }
import ./requests {
  announce, announce_hosts, end_table, get_route, get_status, host, list_collectors,
  with_communities,
}

// Returns a listing of these collectors, which have each left one route.
fn listing(names: [Text], has_more: Bool) -> Reply {
  :collectors(has_more, names.map(name => Listed {
    name,
    is_connected: false,
    routes: 1,
    stale: 1,
  }))
}

fn try_many_names(port: net.Port, edit analyst: Connection) {
  names = List.filled_by(501, number => "c{number.zero_pad(3)}")
  for name in names {
    as_named(port, name, 0, collector => collector.send(announce(with_communities([1]), host(1))))
  }

  while status_of(edit analyst).clients > 1 { _ = tasks.sleep(10ms) }
  first = ask(edit analyst, list_collectors())
  check(first == listing(names[..500], has_more: true), "a full listing")
  rest = ask(edit analyst, list_collectors("c499"))
  check(rest == listing(names[500..], has_more: false), "the rest of it")
}

fn try_large_table(port: net.Port) {
  as_named(
    port,
    "big",
    0,
    collector => collector.send(announce_hosts(with_communities([2]), 0, 1_000_000)),
  )
  as_named(port, "big", 1_000_000, collector => {
    collector.send(announce_hosts(with_communities([2]), 300_000, 700_000))
    ended = ask(edit collector, end_table() + get_status())
    check(ended == :table_ended(600_000), "the end of table")

    status = read_reply(edit collector)
    check(
      status is :status(Status { own_routes: 400_000, routes: 400_501, sets: 2, .. }),
      "the status after it",
    )
  })
}

// The sweeper has to find one due route among ten million fresh ones.
fn try_full_quota(port: net.Port) {
  quota = 10_000_000
  as_named(
    port,
    "full",
    0,
    collector => collector.send(announce_hosts(with_communities([1]), 0, quota)),
  )
  as_named(port, "full", quota, collector => {
    collector.send(announce_hosts(with_communities([1]), 1, quota))
    check(totals(edit collector) == (quota, 1), "a table that came back")

    start = Clock.monotonic()
    check(ask(edit collector, end_table()) == :table_ended(1), "the one stale route")
    check(Clock.monotonic() - start < 1s, "the time that it took to go")
    check(ask(edit collector, get_route(host(0))) is :not_found, "which route went")
    check(totals(edit collector) == (quota - 1, 1), "the routes that stayed")
  })
}

fn main() {
  port = settings.port("PORT") else panic("PORT isn't set")
  with_server(port, "1G", analyst => {
    try_many_names(port, edit analyst)
    try_large_table(port)
  })

  with_server(port, "2G", _ => try_full_quota(port))
}
