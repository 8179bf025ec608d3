// Plays whole sessions on the built server, and checks every reply. It has the program's path in
// PROGRAM and a free port in PORT.
import exec
import net
import settings
import tasks
import server/listener { Connection }
import ./client {
  as_named, ask, changes_since, check, greet, has_ended, read_reply, server_command, status_of,
  take_free_places, totals, update, visit, with_options, with_server,
}
import ./replies { Listed, Reply, SetCount, Status }
import ./requests {
  announce, announce_each, announce_hosts, end_table, find_set, get_status, host, hosts,
  list_collectors, take_name, with_med, withdraw,
}

fn status(own_routes: Int, routes: Int, sets: Int, clients: Int = 1) -> Reply {
  :status(Status { own_routes, routes, sets, clients })
}

fn expect_replies(edit connection: Connection, replies: [Reply]) {
  for reply in replies {
    check(read_reply(edit connection) == reply, "a reply, which isn't {reply}")
  }
}

// A server that can't start says why, and leaves the one that's running alone.
fn try_bad_starts(port: net.Port, edit collector: Connection) {
  _ = update(edit collector, announce(with_med(0), host(1)))

  address = "127.0.0.1:{port}"
  second = exec.run(server_command(["--listen", address]), timeout: 10s)
  check(second.code() == 1 and second.unchecked_output.is_empty(), "a second server's exit")
  check(second.error.contains("can't listen"), "what a second server says")

  bad_options: List<List<Text>> = [[], ["--listen", address, "--max-routes", "-1"]]
  for options in bad_options {
    check(exec.run(server_command(options), timeout: 10s).code() == 2, "the exit for a bad option")
  }

  check(ask(edit collector, get_status()) == status(1, 1, 1), "the first server's status")
}

fn try_quota_of_none(edit collector: Connection) {
  collector.send(take_name("rrc00") + withdraw(host(1)) + announce(with_med(0), host(1)))
  collector.send(end_table() + get_status())
  expect_replies(edit collector, [
    :named(0),
    :refused(:too_many_routes, 3),
    :table_ended(0),
    status(0, 0, 0),
  ])
  check(changes_since(edit collector, []).changes.is_empty(), "the changes under a quota of 0")
}

// A collector that closes only its sending side loses nothing that it sent, and gets every reply.
fn try_closing_one_side(port: net.Port) {
  as_named(port, "rrc00", 0, collector => collector.send(announce_hosts(with_med(0), 0, 100_000)))

  socket = net.connect("127.0.0.1", port)
  table = announce_hosts(with_med(0), 0, 60_000)
  var collector = greet(socket, take_name("rrc00") + table + end_table() + get_status())
  collector.flush()
  Net.shutdown(socket)
  expect_replies(edit collector, [:named(100_000), :table_ended(40_000), status(60_000, 60_000, 1)])
  check(has_ended(edit collector), "what follows the last reply")

  left = Listed { name: "rrc00", is_connected: false, routes: 60_000, stale: 60_000 }
  listing = visit(port, analyst => ask(edit analyst, list_collectors()))
  check(listing == :collectors(false, [left]), "the collector that left")
}

// README.md warns of this. The quota is 3.
fn try_ending_a_refused_table(port: net.Port) {
  as_named(port, "rrc00", 0, collector => collector.send(announce(with_med(0), hosts(1, 4))))
  visit(port, collector => {
    collector.send(take_name("rrc00") + announce(with_med(0), hosts(2, 5)) + end_table())
    expect_replies(edit collector, [:named(3), :refused(:too_many_routes, 2), :table_ended(3)])
    check(totals(edit collector) == (0, 0), "what a refused table leaves")
  })
}

// Sets change between the first page of changes and the second.
fn try_changes_between_pages(port: net.Port, edit analyst: Connection) {
  visit(port, collector => {
    _ = update(edit collector, announce_each(0, 4002, with_med))
    ids = List.filled_by(4002, med => id_of(edit analyst, with_med(med)))
    first = changes_since(edit analyst, [])
    check(first.changes == ids[..4000].map(id => SetCount { id, count: 1 }), "the first page")
    check(first.has_more, "that a second page follows")

    moves = withdraw(host(0)) + withdraw(host(4001)) + announce(with_med(1), host(5000))
    _ = update(edit collector, moves)
    counts = [(4000, 1), (0, 0), (4001, 0), (1, 2)]
    expected = counts.map(((med, count)) => SetCount { id: ids[med], count })
    for _ in 0..2 {
      second = changes_since(edit analyst, first.bookmark)
      check(second.changes == expected and not second.has_more, "the second page")
    }
  })
}

fn id_of(edit analyst: Connection, set: [u8]) -> u64 {
  :set(stored) = ask(edit analyst, find_set(set)) else panic("wrong: a set isn't found")
  stored.id
}

// 32M has 16 places, and one that's given up can be taken again.
fn try_place_given_up(port: net.Port, edit first: Connection) {
  _ = status_of(edit first)
  var others = take_free_places(port)
  check(others.size == 15 and status_of(edit first).clients == 16, "the clients that were let in")

  others.truncate(14)
  while status_of(edit first).clients > 15 { _ = tasks.sleep(10ms) }
  _ = tasks.sleep(100ms)
  as_named(port, "rrc00", 0, _ => {
    check(status_of(edit first).clients == 16, "the clients once the place is taken again")
  })
}

fn main() {
  port = settings.port("PORT") else panic("PORT isn't set")
  with_server(port, "1G", collector => try_bad_starts(port, edit collector))
  with_options(port, ["--max-routes", "0"], () => {
    visit(port, collector => try_quota_of_none(edit collector))
  })

  with_options(port, [], () => try_closing_one_side(port))
  with_options(port, ["--max-routes", "3"], () => try_ending_a_refused_table(port))
  with_server(port, "1G", analyst => try_changes_between_pages(port, edit analyst))
  with_server(port, "32M", first => try_place_given_up(port, edit first))
}
