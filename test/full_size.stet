// Tries the built server at its real size: millions of updates from several collectors at once, the
// longest list of changes, the largest frames and a full quota. It has the program's path in
// PROGRAM and a free port in PORT.
import net
import settings
import tasks
import server/listener { Connection }
import ./client { ask, changes_since, check, greet, totals, wait_until_empty, with_server }
import ./requests {
  announce, default_route, get_changes, get_route, host, hosts, max_request_size, plain_set,
  with_communities, withdraw,
}

const collectors = 8
const routes_each = 300_000
const set_count = 5000  // more than fit in one page of changes

// Returns the count of each set that has changed since the bookmark, which it moves on.
fn follow(edit connection: Connection, edit bookmark: List<u8>) -> List<Int> {
  var found = List<Int>()
  loop {
    page = changes_since(edit connection, bookmark)
    found.extend(page.changes.map(change => change.count))
    bookmark = page.bookmark
    size = page.changes.size
    check(size == 4000 or (size < 4000 and not page.has_more), "the size of a page")
    if not page.has_more { return found }
  }
}

// Returns every stored set's count.
fn counts(edit connection: Connection) -> List<Int> {
  var bookmark = List<u8>()
  follow(edit connection, edit bookmark)
}

// Sends one frame for each route, and waits until they've been applied.
fn stream(edit connection: Connection, request: fn(Int) -> List<u8>) {
  for first in 0..routes_each by 1000 {
    var batch = List<u8>()
    for route in first..first + 1000 { batch.extend(request(route)) }
    connection.send(batch)
  }

  _ = totals(edit connection)
}

// Collectors spell the same set in different ways.
fn announcement(collector: Int, route: Int, set: Int) -> List<u8> {
  tag = u32(100 + set % set_count)
  communities: List<u32> = if collector % 2 == 0 { [1, tag] } else { [tag, 1, tag] }
  announce(with_communities(communities), host(route))
}

fn try_many_updates(port: net.Port, edit analyst: Connection) {
  sockets = List.filled_by(collectors, _ => net.connect("127.0.0.1", port))
  var connections = sockets.map(socket => greet(socket))

  // The second round moves every route to another set.
  for round in 0..2 {
    tasks.each(edit connections, (collector, connection) => {
      stream(edit connection, route => announcement(collector, route, route + round))
    })

    check(totals(edit analyst) == (collectors * routes_each, set_count), "the totals")
    check(
      counts(edit analyst) == List.filled(set_count, collectors * routes_each / set_count),
      "the counts",
    )
  }

  // One collector withdraws its routes, and the rest just disconnect.
  stream(edit connections[0], route => withdraw(host(route)))
  check(totals(edit analyst) == ((collectors - 1) * routes_each, set_count), "a withdrawal")
}

// Stores a set and frees it again, `count` times.
fn free_sets(edit connection: Connection, count: Int) {
  for set in 0..count { connection.send(announcement(0, 0, set) + withdraw(host(0))) }
}

// README.md lets an analyst fall 100,000 freed sets behind, and no more.
fn try_falling_behind(edit connection: Connection) {
  var bookmark = List<u8>()
  check(follow(edit connection, edit bookmark).is_empty(), "the sets of an empty server")
  behind = copy bookmark

  free_sets(edit connection, 100_000)
  check(follow(edit connection, edit bookmark) == List.filled(100_000, 0), "the freed sets")

  free_sets(edit connection, 1)
  check(
    ask(edit connection, get_changes(behind)) is :start_over,
    "an analyst who is too far behind",
  )
  check(follow(edit connection, edit bookmark) == [0], "an analyst who kept up")
}

fn try_largest_frames(edit connection: Connection) {
  room = max_request_size - 1 - plain_set.size

  // The most communities that fit, in the wrong order.
  communities = List.filled_by((room - 2) / 4, index => u32(index))
  connection.send(announce(with_communities(communities.reversed()), default_route))
  reply = ask(edit connection, get_route(default_route))
  check(
    reply is :set(set) and set.count == 1 and set.attributes == with_communities(communities),
    "the largest set",
  )

  // The most prefixes that fit, which fill the frame exactly.
  largest = announce(plain_set, concat([[4, 8, 10], default_route.repeat((room - 3) / 2)]))
  check(largest.size == 4 + max_request_size, "the test's own frame")
  connection.send(largest)
  check(totals(edit connection) == (2, 1), "the most prefixes")
}

// Without --max-routes, a collector may have 10,000,000 routes and no more.
fn try_default_quota(edit connection: Connection) {
  frames = 1000
  for index in 0..frames {
    connection.send(announce(plain_set, hosts(index * 10_000, (index + 1) * 10_000)))
  }

  reply = ask(edit connection, announce(plain_set, host(10_000_000)))
  check(reply == :refused(:too_many_routes, frames + 1), "one route too many")
  check(totals(edit connection) == (10_000_000, 1), "a full quota")
}

fn main() {
  port = settings.port("PORT") else panic("PORT isn't set")
  with_server(port, "1G", analyst => {
    try_many_updates(port, edit analyst)
    wait_until_empty(edit analyst)
    try_falling_behind(edit analyst)
    try_largest_frames(edit analyst)
  })

  with_server(port, "2G", connection => try_default_quota(edit connection))
}
