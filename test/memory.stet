// Tries the built server when its memory is full. It has the program's path in PROGRAM and a free
// port in PORT.
import net
import settings
import server/listener { Connection }
import ./client {
  Outcome, as_named, ask, check, fill, greet, take_free_places, totals, update, visit,
  wait_until_empty, with_server, wrap,
}
import ./requests {
  announce, announce_each, announce_hosts, default_route, end_table, hosts, large_set,
  largest_withdrawal, list_collectors, max_request_size, plain_set, small_set, small_twin, withdraw,
}

// Tables double, so this range tries memory running out at each stage of a table's growth.
const limits: List<Setting> = ["32M", "36M", "40M", "44M", "48M", "52M", "56M", "60M", "64M", "72M"]

// What fills the memory: routes that share a set, or routes that each have their own.
type Load = routes | small_sets | large_sets | sets_with_one_label

fn more_routes(first: Int) -> List<u8> { announce_hosts(plain_set, first, first + 10_000) }

// Announces the collector's next routes.
fn Load.announcements(self, first: Int) -> List<u8> {
  match self {
    :routes => more_routes(first)
    :small_sets => announce_each(first, first + 500, small_set)
    :large_sets => announce_each(first, first + 20, large_set)
    :sets_with_one_label => announce_each(first, first + 500, small_twin)
  }
}

fn withdraw_hosts(edit connection: Connection, first: Int, end: Int) {
  for start in first..end by 10_000 {
    connection.send(withdraw(hosts(start, min(start + 10_000, end))))
  }
}

// This has as many prefixes as fit in a frame.
fn largest_announcement(set: [u8]) -> List<u8> {
  announce(set, default_route.repeat((max_request_size - 1 - set.size) / 2))
}

// The server has 64 MB, which holds about 600,000 routes.
fn try_running_out_of_memory(edit connection: Connection) {
  frames = 200
  prefixes = List.filled_by(frames, index => hosts(index * 10_000, (index + 1) * 10_000))
  outcome = update(edit connection, prefixes.flat_map(batch => announce(plain_set, batch)))
  check(0 < outcome.refused < frames, "the refusals")
  check(outcome.own_routes == (frames - outcome.refused) * 10_000, "the routes that were taken")

  // Withdrawing the routes makes room again.
  for batch in prefixes { connection.send(withdraw(batch)) }
  connection.send(announce(plain_set, prefixes[0]))
  check(totals(edit connection) == (10_000, 1), "an announcement after a withdrawal")
}

// A full server refuses what it has no room for, and ends no connection.
fn try_largest_frames(port: net.Port, edit collector: Connection, load: Load) {
  socket = net.connect("127.0.0.1", port)
  var other = greet(socket)
  check(update(edit other, announce(plain_set, default_route)).refused == 0, "a first route")

  routes = fill(edit collector, first => load.announcements(first))
  withdrawal = update(edit collector, largest_withdrawal())
  check(withdrawal == Outcome { refused: 0, own_routes: routes }, "a withdrawal")

  replacement = update(edit other, largest_announcement(plain_set))
  check(replacement == Outcome { refused: 0, own_routes: 1 }, "another collector's update")

  // As many different prefixes as fit in a frame.
  slash_16s = List.filled_by(16_000, number => concat([[4, 16], u16(number).be_bytes()])).join([])
  added = update(edit collector, announce(plain_set, slash_16s))
  check(added.own_routes == routes + if added.refused == 0 { 16_000 } else { 0 }, "more routes")
}

// A full server has room for every client that it lets in to be partway through the largest frame.
fn try_all_places(port: net.Port, edit collector: Connection, load: Load) {
  routes = fill(edit collector, first => load.announcements(first))
  sockets = take_free_places(port)
  check(sockets.size >= 15, "the number of clients that were let in")

  var peers = sockets.map(socket => wrap(socket))
  request = largest_withdrawal()
  for edit peer in peers { peer.send(request[..request.size - 1]) }
  check(update(edit collector, request).own_routes == routes, "a withdrawal among them")
  for edit peer in peers { _ = update(edit peer, request[request.size - 1..]) }
}

// How many routes that share a set a new collector can announce. It then leaves.
fn room_for_routes(port: net.Port) -> Int {
  visit(port, collector => fill(edit collector, more_routes))
}

// How a collector lets go of what it has stored.
type Ending = leaves | withdraws

// Whatever a full server held, and however that went, at least half of its room comes back. The
// rest may be held by the log of freed sets, and by the ids that have been given out.
fn try_filling_again(port: net.Port, edit analyst: Connection, load: Load, ending: Ending) {
  at_first = room_for_routes(port)
  wait_until_empty(edit analyst)

  match ending {
    :leaves =>
      _ = visit(port, collector => fill(edit collector, first => load.announcements(first)))
    // Memory can stop being short for a moment, so the last 500 announcements may have left gaps.
    :withdraws => {
      routes = fill(edit analyst, first => load.announcements(first))
      withdraw_hosts(edit analyst, 0, routes + 500)
    }
  }

  wait_until_empty(edit analyst)
  check(room_for_routes(port) >= at_first / 2, "the room in a server that's empty again")
}

// Routes flap, and one that takes the place of another needs no more memory than that had.
fn try_flapping(edit collector: Connection) {
  routes = fill(edit collector, more_routes)
  withdraw_hosts(edit collector, 0, routes / 2)
  back = update(edit collector, more_routes(0))
  check(back.refused == 0, "routes that come back")

  // The table stays as full as it has ever been, while all of its prefixes change several times.
  for first in 10_000..3 * routes by 10_000 {
    if first >= routes {
      withdraw_hosts(edit collector, first - routes, first - routes + 10_000)
    }

    outcome = update(edit collector, more_routes(first))
    check(outcome.refused == 0, "routes that take the place of others")
  }
}

// However full the server is, a named collector can come back and announce all that it had.
fn try_coming_back(port: net.Port) {
  var routes = 0
  as_named(port, "rrc00", 0, collector => { routes = fill(edit collector, more_routes) })
  as_named(port, "rrc00", routes, collector => {
    for first in 0..routes by 10_000 {
      again = update(edit collector, more_routes(first))
      check(again == Outcome { refused: 0, own_routes: routes }, "routes that are announced again")
    }

    check(update(edit collector, largest_withdrawal()).refused == 0, "a named withdrawal")
    check(ask(edit collector, end_table()) == :table_ended(0), "the routes that stayed stale")
  })
}

// Thousands of names fill the server, and its room comes back once they're forgotten.
fn try_many_names(port: net.Port, edit analyst: Connection) {
  at_first = room_for_routes(port)
  wait_until_empty(edit analyst)

  announcement = announce(plain_set, hosts(0, 50))
  var names = 0, is_full = false
  while not is_full {
    as_named(port, names.zero_pad(64), 0, collector => {
      is_full = update(edit collector, announcement).refused > 0
    })

    names += 1
  }

  check(update(edit analyst, largest_withdrawal()).refused == 0, "a withdrawal among names")
  :collectors(_, listed) = ask(edit analyst, list_collectors()) else panic("wrong: a listing")
  check(listed.size == 500 and listed.all(one => one.name.size == 64), "the largest listing")
  for name in 0..names - 1 {
    as_named(port, name.zero_pad(64), 50, collector => { _ = ask(edit collector, end_table()) })
  }

  check(room_for_routes(port) >= at_first / 2, "the room after the names have gone")
}

fn main() {
  port = settings.port("PORT") else panic("PORT isn't set")
  for limit in limits {
    for load in Load.all {
      with_server(port, limit, collector => try_largest_frames(port, edit collector, load))
      with_server(port, limit, collector => try_all_places(port, edit collector, load))
    }

    with_server(port, limit, _ => try_coming_back(port))
  }

  for load in Load.all {
    for ending in Ending.all {
      with_server(port, "40M", analyst => try_filling_again(port, edit analyst, load, ending))
      with_server(port, "128M", analyst => try_filling_again(port, edit analyst, load, ending))
    }
  }

  with_server(port, "64M", connection => try_running_out_of_memory(edit connection))
  with_server(port, "64M", collector => try_flapping(edit collector))
  with_server(port, "32M", analyst => try_many_names(port, edit analyst))
}
