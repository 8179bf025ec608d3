// Tries the built server when its memory is full, and so are its places, with clients that are slow
// to read. It has the program's path in PROGRAM and a free port in PORT.
import net
import random { Rng }
import settings
import tasks
import server/listener { Connection }
import ./client {
  ask, check, fill, greet, more_hosts, read_kind, read_reply, take_free_places, totals, update,
  with_server, wrap,
}
import ./requests {
  announce, announce_each, end_table, find_set, get_changes, get_status, host, hosts, large_set,
  largest_withdrawal, take_name, with_med, withdraw,
}

// Moves a route among these sets at random.
fn move_about(edit collector: Connection, sets: Int, moves: Int) {
  var rng = random.new(1)
  for _ in 0..moves by 1000 {
    _ = update(
      edit collector,
      List.filled_by(1000, _ => announce(with_med(rng.below(sets)), host(0))).join([]),
    )
  }
}

// Analysts take all of the places that are left, and leave their replies unread while the collector
// withdraws routes that it doesn't have.
fn try_slow_analysts(port: net.Port, edit collector: Connection, routes: Int, withdrawal: [u8]) {
  sockets = take_free_places(port)
  check(sockets.size >= 19, "the number of analysts that were let in")
  var analysts = sockets.map(socket => wrap(socket))
  for edit analyst in analysts { analyst.send(get_changes().repeat(20)) }
  _ = tasks.sleep(2s)

  check(update(edit collector, withdrawal).own_routes == routes, "the routes that stay")
  for edit analyst in analysts {
    for _ in 0..20 {
      check(read_reply(edit analyst) is :changes(_), "a slow analyst's reply")
    }
  }
}

fn try_largest_withdrawal(port: net.Port) {
  socket = net.connect("127.0.0.1", port)
  var collector = greet(socket)
  _ = update(edit collector, announce_each(0, 4000, with_med))
  routes = fill(edit collector, more_hosts)
  try_slow_analysts(port, edit collector, routes, largest_withdrawal())
}

fn try_withdrawal_after_moves(port: net.Port) {
  socket = net.connect("127.0.0.1", port)
  var collector = greet(socket)
  routes = fill(edit collector, first => announce_each(first, first + 500, with_med))
  move_about(edit collector, routes, 200_000)
  slash_24s = List.filled_by(13_000, number => concat([[4, 24, 10], u16(number).be_bytes()]))
  try_slow_analysts(port, edit collector, routes, withdraw(slash_24s.join([])))
}

// Every client pauses for a few seconds, this far into a frame.
fn try_pauses(port: net.Port, edit collector: Connection, sent: Size) {
  _ = fill(edit collector, more_hosts)
  sockets = take_free_places(port)
  var peers = sockets.map(socket => wrap(socket))
  request = withdraw(host(0))
  for edit peer in peers { peer.send(request[..sent]) }
  _ = tasks.sleep(2s)
  for edit peer in peers { _ = update(edit peer, request[sent..]) }
}

// ## Drawn loads

// The smallest limits leave the least to spare, and the others are where tables grow the most.
const limits: List<Setting> = ["32M", "33M", "35M", "50M", "52M", "60M"]

fn announce_range(has_own_sets: Bool, first: Int, end: Int) -> List<u8> {
  if has_own_sets {
    announce_each(first, end, with_med)
  } else {
    announce(with_med(0), hosts(first, end))
  }
}

// Tables grow most as they pass a power of two. This takes one to such a size, brings the server to
// the brink with large sets, and only then lets the table grow.
fn overfill(edit rng: Rng, edit collector: Connection, edit other: Connection) {
  has_own_sets = rng.chance(0.4)
  size = (if has_own_sets { 1 << 15 } else { 1 << 18 }) << rng.below(2)
  _ = update(edit other, announce(large_set(0), host(0)))
  _ = update(edit collector, announce_each(0, 4096, with_med))
  for first in 4096..size - 1024 by 1024 {
    _ = update(edit collector, announce_range(has_own_sets, first, first + 1024))
  }

  var large = 1
  while update(edit other, announce(large_set(large), host(large))).refused == 0 { large += 1 }

  for number in max(large - 8, 1)..large { other.send(withdraw(host(number))) }
  _ = totals(edit other)
  _ = update(edit collector, announce_range(has_own_sets, size - 1024, size + 1000))
  move_about(edit collector, if has_own_sets { size / 2 } else { 4096 }, 30_000)
}

// Some requests, and the kind of each reply that they get.
data Batch { frames: List<u8>, replies: List<u8> = [] }

// These take the most memory to read, to decode or to answer.
fn batches() -> List<Batch> {
  [
    Batch { frames: largest_withdrawal() },
    Batch { frames: get_changes(), replies: [0x87] },
    Batch { frames: find_set(large_set(0)), replies: [0x84] },
    Batch { frames: get_status().repeat(1700), replies: [u8(0x83)].repeat(1700) },
  ]
}

// The client sends all of this at once, but for its last byte, and reads nothing for a second.
fn be_slow(socket: net.Conn, batch: Batch) {
  var writer = wrap(socket)
  tasks.all(
    () => {
      writer.send(batch.frames[..batch.frames.size - 1])
      _ = tasks.sleep(1s)
      writer.send(batch.frames[batch.frames.size - 1..] + end_table())
    },
    () => {
      _ = tasks.sleep(1s)
      var reader = wrap(socket)
      for kind in batch.replies + [0x8a] {
        check(read_kind(edit reader) == kind, "a slow client's reply")
      }
    },
  )
}

// Nobody is cut off, however the memory was filled and whatever the clients send.
fn try_drawn_load(port: net.Port, seed: Int) {
  var rng = random.new(seed)
  with_server(port, limits[seed % limits.size], other => {
    socket = net.connect("127.0.0.1", port)
    var collector = greet(socket)
    if rng.chance(0.5) { _ = ask(edit collector, take_name("rrc00")) }
    overfill(edit rng, edit collector, edit other)
    routes = update(edit collector, []).own_routes

    chosen = rng.sample(batches(), 1 + rng.below(4)).repeat(12)
    load = Batch {
      frames: chosen.flat_map(batch => batch.frames),
      replies: chosen.flat_map(batch => batch.replies),
    }

    sockets = take_free_places(port)
    tasks.all(
      () => {
        _ = tasks.sleep(700ms)
        outcome = update(edit collector, largest_withdrawal())
        check(outcome.own_routes == routes, "the routes that stay")
      },
      () => tasks.each_index(sockets.size, index => be_slow(sockets[index], load)),
    )
  })
}

fn main() {
  port = settings.port("PORT") else panic("PORT isn't set")
  with_server(port, "42M", _ => try_largest_withdrawal(port))
  with_server(port, "52M", _ => try_withdrawal_after_moves(port))
  for sent in [2, 6] {
    with_server(port, "32M", collector => try_pauses(port, edit collector, sent))
  }

  for seed in 0..12 { try_drawn_load(port, seed) }
}
