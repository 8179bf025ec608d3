// Tries collectors that come straight back, on the built server. It has the program's path in
// PROGRAM and a free port in PORT.
import net
import settings
import tasks
import server/listener { Connection }
import ./client {
  as_named, ask, check, greet, has_ended, read_reply, status_of, take_free_places, totals,
  with_options, with_server, wrap,
}
import ./requests {
  announce, announce_each, end_table, get_changes, host, hosts, take_name, with_med,
}

// Collectors that connect together, and send all that they can.
data Streamers { collectors: Int, routes_per_frame: Int = 1 }

fn while_streaming<E>(port: net.Port, streamers: Streamers, work: fn() fails E) {
  var updates = List<u8>()
  for first in 0..20_000 by streamers.routes_per_frame {
    updates.extend(
      announce(with_med(first % 3000), hosts(first, first + streamers.routes_per_frame))
    )
  }

  tasks.cancel_when(work, () => {
    tasks.each_index(streamers.collectors, _ => {
      stream(port, updates) catch _ { check(tasks.is_canceled(), "a stream that ended") }
    })

    _ = tasks.sleep(forever)
  })
}

fn stream(port: net.Port, updates: [u8]) {
  socket = net.connect("127.0.0.1", port)
  var collector = greet(socket)
  while tasks.yield_now() { collector.send(updates) }
}

// Opens a connection that sends a whole table, and reads nothing yet.
fn send_table(port: net.Port, name: Str, med: Int, prefixes: [u8]) -> net.Conn {
  socket = net.connect("127.0.0.1", port)
  _ = greet(socket, take_name(name) + announce(with_med(med), prefixes) + end_table())
  socket
}

// Each collector sends a table and closes, and is back with a newer one before that has been read.
fn try_newer_tables(port: net.Port) {
  for round in 0..100 {
    names = List.filled_by(20, index => "{round}-{index}")
    for name in names { _ = send_table(port, name, 0, host(1)) }
    sockets = names.map(name => send_table(port, name, 1, host(1) + host(2)))
    var collectors = sockets.map(socket => wrap(socket))
    for edit collector in collectors {
      check(read_reply(edit collector) is :named(_), "the reply to a new connection's name")
      check(read_reply(edit collector) is :table_ended(_), "the reply to its end of table")
    }

    _ = tasks.sleep(20ms)
    for edit collector in collectors {
      check(status_of(edit collector).own_routes == 2, "a new connection's table")
    }
  }
}

// A collector has a break a second after 100 others have begun to stream, and is back at once.
fn try_coming_back_among_streamers(port: net.Port) {
  socket = net.connect("127.0.0.1", port)
  var collector = greet(socket)
  _ = ask(edit collector, take_name("rrc00"))
  collector.send(announce_each(0, 1000, with_med))
  _ = totals(edit collector)

  while_streaming(port, Streamers { collectors: 100 }, () => {
    _ = tasks.sleep(1s)
    Net.close(socket)
    start = Clock.monotonic()
    as_named(port, "rrc00", 1000, _ => {
      check(Clock.monotonic() - start < 2s, "the time that a name took")
    })
  })
}

// Whatever the streamers send, and whenever a client arrives among them, it's answered promptly.
fn try_newcomers(port: net.Port, streamers: Streamers) {
  while_streaming(port, streamers, () => {
    for number in 0..5 {
      start = Clock.monotonic()
      as_named(port, "{number}", 0, _ => {
        check(Clock.monotonic() - start < 2s, "the time that a newcomer waited")
      })

      _ = tasks.sleep(100ms)
    }
  })
}

// A collector connects 100 times, and leaves each old connection open, as a dead link would.
fn try_dead_links(port: net.Port, edit observer: Connection) {
  var sockets = List<net.Conn>(), links = List<Connection>()
  for _ in 0..100 {
    socket = net.connect("127.0.0.1", port)
    var link = greet(socket, take_name("rrc00"))
    check(read_reply(edit link) is :named(_), "the reply to a collector that has dead links")
    sockets.push(socket)
    links.push(link)
    _ = tasks.sleep(100ms)
  }

  check(status_of(edit observer).clients == 2, "the clients that are connected")
  _ = tasks.sleep(1s)
  for edit link in links[..99] {
    link.idle_timeout = 1s
    check(read_reply(edit link) is :goodbye(:replaced), "a dead link's goodbye")
    check(has_ended(edit link), "what follows the goodbye")
  }
}

// Whatever its old connections were doing, a collector needs only one place to come back to.
fn try_last_places(port: net.Port, edit observer: Connection) {
  observer.send(announce_each(0, 4000, with_med))
  _ = totals(edit observer)
  var others = take_free_places(port)
  others.truncate(others.size - 2)
  _ = tasks.sleep(100ms)

  large = announce(with_med(0), hosts(0, 10_000))
  last_words: List<List<u8>> = [
    [],
    copy large[..2],
    copy large[..100],
    copy large[..large.size - 1],
    large + end_table(),
    get_changes(),
    get_changes().repeat(200),
    [],
  ]
  var sockets = List<net.Conn>()
  for words in last_words.repeat(2) {
    socket = net.connect("127.0.0.1", port)
    var link = greet(socket, take_name("rrc00"))
    check(read_reply(edit link) is :named(_), "the reply to a collector with one place to spare")
    link.send(words)
    sockets.push(socket)
    _ = tasks.sleep(300ms)
  }

  check(take_free_places(port).size == 1, "the places that are left")
}

fn main() {
  port = settings.port("PORT") else panic("PORT isn't set")
  for collectors in 0..2 {
    with_server(
      port,
      "1G",
      _ => while_streaming(port, Streamers { collectors }, () => try_newer_tables(port)),
    )
  }

  with_options(port, ["--hold", "10"], () => try_coming_back_among_streamers(port))
  with_server(port, "32M", observer => try_dead_links(port, edit observer))
  with_server(port, "32M", observer => try_last_places(port, edit observer))
  for collectors in [10, 40, 100] {
    for routes_per_frame in [1, 100, 10_000] {
      with_server(port, "1G", _ => try_newcomers(port, Streamers { collectors, routes_per_frame }))
    }
  }
}
