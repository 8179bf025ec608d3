// Which connection gets a name, what becomes of the others, and how names are listed.
import tasks
import server/scenarios { close, wait, write_bytes }
import /src/steps {
  connect, connect_as, count_of, expect_goodbye, expect_listed, send, update, with_options,
  with_server,
}
import /src/wire { hex }

with scenarios

// ## Which connection gets a name

test "a name is malformed unless it comes first and has 1 to 64 bytes" {
  with_server(() => {
    connect_as("longest", "n".repeat(64), 0)
    connect("a")
    match each("after a status", "after an update", "twice", "empty", "too long") {
      "after a status" => _ = send("a", wire.status())
      "after an update" => update("a", wire.withdraw([10]))
      "twice" => expect send("a", wire.name("first")) == wire.named(0)
      "empty" => return expect_goodbye("a", wire.name(""), 1)
      else => return expect_goodbye("a", wire.name("n".repeat(65)), 1)
    }

    // It doesn't take the name from the collector that has it.
    expect_goodbye("a", wire.name("n".repeat(64)), 1)
    expect send("longest", wire.status()) == wire.status_reply()
  })
}

test "a connection can't take a name from one that was opened after it" {
  with_server(() => {
    for client in ["analyst", "x"] { connect(client) }
    connect_as("y", "rrc00", 0)
    expect send("y", wire.announce([1], [1, 2]) + wire.end_table()) == wire.table_ended(0)
    stays = each(true, false)
    if not stays { close("y") }

    expect_goodbye("x", wire.name("rrc00") + wire.announce([0], [1]) + wire.end_table(), 4)
    expect_listed([wire.listed("rrc00", stays, routes: 2, stale: if stays { 0 } else { 2 })])
    expect (count_of([0]), count_of([1])) == (0, 2)
    if stays {
      expect send("y", wire.status()) == wire.status_reply(own: 2, routes: 2, sets: 1, clients: 2)
    }
  })
}

test "an earlier connection can take a name once that has been forgotten" {
  with_server(() => {
    connect("x")
    connect_as("y", "rrc00", 0)
    close("y")
    wait(1s)
    expect send("x", wire.name("rrc00")) == wire.named(0)
  })
}

type Four = u8 where it < 4

// Which connection sends the name next, whether it sends a route too, and whether it then closes.
data Attempt { opened: Four, has_route: Bool, closes: Bool }

test "a name goes to the connection that was opened last, in whatever order they speak" (
  greetings: List<Four>,
  attempts: List<Attempt>,
) {
  with_server(() => {
    connect("analyst")
    for opened in 0..4 { update("{opened}", []) }
    for opened in Set.of(greetings + [0, 1, 2, 3]) { connect("{opened}") }

    var have_tried = Set<Four>(), holder: Attempt? = none, route: Four? = none
    for attempt in attempts {
      if not have_tried.add(attempt.opened) { continue }
      client = "{attempt.opened}"
      table = if attempt.has_route { wire.announce([attempt.opened], [1]) } else { [] }
      if holder is some(last) and last.opened > attempt.opened {
        expect_goodbye(client, wire.name("rrc00") + table, 4)
      } else {
        expect send(client, wire.name("rrc00") + table) == wire.named(u64(Int(route is not none)))
        if attempt.has_route { route = attempt.opened }
        holder = if attempt.closes and route is none { none } else { attempt }
      }

      if attempt.closes { close(client) }
      for opened in u8(0)..4 { expect count_of([opened]) == u64(Int(route == opened)) }
    }

    if holder is some(last) and not last.closes {
      expect send("{last.opened}", wire.end_table())[4] == 0x8a
    }
  })
}

test "the last connection wins, however the server's tasks take turns" {
  with_server(() => {
    clients = ["a", "b", "c"]
    simulate(only: [], () => {
      for client in clients { _ = write_bytes(client, [], 0s) }
      _ = tasks.map(clients, client => send(client, wire.preamble() + wire.name("rrc00")))
    })

    expect send("c", wire.status()) == wire.status_reply()
  })
}

// ## A connection that loses its name

test "a connection that was replaced is told so, and nothing that it does counts" {
  with_server(() => {
    connect("analyst")
    connect_as("old", "rrc00", 0)
    update("old", wire.announce([1], [10, 11]))
    connect_as("new", "rrc00", 2)
    update("new", wire.announce([1], [11]))

    request = each(
      wire.withdraw([10]),
      wire.announce([2], [10]),
      wire.status(),
      wire.name("rrc00"),
      wire.end_table(),
      wire.find_label(0x4faf_cf4a),
      hex("00000001 77"),
      hex("00010001"),
    )
    expect_goodbye("old", request + wire.status(), 4)
    close("old")
    wait(1s)
    expect count_of([1]) == 2
    expect_listed([wire.listed("rrc00", true, routes: 2, stale: 1)])
    expect send("new", wire.status()) == wire.status_reply(own: 2, routes: 2, sets: 1, clients: 2)
  })
}

test "a connection that's replaced is told at once, however much of a frame it has sent" {
  with_server(() => {
    connect_as("old", "rrc00", 0)
    request = wire.announce([1], [10])
    update("old", request[..each(0..request.size)])
    connect_as("new", "rrc00", 0)
    expect_goodbye("old", [], 4)
  })
}

test "a connection that's replaced while it isn't reading gets whole replies, and then a goodbye" {
  with_server(() => {
    connect_as("old", "rrc00", 0)
    var replies = copy write_bytes("old", wire.status().repeat(8000), 0s).bytes()
    wait(1s)
    connect_as("new", "rrc00", 0)
    wait(10s)

    rest = write_bytes("old", [], 1s)
    replies.extend(rest.bytes())
    count = replies.size / wire.status_reply().size
    expect count < 8000 and rest.is_closed()
    expect replies == wire.status_reply().repeat(count) + wire.goodbye(4)
  })
}

// ## Listings

test "names are listed in byte order after any name, and one with nothing is forgotten" {
  with_server(() => {
    connect("analyst")
    names = [hex("00"), hex("61"), hex("61 00"), hex("62"), hex("ff").repeat(64)]
    for index in [3, 0, 4, 2, 1] {
      expect send("{index}", wire.preamble() + wire.name(names[index])) == wire.named(0)
    }

    all = names.map(name => wire.listed(name, true, routes: 0, stale: 0))
    (after, first) =
      each(("", 0), ("00", 1), ("6000", 1), ("61", 2), ("ff", 4), ("ff".repeat(64), 5))
    expect send("analyst", wire.list_collectors(hex(after))) == wire.listing(all[first..])

    close("0")
    wait(1s)
    expect_listed(all[1..])
  })
}

test "a listing has up to 500 collectors, and says whether there are more" {
  // Each step here takes a second, so the default hold would run out.
  with_options(["--hold", "86400"], () => {
    names = List.filled_by(501, number => "c{number.zero_pad(3)}")
    for name in names {
      expect send(name, wire.preamble() + wire.name(name) + wire.announce([1], [10]))
        == wire.named(0)
      close(name)
    }

    connect("analyst")
    all = names.map(name => wire.listed(name, false, routes: 1, stale: 1))
    expect send("analyst", wire.list_collectors()) == wire.listing(all[..500], has_more: true)
    expect send("analyst", wire.list_collectors("c000")) == wire.listing(all[1..])
    expect send("analyst", wire.list_collectors("c499")) == wire.listing(all[500..])
  })
}
