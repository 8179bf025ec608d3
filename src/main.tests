// These tests run the real main on a simulated network and clock, as do those in scenes/.
import server/scenarios { checkpoint, close, kill, send_sigterm, start, wait, write_bytes }
import ./steps { changes_since, connect, expect_goodbye, send, update, with_server }
import ./wire { hex }

with scenarios

test "a status counts the clients that are connected" {
  with_server(() => {
    connect("a")
    connect("b")
    expect send("a", wire.status()) == wire.status_reply(clients: 2)

    close("b")
    wait(1s)
    expect send("a", wire.status()) == wire.status_reply(clients: 1)
  })
}

test "an analyst sees how many routes share a set" {
  with_server(() => {
    for client in ["a", "b", "analyst"] { connect(client) }
    update("a", wire.announce([3, 1, 3], [10, 11]))
    update("b", wire.announce([1, 3], [10]) + wire.announce([1], [11]))
    expect send("a", wire.status()) == wire.status_reply(own: 2, routes: 4, sets: 2, clients: 3)

    found = send("analyst", wire.find_set([3, 3, 1]))
    id = wire.id_in(found)
    expect found == wire.set_reply(id, 3, [1, 3])
    expect send("analyst", wire.get_set(id)) == found
    expect send("b", wire.get_route(10)) == found
    expect send("analyst", wire.get_route(10)) == wire.not_found()

    // A client can only withdraw its own routes.
    update("analyst", wire.withdraw([10, 11]))
    update("a", wire.withdraw([10, 11]))
    expect send("analyst", wire.get_set(id)) == wire.set_reply(id, 1, [1, 3])

    // The set's last route moves to another.
    update("b", wire.announce([1], [10]))
    expect send("analyst", wire.get_set(id)) == wire.not_found()
    expect send("analyst", wire.find_set([1, 3])) == wire.not_found()
  })
}

test "an analyst sees which sets changed, even after reconnecting" {
  with_server(() => {
    for client in ["a", "analyst"] { connect(client) }
    one = wire.id_in(send("a", wire.announce([1], [10, 11]) + wire.get_route(10)))
    two = wire.id_in(send("a", wire.announce([2], [12]) + wire.get_route(12)))
    three = wire.id_in(send("a", wire.announce([3], [13]) + wire.get_route(13)))
    first = changes_since([])
    expect first.changes == [(one, 2), (two, 1), (three, 1)] and not first.has_more

    close("analyst")
    update("a", wire.withdraw([12]) + wire.announce([1], [14]))
    connect("analyst")
    second = changes_since(first.bookmark)
    expect second.changes == [(two, 0), (one, 3)]
    expect changes_since(second.bookmark).changes.is_empty()
  })
}

test "a set is listed if its count moved and came back, or if it came and went" {
  with_server(() => {
    for client in ["a", "analyst"] { connect(client) }
    update("a", wire.announce([3], [13]))
    stays = wire.id_in(send("a", wire.announce([1], [10]) + wire.get_route(10)))
    bookmark = changes_since([]).bookmark

    update("a", wire.announce([1], [11]) + wire.withdraw([11]))
    goes =
      wire.id_in(send("a", wire.announce([2], [12]) + wire.get_route(12) + wire.withdraw([12])))
    expect changes_since(bookmark).changes == [(stays, 1), (goes, 0)]
  })
}

test "a bookmark that was made up, or is from before a restart, is refused" {
  with_server(() => {
    connect("analyst")
    bookmark = changes_since([]).bookmark
    made_up = bookmark[..8] + hex(each("00000000 00000009", "ffffffff ffffffff")) + bookmark[16..]
    expect send("analyst", wire.get_changes(made_up)) == wire.start_over()
    kill()
    start([])

    connect("after")
    expect send("after", wire.get_changes(bookmark)) == wire.start_over()
  })
}

test "a collector's routes are withdrawn when its connection ends" {
  with_server(() => {
    for client in ["a", "b"] { connect(client) }
    update("a", wire.announce([1], [10, 11]) + wire.announce([2], [12]))
    id = wire.id_in(send("b", wire.announce([1], [10]) + wire.get_route(10)))

    match each("closes", "is cut off", "sends nonsense", "goes silent") {
      "closes" => close("a")
      "is cut off" => {
        update("a", wire.announce([3], [13])[..9])
        close("a")
      }
      "sends nonsense" => expect_goodbye("a", hex("00000001 77"), 1)
      else => {
        wait(40s)
        _ = send("b", wire.status())
        wait(30s)
      }
    }

    wait(1s)
    expect send("b", wire.get_set(id)) == wire.set_reply(id, 1, [1])
    expect send("b", wire.status()) == wire.status_reply(own: 1, routes: 1, sets: 1)
  })
}

test "an announcement past a collector's quota is refused whole, and the stream goes on" {
  with_server(() => {
    for client in ["a", "b"] { connect(client) }
    update("a", wire.announce([1], [10, 11, 12, 13]))
    expect send("a", wire.announce([2], [10, 14, 15])) == wire.refused(1, request_number: 2)
    expect send("a", wire.status()) == wire.status_reply(own: 4, routes: 4, sets: 1, clients: 2)

    // Routes that are replaced or repeated don't count, and nor do another collector's.
    update("a", wire.announce([2], [10, 11, 14, 14]))
    update("b", wire.announce([2], [10]))
    expect send("a", wire.status()) == wire.status_reply(own: 5, routes: 6, sets: 2, clients: 2)
  })
}

test "an id from before a restart doesn't find another set" {
  with_server(() => {
    connect("before")
    id = wire.id_in(send("before", wire.announce([1], [10]) + wire.get_route(10)))
    kill()
    start([])

    connect("after")
    expect send("after", wire.announce([2], [10]) + wire.get_set(id)) == wire.not_found()
  })
}

test "a frame may arrive in pieces, or together with others" {
  with_server(() => {
    stream = concat([wire.preamble(), wire.status(), wire.status()])
    cut = each(1..stream.size)
    replies = send("a", stream[..cut]) + send("a", stream[cut..])
    expect replies == wire.status_reply() + wire.status_reply()
  })
}

test "a client without the preamble is turned away" {
  with_server(() => { expect_goodbye("a", hex("a5 53 49 02") + wire.status(), 1) })
}

test "a bad frame ends the connection, and what follows it isn't run" {
  with_server(() => {
    (frame, code) = each(
      ("00000000", 1),
      ("00000001 77", 1),
      ("00000002 03 00", 1),
      ("00000001 02", 1),
      ("00000006 02 04080a 0408", 1),
      ("0000000f 01 00 0400000000 00 00 0000 0000 0000", 1),
      ("00000002 07 00", 1),
      ("00000002 09 00", 1),
      ("00000042 0a" + "6e".repeat(65), 1),
      ("00000001 0b", 1),
      ("00000004 0b 4fafcf", 1),
      ("00000006 0b 4fafcf4a 00", 1),
      ("00010001", 2),
      ("ffffffff", 2),
    )
    connect("a")
    expect_goodbye("a", hex(frame) + wire.status(), u8(code))
  })
}

// The analyst keeps its own connection alive, and checks whether the other one is still there.
fn expect_clients_after(duration: Duration, clients: u64) {
  for _ in 0..2 {
    wait(duration / 2)
    _ = send("analyst", wire.status())
  }

  expect send("analyst", wire.status()) == wire.status_reply(clients: clients)
}

test "a client is dropped after 60 s of silence, or of leaving its replies unread" {
  with_server(() => {
    for client in ["analyst", "a"] { connect(client) }
    match each("is silent", "stops in a length", "stops in a body", "doesn't read") {
      "stops in a length" => update("a", wire.withdraw([10])[..2])
      "stops in a body" => update("a", wire.withdraw([10])[..6])
      // The server is still sending the replies to these when the client stops reading.
      "doesn't read" => _ = write_bytes("a", wire.status().repeat(8000), 0s)
      else => {}
    }

    expect_clients_after(56s, 2)
    expect_clients_after(6s, 1)
  })
}

test "a shutdown doesn't wait for an idle client" {
  with_server(() => {
    connect("a")
    since = checkpoint()
    send_sigterm()
    expect since.exit_codes() == [0]
    expect checkpoint().at - since.at < 1000
  })
}

test "each start draws its own secret" { expect random_secret() != random_secret() }
