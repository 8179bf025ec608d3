// These tests run the real main on a simulated network and clock, as do those in scenes/.
import server/scenarios { checkpoint, close, kill, send_sigterm, start, wait, write_bytes }
import ./samples { twin }
import ./steps {
  changes_since, connect, connect_as, count_of, expect_goodbye, expect_label, expect_listed,
  expect_no_label, id_of, send, update, with_options, with_server,
}
import ./wire { hex }

with scenarios

test "a status counts the clients that are connected" {
  with_server(() => {
    connect("a")
    connect("b")
    expect send("a", wire.status()) == wire.status_reply(clients: 2)

    close("b")
    wait(1s)
    expect send("a", wire.status()) == wire.status_reply(clients: 1)
  })
}

test "an analyst sees how many routes share a set" {
  with_server(() => {
    for client in ["a", "b", "analyst"] { connect(client) }
    update("a", wire.announce([3, 1, 3], [10, 11]))
    update("b", wire.announce([1, 3], [10]) + wire.announce([1], [11]))
    expect send("a", wire.status()) == wire.status_reply(own: 2, routes: 4, sets: 2, clients: 3)

    found = send("analyst", wire.find_set([3, 3, 1]))
    id = wire.id_in(found)
    expect found == wire.set_reply(id, 3, [1, 3])
    expect send("analyst", wire.get_set(id)) == found
    expect send("b", wire.get_route(10)) == found
    expect send("analyst", wire.get_route(10)) == wire.not_found()

    // A client can only withdraw its own routes.
    update("analyst", wire.withdraw([10, 11]))
    update("a", wire.withdraw([10, 11]))
    expect send("analyst", wire.get_set(id)) == wire.set_reply(id, 1, [1, 3])

    // The set's last route moves to another.
    update("b", wire.announce([1], [10]))
    expect send("analyst", wire.get_set(id)) == wire.not_found()
    expect send("analyst", wire.find_set([1, 3])) == wire.not_found()
  })
}

test "an analyst sees which sets changed, even after reconnecting" {
  with_server(() => {
    for client in ["a", "analyst"] { connect(client) }
    one = wire.id_in(send("a", wire.announce([1], [10, 11]) + wire.get_route(10)))
    two = wire.id_in(send("a", wire.announce([2], [12]) + wire.get_route(12)))
    three = wire.id_in(send("a", wire.announce([3], [13]) + wire.get_route(13)))
    first = changes_since([])
    expect first.changes == [(one, 2), (two, 1), (three, 1)] and not first.has_more

    close("analyst")
    update("a", wire.withdraw([12]) + wire.announce([1], [14]))
    connect("analyst")
    second = changes_since(first.bookmark)
    expect second.changes == [(two, 0), (one, 3)]
    expect changes_since(second.bookmark).changes.is_empty()
  })
}

test "a set is listed if its count moved and came back, or if it came and went" {
  with_server(() => {
    for client in ["a", "analyst"] { connect(client) }
    update("a", wire.announce([3], [13]))
    stays = wire.id_in(send("a", wire.announce([1], [10]) + wire.get_route(10)))
    bookmark = changes_since([]).bookmark

    update("a", wire.announce([1], [11]) + wire.withdraw([11]))
    goes =
      wire.id_in(send("a", wire.announce([2], [12]) + wire.get_route(12) + wire.withdraw([12])))
    expect changes_since(bookmark).changes == [(stays, 1), (goes, 0)]
  })
}

test "a bookmark that was made up, or is from before a restart, is refused" {
  with_server(() => {
    connect("analyst")
    bookmark = changes_since([]).bookmark
    made_up = bookmark[..8] + hex(each("00000000 00000009", "ffffffff ffffffff")) + bookmark[16..]
    expect send("analyst", wire.get_changes(made_up)) == wire.start_over()
    kill()
    start([])

    connect("after")
    expect send("after", wire.get_changes(bookmark)) == wire.start_over()
  })
}

test "a collector's routes are withdrawn when its connection ends" {
  with_server(() => {
    for client in ["a", "b"] { connect(client) }
    update("a", wire.announce([1], [10, 11]) + wire.announce([2], [12]))
    id = wire.id_in(send("b", wire.announce([1], [10]) + wire.get_route(10)))

    match each("closes", "is cut off", "sends nonsense", "goes silent") {
      "closes" => close("a")
      "is cut off" => {
        update("a", wire.announce([3], [13])[..9])
        close("a")
      }
      "sends nonsense" => expect_goodbye("a", hex("00000001 77"), 1)
      else => {
        wait(40s)
        _ = send("b", wire.status())
        wait(30s)
      }
    }

    wait(1s)
    expect send("b", wire.get_set(id)) == wire.set_reply(id, 1, [1])
    expect send("b", wire.status()) == wire.status_reply(own: 1, routes: 1, sets: 1)
  })
}

test "an announcement past a collector's quota is refused whole, and the stream goes on" {
  with_server(() => {
    for client in ["a", "b"] { connect(client) }
    update("a", wire.announce([1], [10, 11, 12, 13]))
    expect send("a", wire.announce([2], [10, 14, 15])) == wire.refused(1, request_number: 2)
    expect send("a", wire.status()) == wire.status_reply(own: 4, routes: 4, sets: 1, clients: 2)

    // Routes that are replaced or repeated don't count, and nor do another collector's.
    update("a", wire.announce([2], [10, 11, 14, 14]))
    update("b", wire.announce([2], [10]))
    expect send("a", wire.status()) == wire.status_reply(own: 5, routes: 6, sets: 2, clients: 2)
  })
}

test "an id from before a restart doesn't find another set" {
  with_server(() => {
    connect("before")
    id = wire.id_in(send("before", wire.announce([1], [10]) + wire.get_route(10)))
    kill()
    start([])

    connect("after")
    expect send("after", wire.announce([2], [10]) + wire.get_set(id)) == wire.not_found()
  })
}

test "a frame may arrive in pieces, or together with others" {
  with_server(() => {
    stream = concat([wire.preamble(), wire.status(), wire.status()])
    cut = each(1..stream.size)
    replies = send("a", stream[..cut]) + send("a", stream[cut..])
    expect replies == wire.status_reply() + wire.status_reply()
  })
}

test "a client without the preamble is turned away" {
  with_server(() => { expect_goodbye("a", hex("a5 53 49 02") + wire.status(), 1) })
}

test "a bad frame ends the connection, and what follows it isn't run" {
  with_server(() => {
    (frame, code) = each(
      ("00000000", 1),
      ("00000001 77", 1),
      ("00000002 03 00", 1),
      ("00000001 02", 1),
      ("00000006 02 04080a 0408", 1),
      ("0000000f 01 00 0400000000 00 00 0000 0000 0000", 1),
      ("00000002 07 00", 1),
      ("00000002 09 00", 1),
      ("00000042 0a" + "6e".repeat(65), 1),
      ("00000001 0b", 1),
      ("00000004 0b 4fafcf", 1),
      ("00000006 0b 4fafcf4a 00", 1),
      ("00010001", 2),
      ("ffffffff", 2),
    )
    connect("a")
    expect_goodbye("a", hex(frame) + wire.status(), u8(code))
  })
}

// The analyst keeps its own connection alive, and checks whether the other one is still there.
fn expect_clients_after(duration: Duration, clients: u64) {
  for _ in 0..2 {
    wait(duration / 2)
    _ = send("analyst", wire.status())
  }

  expect send("analyst", wire.status()) == wire.status_reply(clients: clients)
}

test "a client is dropped after 60 s of silence, or of leaving its replies unread" {
  with_server(() => {
    for client in ["analyst", "a"] { connect(client) }
    match each("is silent", "stops in a length", "stops in a body", "doesn't read") {
      "stops in a length" => update("a", wire.withdraw([10])[..2])
      "stops in a body" => update("a", wire.withdraw([10])[..6])
      // The server is still sending the replies to these when the client stops reading.
      "doesn't read" => _ = write_bytes("a", wire.status().repeat(8000), 0s)
      else => {}
    }

    expect_clients_after(56s, 2)
    expect_clients_after(6s, 1)
  })
}

test "a shutdown doesn't wait for an idle client" {
  with_server(() => {
    connect("a")
    since = checkpoint()
    send_sigterm()
    expect since.exit_codes() == [0]
    expect checkpoint().at - since.at < 1000
  })
}

test "each start draws its own secret" { expect random_secret() != random_secret() }

test "a named collector's routes stay, however its connection ends" {
  with_server(() => {
    connect("analyst")
    connect_as("a", "rrc00", 0)
    update("a", wire.announce([1], [10, 11]))

    match each("closes", "is cut off", "sends nonsense", "sends too much", "goes silent") {
      "closes" => close("a")
      "is cut off" => {
        update("a", wire.announce([3], [13])[..9])
        close("a")
      }
      "sends nonsense" => expect_goodbye("a", hex("00000001 77"), 1)
      "sends too much" => expect_goodbye("a", hex("00010001"), 2)
      else => {
        wait(40s)
        _ = send("analyst", wire.status())
        wait(30s)
      }
    }

    wait(1s)
    expect send("analyst", wire.status()) == wire.status_reply(routes: 2, sets: 1)
    expect_listed([wire.listed("rrc00", false, routes: 2, stale: 2)])

    // Names are compared exactly. The stale routes are live, and belong to whoever has the name.
    connect_as("other", each("RRC00", "rrc0", "rrc00 "), 0)
    connect_as("back", "rrc00", 2)
    expect wire.count_in(send("back", wire.withdraw([10]) + wire.get_route(11))) == 1
  })
}

// Waits until this many milliseconds after `start`.
fn wait_until(start: Int, ms: Int) { wait(Duration.from_ms(start + ms - checkpoint().at)) }

test "each route goes once it has been stale for the hold, whether or not its collector is back" {
  with_options(["--hold", "4"], () => {
    connect("analyst")
    connect_as("first", "rrc00", 0)
    update("first", wire.announce([1], [1]) + wire.announce([2], [2]))
    close("first")
    start = checkpoint().at

    wait_until(start, 2000)
    request = wire.preamble() + wire.name("rrc00") + wire.announce([1], [1])
    expect send("second", request) == wire.named(2)
    stays = each(false, true)
    if not stays { close("second") }

    wait_until(start, 3500)
    expect (count_of([1]), count_of([2])) == (1, 1)
    wait_until(start, 5500)
    expect (count_of([1]), count_of([2])) == (1, 0)
    wait_until(start, 7500)
    expect (count_of([1]), count_of([2])) == (u64(Int(stays)), 0)
    expect_listed(if stays { [wire.listed("rrc00", true, routes: 1, stale: 0)] } else { [] })
  })
}

// A named collector leaves one route, which has to go within a second of the hold's end.
fn expect_hold(hold: Duration) {
  connect_as("a", "rrc00", 0)
  update("a", wire.announce([1], [1]))
  close("a")
  if hold > 0s {
    wait(hold - 500ms)
    expect wire.count_in(send("before", wire.preamble() + wire.find_set([1]))) == 1
  }

  wait(900ms)
  expect wire.count_in(send("after", wire.preamble() + wire.find_set([1]))) == 0
}

test "the hold is 300 s by default" { with_server(() => expect_hold(300s)) }

test "the hold is 0 to 86,400 s, and anything else is a bad option" {
  seconds = each(0, 86_400)
  with_options(["--hold", "{seconds}"], () => {
    expect_hold(Duration.from_seconds(seconds))

    kill()
    since = checkpoint()
    start(["--listen", "127.0.0.1:8090", "--hold", each("86401", "-1", "1.5", "5s", "")])
    expect since.exit_codes() == [2]
  })
}

test "a collector comes back with the same table, then with another, and is then replaced" {
  with_options([], () => {
    connect("analyst")
    connect_as("1", "rrc00", 0)
    expect send("1", wire.announce([1, 2], [1, 2]) + wire.announce([3], [3]) + wire.status())
      == wire.status_reply(own: 3, routes: 3, sets: 2, clients: 2)
    (a, b) = (send("analyst", wire.find_set([1, 2])), send("analyst", wire.find_set([3])))
    bookmark = changes_since([]).bookmark
    close("1")
    wait(1s)
    expect (count_of([1, 2]), count_of([3])) == (2, 1)
    expect send("analyst", wire.status()) == wire.status_reply(routes: 3, sets: 2)
    expect_listed([wire.listed("rrc00", false, routes: 3, stale: 3)])

    connect_as("2", "rrc00", 3)
    update("2", wire.announce([2, 1], [1, 2]) + wire.announce([3], [3]))
    expect send("2", wire.end_table()) == wire.table_ended(0)
    expect changes_since(bookmark).changes.is_empty()
    expect send("analyst", wire.find_set([1, 2]) + wire.find_set([3])) == a + b
    expect_listed([wire.listed("rrc00", true, routes: 3, stale: 0)])

    close("2")
    connect_as("3", "rrc00", 3)
    update("3", wire.announce([1, 2], [1]) + wire.announce([4], [4]))
    expect_listed([wire.listed("rrc00", true, routes: 4, stale: 2)])
    expect send("3", wire.get_route(3)) == b
    expect send("3", wire.end_table()) == wire.table_ended(2)
    c = send("analyst", wire.find_set([4]))
    changes: List<(u64, u64)> = [(wire.id_in(a), 1), (wire.id_in(b), 0), (wire.id_in(c), 1)]
    expect changes_since(bookmark).changes.sorted() == changes.sorted()

    connect_as("4", "rrc00", 2)
    expect send("4", wire.announce([1, 2], [1]) + wire.status())
      == wire.status_reply(own: 2, routes: 2, sets: 2, clients: 2)
    expect_goodbye("3", wire.withdraw([1]), 4)
    expect count_of([1, 2]) == 1
    expect_listed([wire.listed("rrc00", true, routes: 2, stale: 1)])
  })
}

test "stale routes count in the quota, and a refused announcement leaves them stale" {
  with_options(["--max-routes", "2"], () => {
    connect("analyst")
    connect_as("first", "rrc00", 0)
    update("first", wire.announce([1], [1, 2]))
    close("first")

    connect_as("second", "rrc00", 2)
    expect send("second", wire.announce([1], [1, 3])) == wire.refused(1, request_number: 2)
    expect_listed([wire.listed("rrc00", true, routes: 2, stale: 2)])
    expect send("second", wire.announce([1], [1]) + wire.end_table() + wire.announce([1], [3]))
      == wire.table_ended(1)
    expect_listed([wire.listed("rrc00", true, routes: 2, stale: 0)])
  })
}

test "an end of table does nothing to an unnamed collector" {
  with_server(() => {
    for client in ["a", "analyst"] { connect(client) }
    expect send("a", wire.announce([1], [1]) + wire.end_table()) == wire.table_ended(0)
    expect count_of([1]) == 1
    expect_listed([])

    close("a")
    wait(1s)
    expect count_of([1]) == 0
  })
}

// B is A with a MED of 0.
const set_a = hex("00 04c0000201 00 00 0001 0000fde8 0002 00000003 00000007 0000")
const set_b = hex("00 04c0000201 01 00000000 00 0001 0000fde8 0002 00000003 00000007 0000")
const label_a: u32 = 0x4faf_cf4a
const label_b: u32 = 0x101e_55a0

fn announcement(set: [u8], network: u8) -> List<u8> {
  wire.frame(0x01, concat([set, wire.prefixes([network])]))
}

test "a label finds its set whenever that's stored, even after a restart" {
  with_server(() => {
    for client in ["a", "analyst"] { connect(client) }
    expect_no_label(label_a)
    unsorted = hex("00 04c0000201 00 00 0001 0000fde8 0003 00000007 00000003 00000007 0000")
    update("a", announcement(unsorted, 1) + announcement(set_a, 2))
    expect_label(label_a, set_a, count: 2)
    expect_no_label(0x78c0_d0e3)  // the checksum of `unsorted`

    expect send("a", announcement(set_b, 2) + wire.status())
      == wire.status_reply(own: 2, routes: 2, sets: 2, clients: 2)
    bookmark = changes_since([]).bookmark
    expect_label(label_a, set_a, count: 1)
    expect_label(label_b, set_b, count: 1)
    expect changes_since(bookmark).changes.is_empty()

    first_id = id_of(set_a)
    update("a", wire.withdraw([1]))
    expect_no_label(label_a)
    update("a", announcement(set_a, 1))
    expect_label(label_a, set_a, count: 1)
    expect id_of(set_a) != first_id

    kill()
    start([])
    for client in ["a", "analyst"] {
      close(client)
      connect(client)
    }

    for label in [label_a, label_b] { expect_no_label(label) }
    update("a", announcement(set_b, 1) + announcement(set_a, 2))
    expect_label(label_a, set_a, count: 1)
    expect_label(label_b, set_b, count: 1)
  })
}

test "a label finds a stale route's set, until an end of table has freed it" {
  with_server(() => {
    connect("analyst")
    connect_as("first", "rrc00", 0)
    update("first", announcement(set_a, 1))
    close("first")
    expect_label(label_a, set_a, count: 1)

    connect_as("second", "rrc00", 1)
    expect send("second", wire.end_table() + wire.find_label(label_a))
      == wire.table_ended(1) + wire.not_found()
  })
}

test "a set whose announcement was refused isn't found by its label" {
  with_options(["--max-routes", "1"], () => {
    for client in ["a", "analyst"] { connect(client) }
    update("a", announcement(set_a, 1))
    expect send("a", announcement(set_b, 2)) == wire.refused(1, request_number: 2)
    expect_no_label(label_b)
  })
}

test "a label that several sets have counts them, and gives the one that has been stored longest" {
  with_server(() => {
    twins = List.filled_by(3, number => twin(0, u32(number)).encode())
    label = twin(0, 0).label()
    for client in ["a", "analyst"] { connect(client) }
    connect_as("named", "rrc00", 0)
    update("named", announcement(twins[2], 1))
    update("a", announcement(twins[0], 1) + announcement(twins[1], 2) + announcement(twins[1], 3))
    expect_label(label, twins[2], count: 1, sets: 3)

    // A break doesn't make a set any younger, and nor does announcing it again.
    connect_as("back", "rrc00", 1)
    update("back", announcement(twins[2], 1) + announcement(twins[2], 2) + wire.withdraw([1]))
    expect_label(label, twins[2], count: 1, sets: 3)

    // Being freed does.
    update("back", wire.withdraw([2]) + announcement(twins[2], 2))
    expect_label(label, twins[0], count: 1, sets: 3)
    update("a", announcement(twins[1], 1))
    expect_label(label, twins[1], count: 3, sets: 2)
    close("a")
    wait(1s)
    expect_label(label, twins[2], count: 1)
  })
}
