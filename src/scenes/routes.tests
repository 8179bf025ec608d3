// Routes, the sets that they share, and the changes that analysts follow.
import server/scenarios { close, kill, start, wait }
import /src/steps { changes_since, connect, expect_goodbye, send, update, with_server }
import /src/wire { hex }

with scenarios

test "an analyst sees how many routes share a set" {
  with_server(() => {
    for client in ["a", "b", "analyst"] { connect(client) }
    update("a", wire.announce([3, 1, 3], [10, 11]))
    update("b", wire.announce([1, 3], [10]) + wire.announce([1], [11]))
    expect send("a", wire.status()) == wire.status_reply(own: 2, routes: 4, sets: 2, clients: 3)

    found = send("analyst", wire.find_set([3, 3, 1]))
    id = wire.id_in(found)
    expect found == wire.set_reply(id, 3, [1, 3])
    expect send("analyst", wire.get_set(id)) == found
    expect send("b", wire.get_route(10)) == found
    expect send("analyst", wire.get_route(10)) == wire.not_found()

    // A client can only withdraw its own routes.
    update("analyst", wire.withdraw([10, 11]))
    update("a", wire.withdraw([10, 11]))
    expect send("analyst", wire.get_set(id)) == wire.set_reply(id, 1, [1, 3])

    // The set's last route moves to another.
    update("b", wire.announce([1], [10]))
    expect send("analyst", wire.get_set(id)) == wire.not_found()
    expect send("analyst", wire.find_set([1, 3])) == wire.not_found()
  })
}

test "a collector's routes are withdrawn when its connection ends" {
  with_server(() => {
    for client in ["a", "b"] { connect(client) }
    update("a", wire.announce([1], [10, 11]) + wire.announce([2], [12]))
    id = wire.id_in(send("b", wire.announce([1], [10]) + wire.get_route(10)))

    match each("closes", "is cut off", "sends nonsense", "goes silent") {
      "closes" => close("a")
      "is cut off" => {
        update("a", wire.announce([3], [13])[..9])
        close("a")
      }
      "sends nonsense" => expect_goodbye("a", hex("00000001 77"), 1)
      else => {
        wait(40s)
        _ = send("b", wire.status())
        wait(30s)
      }
    }

    wait(1s)
    expect send("b", wire.get_set(id)) == wire.set_reply(id, 1, [1])
    expect send("b", wire.status()) == wire.status_reply(own: 1, routes: 1, sets: 1)
  })
}

test "an announcement past a collector's quota is refused whole, and the stream goes on" {
  with_server(() => {
    for client in ["a", "b"] { connect(client) }
    update("a", wire.announce([1], [10, 11, 12, 13]))
    expect send("a", wire.announce([2], [10, 14, 15])) == wire.refused(1, request_number: 2)
    expect send("a", wire.status()) == wire.status_reply(own: 4, routes: 4, sets: 1, clients: 2)

    // Routes that are replaced or repeated don't count, and nor do another collector's.
    update("a", wire.announce([2], [10, 11, 14, 14]))
    update("b", wire.announce([2], [10]))
    expect send("a", wire.status()) == wire.status_reply(own: 5, routes: 6, sets: 2, clients: 2)
  })
}

test "an id from before a restart doesn't find another set" {
  with_server(() => {
    connect("before")
    id = wire.id_in(send("before", wire.announce([1], [10]) + wire.get_route(10)))
    kill()
    start([])

    connect("after")
    expect send("after", wire.announce([2], [10]) + wire.get_set(id)) == wire.not_found()
  })
}

// ## The changes

test "an analyst sees which sets changed, even after reconnecting" {
  with_server(() => {
    for client in ["a", "analyst"] { connect(client) }
    one = wire.id_in(send("a", wire.announce([1], [10, 11]) + wire.get_route(10)))
    two = wire.id_in(send("a", wire.announce([2], [12]) + wire.get_route(12)))
    three = wire.id_in(send("a", wire.announce([3], [13]) + wire.get_route(13)))
    first = changes_since([])
    expect first.changes == [(one, 2), (two, 1), (three, 1)] and not first.has_more

    close("analyst")
    update("a", wire.withdraw([12]) + wire.announce([1], [14]))
    connect("analyst")
    second = changes_since(first.bookmark)
    expect second.changes == [(two, 0), (one, 3)]
    expect changes_since(second.bookmark).changes.is_empty()
  })
}

test "a set is listed if its count moved and came back, or if it came and went" {
  with_server(() => {
    for client in ["a", "analyst"] { connect(client) }
    update("a", wire.announce([3], [13]))
    stays = wire.id_in(send("a", wire.announce([1], [10]) + wire.get_route(10)))
    bookmark = changes_since([]).bookmark

    update("a", wire.announce([1], [11]) + wire.withdraw([11]))
    goes =
      wire.id_in(send("a", wire.announce([2], [12]) + wire.get_route(12) + wire.withdraw([12])))
    expect changes_since(bookmark).changes == [(stays, 1), (goes, 0)]
  })
}

test "a bookmark that was made up, or is from before a restart, is refused" {
  with_server(() => {
    connect("analyst")
    bookmark = changes_since([]).bookmark
    made_up = bookmark[..8] + hex(each("00000000 00000009", "ffffffff ffffffff")) + bookmark[16..]
    expect send("analyst", wire.get_changes(made_up)) == wire.start_over()
    kill()
    start([])

    connect("after")
    expect send("after", wire.get_changes(bookmark)) == wire.start_over()
  })
}
