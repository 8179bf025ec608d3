// What happens to a named collector's routes across a break, and at an end of table.
import server/scenarios { checkpoint, close, kill, start, wait }
import /src/steps {
  changes_since, connect, connect_as, count_of, expect_goodbye, expect_listed, send, update,
  with_options, with_server,
}
import /src/wire { hex }

with scenarios

// Waits until this many milliseconds after `start`.
fn wait_until(start: Int, ms: Int) { wait(Duration.from_ms(start + ms - checkpoint().at)) }

// A named collector leaves one route, which has to go within a second of the hold's end.
fn expect_hold(hold: Duration) {
  connect_as("a", "rrc00", 0)
  update("a", wire.announce([1], [1]))
  close("a")
  if hold > 0s {
    wait(hold - 500ms)
    expect wire.count_in(send("before", wire.preamble() + wire.find_set([1]))) == 1
  }

  wait(900ms)
  expect wire.count_in(send("after", wire.preamble() + wire.find_set([1]))) == 0
}

test "a named collector's routes stay, however its connection ends" {
  with_server(() => {
    connect("analyst")
    connect_as("a", "rrc00", 0)
    update("a", wire.announce([1], [10, 11]))

    match each("closes", "is cut off", "sends nonsense", "sends too much", "goes silent") {
      "closes" => close("a")
      "is cut off" => {
        update("a", wire.announce([3], [13])[..9])
        close("a")
      }
      "sends nonsense" => expect_goodbye("a", hex("00000001 77"), 1)
      "sends too much" => expect_goodbye("a", hex("00010001"), 2)
      else => {
        wait(40s)
        _ = send("analyst", wire.status())
        wait(30s)
      }
    }

    wait(1s)
    expect send("analyst", wire.status()) == wire.status_reply(routes: 2, sets: 1)
    expect_listed([wire.listed("rrc00", false, routes: 2, stale: 2)])

    // Names are compared exactly. The stale routes are live, and belong to whoever has the name.
    connect_as("other", each("RRC00", "rrc0", "rrc00 "), 0)
    connect_as("back", "rrc00", 2)
    expect wire.count_in(send("back", wire.withdraw([10]) + wire.get_route(11))) == 1
  })
}

test "a collector comes back with the same table, then with another, and is then replaced" {
  with_options([], () => {
    connect("analyst")
    connect_as("1", "rrc00", 0)
    expect send("1", wire.announce([1, 2], [1, 2]) + wire.announce([3], [3]) + wire.status())
      == wire.status_reply(own: 3, routes: 3, sets: 2, clients: 2)
    (a, b) = (send("analyst", wire.find_set([1, 2])), send("analyst", wire.find_set([3])))
    bookmark = changes_since([]).bookmark
    close("1")
    wait(1s)
    expect (count_of([1, 2]), count_of([3])) == (2, 1)
    expect send("analyst", wire.status()) == wire.status_reply(routes: 3, sets: 2)
    expect_listed([wire.listed("rrc00", false, routes: 3, stale: 3)])

    connect_as("2", "rrc00", 3)
    update("2", wire.announce([2, 1], [1, 2]) + wire.announce([3], [3]))
    expect send("2", wire.end_table()) == wire.table_ended(0)
    expect changes_since(bookmark).changes.is_empty()
    expect send("analyst", wire.find_set([1, 2]) + wire.find_set([3])) == a + b
    expect_listed([wire.listed("rrc00", true, routes: 3, stale: 0)])

    close("2")
    connect_as("3", "rrc00", 3)
    update("3", wire.announce([1, 2], [1]) + wire.announce([4], [4]))
    expect_listed([wire.listed("rrc00", true, routes: 4, stale: 2)])
    expect send("3", wire.get_route(3)) == b
    expect send("3", wire.end_table()) == wire.table_ended(2)
    c = send("analyst", wire.find_set([4]))
    changes: List<(u64, u64)> = [(wire.id_in(a), 1), (wire.id_in(b), 0), (wire.id_in(c), 1)]
    expect changes_since(bookmark).changes.sorted() == changes.sorted()

    connect_as("4", "rrc00", 2)
    expect send("4", wire.announce([1, 2], [1]) + wire.status())
      == wire.status_reply(own: 2, routes: 2, sets: 2, clients: 2)
    expect_goodbye("3", wire.withdraw([1]), 4)
    expect count_of([1, 2]) == 1
    expect_listed([wire.listed("rrc00", true, routes: 2, stale: 1)])
  })
}

test "stale routes count in the quota, and a refused announcement leaves them stale" {
  with_options(["--max-routes", "2"], () => {
    connect("analyst")
    connect_as("first", "rrc00", 0)
    update("first", wire.announce([1], [1, 2]))
    close("first")

    connect_as("second", "rrc00", 2)
    expect send("second", wire.announce([1], [1, 3])) == wire.refused(1, request_number: 2)
    expect_listed([wire.listed("rrc00", true, routes: 2, stale: 2)])
    expect send("second", wire.announce([1], [1]) + wire.end_table() + wire.announce([1], [3]))
      == wire.table_ended(1)
    expect_listed([wire.listed("rrc00", true, routes: 2, stale: 0)])
  })
}

test "an end of table does nothing to an unnamed collector" {
  with_server(() => {
    for client in ["a", "analyst"] { connect(client) }
    expect send("a", wire.announce([1], [1]) + wire.end_table()) == wire.table_ended(0)
    expect count_of([1]) == 1
    expect_listed([])

    close("a")
    wait(1s)
    expect count_of([1]) == 0
  })
}

// ## The hold

test "each route goes once it has been stale for the hold, whether or not its collector is back" {
  with_options(["--hold", "4"], () => {
    connect("analyst")
    connect_as("first", "rrc00", 0)
    update("first", wire.announce([1], [1]) + wire.announce([2], [2]))
    close("first")
    start = checkpoint().at

    wait_until(start, 2000)
    request = wire.preamble() + wire.name("rrc00") + wire.announce([1], [1])
    expect send("second", request) == wire.named(2)
    stays = each(false, true)
    if not stays { close("second") }

    wait_until(start, 3500)
    expect (count_of([1]), count_of([2])) == (1, 1)
    wait_until(start, 5500)
    expect (count_of([1]), count_of([2])) == (1, 0)
    wait_until(start, 7500)
    expect (count_of([1]), count_of([2])) == (u64(Int(stays)), 0)
    expect_listed(if stays { [wire.listed("rrc00", true, routes: 1, stale: 0)] } else { [] })
  })
}

test "the hold is 300 s by default" { with_server(() => expect_hold(300s)) }

test "the hold is 0 to 86,400 s, and anything else is a bad option" {
  seconds = each(0, 86_400)
  with_options(["--hold", "{seconds}"], () => {
    expect_hold(Duration.from_seconds(seconds))

    kill()
    since = checkpoint()
    start(["--listen", "127.0.0.1:8090", "--hold", each("86401", "-1", "1.5", "5s", "")])
    expect since.exit_codes() == [2]
  })
}
