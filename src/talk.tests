// These tests run a server that has no sweeper, so that they can act between its batches.
import server/scenarios { close }
import ./samples { real_hasher }
import ./state { State }
import ./steps { expect_goodbye, send }
import ./wire

with scenarios, Shared = State(real_hasher, run: 5, max_routes: 9, hold: 300s)

fn serve_unswept() -> u8 {
  socket = net.listen("127.0.0.1", 8090) catch _ { return 1 }
  serve_on(socket, listener.no_background)
  0
}

fn run_batch() { Shared.expire(Clock.monotonic(), 1) }

// Leaves the client "a" waiting for two stale routes to go, with two more requests behind that.
fn with_waiting_client(scene: fn()) {
  scenarios.run(serve_unswept, () => {
    hello = wire.preamble() + wire.name("rrc00")
    _ = send("before", hello + wire.announce([1], [10, 11]))
    close("before")

    later = wire.announce([2], [12]) + wire.status()
    expect send("a", hello + wire.end_table() + later) == wire.named(2)
    scene()
  })
}

test "an end of table is answered once its routes have gone, and later requests wait for that" {
  with_waiting_client(() => {
    run_batch()
    expect send("a", []).is_empty()
    expect send("analyst", wire.preamble() + wire.status())
      == wire.status_reply(routes: 1, sets: 1, clients: 2)

    run_batch()
    expect send("a", [])
      == wire.table_ended(2) + wire.status_reply(own: 1, routes: 1, sets: 1, clients: 2)
  })
}

test "a client that's replaced while it waits gets a goodbye, and its later requests are dropped" {
  with_waiting_client(() => {
    expect send("b", wire.preamble() + wire.name("rrc00")) == wire.named(2)
    expect_goodbye("a", [], 4)

    // The routes are still due, but the new client can keep one.
    expect send("b", wire.announce([1], [11])).is_empty()
    for _ in 0..2 { run_batch() }
    expect send("b", wire.status()) == wire.status_reply(own: 1, routes: 1, sets: 1)
  })
}
