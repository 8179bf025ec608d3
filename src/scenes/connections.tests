// How a connection begins, how its bytes are cut into frames, and how it ends.
import server/scenarios { close, wait, write_bytes }
import /src/steps { connect, expect_goodbye, send, update, with_server }
import /src/wire { hex }

with scenarios

// The analyst keeps its own connection alive, and checks whether the other one is still there.
fn expect_clients_after(duration: Duration, clients: u64) {
  for _ in 0..2 {
    wait(duration / 2)
    _ = send("analyst", wire.status())
  }

  expect send("analyst", wire.status()) == wire.status_reply(clients: clients)
}

test "a status counts the clients that are connected" {
  with_server(() => {
    connect("a")
    connect("b")
    expect send("a", wire.status()) == wire.status_reply(clients: 2)

    close("b")
    wait(1s)
    expect send("a", wire.status()) == wire.status_reply(clients: 1)
  })
}

test "a client without the preamble is turned away" {
  with_server(() => { expect_goodbye("a", hex("a5 53 49 02") + wire.status(), 1) })
}

test "a frame may arrive in pieces, or together with others" {
  with_server(() => {
    stream = concat([wire.preamble(), wire.status(), wire.status()])
    cut = each(1..stream.size)
    replies = send("a", stream[..cut]) + send("a", stream[cut..])
    expect replies == wire.status_reply() + wire.status_reply()
  })
}

test "a bad frame ends the connection, and what follows it isn't run" {
  with_server(() => {
    (frame, code) = each(
      ("00000000", 1),
      ("00000001 77", 1),
      ("00000002 03 00", 1),
      ("00000001 02", 1),
      ("00000006 02 04080a 0408", 1),
      ("0000000f 01 00 0400000000 00 00 0000 0000 0000", 1),
      ("00000002 07 00", 1),
      ("00000002 09 00", 1),
      ("00000042 0a" + "6e".repeat(65), 1),
      ("00000001 0b", 1),
      ("00000004 0b 4fafcf", 1),
      ("00000006 0b 4fafcf4a 00", 1),
      ("00010001", 2),
      ("ffffffff", 2),
    )
    connect("a")
    expect_goodbye("a", hex(frame) + wire.status(), u8(code))
  })
}

test "a client is dropped after 60 s of silence, or of leaving its replies unread" {
  with_server(() => {
    for client in ["analyst", "a"] { connect(client) }
    match each("is silent", "stops in a length", "stops in a body", "doesn't read") {
      "stops in a length" => update("a", wire.withdraw([10])[..2])
      "stops in a body" => update("a", wire.withdraw([10])[..6])
      // The server is still sending the replies to these when the client stops reading.
      "doesn't read" => _ = write_bytes("a", wire.status().repeat(8000), 0s)
      else => {}
    }

    expect_clients_after(56s, 2)
    expect_clients_after(6s, 1)
  })
}
