// These tests run the real main on a simulated network and clock.
import server/scenarios { checkpoint, close, send_sigterm, wait, write_bytes }
import ./wire { hex }

with scenarios

fn with_server(scene: fn()) {
  scenarios.run(main, settings: ["--listen", "127.0.0.1:8090"], scene)
}

// Sends bytes on the named connection, which stays open, and returns what arrives within a second.
fn send(client: Str, bytes: [u8]) -> List<u8> { copy write_bytes(client, bytes, 1s).bytes() }

fn connect(client: Str) { expect send(client, wire.preamble()).is_empty() }

test "a status counts the clients that are connected" {
  with_server(() => {
    connect("a")
    connect("b")
    expect send("a", wire.status()) == wire.status_reply(2)

    close("b")
    wait(1s)
    expect send("a", wire.status()) == wire.status_reply(1)
  })
}

test "a frame may arrive in pieces, or together with others" {
  with_server(() => {
    stream = concat([wire.preamble(), wire.status(), wire.status()])
    cut = each(1..stream.size)
    replies = send("a", stream[..cut]) + send("a", stream[cut..])
    expect replies == wire.status_reply(1) + wire.status_reply(1)
  })
}

test "a client without the preamble is turned away" {
  with_server(() => {
    reply = write_bytes("a", hex("a5 53 49 02") + wire.status(), 1s)
    expect reply.bytes() == wire.goodbye(1) and reply.is_closed()
  })
}

test "a bad frame ends the connection, and what follows it isn't run" {
  with_server(() => {
    (frame, code) = each(
      ("00000000", 1),
      ("00000001 77", 1),
      ("00000002 03 00", 1),
      ("00010001", 2),
      ("ffffffff", 2),
    )
    connect("a")
    reply = write_bytes("a", hex(frame) + wire.status(), 1s)
    expect reply.bytes() == wire.goodbye(u8(code)) and reply.is_closed()
  })
}

test "a shutdown doesn't wait for an idle client" {
  with_server(() => {
    connect("a")
    since = checkpoint()
    send_sigterm()
    expect since.exit_codes() == [0]
    expect checkpoint().at - since.at < 1000
  })
}
