// These tests run the real main on a simulated network and clock, as do those in scenes/.
import server/scenarios { checkpoint, send_sigterm }
import ./steps { connect, with_server }

with scenarios

test "a shutdown doesn't wait for an idle client" {
  with_server(() => {
    connect("a")
    since = checkpoint()
    send_sigterm()
    expect since.exit_codes() == [0]
    expect checkpoint().at - since.at < 1000
  })
}

test "each start draws its own secret" { expect random_secret() != random_secret() }
