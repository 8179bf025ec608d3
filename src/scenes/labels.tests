// Finding a set by its label.
import server/scenarios { close, kill, start, wait }
import /src/samples { twin }
import /src/steps {
  changes_since, connect, connect_as, expect_label, expect_no_label, id_of, send, update,
  with_options, with_server,
}
import /src/wire { hex }

with scenarios

// B is A with a MED of 0.
const set_a = hex("00 04c0000201 00 00 0001 0000fde8 0002 00000003 00000007 0000")
const set_b = hex("00 04c0000201 01 00000000 00 0001 0000fde8 0002 00000003 00000007 0000")
const label_a: u32 = 0x4faf_cf4a
const label_b: u32 = 0x101e_55a0

fn announcement(set: [u8], network: u8) -> List<u8> {
  wire.frame(0x01, concat([set, wire.prefixes([network])]))
}

test "a label finds its set whenever that's stored, even after a restart" {
  with_server(() => {
    for client in ["a", "analyst"] { connect(client) }
    expect_no_label(label_a)
    unsorted = hex("00 04c0000201 00 00 0001 0000fde8 0003 00000007 00000003 00000007 0000")
    update("a", announcement(unsorted, 1) + announcement(set_a, 2))
    expect_label(label_a, set_a, count: 2)
    expect_no_label(0x78c0_d0e3)  // the checksum of `unsorted`

    expect send("a", announcement(set_b, 2) + wire.status())
      == wire.status_reply(own: 2, routes: 2, sets: 2, clients: 2)
    bookmark = changes_since([]).bookmark
    expect_label(label_a, set_a, count: 1)
    expect_label(label_b, set_b, count: 1)
    expect changes_since(bookmark).changes.is_empty()

    first_id = id_of(set_a)
    update("a", wire.withdraw([1]))
    expect_no_label(label_a)
    update("a", announcement(set_a, 1))
    expect_label(label_a, set_a, count: 1)
    expect id_of(set_a) != first_id

    kill()
    start([])
    for client in ["a", "analyst"] {
      close(client)
      connect(client)
    }

    for label in [label_a, label_b] { expect_no_label(label) }
    update("a", announcement(set_b, 1) + announcement(set_a, 2))
    expect_label(label_a, set_a, count: 1)
    expect_label(label_b, set_b, count: 1)
  })
}

test "a label finds a stale route's set, until an end of table has freed it" {
  with_server(() => {
    connect("analyst")
    connect_as("first", "rrc00", 0)
    update("first", announcement(set_a, 1))
    close("first")
    expect_label(label_a, set_a, count: 1)

    connect_as("second", "rrc00", 1)
    expect send("second", wire.end_table() + wire.find_label(label_a))
      == wire.table_ended(1) + wire.not_found()
  })
}

test "a set whose announcement was refused isn't found by its label" {
  with_options(["--max-routes", "1"], () => {
    for client in ["a", "analyst"] { connect(client) }
    update("a", announcement(set_a, 1))
    expect send("a", announcement(set_b, 2)) == wire.refused(1, request_number: 2)
    expect_no_label(label_b)
  })
}

test "a label that several sets have counts them, and gives the one that has been stored longest" {
  with_server(() => {
    twins = List.filled_by(3, number => twin(0, u32(number)).encode())
    label = twin(0, 0).label()
    for client in ["a", "analyst"] { connect(client) }
    connect_as("named", "rrc00", 0)
    update("named", announcement(twins[2], 1))
    update("a", announcement(twins[0], 1) + announcement(twins[1], 2) + announcement(twins[1], 3))
    expect_label(label, twins[2], count: 1, sets: 3)

    // A break doesn't make a set any younger, and nor does announcing it again.
    connect_as("back", "rrc00", 1)
    update("back", announcement(twins[2], 1) + announcement(twins[2], 2) + wire.withdraw([1]))
    expect_label(label, twins[2], count: 1, sets: 3)

    // Being freed does.
    update("back", wire.withdraw([2]) + announcement(twins[2], 2))
    expect_label(label, twins[0], count: 1, sets: 3)
    update("a", announcement(twins[1], 1))
    expect_label(label, twins[1], count: 3, sets: 2)
    close("a")
    wait(1s)
    expect_label(label, twins[2], count: 1)
  })
}
