// Compares the running server with a plain model.
import crc
import server/scenarios { close }
import /src/steps {
  changes_since, connect, connect_as, expect_label, expect_listed, expect_no_label, send, update,
  with_server,
}
import /src/wire { hex }

with scenarios

// With so few values, steps often meet at the same route or set.
type Few = u8 where it < 3
type Client = a | b | named  // Only the last takes a name.

// Each of these differs from another in just its family, its length or its last bit.
const near_prefixes: List<Text> = [
  "04 00",
  "06 00",
  "04 20 20010db8",
  "06 20 20010db8",
  "06 21 20010db8 00",
  "06 80 20010db8 00000000 00000000 00000000",
  "06 80 20010db8 00000000 00000000 00000001",
]

type Near = u8 where it < 7

type Step =
  | announce(tags: List<Few>, first: Near, more: List<Near>)
  | withdraw(Near)
  | reconnect
  | end_table

type Steps = List<(Client, Step)> where it.size <= 18

// Each route has its own copy of its communities.
type Model = Map<(Client, u8), List<u32>>

fn spelled(prefixes: [Near]) -> List<u8> { prefixes.flat_map(near => hex(near_prefixes[near])) }

// Takes the step in both the server and the model. `number` is that of the client's next request.
fn take_step(
  edit model: Model,
  edit stale: Set<(Client, u8)>,
  client: Client,
  step: Step,
  number: u64,
) {
  match step {
    :announce(tags, first, more) => {
      var after = copy model
      prefixes: List<Near> = [first] + more
      for near in prefixes {
        after[(client, near)] = [u32(0), 1, 2].filter(tag => tags.has(u8(tag)))
      }

      request = wire.frame(0x01, wire.tagged(tags.map(tag => u32(tag))) + spelled(prefixes))
      if after.count((route, _) => route.0 == client) > 5 {
        expect send(client.name, request) == wire.refused(1, number)
      } else {
        update(client.name, request)
        model = after
        for near in prefixes { stale.swap_remove((client, near)) }
      }
    }
    :withdraw(near) => {
      update(client.name, wire.frame(0x02, spelled([near])))
      model.swap_remove((client, near))
      stale.swap_remove((client, near))
    }
    :end_table => {
      count = u64(stale.count(route => route.0 == client))
      expect send(client.name, wire.end_table()) == wire.table_ended(count)
      model.retain((route, _) => route.0 != client or not stale.has(route))
      stale.retain(route => route.0 != client)
    }
    :reconnect if client is :named => {
      stale = Set.of(model.keys().filter(route => route.0 == client))
      close("named")
      connect_as("named", "rrc00", u64(stale.size))
    }
    :reconnect => {
      close(client.name)
      connect(client.name)
      model.retain((route, _) => route.0 != client)
    }
  }
}

// Asks about each of the model's sets, and returns their counts by id.
fn expect_same_sets(model: Model) -> Map<u64, u64> {
  var counts = Map<u64, u64>()
  for communities in Set.of(model.values()) {
    count = u64(model.count((_, other) => other == communities))
    found = send("analyst", wire.find_set(communities.reversed()))
    expect found == wire.set_reply(wire.id_in(found), count, communities)
    counts[wire.id_in(found)] = count
  }

  counts
}

// Asks for the label of every set that a step can announce, whether or not it's stored.
fn expect_same_labels(model: Model) {
  for members in 0..8 {
    communities = [u32(0), 1, 2].filter(tag => ((members >> tag) & 1) == 1)
    set = wire.tagged(communities)
    count = u64(model.count((_, other) => other == communities))
    label = crc.crc32(0, set)
    if count > 0 { expect_label(label, set, count) } else { expect_no_label(label) }
  }
}

test "the server agrees with a plain model, and so does an analyst who follows the changes" (
  steps: Steps,
) {
  with_server(() => {
    for client in ["a", "b", "analyst"] { connect(client) }
    connect_as("named", "rrc00", 0)
    var model: Model = Map()
    var stale = Set<(Client, u8)>()
    var known = Map<u64, u64>()
    var bookmark = List<u8>()
    var requests: [u64; 3] = [0, 0, 1]
    for (client, step) in steps {
      take_step(edit model, edit stale, client, step, requests[Int(client)] + 1)
      requests[Int(client)] = if step is :reconnect {
        u64(Int(client is :named))
      } else {
        requests[Int(client)] + 1
      }

      counts = expect_same_sets(model)
      expect_same_labels(model)

      page = changes_since(bookmark)
      expect Map.of_pairs(page.changes).size == page.changes.size
      expect page.changes.all(((id, count)) => count == (counts.get(id) else 0))
      for (id, count) in page.changes { known[id] = count }
      known.retain((_, count) => count > 0)
      bookmark = page.bookmark
      expect known == counts and not page.has_more

      named = u64(model.count((route, _) => route.0 is :named))
      expect_listed([wire.listed("rrc00", true, named, u64(stale.size))])

      for asker in Client.all {
        own = u64(model.count((route, _) => route.0 == asker))
        expect send(asker.name, wire.status())
          == wire.status_reply(own, u64(model.size), u64(counts.size), clients: 4)
        requests[Int(asker)] += 1
      }
    }
  })
}

test "prefixes that nearly match are different routes" {
  with_server(() => {
    connect("a")
    (first, second) = (u8(each(0..7)), u8(each(0..7)))
    update("a", wire.frame(0x01, wire.tagged([1]) + spelled([first])))
    found = send("a", wire.frame(0x06, spelled([second])))
    expect found
      == if first == second { wire.set_reply(wire.id_in(found), 1, [1]) } else { wire.not_found() }
  })
}
