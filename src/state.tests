import cli
import net
import sim
import tasks
import server/scenarios { close, wait }
import ./samples { at, colliding_hasher, network, real_hasher, tagged, twin }
import ./steps { send }
import ./talk
import ./wire

const networks: List<u8> = [10, 11, 12]

// Counts the routes afresh, and compares that with each set's count. A freed set's count is 0, so
// this is also false if a route has lost its set. The labels have to tell of just those sets.
fn counts_match_routes(table: RouteTable, last_client: Collector) -> Bool {
  var users = Map<SetId, Int>()
  for client in 1..=last_client {
    for number in networks {
      if table.set_of(client, network(number)) is some(id) { users.increment(id) }
    }
  }

  users.size == table.sets.size()
    and users.all((id, count) => table.sets.count_of(id) == count)
    and [tagged([1]), tagged([2]), tagged([3]), tagged([1, 2])].all(set => {
      table.sets.find_label(set.label()).map(found => (found.sets, found.oldest))
        == table.sets.find(set).map(id => (Size(1), id))
    })
}

data Options is cli.Cli { listen: net.Address }

fn serve() -> u8 {
  options = cli.read<Options>("interner") catch _ { return 2 }
  if talk.serve(options.listen, sweep_batch_size: 1) { 0 } else { 1 }
}

// This runs the server on a state that the test provides, so that it can be watched at every step.
test "counts match the live routes at every step, while collectors come and go"
    with scenarios,
      Shared = State(each(real_hasher, colliding_hasher), run: 5, max_routes: 9, hold: 4s) {
  scenarios.run(serve, settings: ["--listen", "127.0.0.1:8090"], () => {
    always(
      () => counts_match_routes(Shared.table, Shared.last_client),
      () => {
        simulate(only: [], () => {
          tasks.all(
            () => {
              _ = send("leaves", wire.preamble() + wire.announce([1, 2], networks))
              close("leaves")
            },
            () => {
              _ = send("moves", wire.preamble() + wire.announce([2, 1], [10, 11]))
              _ = send("moves", wire.announce([3], [11, 12]) + wire.withdraw([10]))
            },
            () => {
              _ = send("flaps", wire.preamble() + wire.announce([3, 3], [10]) + wire.withdraw([10]))
              _ = send("flaps", wire.announce([1, 2, 1], [10]))
            },
          )
          wait(1s)
        })
      },
    )

    expect send("moves", wire.status()) == wire.status_reply(own: 2, routes: 3, sets: 2, clients: 2)
    found = send("flaps", wire.get_route(10))
    expect found == wire.set_reply(wire.id_in(found), 1, [1, 2])
  })
}

test "counts match at every step while connections race for a name, and only one wins"
    with scenarios, Shared = State(real_hasher, run: 5, max_routes: 9, hold: 20s) {
  scenarios.run(serve, settings: ["--listen", "127.0.0.1:8090"], () => {
    hello = wire.preamble() + wire.name("rrc00")
    _ = send("first", hello + wire.announce([1], networks))
    racers = ["a", "b", "c"]
    always(
      () => counts_match_routes(Shared.table, Shared.last_client),
      () => {
        simulate(only: [], () => {
          // Each keeps one route and ends its table, unless it's replaced first.
          _ = tasks.map_index(racers.size, index => {
            send(racers[index], hello + wire.announce([2], [networks[index]]) + wire.end_table())
          })

          close("first")
          wait(1s)
        })
      },
    )

    status = wire.status_reply(own: 1, routes: 1, sets: 1)
    expect racers.count(racer => send(racer, wire.status()) == status) == 1

    // The winner's route is fresh, so it outlasts the holds of all those breaks.
    wait(25s)
    expect Shared.table.size() == 1
  })
}

test "when memory is short, only what would add a route or a set is refused" {
  var state = State(real_hasher, run: 5, max_routes: 9, hold: 4s)
  client = state.join()
  state.table.announce(client, tagged([1]), [network(10)])
  state.table.announce(client, tagged([2]), [network(11)])

  (request, expected) = each<(Request, Reply?)>(
    (:announce(tagged([1]), [network(12)]), :refused(:out_of_memory, 7)),
    (:announce(tagged([3]), [network(10)]), :refused(:out_of_memory, 7)),
    (:announce(tagged([2]), [network(10)]), none),
    (:withdraw([network(10)]), none),
  )
  expect state.answer(client, 7, request, has_memory: false) == expected
  expect state.table.sets.size() == if expected is none { 1 } else { 2 }
}

test "when memory is short, a collector can fill the room of the routes that it withdrew" {
  var state = State(real_hasher, run: 5, max_routes: 9, hold: 4s)
  (client, other) = (state.join(), state.join())
  state.table.announce(client, tagged([1]), [network(10), network(11), network(12)])
  state.table.withdraw(client, [network(11), network(12)])

  refused = Reply.refused(:out_of_memory, 7)
  (who, tag, numbers, expected) = each<(Collector, u32, List<u8>, Reply?)>(
    (client, 1, [10, 11, 20, 20], none),
    (client, 1, [11, 12, 20], refused),
    (client, 2, [11], refused),
    (other, 1, [11], refused),
  )
  request = Request.announce(tagged([tag]), numbers.map(number => network(number)))
  expect state.answer(who, 7, request, has_memory: false) == expected
}

test "a label is found even when memory is short" {
  var state = State(real_hasher, run: 5, max_routes: 1, hold: 4s)
  client = state.join()
  state.table.announce(client, tagged([1]), [network(10)])
  expect state.answer(client, 2, :find_label(tagged([1]).label()), has_memory: false)
    is some(:labeled(1, _, 1, _))
}

test "departed collectors take turns, and one that leaves twice is swept once" {
  var state = State(real_hasher, run: 5, max_routes: 9, hold: 4s)
  clients = List.filled_by(3, _ => state.join())
  for client in clients {
    state.table.announce(client, tagged([]), networks.map(number => network(number)))
  }

  for client in [clients[0], clients[1], clients[0]] { state.leave(client, at(0)) }
  for left in [[1, 3, 3], [1, 1, 3], [0, 1, 3], [0, 0, 3]] {
    expect state.has_departed()
    state.sweep(2)
    expect clients.map(client => Int(state.table.size_of(client))) == left
  }

  expect not state.has_departed()
}

// Takes a name for a client whose connection was opened just as it joined.
fn State.take_in_turn(edit self, client: Collector, name: Name, now: MonotonicTime) -> Size {
  @take_name(client, Size(client), name, now) else panic("no later client has the name")
}

// Joins under a name of its own, announces three routes and leaves. They're due 4 s later.
fn State.add_stale(edit self, name: u8, seconds: Int) -> Collector {
  client = @join()
  _ = @take_in_turn(client, [name], at(seconds))
  @table.announce(client, tagged([]), networks.map(number => network(number)))
  @leave(client, at(seconds))
  client
}

test "collectors with due routes take turns, and nothing of them is kept afterward" {
  var state = State(real_hasher, run: 5, max_routes: 9, hold: 4s)
  clients = [state.add_stale('a', 0), state.add_stale('b', 1), state.add_stale('c', 3)]
  steps = [
    (3, [3, 3, 3]),
    (6, [1, 3, 3]),
    (6, [1, 1, 3]),
    (6, [0, 1, 3]),
    (6, [0, 0, 3]),
    (6, [0, 0, 3]),
    (7, [0, 0, 1]),
    (7, [0, 0, 0]),
  ]
  for (seconds, left) in steps {
    state.expire(at(seconds), 2)
    expect clients.map(client => Int(state.table.size_of(client))) == left
  }

  expect state.next_turn() is none and state.listing(none).collectors.is_empty()
  expect not clients.any(client => state.table.has(client))
}

test "a due route stays if it's announced before its batch, even when memory is short" {
  var state = State(real_hasher, run: 5, max_routes: 3, hold: 4s)
  _ = state.add_stale('a', 0)
  client = state.join()
  expect state.take_in_turn(client, ['a'], at(3)) == 3
  state.expire(at(4), 1)

  left = networks
    .map(number => network(number))
    .filter(prefix => state.table.set_of(client, prefix) is not none)
  kept = left[each(0, 1)]
  expect state.answer(client, 2, :announce(tagged([]), [kept]), has_memory: false) is none
  while state.next_turn() is not none { state.expire(at(4), 1) }
  expect state.table.size() == 1 and state.table.set_of(client, kept) is not none
}

test "an end of table outlasts its connection, and spares the routes that were fresh" {
  var state = State(real_hasher, run: 5, max_routes: 9, hold: 4s)
  _ = state.add_stale('a', 0)
  var client = state.join()
  _ = state.take_in_turn(client, ['a'], at(0))
  state.table.announce(client, tagged([]), [network(11)])
  expect state.answer(client, 3, :end_table, has_memory: true) == Reply.table_ended(2)

  if each("closes", "is replaced") == "closes" {
    state.leave(client, at(0))
  } else {
    client = state.join()
    _ = state.take_in_turn(client, ['a'], at(0))
  }

  state.expire(at(0), 9)
  expect state.table.size() == 1 and state.table.set_of(client, network(11)) is not none
  expect state.next_turn() == at(4)
}

// With so few values, steps often meet at the same route or set.
type Few = u8 where it < 3

type Step =
  | announce(tag: Few, networks: List<Few>, has_memory: Bool)
  | withdraw(networks: List<Few>)
  | reconnect(name: Few?)
  | end_table
  | sweep

// Returns every reply to the steps of three clients, who ask every kind of question after each.
// Their sets all have the same label.
fn replies_under(hasher: Hasher, steps: [(Few, Step)]) -> List<Reply?> {
  var state = State(hasher, run: 5, max_routes: 2, hold: 4s)
  var clients = List.filled_by(3, _ => state.join()), replies = List<Reply?>()
  for (who, step) in steps {
    var requests = List<Request>(), has_memory = true
    match step {
      :announce(tag, numbers, is_roomy) => {
        requests.push(:announce(twin(0, tag), numbers.map(number => network(number))))
        has_memory = is_roomy
      }
      :withdraw(numbers) => requests.push(:withdraw(numbers.map(number => network(number))))
      :reconnect(name) => {
        state.leave(clients[who], at(0))
        clients[who] = state.join()
        if name is some(byte) {
          replies.push(Reply.named(u64(state.take_in_turn(clients[who], [byte], at(0)))))
        }
      }
      :end_table => requests.push(:end_table)
      :sweep => {
        state.sweep(1)
        state.expire(at(0), 1)
      }
    }

    first_bookmark = Bookmark { run: 5, seen: 0, began: 0 }
    requests.extend([
      :status,
      :get_changes(none),
      :get_changes(first_bookmark),
      :list_collectors(none),
      :find_label(twin(0, 0).label()),
    ])
    for few in u8(0)..3 {
      requests.extend([:find_set(twin(0, few)), :get_route(network(few)), :get_set(u64(few) ^ 5)])
    }

    for request in requests {
      replies.push(state.answer(clients[who], 1, request, has_memory))
    }
  }

  replies
}

// A peer that could see a hash in an id, or a collision in an order, could craft colliding sets.
test "no reply depends on the secret, or on which hashes collide" (
  steps: List<(Few, Step)>,
  secret: [u8; 16],
) {
  replies = replies_under(real_hasher, steps)
  expect replies_under(Hasher { secret }, steps) == replies
  expect replies_under(colliding_hasher, steps) == replies
}

// ## A plain model of named collectors, from the words of README.md

const hold_seconds = 4

type Two = u8 where it < 2

type Event =
  | connect(name: Two)
  | close(name: Two)
  | announce(name: Two, tag: Two, numbers: List<Few>)
  | withdraw(name: Two, number: Few)
  | end_table(name: Two)
  | pass(seconds: Few)
  | batch
  | all_batches

data Held { tag: u8, stale_since: Int? = none, is_ended: Bool = false }

// A server, and what it should hold. `owners` has the last client to take each name.
type Trial {
  state: State =
    State(real_hasher, run: 5, max_routes: 9, hold: Duration.from_seconds(hold_seconds)),
  routes: Map<(u8, u8), Held> = Map(),
  owners: Map<u8, Collector> = Map(),
  connected: Set<u8> = Set(),
  now: Int = 0,
}

fn Trial.is_due(self, held: Held) -> Bool {
  held.is_ended or (held.stale_since is some(since) and @now - since >= hold_seconds)
}

fn Trial.count(self, name: u8, only_stale: Bool = false) -> u64 {
  u64(
    @routes.count((key, held) => key.0 == name and (held.stale_since is not none or not only_stale))
  )
}

fn Trial.note_break(edit self, name: u8) {
  for key in @routes.keys() {
    if key.0 == name and @routes[key].stale_since is none { @routes[key].stale_since = @now }
  }
}

fn Trial.ask(edit self, name: u8, request: Request) -> Reply? {
  @state.answer(@owners[name], 2, request, has_memory: true)
}

fn Trial.apply(edit self, event: Event) {
  match event {
    :connect(name) => {
      client = @state.join()
      expect @state.take_in_turn(client, [name], at(@now)) == @count(name)
      @note_break(name)
      @connected.add(name)
      earlier = @owners.put(name, client) else return
      expect @state.answer(earlier, 2, :withdraw([network(0)]), true) == Reply.goodbye(:replaced)
      @state.leave(earlier, at(@now))
    }
    :close(name) if @connected.has(name) => {
      @state.leave(@owners[name], at(@now))
      @connected.swap_remove(name)
      @note_break(name)
    }
    :announce(name, tag, numbers) if @connected.has(name) => {
      expect @ask(name, :announce(tagged([tag]), numbers.map(number => network(number)))) is none
      for number in numbers { @routes[(name, number)] = Held { tag } }
    }
    :withdraw(name, number) if @connected.has(name) => {
      expect @ask(name, :withdraw([network(number)])) is none
      @routes.swap_remove((name, number))
    }
    :end_table(name) if @connected.has(name) => {
      expect @ask(name, :end_table) == Reply.table_ended(@count(name, only_stale: true))
      for key in @routes.keys() {
        if key.0 == name { @routes[key].is_ended = @routes[key].stale_since is not none }
      }
    }
    :pass(seconds) => @now += seconds
    :batch => {
      // Any one of the routes that are due may go.
      @state.expire(at(@now), 1)
      gone =
        @routes.keys().filter(key => @state.table.set_of(@owners[key.0], network(key.1)) is none)
      expect gone.size <= 1 and gone.all(key => @is_due(@routes[key]))
      for key in gone { @routes.swap_remove(key) }
    }
    :all_batches => {
      while @state.next_turn() is some(turn) and turn <= at(@now) { @state.expire(at(@now), 1) }
      @routes = @routes.filter((_, held) => not @is_due(held))
    }
    :close(_) | :announce(_, _, _) | :withdraw(_, _) | :end_table(_) => {}
  }
}

fn Trial.expect_same(self) {
  expect @state.table.size() == @routes.size
  for (name, number), held in @routes {
    id = @state.table.set_of(@owners[name], network(number)) else panic("a route was lost")
    expect @state.table.sets.attributes_of(id) == tagged([held.tag])
  }

  known = [u8(0), 1].filter(name => @connected.has(name) or @count(name) > 0)
  expect @state.listing(none).collectors == known.map(name => Listed {
    name: [name],
    is_connected: @connected.has(name),
    routes: @count(name),
    stale: @count(name, only_stale: true),
  })
}

test "named collectors agree with a plain model, until every hold has run out" (
  events: List<Event>,
) {
  // Starting with some routes of each age makes short runs count.
  opening: List<Event> = [
    :connect(0),
    :announce(0, 0, [0, 1, 2]),
    :connect(0),
    :pass(1),
    :announce(0, 0, [1]),
  ]
  ending: List<Event> = [Event.pass(1), :all_batches].repeat(hold_seconds)
  var trial = Trial {}
  for event in opening + events + ending {
    trial.apply(event)
    trial.expect_same()
  }
}
