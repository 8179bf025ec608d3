import ./changes { Position }
import ./samples { at, colliding_hasher, network, real_hasher, tagged }

test "collectors share a set, which is freed when its last route is withdrawn" {
  var table = RouteTable(real_hasher)
  table.announce(1, tagged([1, 2]), [network(10), network(11)])
  table.announce(2, tagged([2, 1]), [network(10)])
  id = table.set_of(2, network(10)) else panic("it was announced")
  expect table.sets.count_of(id) == 3

  table.withdraw(1, [network(10), network(11), network(10)])
  expect table.sets.count_of(id) == 1
  table.withdraw(2, [network(10)])
  expect table.sets.size() == 0 and table.size() == 0
}

test "a set's only route can be announced again, which changes nothing" {
  var table = RouteTable(real_hasher)
  table.announce(1, tagged([]), [network(10)])
  id = table.set_of(1, network(10))
  caught_up = table.log.read(table.log.start(), 9)?.next else panic("a start is never refused")
  table.announce(1, tagged([]), [network(10), network(10)])
  expect table.log.read(caught_up, 9) is some(page) and page.changes.is_empty()
  expect table.set_of(1, network(10)) == id and table.size() == 1
}

test "a set stays while its collector's withdrawal is under way" {
  var table = RouteTable(real_hasher)
  table.announce(1, tagged([]), [network(10), network(11), network(12)])
  id = table.set_of(1, network(10)) else panic("it was announced")

  expect not table.withdraw_some(1, 2)
  expect table.sets.count_of(id) == 1
  expect table.withdraw_some(1, 2)
  expect table.sets.size() == 0 and table.collectors.map.is_empty()
}

// When each of these routes is due, or none if it's fresh.
fn RouteTable.dues(self, collector: Collector, numbers: [u8]) -> List<MonotonicTime?> {
  feed = @collectors.map[collector]
  holds = feed.holds else panic("the collector is named")
  numbers.map(number => holds.dues[feed.routes.position(network(number)) else panic("it's live")])
}

test "a stale route keeps its time through another break, a withdrawal and a new owner" {
  var table = RouteTable(real_hasher)
  table.add_named(1)
  table.announce(1, tagged([1]), [network(10), network(11), network(12)])
  table.make_stale(1, at(5))
  table.hand_over(1, 2)
  expect table.size_of(1) == 0 and table.stale_of(2) == 3

  table.announce(2, tagged([2]), [network(11), network(13), network(11)])
  expect table.dues(2, [10, 11, 12, 13]) == [at(5), none, at(5), none] and table.stale_of(2) == 2

  table.withdraw(2, [network(10)])
  table.make_stale(2, at(7))
  expect table.dues(2, [11, 12, 13]) == [at(7), at(5), at(7)] and table.stale_of(2) == 3
}

// With so few values, steps often meet at the same route or set.
type Few = u8 where it < 3

type Step =
  | announce(who: Few, tags: List<Few>, networks: List<Few>)
  | withdraw(who: Few, networks: List<Few>)

fn RouteTable.apply(edit self, step: Step) {
  match step {
    :announce(who, tags, networks) => {
      @announce(who, tagged(tags.map(tag => u32(tag))), networks.map(number => network(number)))
    }
    :withdraw(who, networks) => @withdraw(who, networks.map(number => network(number)))
  }
}

// The model gives each route its own copy of its set, as a flag for each community.
type Model = Map<(u8, u8), (Bool, Bool, Bool)>

fn expect_same(table: RouteTable, model: Model) {
  expect table.size() == model.size
  expect table.sets.size() == Set.of(model.values()).size
  for (who, number), flags in model {
    id = table.set_of(who, network(number)) else panic("a route was lost")
    stored = table.sets.attributes_of(id) else panic("a route's set was freed")
    tags = stored.communities.values
    expect (tags.has(0), tags.has(1), tags.has(2)) == flags
    expect table.sets.count_of(id) == model.count((_, other) => other == flags)
  }
}

test "the table agrees with a model that shares nothing" (steps: List<Step>, collides: Bool) {
  var table = RouteTable(if collides { colliding_hasher } else { real_hasher })
  var model: Model = Map()
  for step in steps {
    table.apply(step)
    match step {
      :announce(who, tags, networks) => {
        for number in networks {
          model[(who, number)] = (tags.has(0), tags.has(1), tags.has(2))
        }
      }
      :withdraw(who, networks) => {
        for number in networks { model.swap_remove((who, number)) }
      }
    }

    expect_same(table, model)
  }
}

// What an analyst knows from the log alone.
type Mirror { counts: Map<SetId, Int> = Map(), position: Position? = none }

// Reads one page, and returns true if that was the last. It starts over if it's refused.
fn Mirror.follow(edit self, log: ChangeLog, limit: Size) -> Bool {
  page = log.read(@position else log.start(), limit) else {
    expect @position is not none
    self = Mirror {}
    return false
  }

  for change in page.changes {
    if change.count == 0 {
      @counts.swap_remove(change.id)
    } else {
      @counts[change.id] = change.count
    }
  }

  @position = page.next
  not page.has_more
}

test "an analyst who reads to the end of the changes knows every count" (
  steps: List<(Step, Few)>,
  max_freed: Few,
) {
  var table = RouteTable(real_hasher, max_freed), mirror = Mirror {}
  for (step, page_size) in steps {
    table.apply(step)
    if page_size > 0 and mirror.follow(table.log, page_size) {
      expect mirror.counts == table.counts()
    }
  }

  while not mirror.follow(table.log, 1) {}
  expect mirror.counts == table.counts()
}

fn RouteTable.counts(self) -> Map<SetId, Int> {
  var counts = Map<SetId, Int>()
  for _, feed in @collectors.map {
    for _, id in feed.routes { counts.increment(id) }
  }

  counts
}
