import ./samples { colliding_hasher, network, real_hasher, tagged }

test "collectors share a set, which is freed when its last route is withdrawn" {
  var table = RouteTable(real_hasher)
  table.announce(1, tagged([1, 2]), [network(10), network(11)])
  table.announce(2, tagged([2, 1]), [network(10)])
  id = table.set_of(2, network(10)) else panic("it was announced")
  expect table.sets.count_of(id) == 3

  table.withdraw(1, [network(10), network(11), network(10)])
  expect table.sets.count_of(id) == 1
  table.withdraw(2, [network(10)])
  expect table.sets.size() == 0 and table.size() == 0
}

test "a set's only route can be announced again without freeing it" {
  var table = RouteTable(real_hasher)
  table.announce(1, tagged([]), [network(10)])
  id = table.set_of(1, network(10))
  table.announce(1, tagged([]), [network(10), network(10)])
  expect table.set_of(1, network(10)) == id and table.size() == 1
}

test "a set stays while its collector's withdrawal is under way" {
  var table = RouteTable(real_hasher)
  table.announce(1, tagged([]), [network(10), network(11), network(12)])
  id = table.set_of(1, network(10)) else panic("it was announced")

  expect not table.withdraw_some(1, 2)
  expect table.sets.count_of(id) == 1
  expect table.withdraw_some(1, 2)
  expect table.sets.size() == 0 and table.collectors.is_empty()
}

// With so few values, steps often meet at the same route or set.
type Few = u8 where it < 3

type Step =
  | announce(who: Few, tags: List<Few>, networks: List<Few>)
  | withdraw(who: Few, networks: List<Few>)

// The model gives each route its own copy of its set, as a flag for each community.
type Model = Map<(u8, u8), (Bool, Bool, Bool)>

fn expect_same(table: RouteTable, model: Model) {
  expect table.size() == model.size
  expect table.sets.size() == Set.of(model.values()).size
  for (who, number), flags in model {
    id = table.set_of(who, network(number)) else panic("a route was lost")
    stored = table.sets.attributes_of(id) else panic("a route's set was freed")
    tags = stored.communities.values
    expect (tags.has(0), tags.has(1), tags.has(2)) == flags
    expect table.sets.count_of(id) == model.count((_, other) => other == flags)
  }
}

test "the table agrees with a model that shares nothing" (steps: List<Step>, collides: Bool) {
  var table = RouteTable(if collides { colliding_hasher } else { real_hasher })
  var model: Model = Map()
  for step in steps {
    match step {
      :announce(who, tags, networks) => {
        table.announce(
          who,
          tagged(tags.map(tag => u32(tag))),
          networks.map(number => network(number)),
        )
        for number in networks {
          model[(who, number)] = (tags.has(0), tags.has(1), tags.has(2))
        }
      }
      :withdraw(who, networks) => {
        table.withdraw(who, networks.map(number => network(number)))
        for number in networks { model.swap_remove((who, number)) }
      }
    }

    expect_same(table, model)
  }
}
