import ./samples { colliding_hasher, real_hasher, tagged, twin }

test "the order of communities and their duplicates don't matter" {
  var table = SetTable(real_hasher)
  id = table.acquire(tagged([1, 2, 3]))
  expect table.acquire(tagged([3, 1, 2, 1, 3])) == id
  expect table.size() == 1 and table.count_of(id) == 2
}

test "sets that differ in any other way get different entries, even if their hashes collide" {
  base = tagged([1, 2])
  different: List<Attributes> = [
    base,
    tagged([1]),
    tagged([1, 3]),
    Attributes { ..base, origin: :egp },
    Attributes { ..base, next_hop: :v4([192, 0, 2, 2]) },
    Attributes { ..base, next_hop: :v6([0; 16]) },
    Attributes { ..base, med: 0 },
    Attributes { ..base, local_pref: 0 },
    Attributes { ..base, as_path: [65_001, 65_000] },
    Attributes { ..base, as_path: [65_000, 65_000, 65_001] },
    Attributes { ..base, other: [0] },
  ]

  var table = SetTable(each(real_hasher, colliding_hasher))
  ids = different.map(attributes => table.acquire(attributes))
  expect table.size() == different.size

  // Freeing one leaves the others in its bucket.
  freed = each(0..different.size)
  table.release(ids[freed])
  for index, attributes in different {
    expect table.find(attributes) == if index == freed { none } else { ids[index] }
  }
}

test "a set is freed with its last reference, and its id isn't used again" {
  var table = SetTable(real_hasher)
  id = table.acquire(tagged([1]))
  table.retain(id)
  table.release(id)
  expect table.attributes_of(id) == tagged([1])

  table.release(id)
  expect table.size() == 0 and table.buckets.map.is_empty()
  expect table.acquire(tagged([1])) != id
  expect table.attributes_of(id) is none
}

// The number came from another implementation of SipHash-2-4.
test "a set's hash is the SipHash of its bytes, under the whole secret" {
  hasher = Hasher { secret: [0, 1, 2, 3, 4, 5, 6, 7, 8, 9, 10, 11, 12, 13, 14, 15] }
  expect hasher.hash(tagged([2, 1])) == 0x96c2_985a_10ab_6dba
}

fn largest_bucket(hasher: Hasher, sets: [Attributes]) -> Int {
  var table = SetTable(hasher)
  for attributes in sets { _ = table.acquire(attributes) }
  table.buckets.map.values().map(bucket => bucket.size).max() else 0
}

// The hash is cut to eight bits here, so that collisions can be found at all.
test "sets that were crafted to collide under one secret scatter under another" {
  guessed = Hasher { secret: [0; 16], mask: 0xff }
  var crafted = List<Attributes>(), community: u32 = 0
  while crafted.size < 50 {
    if guessed.hash(tagged([community])) == 0 { crafted.push(tagged([community])) }
    community += 1
  }

  expect largest_bucket(guessed, crafted) == 50
  expect largest_bucket(Hasher { ..real_hasher, mask: 0xff }, crafted) <= 3
}

test "a label finds the set that has been stored longest, even if a newer one reuses a slot" {
  var table = SetTable(real_hasher)
  label = twin(0, 0).label()
  ids = List.filled_by(3, number => table.acquire(twin(0, u32(number))))
  expect table.find_label(label) == Labeled { sets: 3, oldest: ids[0] }

  table.release(ids[0])
  again = table.acquire(twin(0, 0))
  expect table.find_label(label) == Labeled { sets: 3, oldest: ids[1] }
  table.release(ids[2])
  expect table.find_label(label) == Labeled { sets: 2, oldest: ids[1] }
  table.release(ids[1])
  expect table.find_label(label) == Labeled { sets: 1, oldest: again }
  table.release(again)
  expect table.find_label(label) is none
}

// With so few values, steps often meet at the same set or label.
type Tag = u8 where it < 2
type Few = u8 where it < 4
type Step = acquire | release

test "labels agree with a plain list of the stored sets" (steps: List<(Step, Tag, Few)>) {
  var table = SetTable(real_hasher), oldest_first = List<(u8, SetId)>()
  for (step, tag, number) in steps {
    found = table.find(twin(tag, number))
    if step is :acquire {
      oldest_first.push_unique((tag, table.acquire(twin(tag, number))))
    } else if found is some(id) {
      table.release(id)
      if table.count_of(id) == 0 { oldest_first.retain(set => set.1 != id) }
    }

    for asked in u8(0)..2 {
      sets = oldest_first.filter(set => set.0 == asked)
      expect table.find_label(twin(asked, 0).label())
        == sets.first().map(first => Labeled { sets: sets.size, oldest: first.1 })
    }
  }
}
