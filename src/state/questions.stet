// Builds the replies to the requests that change nothing.
part of state

// Returns none for a request that isn't a question.
fn State.answer_question(self, client: Collector, request: Request) -> Reply? {
  claim (result is none) == (request is :announce(_, _) | :withdraw(_) | :name(_) | :end_table)

  match request {
    :status => :status(@status(client))
    :get_set(id) => @describe(@id_from(id))
    :find_set(attributes) => @describe(@table.sets.find(attributes))
    :get_route(prefix) => @describe(@table.set_of(client, prefix))
    :find_label(label) => @describe_label(label)
    :get_changes(bookmark) => @changes_since(bookmark)
    :list_collectors(after) => :collectors(@listing(after))
    :announce(_, _) | :withdraw(_) | :name(_) | :end_table => none
  }
}

fn State.status(self, client: Collector) -> Status {
  Status {
    own_routes: u64(@table.size_of(client)),
    routes: u64(@table.size()),
    sets: u64(@table.sets.size()),
    clients: u64(@clients.size),
  }
}

fn State.listing(self, after: Name?) -> Listing {
  found = @names.list(after, protocol.max_listed + 1)
  Listing {
    has_more: found.size > protocol.max_listed,
    collectors: found.first_items(protocol.max_listed).map(((name, collector)) => Listed {
      name,
      is_connected: @clients.has(collector),
      routes: u64(@table.size_of(collector)),
      stale: u64(@table.stale_of(collector)),
    }),
  }
}

// The reply is the truth about the set with these attributes: how many routes share it, and an id
// that finds it again. It's `not_found` only if no route has them.
spec fn State.tells_of(self, reply: Reply, asked: Attributes?) -> Bool {
  match reply {
    :set(id, count, attributes) => asked == attributes
      and count == @table.sharing(attributes)
      and count > 0
      and @set_numbered(id) == attributes
    :not_found => if asked is some(attributes) { @table.sharing(attributes) == 0 } else { true }
    else => false
  }
}

spec fn State.set_numbered(self, number: u64) -> Attributes? {
  @table.sets.attributes_of(@id_from(number))
}

fn State.describe(self, found: SetId?) -> Reply {
  claim @tells_of(result, if found is some(id) { @table.sets.attributes_of(id) } else { none })

  id = found else return :not_found
  proof @table.count_is_true(id)
  attributes = @table.sets.attributes_of(id) else return :not_found
  :set(@number_of(id), u64(@table.sets.count_of(id)), attributes)
}

// The reply counts the stored sets that have the label, and is the truth about the oldest. It's
// `not_found` only if no route has such a set.
spec fn State.tells_of_label(self, reply: Reply, label: Label) -> Bool {
  match reply {
    :labeled(sets, id, count, attributes) => sets == @table.sets.with_label(label)
      and @table.sets.is_oldest_with(@id_from(id), label)
      and @tells_of(:set(id, count, attributes), attributes)
    :not_found => every who: Collector {
      every prefix: Prefix { @table.route(who, prefix)?.checksum() != label }
    }
    else => false
  }
}

fn State.describe_label(self, label: Label) -> Reply {
  claim @tells_of_label(result, label)

  labeled = @table.sets.find_label(label) else return :not_found
  id = labeled.oldest
  proof @table.count_is_true(id)
  attributes = @table.sets.attributes_of(id) else never
  :labeled(u64(labeled.sets), @number_of(id), u64(@table.sets.count_of(id)), attributes)
}

// A table gives out the same ids in every run, so clients see them mixed with the run's number.
fn State.number_of(self, id: SetId) -> u64 {
  claim @id_from(result) == id

  id.number() ^ @run
}

fn State.id_from(self, number: u64) -> SetId { Id.from_number(number ^ @run) }

// No set can be found by two numbers.
pub proof fn State.numbers_differ(self, a: u64, b: u64) {
  claim (@id_from(a) == @id_from(b)) == (a == b)
}
