// The state that all connections share. Each operation runs whole, with no other task in between.
part state/clients, state/batches, state/requests, state/secret

import idmap { Id }
import ./arrivals { Arrival }
import ./attributes { Attributes, Label }
import ./changes { Page, Position, Version }
import ./holds { is_due }
import ./names { Name, Names }
import ./prefix { Prefix }
import ./protocol {
  Bookmark, ChangePage, Listed, Listing, Refusal, Reply, Request, SetCount, Status,
}
import ./routes { Collector, RouteTable }
import ./schedule { Schedule }
import ./sets { Hasher, SetId }
import ./signals

pub shared port Shared = State {
  join,
  take_name,
  leave,
  is_connected,
  answer,
  has_departed,
  sweep,
  next_turn,
  expire,
  has_stale,
}

// A batch of no routes would never finish a withdrawal.
pub type BatchSize = Size where it > 0

pub type State {
  table: RouteTable,
  run: u64,  // random, so that what a client kept from an earlier run isn't taken for this one's
  max_routes: Size,  // for each collector
  hold: Duration,  // how long a route may be stale
  clients: Set<Collector> = Set(),  // those that are connected, and haven't been replaced
  last_client: Collector = 0,
  departed: Deque<Collector> = Deque(),  // unnamed clients whose routes are still being withdrawn
  names: Names = Names(),  // each belongs to the last client that took it, even once that has left
  schedule: Schedule = Schedule(),
}
  // README.md promises that an analyst can fall this many freed sets behind.
  claim @table.log.max_freed == 100_000
  // No number is given to two clients, and a client that's connected is never swept.
  claim every client in @clients { client <= @last_client }
  claim every client in @departed { client <= @last_client and not @clients.has(client) }
  // A named collector is never swept whole, and is remembered only while it's connected or has
  // routes.
  claim every who: Collector { @table.is_named(who) == (@names.name_of(who) is not none) }
  claim every client in @departed { not @table.is_named(client) }
  claim every who: Collector {
    if @table.is_named(who) {
      who <= @last_client and (@clients.has(who) or @table.size_of(who) > 0)
    }
  }
  // While it's away all of its routes are stale, and no stale route is due before its turn.
  claim every who: Collector {
    every prefix: Prefix {
      if @table.is_named(who) and not @clients.has(who) and @table.route(who, prefix) is not none {
        @table.due(who, prefix) is not none
      }
    }
  }
  claim every who: Collector {
    every prefix: Prefix {
      if @table.due(who, prefix) is some(time) { @schedule.comes_by(who, time) }
    }
  }
  claim every method { @hold == old @hold }
  // A collector keeps its name for as long as it can act or has routes.
  claim every method {
    every who: Collector {
      if (old @names).name_of(who) is some(name)
          and (@clients.has(who) or @table.size_of(who) > 0) {
        @names.name_of(who) == name
      }
    }
  }
  // For as long as a name is kept, it never goes to a connection that was opened earlier.
  claim every method {
    every name: Name {
      if (old @names).arrival_of(name) is some(before) and @names.arrival_of(name) is some(after) {
        before <= after
      }
    }
  }
  // A client that was replaced never acts again.
  claim every method {
    @last_client >= old @last_client
      and every who in @clients { (old @clients).has(who) or who > old @last_client }
  }
  // No collector is ever past its quota.
  claim every who: Collector { @table.size_of(who) <= @max_routes }
  // Nothing that happens between two of an analyst's requests makes it miss a change.
  claim every method { @run == old @run and @table.log.continues((old @table).log) }
  claim every method { @table.sets.keyed_by() == (old @table).sets.keyed_by() }

pub fn State.new(hasher: Hasher, run: u64, max_routes: Size, hold: Duration) -> State {
  claim result.table.sets.keyed_by() == hasher
  claim result.run == run and result.max_routes == max_routes and result.hold == hold

  State { table: RouteTable(hasher), run, max_routes, hold }
}

// Answers a request that changes nothing, and returns none for any other.
fn State.reply_to(self, client: Collector, request: Request) -> Reply? {
  claim (result is none) == (request is :announce(_, _) | :withdraw(_) | :end_table)

  match request {
    :status => :status(@status(client))
    :get_set(id) => @describe(@id_from(id))
    :find_set(attributes) => @describe(@table.sets.find(attributes))
    :get_route(prefix) => @describe(@table.set_of(client, prefix))
    :find_label(label) => @describe_label(label)
    :get_changes(bookmark) => @changes_since(bookmark)
    :list_collectors(after) => :collectors(@listing(after))
    :name(_) => :goodbye(:malformed)  // One that comes first goes to take_name.
    :announce(_, _) | :withdraw(_) | :end_table => none
  }
}

fn State.status(self, client: Collector) -> Status {
  Status {
    own_routes: u64(@table.size_of(client)),
    routes: u64(@table.size()),
    sets: u64(@table.sets.size()),
    clients: u64(@clients.size),
  }
}

fn State.listing(self, after: Name?) -> Listing {
  found = @names.list(after, protocol.max_listed + 1)
  Listing {
    has_more: found.size > protocol.max_listed,
    collectors: found.first_items(protocol.max_listed).map(((name, collector)) => Listed {
      name,
      is_connected: @clients.has(collector),
      routes: u64(@table.size_of(collector)),
      stale: u64(@table.stale_of(collector)),
    }),
  }
}

// The reply is the truth about the set with these attributes: how many routes share it, and an id
// that finds it again. It's `not_found` only if no route has them.
spec fn State.tells_of(self, reply: Reply, asked: Attributes?) -> Bool {
  match reply {
    :set(id, count, attributes) => asked == attributes
      and count == @table.sharing(attributes)
      and count > 0
      and @set_numbered(id) == attributes
    :not_found => if asked is some(attributes) { @table.sharing(attributes) == 0 } else { true }
    else => false
  }
}

spec fn State.set_numbered(self, number: u64) -> Attributes? {
  @table.sets.attributes_of(@id_from(number))
}

fn State.describe(self, found: SetId?) -> Reply {
  claim @tells_of(result, if found is some(id) { @table.sets.attributes_of(id) } else { none })

  id = found else return :not_found
  proof @table.count_is_true(id)
  attributes = @table.sets.attributes_of(id) else return :not_found
  :set(@number_of(id), u64(@table.sets.count_of(id)), attributes)
}

// The reply counts the stored sets that have the label, and is the truth about the oldest. It's
// `not_found` only if no route has such a set.
spec fn State.tells_of_label(self, reply: Reply, label: Label) -> Bool {
  match reply {
    :labeled(sets, id, count, attributes) => sets == @table.sets.with_label(label)
      and @table.sets.is_oldest_with(@id_from(id), label)
      and @tells_of(:set(id, count, attributes), attributes)
    :not_found => every who: Collector {
      every prefix: Prefix { @table.route(who, prefix)?.checksum() != label }
    }
    else => false
  }
}

fn State.describe_label(self, label: Label) -> Reply {
  claim @tells_of_label(result, label)

  labeled = @table.sets.find_label(label) else return :not_found
  :set(id, count, attributes) = @describe(labeled.oldest) else never
  :labeled(u64(labeled.sets), id, count, attributes)
}

// The reply is the log's next page after the bookmark, and changes.stet says why that misses
// nothing. An analyst only has to start over if the bookmark isn't this run's, or the log refuses
// it.
spec fn State.tells_changes(self, reply: Reply, bookmark: Bookmark?) -> Bool {
  match reply {
    :changes(sent) => any from: Position {
      @marks(bookmark, from)
        and any page: Page { @table.log.is_next_page(from, page) and @carries(sent, page) }
    }
    :start_over => bookmark is not none and every from: Position {
      if @marks(bookmark, from) { @table.log.refuses(from) }
    }
    else => false
  }
}

spec fn State.marks(self, bookmark: Bookmark?, position: Position) -> Bool {
  given = bookmark else return position == @table.log.start()
  given.run == @run and given.seen == position.seen and given.began == position.began
}

spec fn State.carries(self, sent: ChangePage, page: Page) -> Bool {
  @marks(sent.next, page.next)
    and sent.has_more == page.has_more
    and sent.changes.size == page.changes.size
    and sent.changes.size <= 4000
    and (not sent.has_more or sent.changes.size == 4000)
    and every i, change in page.changes {
      @id_from(sent.changes[i].id) == change.id and sent.changes[i].count == change.count
    }
}

fn State.changes_since(self, bookmark: Bookmark?) -> Reply {
  claim @tells_changes(result, bookmark)

  from = @position_of(bookmark) else return :start_over
  page = @table.log.read(from, protocol.max_page_size) else return :start_over
  :changes(ChangePage {
    next: Bookmark { run: @run, seen: u64(page.next.seen), began: u64(page.next.began) },
    has_more: page.has_more,
    changes: page.changes.map(change => SetCount {
      id: @number_of(change.id),
      count: u64(change.count),
    }),
  })
}

// Returns none for a bookmark that can't have come from this run.
fn State.position_of(self, bookmark: Bookmark?) -> Position? {
  claim every position: Position { (result == position) == @marks(bookmark, position) }

  given = bookmark else return @table.log.start()
  if given.run != @run { return none }
  Position { seen: try Version.of(given.seen), began: try Version.of(given.began) }
}

// A table gives out the same ids in every run, so clients see them mixed with the run's number.
fn State.number_of(self, id: SetId) -> u64 {
  claim @id_from(result) == id

  id.number() ^ @run
}

fn State.id_from(self, number: u64) -> SetId { Id.from_number(number ^ @run) }

// No set can be found by two numbers.
pub proof fn State.numbers_differ(self, a: u64, b: u64) {
  claim (@id_from(a) == @id_from(b)) == (a == b)
}
