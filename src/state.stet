// The state that all connections share. Each operation runs whole, with no other task in between.
import idmap { Id }
import ./arrivals { Arrival }
import ./attributes { Attributes, Label }
import ./changes { Page, Position, Version }
import ./holds { is_due }
import ./names { Name, Names }
import ./prefix { Prefix }
import ./protocol {
  Bookmark, ChangePage, Listed, Listing, Refusal, Reply, Request, SetCount, Status,
}
import ./routes { Collector, RouteTable }
import ./schedule { Schedule }
import ./sets { Hasher, SetId }
import ./signals

pub shared port Shared = State {
  join,
  take_name,
  leave,
  is_connected,
  answer,
  has_departed,
  sweep,
  next_turn,
  expire,
  has_stale,
}

// A batch of no routes would never finish a withdrawal.
pub type BatchSize = Size where it > 0

pub type State {
  table: RouteTable,
  run: u64,  // random, so that what a client kept from an earlier run isn't taken for this one's
  max_routes: Size,  // for each collector
  hold: Duration,  // how long a route may be stale
  clients: Set<Collector> = Set(),  // those that are connected, and haven't been replaced
  last_client: Collector = 0,
  departed: Deque<Collector> = Deque(),  // unnamed clients whose routes are still being withdrawn
  names: Names = Names(),  // each belongs to the last client that took it, even once that has left
  schedule: Schedule = Schedule(),
}
  // README.md promises that an analyst can fall this many freed sets behind.
  claim @table.log.max_freed == 100_000
  // No number is given to two clients, and a client that's connected is never swept.
  claim every client in @clients { client <= @last_client }
  claim every client in @departed { client <= @last_client and not @clients.has(client) }
  // A named collector is never swept whole, and is remembered only while it's connected or has
  // routes.
  claim every who: Collector { @table.is_named(who) == (@names.name_of(who) is not none) }
  claim every client in @departed { not @table.is_named(client) }
  claim every who: Collector {
    if @table.is_named(who) {
      who <= @last_client and (@clients.has(who) or @table.size_of(who) > 0)
    }
  }
  // While it's away all of its routes are stale, and no stale route is due before its turn.
  claim every who: Collector {
    every prefix: Prefix {
      if @table.is_named(who) and not @clients.has(who) and @table.route(who, prefix) is not none {
        @table.due(who, prefix) is not none
      }
    }
  }
  claim every who: Collector {
    every prefix: Prefix {
      if @table.due(who, prefix) is some(time) { @schedule.comes_by(who, time) }
    }
  }
  claim every method { @hold == old @hold }
  // A collector keeps its name for as long as it can act or has routes.
  claim every method {
    every who: Collector {
      if (old @names).name_of(who) is some(name)
          and (@clients.has(who) or @table.size_of(who) > 0) {
        @names.name_of(who) == name
      }
    }
  }
  // For as long as a name is kept, it never goes to a connection that was opened earlier.
  claim every method {
    every name: Name {
      if (old @names).arrival_of(name) is some(before) and @names.arrival_of(name) is some(after) {
        before <= after
      }
    }
  }
  // A client that was replaced never acts again.
  claim every method {
    @last_client >= old @last_client
      and every who in @clients { (old @clients).has(who) or who > old @last_client }
  }
  // No collector is ever past its quota.
  claim every who: Collector { @table.size_of(who) <= @max_routes }
  // Nothing that happens between two of an analyst's requests makes it miss a change.
  claim every method { @run == old @run and @table.log.continues((old @table).log) }
  claim every method { @table.sets.keyed_by() == (old @table).sets.keyed_by() }

pub fn State.new(hasher: Hasher, run: u64, max_routes: Size, hold: Duration) -> State {
  claim result.table.sets.keyed_by() == hasher
  claim result.run == run and result.max_routes == max_routes and result.hold == hold

  State { table: RouteTable(hasher), run, max_routes, hold }
}

// Returns a number that no other client has had. Any client may act as a collector.
fn State.join(edit self) -> Collector {
  claim result > old @last_client and @clients.has(result)
  claim identical(@table, old @table) and @departed.items() == (old @departed).items()

  @last_client += 1
  @clients.add(@last_client)
  @last_client
}

fn State.is_connected(self, client: Collector) -> Bool { @clients.has(client) }

// This has to be the client's first request. It takes over the routes of the last client to have
// the name, and returns how many there are. If that one was opened later, this one has been
// replaced already, and gets none.
fn State.take_name(
  edit self,
  client: Collector,
  arrival: Arrival,
  name: Name,
  now: MonotonicTime,
) -> Size? {
  claim (result is none) == ((old @names).arrival_of(name) is some(last) and last > arrival)
  claim if result is some(routes) {
    @names.name_of(client) == name
      and @names.arrival_of(name) == arrival
      and @clients.has(client)
      and routes == @table.size_of(client)
  } else {
    not @clients.has(client) and identical(self, State { ..old self, clients: @clients })
  }

  claim @table.has_sets_of(old @table)

  // Whoever lost the name can no longer act, and that's a break. Nobody else is touched.
  claim every who: Collector {
    if result is not none and (old @names).name_of(who) == name {
      not @clients.has(who) and @table.size_of(who) == 0 and @has_held(client, old self, who, now)
    } else if who != client {
      @clients.has(who) == (old @clients).has(who)
        and @names.name_of(who) == (old @names).name_of(who)
        and @table.has_routes_of(who, old @table, who)
    }
  }

  claim (result else 0) == 0 or any who: Collector { (old @names).name_of(who) == name }

  if not @clients.has(client) or @table.has(client) { panic("this is the client's first request") }

  if @names.arrival_of(name) is some(last) and last > arrival {
    @clients.swap_remove(client)
    return none
  }

  if @names.give(name, client, arrival) is some(earlier) {
    @clients.swap_remove(earlier)
    @table.hand_over(earlier, client)
    if @schedule.remove(earlier) is some(turn) { @schedule.add(client, turn) }
    start_hold(edit @table, edit @schedule, client, now + @hold)
    signals.replacement_of(earlier).wake_all()
    signals.none_stale.wake_all()  // The earlier client may be waiting, and now has no routes.
  } else {
    @table.add_named(client)
  }

  @table.size_of(client)
}

// The collector has every route that `who` had, and all are stale. Those that were fresh are due
// when the hold is over, and the rest keep their times.
spec fn State.has_held(
  self,
  collector: Collector,
  earlier: State,
  who: Collector,
  now: MonotonicTime,
) -> Bool {
  every prefix: Prefix {
    @table.route(collector, prefix) == earlier.table.route(who, prefix)
      and (@table.route(collector, prefix) is none
        or @table.due(collector, prefix) == (earlier.table.due(who, prefix) else (now + @hold)))
  }
}

fn State.leave(edit self, client: Collector, now: MonotonicTime) {
  claim every who: Collector {
    @clients.has(who) == ((old @clients).has(who) and who != client)
  }

  spec was_connected = (old @clients).has(client)
  spec was_named = (old @names).name_of(client) is not none
  claim @departed.items()
    == (old @departed).items() + if was_connected and not was_named { [client] } else { [] }
  claim if was_connected and was_named {
    @has_held(client, old self, client, now)
      and @table.has_sets_of(old @table)
      and every who: Collector { who == client or @table.has_routes_of(who, old @table, who) }
  } else {
    identical(@table, old @table)
  }

  // It may have been replaced, and a cleanup can run twice.
  if not @clients.swap_remove(client) { return }

  if @names.name_of(client) is none {
    @departed.push_back(client)
    signals.departure.wake_all()
  } else if @table.size_of(client) > 0 {
    start_hold(edit @table, edit @schedule, client, now + @hold)
  } else {
    forget(edit @table, edit @schedule, edit @names, client)
  }
}

// A named collector has had a break.
fn start_hold(
  edit table: RouteTable,
  edit schedule: Schedule,
  collector: Collector,
  until: MonotonicTime,
) {
  proved require table.is_named(collector)
  claim table.differs_in_dues(old table, collector)
  claim every prefix: Prefix {
    table.due(collector, prefix)
      == if table.route(collector, prefix) is none {
        none
      } else {
        some((old table).due(collector, prefix) else until)
      }
  }

  claim schedule.comes_by(collector, until)
  claim every who: Collector {
    every time: MonotonicTime {
      if (old schedule).comes_by(who, time) { schedule.comes_by(who, time) }
    }
  }

  table.make_stale(collector, until)
  schedule.add(collector, until)
  signals.new_turn.wake_all()
}

// A named collector has no connection and no routes.
fn forget(
  edit table: RouteTable,
  edit schedule: Schedule,
  edit names: Names,
  collector: Collector,
) {
  proved require table.size_of(collector) == 0

  table.forget(collector)
  schedule.remove(collector)
  names.forget(collector)
}

fn State.has_departed(self) -> Bool { not @departed.is_empty() }

fn State.sweep(edit self, batch_size: BatchSize) {
  // The first client in line loses a whole batch of routes, or all that it has left. It leaves the
  // line only when it has none, and otherwise goes to the back.
  claim if (old @departed).first() is some(client) {
    @table.size_of(client) == max((old @table).size_of(client) - batch_size, 0)
      and @departed.items()
        == (old @departed).items()[1..] + if @table.size_of(client) > 0 { [client] } else { [] }
  }

  // So each batch leaves less to do.
  claim if (old @departed).first() is some(client) {
    @table.size_of(client) < (old @table).size_of(client) or @departed.size < old @departed.size
  }

  // A client that's connected keeps every route.
  claim every who in @clients {
    every prefix: Prefix { @table.route(who, prefix) == (old @table).route(who, prefix) }
  }

  // So does a named one that's away, and none of them becomes stale or due.
  claim every who: Collector {
    if @clients.has(who) or (old @table).is_named(who) {
      @table.has_routes_of(who, old @table, who)
    }
  }

  client = @departed.pop_front() else return
  if not @table.withdraw_some(client, batch_size) { @departed.push_back(client) }
}

fn State.next_turn(self) -> MonotonicTime? {
  // The sweeper never sleeps past a route's time.
  claim every who: Collector {
    every prefix: Prefix {
      if @table.due(who, prefix) is some(time) {
        result is some(turn) and turn <= max(time, @schedule.clock)
      }
    }
  }

  @schedule.next_turn()
}

spec fn State.has_due(self, now: MonotonicTime) -> Bool {
  any who: Collector {
    any prefix: Prefix { is_due(@table.due(who, prefix), now) }
  }
}

// Withdraws a batch of the due routes of the collector whose turn it is.
fn State.expire(edit self, now: MonotonicTime, batch_size: BatchSize) {
  claim @table.lost_only_due(old @table, now)

  // A batch that finds nothing due changes no set.
  claim (old self).has_due(now) or @table.has_sets_of(old @table)

  // Otherwise some collector has its turn, and loses a whole batch or leaves the line. The rest
  // keep their places, so each batch leaves less to do.
  claim if (old self).has_due(now) and (old @schedule).clock <= now {
    any who: Collector {
      (old @schedule).comes_by(who, now)
        and (@table.size_of(who) == (old @table).size_of(who) - batch_size
          or not @schedule.comes_by(who, now))
        and every other: Collector {
          other == who or @schedule.turn_of(other) == (old @schedule).turn_of(other)
        }
    }
  }

  collector = @schedule.pop_due(now) else return
  if @table.withdraw_due(collector, now, batch_size) is some(next) {
    @schedule.add(collector, next)
  }

  if @table.stale_of(collector) == 0 { signals.none_stale.wake_all() }
  if @table.size_of(collector) == 0 and not @clients.has(collector) {
    forget(edit @table, edit @schedule, edit @names, collector)
  }
}

// Makes the collector's stale routes due, and returns how many there are.
fn State.end_table(edit self, collector: Collector) -> Size {
  if not @has_stale(collector) { return 0 }
  @table.make_due(collector)
  @schedule.add(collector, MonotonicTime.distant_past())
  signals.new_turn.wake_all()
  @table.stale_of(collector)
}

fn State.has_stale(self, collector: Collector) -> Bool { @table.stale_of(collector) > 0 }

// Returns none for an update that was applied. `number` counts the client's requests from 1.
fn State.answer(
  edit self,
  client: Collector,
  number: Size,
  request: Request,
  has_memory: Bool,
) -> Reply? {
  // A client that has been replaced is only told so.
  spec is_connected = (old @clients).has(client)
  claim if not is_connected {
    result == Reply.goodbye(:replaced) and identical(self, old self)
  }

  // A question changes nothing, and nor does an announcement that's refused.
  claim if result is not none and request is not :end_table { identical(self, old self) }

  claim identical(self, State { ..old self, table: @table, schedule: @schedule })
  claim request is :end_table or identical(@schedule, old @schedule)

  // An update is applied unless there's a reason to refuse it.
  claim if is_connected and request is :withdraw(_) { result is none }
  claim if is_connected and request is :announce(attributes, prefixes) {
    match (old self).reason_to_refuse(client, attributes, prefixes, has_memory) {
      some(reason) => result == Reply.refused(reason, u64(number))
      none => result is none
    }
  }

  // However short memory is, a collector can use the room that it holds for a set that's stored.
  claim if is_connected
      and request is :announce(attributes, prefixes)
      and (old @table).sharing(attributes) > 0
      and (old @table).size_of(client) + (old @table).would_add(client, prefixes)
        <= min((old @table).capacity_of(client), @max_routes) {
    result is none
  }

  // An update changes the routes that it names, of the client that sent it, and no others.
  claim if result is none {
    every who: Collector {
      every prefix: Prefix {
        @table.route(who, prefix) == match request {
          :announce(attributes, prefixes) if who == client and prefixes.has(prefix) =>
            some(attributes)
          :withdraw(prefixes) if who == client and prefixes.has(prefix) => none
          else => (old @table).route(who, prefix)
        }
      }
    }
  }

  // Those that it names are no longer stale, and the others keep their times.
  claim if result is none {
    every who: Collector {
      every prefix: Prefix {
        @table.due(who, prefix) == match request {
          :announce(_, prefixes) | :withdraw(prefixes) if who == client and prefixes.has(prefix) =>
            none
          else => (old @table).due(who, prefix)
        }
      }
    }
  }

  // Announcing routes as they are is never refused, and no analyst can tell that it happened.
  claim if is_connected
      and request is :announce(attributes, prefixes)
      and prefixes.size > 0
      and every prefix in prefixes { (old @table).route(client, prefix) == attributes } {
    result is none and @table.has_sets_of(old @table)
  }

  // An end of table makes the client's stale routes due, and leaves its fresh ones fresh.
  claim if is_connected and request is :end_table {
    result == Reply.table_ended(u64((old @table).stale_of(client)))
      and @table.differs_in_dues(old @table, client)
      and every prefix: Prefix {
        @table.due(client, prefix)
          == if (old @table).due(client, prefix) is none {
            none
          } else {
            some(MonotonicTime.distant_past())
          }
      }
  }

  // An analyst is told the true count, however it names the set.
  claim if is_connected and request is :find_set(attributes) {
    result is some(reply) and @tells_of(reply, attributes)
  }

  claim if is_connected and request is :get_route(prefix) {
    result is some(reply) and @tells_of(reply, @table.route(client, prefix))
  }

  claim if is_connected and request is :get_set(id) {
    result is some(reply) and @tells_of(reply, @set_numbered(id))
  }

  claim if is_connected and request is :find_label(label) {
    result is some(reply) and @tells_of_label(reply, label)
  }

  claim if is_connected and request is :get_changes(bookmark) {
    result is some(reply) and @tells_changes(reply, bookmark)
  }

  claim if is_connected and (old self).reply_to(client, request) is some(reply) {
    identical(result, some(reply))
  }

  if not @clients.has(client) { return :goodbye(:replaced) }

  match request {
    :announce(attributes, prefixes) => {
      if @refusal(client, attributes, prefixes, has_memory) is some(refusal) {
        return :refused(refusal, u64(number))
      }

      @table.announce(client, attributes, prefixes)
      none
    }
    :withdraw(prefixes) => {
      @table.withdraw(client, prefixes)
      none
    }
    :end_table => :table_ended(u64(@end_table(client)))
    else => @reply_to(client, request)
  }
}

// Answers a request that changes nothing, and returns none for any other.
fn State.reply_to(self, client: Collector, request: Request) -> Reply? {
  claim (result is none) == (request is :announce(_, _) | :withdraw(_) | :end_table)

  match request {
    :status => :status(@status(client))
    :get_set(id) => @describe(@id_from(id))
    :find_set(attributes) => @describe(@table.sets.find(attributes))
    :get_route(prefix) => @describe(@table.set_of(client, prefix))
    :find_label(label) => @describe_label(label)
    :get_changes(bookmark) => @changes_since(bookmark)
    :list_collectors(after) => :collectors(@listing(after))
    :name(_) => :goodbye(:malformed)  // One that comes first goes to take_name.
    :announce(_, _) | :withdraw(_) | :end_table => none
  }
}

// Only an announcement that needs more room is refused, so a collector that's at a limit can still
// move its routes between the sets that are stored, and replace those that it has withdrawn.
fn State.refusal(
  self,
  client: Collector,
  attributes: Attributes,
  prefixes: [Prefix],
  has_memory: Bool,
) -> Refusal? {
  claim result == @reason_to_refuse(client, attributes, prefixes, has_memory)

  proof @table.found_if_used(attributes)
  room = @max_routes - @table.size_of(client)
  if has_memory and prefixes.size <= room { return none }  // This usual case needs no lookups.

  added = @table.count_new(client, prefixes)
  if added > room { return :too_many_routes }

  spare = @table.capacity_of(client) - @table.size_of(client)
  if not has_memory and (added > spare or @table.sets.find(attributes) is none) {
    return :out_of_memory
  }

  none
}

spec fn State.reason_to_refuse(
  self,
  client: Collector,
  attributes: Attributes,
  prefixes: [Prefix],
  has_memory: Bool,
) -> Refusal? {
  size_after = @table.size_of(client) + @table.would_add(client, prefixes)
  if size_after > @max_routes { return :too_many_routes }

  outgrows_table = size_after > @table.capacity_of(client)
  adds_set = @table.sharing(attributes) == 0
  if not has_memory and (outgrows_table or adds_set) { :out_of_memory } else { none }
}

fn State.status(self, client: Collector) -> Status {
  Status {
    own_routes: u64(@table.size_of(client)),
    routes: u64(@table.size()),
    sets: u64(@table.sets.size()),
    clients: u64(@clients.size),
  }
}

fn State.listing(self, after: Name?) -> Listing {
  found = @names.list(after, protocol.max_listed + 1)
  Listing {
    has_more: found.size > protocol.max_listed,
    collectors: found.first_items(protocol.max_listed).map(((name, collector)) => Listed {
      name,
      is_connected: @clients.has(collector),
      routes: u64(@table.size_of(collector)),
      stale: u64(@table.stale_of(collector)),
    }),
  }
}

// The reply is the truth about the set with these attributes: how many routes share it, and an id
// that finds it again. It's `not_found` only if no route has them.
spec fn State.tells_of(self, reply: Reply, asked: Attributes?) -> Bool {
  match reply {
    :set(id, count, attributes) => asked == attributes
      and count == @table.sharing(attributes)
      and count > 0
      and @set_numbered(id) == attributes
    :not_found => if asked is some(attributes) { @table.sharing(attributes) == 0 } else { true }
    else => false
  }
}

spec fn State.set_numbered(self, number: u64) -> Attributes? {
  @table.sets.attributes_of(@id_from(number))
}

fn State.describe(self, found: SetId?) -> Reply {
  claim @tells_of(result, if found is some(id) { @table.sets.attributes_of(id) } else { none })

  id = found else return :not_found
  proof @table.count_is_true(id)
  attributes = @table.sets.attributes_of(id) else return :not_found
  :set(@number_of(id), u64(@table.sets.count_of(id)), attributes)
}

// The reply counts the stored sets that have the label, and is the truth about the oldest. It's
// `not_found` only if no route has such a set.
spec fn State.tells_of_label(self, reply: Reply, label: Label) -> Bool {
  match reply {
    :labeled(sets, id, count, attributes) => sets == @table.sets.with_label(label)
      and @table.sets.is_oldest_with(@id_from(id), label)
      and @tells_of(:set(id, count, attributes), attributes)
    :not_found => every who: Collector {
      every prefix: Prefix { @table.route(who, prefix)?.checksum() != label }
    }
    else => false
  }
}

fn State.describe_label(self, label: Label) -> Reply {
  claim @tells_of_label(result, label)

  labeled = @table.sets.find_label(label) else return :not_found
  :set(id, count, attributes) = @describe(labeled.oldest) else never
  :labeled(u64(labeled.sets), id, count, attributes)
}

// The reply is the log's next page after the bookmark, and changes.stet says why that misses
// nothing. An analyst only has to start over if the bookmark isn't this run's, or the log refuses
// it.
spec fn State.tells_changes(self, reply: Reply, bookmark: Bookmark?) -> Bool {
  match reply {
    :changes(sent) => any from: Position {
      @marks(bookmark, from)
        and any page: Page { @table.log.is_next_page(from, page) and @carries(sent, page) }
    }
    :start_over => bookmark is not none and every from: Position {
      if @marks(bookmark, from) { @table.log.refuses(from) }
    }
    else => false
  }
}

spec fn State.marks(self, bookmark: Bookmark?, position: Position) -> Bool {
  given = bookmark else return position == @table.log.start()
  given.run == @run and given.seen == position.seen and given.began == position.began
}

spec fn State.carries(self, sent: ChangePage, page: Page) -> Bool {
  @marks(sent.next, page.next)
    and sent.has_more == page.has_more
    and sent.changes.size == page.changes.size
    and sent.changes.size <= 4000
    and (not sent.has_more or sent.changes.size == 4000)
    and every i, change in page.changes {
      @id_from(sent.changes[i].id) == change.id and sent.changes[i].count == change.count
    }
}

fn State.changes_since(self, bookmark: Bookmark?) -> Reply {
  claim @tells_changes(result, bookmark)

  from = @position_of(bookmark) else return :start_over
  page = @table.log.read(from, protocol.max_page_size) else return :start_over
  :changes(ChangePage {
    next: Bookmark { run: @run, seen: u64(page.next.seen), began: u64(page.next.began) },
    has_more: page.has_more,
    changes: page.changes.map(change => SetCount {
      id: @number_of(change.id),
      count: u64(change.count),
    }),
  })
}

// Returns none for a bookmark that can't have come from this run.
fn State.position_of(self, bookmark: Bookmark?) -> Position? {
  claim every position: Position { (result == position) == @marks(bookmark, position) }

  given = bookmark else return @table.log.start()
  if given.run != @run { return none }
  Position { seen: try Version.of(given.seen), began: try Version.of(given.began) }
}

// A table gives out the same ids in every run, so clients see them mixed with the run's number.
fn State.number_of(self, id: SetId) -> u64 {
  claim @id_from(result) == id

  id.number() ^ @run
}

fn State.id_from(self, number: u64) -> SetId { Id.from_number(number ^ @run) }

// No set can be found by two numbers.
pub proof fn State.numbers_differ(self, a: u64, b: u64) {
  claim (@id_from(a) == @id_from(b)) == (a == b)
}

// Two servers that hold the same data under different secrets give the same reply to any request.
// That an update leaves them holding the same data is only tested.
pub fn keeps_secret(
  edit a: State,
  edit b: State,
  client: Collector,
  number: Size,
  request: Request,
  has_memory: Bool,
) -> Bool fails nothing {
  proved require a.table.looks_like(b.table)
    and a.run == b.run
    and a.max_routes == b.max_routes
    and identical(a.clients, b.clients)
    and identical(a.names, b.names)
  claim result

  // This is the only question whose answer is looked up by a hash.
  proof if request is :find_set(attributes) {
    sets.finds_the_same(a.table.sets, b.table.sets, attributes)
  }

  prove identical(a.reply_to(client, request), b.reply_to(client, request))
  proof if request is :announce(attributes, prefixes) {
    routes.adds_the_same(a.table, b.table, client, prefixes)
    a.table.found_if_used(attributes)
    b.table.found_if_used(attributes)
  }

  a.answer(client, number, request, has_memory) == b.answer(client, number, request, has_memory)
}
