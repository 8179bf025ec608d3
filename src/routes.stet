// Every collector's routes, and the sets that they refer to.
import ./attributes { Attributes }
import ./changes { Change, ChangeLog }
import ./holds { Holds, is_due }
import ./prefix { Prefix }
import ./sets { Hasher, SetId, SetTable }
import ./sparse { ShrinkingMap }

pub type Collector = Int

type Routes = Map<Prefix, SetId>

// One collector's routes. Only `link` and `unlink` add or remove any, and they keep the other
// fields in step.
type Feed {
  routes: Routes = Map(),
  // How many routes the collector may have while memory is short. Any more are refused then. It's
  // the most that it has had since `routes` last shrank, so that many take no more memory.
  capacity_when_full: Size = 0,
  holds: Holds? = none,  // only for a named collector
}

spec fn users(routes: Routes, id: SetId) -> Int { routes.values().count(used => used == id) }

pub type RouteTable {
  pub readonly sets: SetTable,
  pub readonly log: ChangeLog,
  collectors: ShrinkingMap<Collector, Feed> = ShrinkingMap(),
  total: Size = 0,  // There can be too many collectors to add up their routes for each status.
}
  claim @total == @collectors.map.values().sum(feed => feed.routes.size)
  // A set's count is the number of live routes that use it. That's 0 if it isn't stored.
  claim every id: SetId {
    @sets.count_of(id) == @collectors.map.values().sum(feed => users(feed.routes, id))
  }
  claim every who: Collector { @size_of(who) <= @capacity_of(who) }
  claim every _, feed in @collectors.map { has_slots(feed.routes, feed.holds) }
  // Every change to a count is logged, and no update makes a reader of the log miss one.
  claim every id: SetId { @log.count_of(id) == @sets.count_of(id) }
  claim every method { @log.continues(old @log) }
  claim every method { @sets.keyed_by() == (old @sets).keyed_by() }

pub spec fn RouteTable.looks_like(self, other: RouteTable) -> Bool {
  @sets.looks_like(other.sets)
    and identical(@log, other.log)
    and identical(@collectors.map, other.collectors.map)
    and @total == other.total
}

// An analyst would see no difference: each id has the same set and count, and no change is listed.
pub spec fn RouteTable.has_sets_of(self, other: RouteTable) -> Bool {
  identical(@log, other.log) and every id: SetId {
    @sets.attributes_of(id) == other.sets.attributes_of(id)
      and @sets.count_of(id) == other.sets.count_of(id)
  }
}

// The collector has the routes that `who` has in the other table, and they're due at the same
// times.
pub spec fn RouteTable.has_routes_of(
  self,
  collector: Collector,
  other: RouteTable,
  who: Collector,
) -> Bool {
  @size_of(collector) == other.size_of(who)
    and @is_named(collector) == other.is_named(who)
    and every prefix: Prefix {
      @route(collector, prefix) == other.route(who, prefix)
        and @due(collector, prefix) == other.due(who, prefix)
    }
}

// The log remembers the last `max_freed` sets that were freed.
pub fn RouteTable.new(hasher: Hasher, max_freed: Size = 100_000) -> RouteTable {
  claim result.sets.keyed_by() == hasher and result.log.max_freed == max_freed
  claim every who: Collector { result.size_of(who) == 0 and not result.has(who) }

  RouteTable { sets: SetTable(hasher), log: ChangeLog(max_freed) }
}

pub fn RouteTable.size(self) -> Size { @total }

pub fn RouteTable.size_of(self, collector: Collector) -> Size {
  @collectors.get(collector)?.routes.size else 0
}

pub fn RouteTable.stale_of(self, collector: Collector) -> Size {
  @collectors.get(collector)?.holds?.stale else 0
}

// Whether the collector has announced a route or taken a name, and hasn't been forgotten since.
pub fn RouteTable.has(self, collector: Collector) -> Bool { @collectors.map.has(collector) }

pub spec fn RouteTable.is_named(self, collector: Collector) -> Bool {
  @collectors.get(collector) is some(feed) and feed.holds is not none
}

// How many routes the collector can have without taking any more memory, and so may have while
// that's short.
pub fn RouteTable.capacity_of(self, collector: Collector) -> Size {
  @collectors.get(collector)?.capacity_when_full else 0
}

pub fn RouteTable.set_of(self, collector: Collector, prefix: Prefix) -> SetId? {
  // A route's reference always finds its set.
  claim (result is not none) == (@route(collector, prefix) is not none)
  claim if result is some(id) { @sets.attributes_of(id) == @route(collector, prefix) }

  (try @collectors.get(collector)).routes.get(prefix)
}

// How many routes announcing these prefixes would add.
pub fn RouteTable.count_new(self, collector: Collector, prefixes: [Prefix]) -> Size {
  claim result == @would_add(collector, prefixes)

  var added = Set<Prefix>()
  for at, prefix in prefixes {
    invariant added.size == @would_add(collector, prefixes[..at])
    invariant every other: Prefix {
      added.has(other) == (prefixes[..at].has(other) and @set_of(collector, other) is none)
    }

    if @set_of(collector, prefix) is none { added.add(prefix) }
  }

  added.size
}

pub spec fn RouteTable.would_add(self, collector: Collector, prefixes: [Prefix]) -> Int {
  claim 0 <= result <= prefixes.size
  claim (result == 0) == every prefix in prefixes { @route(collector, prefix) is not none }

  last = prefixes.last() else return 0
  earlier = prefixes[..prefixes.size - 1]
  @would_add(collector, earlier) + Int(@route(collector, last) is none and not earlier.has(last))
}

pub proof fn adds_the_same(a: RouteTable, b: RouteTable, collector: Collector, prefixes: [Prefix]) {
  require a.looks_like(b)
  claim a.would_add(collector, prefixes) == b.would_add(collector, prefixes)

  if prefixes.size > 0 {
    adds_the_same(a, b, collector, prefixes[..prefixes.size - 1])
  }
}

// No set that a route uses has been freed.
proof fn used_sets_are_stored(table: RouteTable) {
  claim every who: Collector {
    every prefix: Prefix {
      if table.collectors.get(who) is some(feed) and feed.routes.get(prefix) is some(id) {
        table.sets.count_of(id) > 0
      }
    }
  }
}

// The attributes of a route, or none if it isn't live.
pub spec fn RouteTable.route(self, collector: Collector, prefix: Prefix) -> Attributes? {
  if @collectors.get(collector) is some(feed) { route_in(feed.routes, @sets, prefix) } else { none }
}

spec fn route_in(routes: Routes, sets: SetTable, prefix: Prefix) -> Attributes? {
  if routes.get(prefix) is some(id) { sets.attributes_of(id) } else { none }
}

// When a stale route is due. That's none if it's fresh, or isn't live.
pub spec fn RouteTable.due(self, collector: Collector, prefix: Prefix) -> MonotonicTime? {
  if @collectors.get(collector) is some(feed) {
    due_in(feed.routes, feed.holds, prefix)
  } else {
    none
  }
}

spec fn due_in(routes: Routes, holds: Holds?, prefix: Prefix) -> MonotonicTime? {
  at = routes.position(prefix) else return none
  if holds is some(held) and at < held.dues.size { held.dues[at] } else { none }
}

spec fn has_slots(routes: Routes, holds: Holds?) -> Bool {
  if holds is some(held) { held.dues.size == routes.size } else { true }
}

// How many live routes have these attributes. This looks at the routes, and not at any count.
pub spec fn RouteTable.sharing(self, attributes: Attributes) -> Int {
  @collectors.map.values().sum(feed => sharing_in(feed.routes, @sets, attributes))
}

spec fn sharing_in(routes: Routes, sets: SetTable, attributes: Attributes) -> Int {
  routes.values().count(id => sets.attributes_of(id) == attributes)
}

// A stored set's count is the number of routes that have its attributes.
pub proof fn RouteTable.count_is_true(self, id: SetId) {
  claim if @sets.attributes_of(id) is some(attributes) {
    @sets.count_of(id) == @sharing(attributes)
  }

  attributes = @sets.attributes_of(id) else return
  prove every other: SetId { (@sets.attributes_of(other) == attributes) == (other == id) }
  prove every feed in @collectors.map.values() {
    sharing_in(feed.routes, @sets, attributes) == users(feed.routes, id)
  }
}

// A set is found exactly when some route has its attributes.
pub proof fn RouteTable.found_if_used(self, attributes: Attributes) {
  claim (@sets.find(attributes) is none) == (@sharing(attributes) == 0)

  if @sets.find(attributes) is some(id) { @count_is_true(id) }
}

// Gives the collector a fresh route to each prefix, in place of any that it had.
pub fn RouteTable.announce(
  edit self,
  collector: Collector,
  attributes: Attributes,
  prefixes: [Prefix],
) {
  claim every who: Collector {
    every prefix: Prefix {
      @route(who, prefix)
        == if who == collector and prefixes.has(prefix) {
          some(attributes)
        } else {
          (old self).route(who, prefix)
        }
    }
  }

  claim every who: Collector {
    @size_of(who)
      == (old self).size_of(who)
        + if who == collector { (old self).would_add(who, prefixes) } else { 0 }
  }

  claim @capacity_of(collector) == max((old self).capacity_of(collector), @size_of(collector))

  claim every who: Collector { @is_named(who) == (old self).is_named(who) }
  claim every who: Collector {
    every prefix: Prefix {
      @due(who, prefix)
        == if who == collector and prefixes.has(prefix) {
          none
        } else {
          (old self).due(who, prefix)
        }
    }
  }

  claim if every prefix in prefixes { (old self).route(collector, prefix) == attributes } {
    @has_sets_of(old self)
  }

  proof used_sets_are_stored(self)

  // This reference keeps the set while the routes are moved to it, so it's hashed only once.
  id = @sets.acquire(attributes)
  edit feed = @collectors.get_or_insert(collector, Feed {})
  proof adds_what_is_missing(old self, collector, feed.routes, prefixes)
  others = @total - feed.routes.size
  changed = feed.link(edit @sets, id, prefixes)
  @total = Size.of(others + feed.routes.size) else panic("every route is in memory")
  @sets.release(id)
  record_changes(edit @log, @sets, changed)
  proof used_sets_are_stored(self)
}

// Removes the collector's route to each prefix, if it has one.
pub fn RouteTable.withdraw(edit self, collector: Collector, prefixes: [Prefix]) {
  claim every who: Collector {
    every prefix: Prefix {
      @route(who, prefix)
        == if who == collector and prefixes.has(prefix) {
          none
        } else {
          (old self).route(who, prefix)
        }
    }
  }

  claim every who: Collector { @size_of(who) <= (old self).size_of(who) }
  claim if are_distinct(prefixes)
      and every prefix in prefixes { (old self).set_of(collector, prefix) is not none } {
    @size_of(collector) == (old self).size_of(collector) - prefixes.size
  }

  claim every who: Collector {
    @is_named(who) == (old self).is_named(who)
      and (who == collector or @size_of(who) == (old self).size_of(who))
  }

  claim every who: Collector {
    every prefix: Prefix {
      @due(who, prefix)
        == if who == collector and prefixes.has(prefix) {
          none
        } else {
          (old self).due(who, prefix)
        }
    }
  }

  claim if prefixes.is_empty() { @has_sets_of(old self) }

  // The collector keeps the room of the routes that it withdraws, until few are left.
  claim @capacity_of(collector) == (old self).capacity_of(collector)
    or @size_of(collector) < (old self).capacity_of(collector) / 8

  edit feed = @collectors.get(collector) else return
  others = @total - feed.routes.size
  changed = feed.unlink(edit @sets, prefixes)
  @total = others + feed.routes.size
  record_changes(edit @log, @sets, changed)
  proof used_sets_are_stored(self)
}

// Withdraws up to `limit` of the collector's routes, and returns true once it has none left. Those
// that are still waiting stay live, and so keep their sets.
pub fn RouteTable.withdraw_some(edit self, collector: Collector, limit: Size) -> Bool {
  claim @size_of(collector) == max((old self).size_of(collector) - limit, 0)
  claim result == (@size_of(collector) == 0)
  claim if result {
    every prefix: Prefix { @route(collector, prefix) is none }
  }

  claim every who: Collector {
    every prefix: Prefix {
      @route(who, prefix) == (old self).route(who, prefix)
        or (who == collector and @route(who, prefix) is none)
    }
  }

  claim every who: Collector { @size_of(who) <= (old self).size_of(who) }
  claim every who: Collector { who == collector or @has_routes_of(who, old self, who) }
  claim (old self).is_named(collector) or not @is_named(collector)

  feed = @collectors.get(collector) else return true
  routes = feed.routes

  // A Map gives up its last entries most cheaply.
  batch =
    List.filled_by(min(limit, routes.size), index => copy routes.key_at(routes.size - 1 - index))
  @withdraw(collector, batch)
  if @size_of(collector) > 0 { return false }
  @forget(collector)
  true
}

pub fn RouteTable.forget(edit self, collector: Collector) {
  proved require @size_of(collector) == 0
  claim not @has(collector) and @has_sets_of(old self)
  claim every who: Collector { who == collector or @has_routes_of(who, old self, who) }

  @collectors.remove(collector)
}

// Adds a collector whose routes can become stale.
pub fn RouteTable.add_named(edit self, collector: Collector) {
  proved require not @has(collector)
  claim @is_named(collector) and @size_of(collector) == 0 and @has_sets_of(old self)
  claim every who: Collector { who == collector or @has_routes_of(who, old self, who) }

  @collectors.put(collector, Feed { holds: Holds() })
}

// Gives a new collector all that another one has.
pub fn RouteTable.hand_over(edit self, from: Collector, to: Collector) {
  proved require @has(from) and not @has(to)
  claim @has_routes_of(to, old self, from) and not @has(from) and @has_sets_of(old self)
  claim every who: Collector {
    who == from or who == to or @has_routes_of(who, old self, who)
  }

  feed = @collectors.remove(from) else never
  @collectors.put(to, feed)
}

// Makes a named collector's fresh routes stale. They're due at `until`.
pub fn RouteTable.make_stale(edit self, collector: Collector, until: MonotonicTime) {
  proved require @is_named(collector)
  claim @differs_in_dues(old self, collector)
  claim every prefix: Prefix {
    @due(collector, prefix)
      == if @route(collector, prefix) is none {
        none
      } else {
        some((old self).due(collector, prefix) else until)
      }
  }

  proof used_sets_are_stored(self)
  edit feed = @collectors.get(collector) else return
  if edit feed.holds is some(holds) { holds.make_stale(until) }
}

// Only the times at which this collector's routes are due may have changed.
pub spec fn RouteTable.differs_in_dues(self, earlier: RouteTable, collector: Collector) -> Bool {
  @has_sets_of(earlier)
    and @size_of(collector) == earlier.size_of(collector)
    and @is_named(collector) == earlier.is_named(collector)
    and (every prefix: Prefix {
      @route(collector, prefix) == earlier.route(collector, prefix)
    })
    and every who: Collector { who == collector or @has_routes_of(who, earlier, who) }
}

// Makes the collector's stale routes due, whatever the time is.
pub fn RouteTable.make_due(edit self, collector: Collector) {
  claim @differs_in_dues(old self, collector)
  claim @stale_of(collector) == (old self).stale_of(collector)
  claim every prefix: Prefix {
    @due(collector, prefix)
      == if (old self).due(collector, prefix) is none {
        none
      } else {
        some(MonotonicTime.distant_past())
      }
  }

  edit feed = @collectors.get(collector) else return
  if edit feed.holds is some(holds) { holds.make_due() }
}

// Each route is as it was, unless it was due and has been withdrawn.
pub spec fn RouteTable.lost_only_due(self, earlier: RouteTable, now: MonotonicTime) -> Bool {
  every who: Collector {
    every prefix: Prefix {
      (@route(who, prefix) == earlier.route(who, prefix)
          and @due(who, prefix) == earlier.due(who, prefix))
        or (is_due(earlier.due(who, prefix), now) and @route(who, prefix) is none)
    }
  }
}

// Withdraws up to `limit` of the collector's routes that are due. Returns when to call this again,
// or none if it has no stale routes left.
pub fn RouteTable.withdraw_due(
  edit self,
  collector: Collector,
  now: MonotonicTime,
  limit: Size,
) -> MonotonicTime? {
  claim @lost_only_due(old self, now)
  claim every who: Collector { who == collector or @has_routes_of(who, old self, who) }
  claim @is_named(collector) == (old self).is_named(collector)
  claim @size_of(collector) <= (old self).size_of(collector)
  claim @size_of(collector) == (old self).size_of(collector) - limit or not is_due(result, now)
  claim every prefix: Prefix {
    if @due(collector, prefix) is some(time) { result is some(next) and next <= max(time, now) }
  }

  claim if every prefix: Prefix { not is_due((old self).due(collector, prefix), now) } {
    @has_sets_of(old self)
  }

  batch = @find_due(collector, now, limit)
  prove if batch.size > 0 { is_due((old self).due(collector, batch[0]), now) }
  @withdraw(collector, batch)
  if batch.size == limit { now } else { @earliest(collector) }
}

// Returns `limit` of the collector's routes that are due, or all of them if there are fewer.
fn RouteTable.find_due(
  edit self,
  collector: Collector,
  now: MonotonicTime,
  limit: Size,
) -> List<Prefix> {
  claim @has_sets_of(old self) and every who: Collector { @has_routes_of(who, old self, who) }
  claim are_distinct(result)
  claim every prefix in result { is_due(@due(collector, prefix), now) }
  claim result.size == limit or every prefix: Prefix {
    if is_due(@due(collector, prefix), now) { result.has(prefix) }
  }

  edit feed = @collectors.get(collector) else return []
  edit holds = feed.holds else return []
  holds.find_due(now, limit).map(at => copy feed.routes.key_at(at))
}

// When the first of the collector's stale routes is due.
fn RouteTable.earliest(self, collector: Collector) -> MonotonicTime? {
  claim every prefix: Prefix {
    if @due(collector, prefix) is some(time) { result is some(first) and first <= time }
  }

  claim result is none or any prefix: Prefix { @due(collector, prefix) == result }

  feed = try @collectors.get(collector)
  holds = try feed.holds
  prove every at, due in holds.dues { @due(collector, feed.routes.key_at(at)) == due }
  holds.earliest()
}

// The references to each set that aren't from these routes are as they were, and so are the
// secret and every set that's still stored.
spec fn leaves_the_rest(
  routes: Routes,
  sets: SetTable,
  old_routes: Routes,
  old_sets: SetTable,
) -> Bool {
  sets.keyed_by() == old_sets.keyed_by() and every id: SetId {
    sets.count_of(id) - users(routes, id) == old_sets.count_of(id) - users(old_routes, id)
      and (sets.count_of(id) == 0 or sets.attributes_of(id) == old_sets.attributes_of(id))
  }
}

// How many different prefixes of these have no route.
spec fn missing_from(routes: Routes, prefixes: [Prefix]) -> Int {
  last = prefixes.last() else return 0
  earlier = prefixes[..prefixes.size - 1]
  missing_from(routes, earlier) + Int(not routes.has(last) and not earlier.has(last))
}

proof fn adds_what_is_missing(
  table: RouteTable,
  collector: Collector,
  routes: Routes,
  prefixes: [Prefix],
) {
  require every prefix: Prefix {
    routes.has(prefix) == (table.route(collector, prefix) is not none)
  }

  claim table.would_add(collector, prefixes) == missing_from(routes, prefixes)
}

// The earlier routes are where they were, and any new ones come after them.
spec fn extends(routes: Routes, earlier: Routes) -> Bool {
  earlier.size <= routes.size and every prefix: Prefix {
    if earlier.has(prefix) {
      routes.position(prefix) == earlier.position(prefix)
    } else if routes.position(prefix) is some(at) {
      earlier.size <= at
    }
  }
}

// Gives each prefix a fresh route to the set. Returns the sets that gained or lost a route.
fn Feed.link(edit self, edit sets: SetTable, id: SetId, prefixes: [Prefix]) -> Set<SetId> {
  proved require every other: SetId {
    sets.count_of(other) >= users(@routes, other) + Int(other == id)
  }

  proved require has_slots(@routes, @holds)
  claim has_slots(@routes, @holds) and (@holds is none) == (old @holds is none)
  claim every prefix: Prefix {
    due_in(@routes, @holds, prefix)
      == if prefixes.has(prefix) { none } else { due_in(old @routes, old @holds, prefix) }
  }

  claim @capacity_when_full == max(old @capacity_when_full, @routes.size)
  claim leaves_the_rest(@routes, sets, old @routes, old sets)
  claim every other: SetId {
    result.has(other) or sets.count_of(other) == (old sets).count_of(other)
  }

  claim every prefix: Prefix {
    @routes.get(prefix) == if prefixes.has(prefix) { some(id) } else { (old @routes).get(prefix) }
  }

  claim @routes.size == (old @routes).size + missing_from(old @routes, prefixes)
  claim extends(@routes, old @routes)
  claim if every prefix in prefixes { (old @routes).get(prefix) == id } { result.is_empty() }

  var changed = Set<SetId>()
  for at, prefix in prefixes {
    invariant @routes.size == (old @routes).size + missing_from(old @routes, prefixes[..at])

    replaced = @routes.put(prefix, id)
    if replaced == id { continue }
    sets.retain(id)
    changed.add(id)
    if replaced is some(earlier) {
      sets.release(earlier)
      changed.add(earlier)
    }
  }

  @capacity_when_full = max(@capacity_when_full, @routes.size)
  if edit @holds is some(holds) { refresh(edit holds, @routes, prefixes) }
  changed
}

// Gives each new route a slot, and makes these fresh.
fn refresh(edit holds: Holds, routes: Routes, prefixes: [Prefix]) {
  proved require holds.dues.size <= routes.size and every prefix in prefixes { routes.has(prefix) }
  claim has_slots(routes, holds)
  claim every prefix: Prefix {
    due_in(routes, holds, prefix)
      == if prefixes.has(prefix) { none } else { due_in(routes, old holds, prefix) }
  }

  holds.grow_to(routes.size)
  if holds.stale == 0 { return }  // This usual case needs no lookups.
  for prefix in prefixes { holds.refresh(routes.position(prefix) else never) }
}

spec fn are_distinct(prefixes: [Prefix]) -> Bool {
  every j in 0..prefixes.size {
    every i in 0..j { prefixes[i] != prefixes[j] }
  }
}

// Removes the route to each prefix that has one. Returns the sets that lost a route.
fn Feed.unlink(edit self, edit sets: SetTable, prefixes: [Prefix]) -> Set<SetId> {
  proved require every id: SetId { sets.count_of(id) >= users(@routes, id) }
  proved require has_slots(@routes, @holds)
  claim has_slots(@routes, @holds) and (@holds is none) == (old @holds is none)
  claim every prefix: Prefix {
    if @routes.has(prefix) {
      due_in(@routes, @holds, prefix) == due_in(old @routes, old @holds, prefix)
    }
  }

  claim @routes.size <= (old @routes).size
  claim @capacity_when_full
    == if @routes.size < old @capacity_when_full / 8 {
      @routes.size
    } else {
      old @capacity_when_full
    }

  claim if prefixes.is_empty() { result.is_empty() }
  claim leaves_the_rest(@routes, sets, old @routes, old sets)
  claim every other: SetId {
    result.has(other) or sets.count_of(other) == (old sets).count_of(other)
  }

  claim every prefix: Prefix {
    @routes.get(prefix) == if prefixes.has(prefix) { none } else { (old @routes).get(prefix) }
  }

  claim if are_distinct(prefixes) and every prefix in prefixes { (old @routes).has(prefix) } {
    @routes.size == (old @routes).size - prefixes.size
  }

  var changed = Set<SetId>()
  for done, prefix in prefixes {
    invariant leaves_the_rest(@routes, sets, old @routes, old sets)
    invariant every other: Prefix {
      @routes.get(other)
        == if prefixes[..done].has(other) { none } else { (old @routes).get(other) }
    }

    invariant (old @routes).size - done <= @routes.size <= (old @routes).size
    invariant has_slots(@routes, @holds) and (@holds is none) == (old @holds is none)
    invariant every other: Prefix {
      if @routes.has(other) {
        due_in(@routes, @holds, other) == due_in(old @routes, old @holds, other)
      }
    }

    if edit @holds is some(held) and @routes.position(prefix) is some(at) { held.swap_remove(at) }

    // The route is gone before its reference is given up, so it never names a freed set.
    id = @routes.swap_remove(prefix) else continue
    sets.release(id)
    changed.add(id)
  }

  @shrink_if_sparse()
  changed
}

// This is done once for a whole withdrawal, and not for each route, since it sets the capacity that
// the collector is left with.
fn Feed.shrink_if_sparse(edit self) {
  if not sparse.is_worth_shrinking(@routes.size, @capacity_when_full) { return }
  @routes.shrink_to_fit()
  @capacity_when_full = @routes.size
  if edit @holds is some(holds) { holds.shrink_to_fit() }
}

fn record_changes(edit log: ChangeLog, sets: SetTable, changed: Set<SetId>) {
  claim log.continues(old log)
  claim if changed.is_empty() { identical(log, old log) }
  claim every id: SetId {
    log.count_of(id) == if changed.has(id) { sets.count_of(id) } else { (old log).count_of(id) }
  }

  for id in changed { log.record(Change { id, count: sets.count_of(id) }) }
}
