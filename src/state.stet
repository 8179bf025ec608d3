// The state that all connections share. Each operation runs whole, with no other task in between.
// This file has the data and its rules, and the parts in state/ have the operations.
part state/clients, state/batches, state/requests, state/questions, state/bookmarks, state/secret

import idmap { Id }
import ./arrivals { Arrival }
import ./attributes { Attributes, Label }
import ./changes { Page, Position, Version }
import ./holds { is_due }
import ./names { Name, Names }
import ./prefix { Prefix }
import ./protocol {
  Bookmark, ChangePage, Listed, Listing, Refusal, Reply, Request, SetCount, Status,
}
import ./routes { Collector, RouteTable }
import ./schedule { Schedule }
import ./sets { Hasher, SetId }
import ./signals

pub shared port Shared = State {
  join,
  leave,
  is_connected,
  answer_first,
  answer,
  goodbye_for,
  has_departed,
  sweep,
  next_turn,
  expire,
  has_stale,
}

// A batch of no routes would never finish a withdrawal.
pub type BatchSize = Size where it > 0

pub type State {
  table: RouteTable,
  run: u64,  // random, so that what a client kept from an earlier run isn't taken for this one's
  max_routes: Size,  // for each collector
  hold: Duration,  // how long a route may be stale
  clients: Set<Collector> = Set(),  // those that are connected, and haven't been replaced
  last_client: Collector = 0,
  departed: Deque<Collector> = Deque(),  // unnamed clients whose routes are still being withdrawn
  names: Names = Names(),  // each belongs to the last client that took it, even once that has left
  schedule: Schedule = Schedule(),
}
  // README.md promises that an analyst can fall this many freed sets behind.
  claim @table.log.max_freed == 100_000
  // No number is given to two clients, and a client that's connected is never swept.
  claim every client in @clients { client <= @last_client }
  claim every client in @departed { client <= @last_client and not @clients.has(client) }
  // A named collector is never swept whole, and is remembered only while it's connected or has
  // routes.
  claim every who: Collector { @table.is_named(who) == (@names.name_of(who) is not none) }
  claim every client in @departed { not @table.is_named(client) }
  claim every who: Collector {
    if @table.is_named(who) {
      who <= @last_client and (@clients.has(who) or @table.size_of(who) > 0)
    }
  }
  // While it's away all of its routes are stale, and no stale route is due before its turn.
  claim every who: Collector {
    every prefix: Prefix {
      if @table.is_named(who) and not @clients.has(who) and @table.route(who, prefix) is not none {
        @table.due(who, prefix) is not none
      }
    }
  }
  claim every who: Collector {
    every prefix: Prefix {
      if @table.due(who, prefix) is some(time) { @schedule.comes_by(who, time) }
    }
  }
  claim every method { @hold == old @hold }
  // A collector keeps its name for as long as it can act or has routes.
  claim every method {
    every who: Collector {
      if (old @names).name_of(who) is some(name)
          and (@clients.has(who) or @table.size_of(who) > 0) {
        @names.name_of(who) == name
      }
    }
  }
  // For as long as a name is kept, it never goes to a connection that was opened earlier.
  claim every method {
    every name: Name {
      if (old @names).arrival_of(name) is some(before) and @names.arrival_of(name) is some(after) {
        before <= after
      }
    }
  }
  // A client that was replaced never acts again.
  claim every method {
    @last_client >= old @last_client
      and every who in @clients { (old @clients).has(who) or who > old @last_client }
  }
  // No collector is ever past its quota.
  claim every who: Collector { @table.size_of(who) <= @max_routes }
  // Nothing that happens between two of an analyst's requests makes it miss a change.
  claim every method { @run == old @run and @table.log.continues((old @table).log) }
  claim every method { @table.sets.keyed_by() == (old @table).sets.keyed_by() }

pub fn State.new(hasher: Hasher, run: u64, max_routes: Size, hold: Duration) -> State {
  claim result.table.sets.keyed_by() == hasher
  claim result.run == run and result.max_routes == max_routes and result.hold == hold

  State { table: RouteTable(hasher), run, max_routes, hold }
}
