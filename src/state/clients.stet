// Clients join, take names and leave.
part of state

// Returns a number that no other client has had. Any client may act as a collector.
fn State.join(edit self) -> Collector {
  claim result > old @last_client and @clients.has(result)
  claim identical(@table, old @table) and @departed.items() == (old @departed).items()

  @last_client += 1
  @clients.add(@last_client)
  @last_client
}

fn State.is_connected(self, client: Collector) -> Bool { @clients.has(client) }

// This has to be the client's first request. It takes over the routes of the last client to have
// the name, and returns how many there are. If that one was opened later, this one has been
// replaced already, and gets none.
fn State.take_name(
  edit self,
  client: Collector,
  arrival: Arrival,
  name: Name,
  now: MonotonicTime,
) -> Size? {
  claim (result is none) == ((old @names).arrival_of(name) is some(last) and last > arrival)
  claim if result is some(routes) {
    @names.name_of(client) == name
      and @names.arrival_of(name) == arrival
      and @clients.has(client)
      and routes == @table.size_of(client)
  } else {
    not @clients.has(client) and identical(self, State { ..old self, clients: @clients })
  }

  claim @table.has_sets_of(old @table)

  // Whoever lost the name can no longer act, and that's a break. Nobody else is touched.
  claim every who: Collector {
    if result is not none and (old @names).name_of(who) == name {
      not @clients.has(who) and @table.size_of(who) == 0 and @has_held(client, old self, who, now)
    } else if who != client {
      @clients.has(who) == (old @clients).has(who)
        and @names.name_of(who) == (old @names).name_of(who)
        and @table.has_routes_of(who, old @table, who)
    }
  }

  claim (result else 0) == 0 or any who: Collector { (old @names).name_of(who) == name }

  if not @clients.has(client) or @table.has(client) { panic("this is the client's first request") }

  if @names.arrival_of(name) is some(last) and last > arrival {
    @clients.swap_remove(client)
    return none
  }

  if @names.give(name, client, arrival) is some(earlier) {
    @clients.swap_remove(earlier)
    @table.hand_over(earlier, client)
    if @schedule.remove(earlier) is some(turn) { @schedule.add(client, turn) }
    start_hold(edit @table, edit @schedule, client, now + @hold)
    signals.replacement_of(earlier).wake_all()
    signals.none_stale.wake_all()  // The earlier client may be waiting, and now has no routes.
  } else {
    @table.add_named(client)
  }

  @table.size_of(client)
}

// The collector has every route that `who` had, and all are stale. Those that were fresh are due
// when the hold is over, and the rest keep their times.
spec fn State.has_held(
  self,
  collector: Collector,
  earlier: State,
  who: Collector,
  now: MonotonicTime,
) -> Bool {
  every prefix: Prefix {
    @table.route(collector, prefix) == earlier.table.route(who, prefix)
      and (@table.route(collector, prefix) is none
        or @table.due(collector, prefix) == (earlier.table.due(who, prefix) else (now + @hold)))
  }
}

fn State.leave(edit self, client: Collector, now: MonotonicTime) {
  claim every who: Collector {
    @clients.has(who) == ((old @clients).has(who) and who != client)
  }

  spec was_connected = (old @clients).has(client)
  spec was_named = (old @names).name_of(client) is not none
  claim @departed.items()
    == (old @departed).items() + if was_connected and not was_named { [client] } else { [] }
  claim if was_connected and was_named {
    @has_held(client, old self, client, now)
      and @table.has_sets_of(old @table)
      and every who: Collector { who == client or @table.has_routes_of(who, old @table, who) }
  } else {
    identical(@table, old @table)
  }

  // It may have been replaced, and a cleanup can run twice.
  if not @clients.swap_remove(client) { return }

  if @names.name_of(client) is none {
    @departed.push_back(client)
    signals.departure.wake_all()
  } else if @table.size_of(client) > 0 {
    start_hold(edit @table, edit @schedule, client, now + @hold)
  } else {
    forget(edit @table, edit @schedule, edit @names, client)
  }
}

// A named collector has had a break.
fn start_hold(
  edit table: RouteTable,
  edit schedule: Schedule,
  collector: Collector,
  until: MonotonicTime,
) {
  proved require table.is_named(collector)
  claim table.differs_in_dues(old table, collector)
  claim every prefix: Prefix {
    table.due(collector, prefix)
      == if table.route(collector, prefix) is none {
        none
      } else {
        some((old table).due(collector, prefix) else until)
      }
  }

  claim schedule.comes_by(collector, until)
  claim every who: Collector {
    every time: MonotonicTime {
      if (old schedule).comes_by(who, time) { schedule.comes_by(who, time) }
    }
  }

  table.make_stale(collector, until)
  schedule.add(collector, until)
  signals.new_turn.wake_all()
}

// A named collector has no connection and no routes.
fn forget(
  edit table: RouteTable,
  edit schedule: Schedule,
  edit names: Names,
  collector: Collector,
) {
  proved require table.size_of(collector) == 0

  table.forget(collector)
  schedule.remove(collector)
  names.forget(collector)
}
