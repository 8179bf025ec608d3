// The batches in which the server withdraws routes by itself: those of unnamed clients that have
// left, and stale ones that are due. sweepers.stet runs them.
part of state

fn State.has_departed(self) -> Bool { not @departed.is_empty() }

fn State.sweep(edit self, batch_size: BatchSize) {
  // The first client in line loses a whole batch of routes, or all that it has left. It leaves the
  // line only when it has none, and otherwise goes to the back.
  claim if (old @departed).first() is some(client) {
    @table.size_of(client) == max((old @table).size_of(client) - batch_size, 0)
      and @departed.items()
        == (old @departed).items()[1..] + if @table.size_of(client) > 0 { [client] } else { [] }
  }

  // So each batch leaves less to do.
  claim if (old @departed).first() is some(client) {
    @table.size_of(client) < (old @table).size_of(client) or @departed.size < old @departed.size
  }

  // A collector that's connected or named keeps every route, and none of them becomes stale or due.
  claim every who: Collector {
    if @clients.has(who) or (old @table).is_named(who) {
      @table.has_routes_of(who, old @table, who)
    }
  }

  client = @departed.pop_front() else return
  if not @table.withdraw_some(client, batch_size) { @departed.push_back(client) }
}

fn State.next_turn(self) -> MonotonicTime? {
  // The sweeper never sleeps past a route's time.
  claim every who: Collector {
    every prefix: Prefix {
      if @table.due(who, prefix) is some(time) {
        result is some(turn) and turn <= max(time, @schedule.clock)
      }
    }
  }

  @schedule.next_turn()
}

spec fn State.has_due(self, now: MonotonicTime) -> Bool {
  any who: Collector {
    any prefix: Prefix { is_due(@table.due(who, prefix), now) }
  }
}

// Withdraws a batch of the due routes of the collector whose turn it is.
fn State.expire(edit self, now: MonotonicTime, batch_size: BatchSize) {
  claim @table.lost_only_due(old @table, now)

  // A batch that finds nothing due changes no set.
  claim (old self).has_due(now) or @table.has_sets_of(old @table)

  // Otherwise some collector has its turn, and loses a whole batch or leaves the line. The rest
  // keep their places, so each batch leaves less to do.
  claim if (old self).has_due(now) and (old @schedule).clock <= now {
    any who: Collector {
      (old @schedule).comes_by(who, now)
        and (@table.size_of(who) == (old @table).size_of(who) - batch_size
          or not @schedule.comes_by(who, now))
        and every other: Collector {
          other == who or @schedule.turn_of(other) == (old @schedule).turn_of(other)
        }
    }
  }

  collector = @schedule.pop_due(now) else return
  if @table.withdraw_due(collector, now, batch_size) is some(next) {
    @schedule.add(collector, next)
  }

  if @table.stale_of(collector) == 0 { signals.none_stale.wake_all() }
  if @table.size_of(collector) == 0 and not @clients.has(collector) {
    forget(edit @table, edit @schedule, edit @names, collector)
  }
}

// Makes the collector's stale routes due, and returns how many there are.
fn State.end_table(edit self, collector: Collector) -> Size {
  if not @has_stale(collector) { return 0 }
  @table.make_due(collector)
  @schedule.add(collector, MonotonicTime.distant_past())
  signals.new_turn.wake_all()
  @table.stale_of(collector)
}

fn State.has_stale(self, collector: Collector) -> Bool { @table.stale_of(collector) > 0 }
