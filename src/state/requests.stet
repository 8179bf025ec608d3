// Applies or refuses each request.
part of state

// Only a client's first request can take a name.
fn State.answer_first(
  edit self,
  client: Collector,
  arrival: Arrival,
  request: Request,
  has_memory: Bool,
  now: MonotonicTime,
) -> Reply? {
  :name(name) = request else return @answer(client, 1, request, has_memory)
  routes = @take_name(client, arrival, name, now) else return @goodbye_for(client)
  :named(u64(routes))
}

// A client that can't go on has been replaced, or has sent something malformed. If both are so,
// it's told that it was replaced.
fn State.goodbye_for(self, client: Collector) -> Reply {
  :goodbye(if @clients.has(client) { :malformed } else { :replaced })
}

// Returns none for an update that was applied. `number` counts the client's requests from 1.
fn State.answer(
  edit self,
  client: Collector,
  number: Size,
  request: Request,
  has_memory: Bool,
) -> Reply? {
  // A client that has been replaced is only told so.
  spec is_connected = (old @clients).has(client)
  claim if not is_connected {
    result == Reply.goodbye(:replaced) and identical(self, old self)
  }

  // A question changes nothing, and nor does an announcement that's refused.
  claim if result is not none and request is not :end_table { identical(self, old self) }

  claim identical(self, State { ..old self, table: @table, schedule: @schedule })
  claim request is :end_table or identical(@schedule, old @schedule)

  // An update is applied unless there's a reason to refuse it.
  claim if is_connected and request is :withdraw(_) { result is none }
  claim if is_connected and request is :announce(attributes, prefixes) {
    match (old self).reason_to_refuse(client, attributes, prefixes, has_memory) {
      some(reason) => result == Reply.refused(reason, u64(number))
      none => result is none
    }
  }

  // However short memory is, a collector can use the room that it holds for a set that's stored.
  claim if is_connected
      and request is :announce(attributes, prefixes)
      and (old @table).sharing(attributes) > 0
      and (old @table).size_of(client) + (old @table).would_add(client, prefixes)
        <= min((old @table).capacity_of(client), @max_routes) {
    result is none
  }

  // An update changes the routes that it names, of the client that sent it, and no others.
  claim if result is none {
    every who: Collector {
      every prefix: Prefix {
        @table.route(who, prefix) == match request {
          :announce(attributes, prefixes) if who == client and prefixes.has(prefix) =>
            some(attributes)
          :withdraw(prefixes) if who == client and prefixes.has(prefix) => none
          else => (old @table).route(who, prefix)
        }
      }
    }
  }

  // Those that it names are no longer stale, and the others keep their times.
  claim if result is none {
    every who: Collector {
      every prefix: Prefix {
        @table.due(who, prefix) == match request {
          :announce(_, prefixes) | :withdraw(prefixes) if who == client and prefixes.has(prefix) =>
            none
          else => (old @table).due(who, prefix)
        }
      }
    }
  }

  // Announcing routes as they are is never refused, and no analyst can tell that it happened.
  claim if is_connected
      and request is :announce(attributes, prefixes)
      and prefixes.size > 0
      and every prefix in prefixes { (old @table).route(client, prefix) == attributes } {
    result is none and @table.has_sets_of(old @table)
  }

  // An end of table makes the client's stale routes due, and leaves its fresh ones fresh.
  claim if is_connected and request is :end_table {
    result == Reply.table_ended(u64((old @table).stale_of(client)))
      and @table.differs_in_dues(old @table, client)
      and every prefix: Prefix {
        @table.due(client, prefix)
          == if (old @table).due(client, prefix) is none {
            none
          } else {
            some(MonotonicTime.distant_past())
          }
      }
  }

  // It's too late to take a name.
  claim if is_connected and request is :name(_) { result == Reply.goodbye(:malformed) }

  // An analyst is told the true count, however it names the set.
  claim if is_connected and request is :find_set(attributes) {
    result is some(reply) and @tells_of(reply, attributes)
  }

  claim if is_connected and request is :get_route(prefix) {
    result is some(reply) and @tells_of(reply, @table.route(client, prefix))
  }

  claim if is_connected and request is :get_set(id) {
    result is some(reply) and @tells_of(reply, @set_numbered(id))
  }

  claim if is_connected and request is :find_label(label) {
    result is some(reply) and @tells_of_label(reply, label)
  }

  claim if is_connected and request is :get_changes(bookmark) {
    result is some(reply) and @tells_changes(reply, bookmark)
  }

  claim if is_connected and (old self).answer_question(client, request) is some(reply) {
    identical(result, some(reply))
  }

  if not @clients.has(client) { return @goodbye_for(client) }

  match request {
    :announce(attributes, prefixes) => {
      if @refusal(client, attributes, prefixes, has_memory) is some(refusal) {
        return :refused(refusal, u64(number))
      }

      @table.announce(client, attributes, prefixes)
      none
    }
    :withdraw(prefixes) => {
      @table.withdraw(client, prefixes)
      none
    }
    :end_table => :table_ended(u64(@end_table(client)))
    :name(_) => @goodbye_for(client)
    else => @answer_question(client, request)
  }
}

// Only an announcement that needs more room is refused, so a collector that's at a limit can still
// move its routes between the sets that are stored, and replace those that it has withdrawn.
fn State.refusal(
  self,
  client: Collector,
  attributes: Attributes,
  prefixes: [Prefix],
  has_memory: Bool,
) -> Refusal? {
  claim result == @reason_to_refuse(client, attributes, prefixes, has_memory)

  proof @table.found_if_used(attributes)
  room = @max_routes - @table.size_of(client)
  if has_memory and prefixes.size <= room { return none }  // This usual case needs no lookups.

  added = @table.count_new(client, prefixes)
  if added > room { return :too_many_routes }

  spare = @table.capacity_of(client) - @table.size_of(client)
  if not has_memory and (added > spare or @table.sets.find(attributes) is none) {
    return :out_of_memory
  }

  none
}

spec fn State.reason_to_refuse(
  self,
  client: Collector,
  attributes: Attributes,
  prefixes: [Prefix],
  has_memory: Bool,
) -> Refusal? {
  size_after = @table.size_of(client) + @table.would_add(client, prefixes)
  if size_after > @max_routes { return :too_many_routes }

  outgrows_table = size_after > @table.capacity_of(client)
  adds_set = @table.sharing(attributes) == 0
  if not has_memory and (outgrows_table or adds_set) { :out_of_memory } else { none }
}
