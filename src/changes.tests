import idmap { Id }

fn change(number: u64, count: Size) -> Change { Change { id: Id.from_number(number), count } }

fn log_of(max_freed: Size, changes: [Change]) -> ChangeLog {
  var log = ChangeLog(max_freed)
  for change in changes { log.record(change) }
  log
}

fn ChangeLog.page(self, from: Position, limit: Size = 9) -> Page {
  @read(from, limit) else panic("the position was refused")
}

test "a set is listed once, with its latest count" {
  var log = log_of(9, [change(1, 1), change(2, 1), change(1, 2)])
  first = log.page(log.start())
  expect first.changes == [change(2, 1), change(1, 2)] and not first.has_more
  expect log.page(first.next).changes.is_empty()

  log.record(change(2, 0))
  expect log.page(first.next).changes == [change(2, 0)]
  expect log.page(log.start()).changes == [change(1, 2)]
}

test "a reader is refused only once a set that it may know has been forgotten" {
  var log = log_of(1, [change(1, 1), change(2, 1)])
  position = log.page(log.start()).next
  log.record(change(1, 0))
  expect log.page(position).changes == [change(1, 0)]
  log.record(change(2, 0))
  expect log.read(position, 9) is none
  expect log.entries.map.size == 1 and log.stored.map.is_empty()
}

test "a new reader can page through sets that are older than what's been forgotten" {
  log = log_of(0, [change(1, 1), change(2, 1), change(3, 1), change(3, 0)])
  first = log.page(log.start(), limit: 1)
  expect first.changes == [change(1, 1)] and first.has_more
  second = log.page(first.next, limit: 1)
  expect second.changes == [change(2, 1)] and not second.has_more
}

test "a position that the log hasn't reached is refused" {
  log = log_of(9, [change(1, 1)])
  expect log.read(each(Position { seen: 2, began: 0 }, Position { seen: 0, began: 2 }), 9) is none
}
