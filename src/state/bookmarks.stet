// Turns an analyst's bookmark into a position in the log, and the log's next page into a reply.
part of state

// The reply is the log's next page after the bookmark, and changes.stet says why that misses
// nothing. An analyst only has to start over if the bookmark isn't this run's, or the log refuses
// it.
spec fn State.tells_changes(self, reply: Reply, bookmark: Bookmark?) -> Bool {
  match reply {
    :changes(sent) => any from: Position {
      @marks(bookmark, from)
        and any page: Page { @table.log.is_next_page(from, page) and @carries(sent, page) }
    }
    :start_over => bookmark is not none and every from: Position {
      if @marks(bookmark, from) { @table.log.refuses(from) }
    }
    else => false
  }
}

spec fn State.marks(self, bookmark: Bookmark?, position: Position) -> Bool {
  given = bookmark else return position == @table.log.start()
  given.run == @run and given.seen == position.seen and given.began == position.began
}

spec fn State.carries(self, sent: ChangePage, page: Page) -> Bool {
  @marks(sent.next, page.next)
    and sent.has_more == page.has_more
    and sent.changes.size == page.changes.size
    and sent.changes.size <= 4000
    and (not sent.has_more or sent.changes.size == 4000)
    and every i, change in page.changes {
      @id_from(sent.changes[i].id) == change.id and sent.changes[i].count == change.count
    }
}

fn State.changes_since(self, bookmark: Bookmark?) -> Reply {
  claim @tells_changes(result, bookmark)

  from = @position_of(bookmark) else return :start_over
  page = @table.log.read(from, protocol.max_page_size) else return :start_over
  :changes(ChangePage {
    next: Bookmark { run: @run, seen: u64(page.next.seen), began: u64(page.next.began) },
    has_more: page.has_more,
    changes: page.changes.map(change => SetCount {
      id: @number_of(change.id),
      count: u64(change.count),
    }),
  })
}

// Returns none for a bookmark that can't have come from this run.
fn State.position_of(self, bookmark: Bookmark?) -> Position? {
  claim every position: Position { (result == position) == @marks(bookmark, position) }

  given = bookmark else return @table.log.start()
  if given.run != @run { return none }
  Position { seen: try Version.of(given.seen), began: try Version.of(given.began) }
}
