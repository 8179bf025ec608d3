// Tries a small built server on which sets come and go. It has the program's path in PROGRAM and
// the first of three free ports in PORT.
import net
import random
import settings
import tasks
import server/listener { Connection }
import ./client {
  ask, changes_since, check, fill, more_hosts, totals, update, visit, wait_until_empty, with_server,
}
import ./requests { announce, announce_each, get_changes, host, with_med }

// One route has a new set each time, while another moves among 3,000 that stay.
fn churn(edit collector: Connection, edit analyst: Connection) {
  check(update(edit collector, announce_each(0, 3000, with_med)).refused == 0, "the first routes")
  moves = List.filled_by(3000, med => announce(with_med(med), host(3000)))
  var rng = random.new(1), bookmark = List<u8>()
  for first in 0..150_000 by 1000 {
    if first == 60_000 { bookmark = changes_since(edit analyst, []).bookmark }
    var frames = List<u8>()
    for number in first..first + 1000 {
      frames.extend(announce(with_med(3000 + number), host(3001)))
      for _ in 0..30 { frames.extend(moves[rng.below(3000)]) }
    }

    check(update(edit collector, frames).refused == 0, "a new set on a server that holds little")
    check(totals(edit analyst) == (3002, 3001), "what the server holds")
  }

  reply = ask(edit analyst, get_changes(bookmark))
  check(reply is :changes(_), "an analyst who is 90,000 sets behind")
}

fn try_churn(port: net.Port, memory: Setting) {
  var room = 0
  with_server(port, memory, collector => { room = fill(edit collector, more_hosts) })
  with_server(port, memory, analyst => {
    visit(port, collector => churn(edit collector, edit analyst))
    wait_until_empty(edit analyst)
    visit(port, collector => {
      check(
        update(edit collector, announce_each(0, 3000, with_med)).refused == 0,
        "the first routes again",
      )
    })

    wait_until_empty(edit analyst)
    visit(port, collector => {
      check(2 * fill(edit collector, more_hosts) >= room, "the room after churn")
    })
  })
}

fn main() {
  port = settings.port("PORT") else panic("PORT isn't set")
  limits: List<Setting> = ["32M", "40M", "64M"]
  tasks.each_index(limits.size, index => try_churn(net.Port(Int(port) + index), limits[index]))
}
