// Measures the memory that each of the server's indexes keeps, when entries come and go in drawn
// orders. It has to depend on how many it holds, and not on how many have passed through.
import idmap { Id }
import random
import runtime
import tasks
import /src/changes { Change, ChangeLog }
import /src/names { Name, Names }
import /src/protocol
import /src/routes { RouteTable }
import /src/schedule { Schedule }
import /src/sets { Hasher }
import ./client { check }
import ./requests { host, small_twin }

type Event = comes(Size) | goes(Size)

// There are never more than `most` entries at once.
data History { events: List<Event>, most: Size }

// Entries come in waves. Each wave is thinned out again and again, until few of its entries are
// left.
fn draw_history(seed: Int) -> History {
  var rng = random.new(seed), events = List<Event>(), left: Size = 0
  wave_size = 1000 << rng.below(4)
  few = wave_size / (25 << rng.below(4))
  one_in = 2 << rng.below(3)
  for first in 0..400_000 by wave_size {
    var wave = List.filled_by(wave_size, index => Size(first + index))
    for number in wave { events.push(:comes(number)) }
    if rng.chance(0.2) { rng.shuffle(edit wave) }
    while wave.size > few {
      var rest = List<Size>()
      start = rng.below(one_in)
      for index, number in wave {
        if index % one_in == start { events.push(:goes(number)) } else { rest.push(number) }
      }

      wave = rest
    }

    left += wave.size
  }

  History { events, most: left + wave_size }
}

fn memory_left() -> Int {
  runtime.read(:memory_left) else panic("this work has a memory limit")
}

// An index may keep `fixed` bytes, and 160 for each of the most entries that it has had at once.
fn check_index(what: Str, history: History, fixed: Int, apply: fn(Event)) {
  before = memory_left()
  for event in history.events { apply(event) }
  kept = before - memory_left()
  check(kept <= fixed + 160 * history.most, "{what} kept {kept} bytes for {history.most} entries")
}

// Some sets that go are freed, and the log remembers the last 100,000 of those. The others give
// their ids to sets that come, as if a route had moved.
fn try_log(history: History, percent_freed: Int) {
  var log = ChangeLog(100_000), spare = List<Size>(), ids = List.filled(400_000, Size(0))
  fixed = if percent_freed > 0 { 60 * log.max_freed } else { 0 }
  check_index("the log", history, fixed, event => match event {
    :comes(number) => {
      ids[number] = spare.pop() else number
      log.record(Change { id: Id.from_number(u64(ids[number])), count: 1 })
    }
    :goes(number) if number % 100 < percent_freed =>
      log.record(Change { id: Id.from_number(u64(ids[number])), count: 0 })
    :goes(number) => spare.push(ids[number])
  })
}

// Each route has its own set, and all of those have one label.
fn try_shared_label(history: History) {
  var table = RouteTable(Hasher { secret: [7; 16] }, max_freed: 0)
  check_index("the sets", history, 400 * history.most, event => {
    :comes(number) | :goes(number) = event
    request = protocol.decode_request(concat([[0x01], small_twin(number), host(number)]))
    some(:announce(attributes, prefixes)) = request else panic("that's an announcement")
    if event is :comes(_) {
      table.announce(1, attributes, prefixes)
    } else {
      table.withdraw(1, prefixes)
    }
  })
}

fn try_names(history: History) {
  var names = Names()
  check_index("the names", history, 0, event => match event {
    :comes(number) => {
      if names.name_of(number) is not none { panic("each number comes once") }
      _ = names.give(Name(copy u64(number).be_bytes()[..]), number, number)
    }
    :goes(number) => names.forget(number)
  })
}

fn try_schedule(history: History) {
  var schedule = Schedule()
  check_index("the schedule", history, 0, event => match event {
    :comes(number) => schedule.add(number, MonotonicTime.distant_past())
    :goes(number) => schedule.remove(number)
  })
}

fn main() {
  for seed in 0..4 {
    history = draw_history(seed)

    // A unit of work has its own count of the memory that it holds.
    tasks.isolated(limits: tasks.Limits { memory: 1 << 30 }, () => {
      for percent_freed in [0, 30, 100] { try_log(history, percent_freed) }
      try_shared_label(history)
      try_names(history)
      try_schedule(history)
    })
  }
}
