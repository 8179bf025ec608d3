// interner --listen HOST:PORT [--max-routes N] [--hold SECONDS]
//
// Takes route updates from collectors, and stores each distinct attribute set once. README.md
// describes the protocol.
must only panic explicitly

import cli
import net
import tasks
import ./sets { Hasher }
import ./state { Shared, State }
import ./talk

type HoldSeconds = Int where 0 <= it <= 86_400

data Options is cli.Cli {
  listen: net.Address,            // where collectors and analysts connect
  max_routes: Size = 10_000_000,  // the most routes that one collector may have
  hold: HoldSeconds = 300,        // how many seconds a named collector's stale routes are kept
}

// The set table is keyed by 16 random bytes, and uses all of each hash.
claim before State.new(hasher, _, _, _) {
  hasher.mask == u64.max_value()
    and any Random.bytes(_) returned drawn { drawn == hasher.secret[..] }
}

// Clients see the run's number, so it comes from a draw of its own and not from the secret.
claim before State.new(_, run, _, _) {
  any Random.bytes(count) returned drawn { count == 8 and run == big_endian(drawn) }
}

fn random_secret() -> [u8; 16] {
  var secret: [u8; 16] = [0; 16]
  for index, byte in Random.bytes(16) { secret[index] = byte }
  secret
}

fn random_run() -> u64 { Random.bytes(8).be64(0) else panic("eight bytes were drawn") }

// The exit code is 2 for a bad option, and 1 for any other failure.
fn main() {
  options = cli.read<Options>("interner")
  hold = Duration.from_seconds(options.hold)
  with Shared = State(Hasher { secret: random_secret() }, random_run(), options.max_routes, hold) {
    if not talk.serve(options.listen) { tasks.quit(1) }
  }
}
