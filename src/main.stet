// interner --listen HOST:PORT
//
// Takes route updates from collectors, and stores each distinct attribute set once. README.md
// describes the protocol.
must only panic explicitly

import cli
import net
import tasks
import ./state { Shared, State }
import ./talk

data Options is cli.Cli {
  listen: net.Address,  // where collectors and analysts connect
}

// The exit code is 2 for a bad option, and 1 for any other failure.
fn main() {
  options = cli.read<Options>("interner")
  with Shared = State() {
    if not talk.serve(options.listen) { tasks.quit(1) }
  }
}
