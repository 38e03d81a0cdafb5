// Step Back to See: a drawing party game that players reach with a plain line-by-line client.
import cli
import io
import net
import random
import tasks
import server/config
import server/listener
import ./party { Party, PlanTime, TurnTime }
import ./room { Shared }
import ./session
import ./subjects { Deck }

data Options {
  listen: net.Address,        // where players connect
  subjects: cli.File,         // the host's list: a subject on each line, then its alternatives
  turn_time: TurnTime = 60s,  // how long a painter's turn lasts
  plan_time: PlanTime = 60s,  // how long the painters have to plan, or 0s for no planning
}

Options is cli.Cli { subjects as "--subjects" }

// The exit code is 2 for a bad option or a faulty list, and 1 for any other failure.
fn main() {
  options = cli.read<Options>("step-back")
  address = options.listen
  deck = read_deck(options.subjects.path())
  rng = random.new(Random.below(Int.max_value()))
  with Shared = room.new(Party.new(deck, rng, options.turn_time, options.plan_time)) {
    has_listened = listener.serve(
      address.host,
      address.port,
      session.options,
      port => Console.line("listening on {address.line_with_port(port)}"),
      connection => session.handle_connection(edit connection),
      session.send_goodbye,
      background: room.keep_time,
    )
    if not has_listened { tasks.quit(1) }
  }
}

fn read_deck(path: Path) -> Deck {
  file = io.read(path, subjects.max_file_size) catch io.Error { reason: :too_large, .. } {
    fail config.exit_error(2, "the list is larger than {subjects.max_file_size >> 20} MiB")
  }

  subjects.parse(file) catch e { fail config.exit_error(2, "{e}") }
}
