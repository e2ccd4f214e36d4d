// EDITOR_TOKENS=NAME:TOKEN,… broker --listen HOST:PORT
//
// A broker for subscriptions to nested shapes of linked records. README.md has its protocol.
import cli
import net
import tasks
import server/auth_throttle
import server/config
import server/listener
import ./backlog { Backlog }
import ./broker { Shared }
import ./budget
import ./crowding { Counted }
import ./cutoffs
import ./records
import ./senders { HeldLately, Senders }
import ./talk
import ./tidying { Passes }
import ./turns { Turns }
import ./waiting { Waiters }

// No record changes, except for a connection that has itself given an editor's token.
claim before records.Records.publish(_, _, _) inside talk.handle_connection {
  auth_throttle.verify_token_text returned :valid(_)
}

data Options is cli.Cli {
  listen: net.Address,  // where clients connect
}

// The exit code is 2 for a bad option or setting, and 1 for any other failure.
fn main() {
  Options { listen: address } = cli.read<Options>("broker")
  tokens = config.tokens_from_env("EDITOR_TOKENS")
  with Shared = broker.new_shared(budget.open_values_within(budget.limit())),
      Senders = Backlog<net.ConnId>(),
      HeldLately = senders.Samples(),
      Waiters = waiting.Counts(),
      Counted = crowding.Baseline(),
      Turns = turns.Line(),
      Passes = tidying.Plan() {
    has_listened = listener.serve(
      address.host,
      address.port,
      talk.options,
      port => Console.line("listening on {address.line_with_port(port)}"),
      connection => talk.handle_connection(edit connection, tokens),
      talk.send_goodbye,
      background: () => _ = tasks.all(keep_time, tidying.make_passes),
    )
    if not has_listened { tasks.quit(1) }
  }
}

// The broker's clock. A busy broker isn't its clients' fault, so a tick counts the same however
// late it comes.
fn keep_time() {
  while waiting.sleep_a_tick() {
    senders.note_tick(waiting.tick)
    Passes.note_laggards_gaps(senders.held_by_laggards())
    cutoffs.cut_off_laggards()
  }
}
