// EDITOR_TOKENS=NAME:TOKEN,… broker --listen HOST:PORT
//
// A broker for subscriptions to nested shapes of linked records. README.md has its protocol.
import cli
import net
import tasks
import server/auth_throttle
import server/config
import server/listener
import ./backlog { Backlog }
import ./broker { Shared }
import ./budget
import ./crowding { Demand, Senders }
import ./records
import ./talk
import ./tidying { Passes }
import ./turns { Turns }

// No record changes, except for a connection that has itself given an editor's token.
claim before records.Records.publish(_, _, _) inside talk.handle_connection {
  auth_throttle.verify_token_text returned :valid(_)
}

data Options is cli.Cli {
  listen: net.Address,  // where clients connect
}

// The exit code is 2 for a bad option or setting, and 1 for any other failure.
fn main() {
  Options { listen: address } = cli.read<Options>("broker")
  tokens = config.tokens_from_env("EDITOR_TOKENS")
  with Shared = broker.new_shared(budget.open_values_within(budget.limit())),
      Senders = Backlog<net.ConnId>(),
      Demand = crowding.Ledger(),
      Turns = turns.Line(),
      Passes = tidying.Plan() {
    has_listened = listener.serve(
      address.host,
      address.port,
      talk.options,
      port => Console.line("listening on {address.line_with_port(port)}"),
      connection => talk.handle_connection(edit connection, tokens),
      talk.send_goodbye,
      background: () => _ = tasks.all(crowding.cut_off_slow_readers, tidying.make_passes),
    )
    if not has_listened { tasks.quit(1) }
  }
}
