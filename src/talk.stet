// Handles one connection: it reads each line, carries out its request, and sends the reply.
import net
import shared_state
import server/listener
import ./broker { Shared }
import ./refusal { Refusal }
import ./requests { Request }

pub const options: listener.Options = listener.Options {
  request_read_timeout: 30s,
  shutdown_timeout: 4s,
  files_per_connection: 0,
}

pub fn handle_connection(edit connection: listener.Connection) {
  loop {
    connection.mark_idle()
    line = connection.read_line(requests.max_line_size)
    reply = run(requests.parse(line)) catch e {
      connection.send("error {e.code.name} {e.detail}\n")

      // The client may be speaking some other protocol, so its later lines mustn't run.
      if e.code is :unknown_command { return }
      continue
    }

    connection.send(reply)
  }
}

fn run(request: Request) -> Text fails Refusal {
  match request {
    :publish(id, edits) => shared_state.change(Shared, (broker, _) => broker.publish(id, edits))
  }

  "ok\n"
}

// The listener calls this whenever a connection ends, unless handle_connection returned normally.
pub fn send_goodbye(socket: net.Conn, reason: listener.EndReason) {
  word = match reason {
    :full => "full"
    :draining => "stopping"
    :idle => "idle"
    :too_long => "line_too_long"
    :stopped(_) | :closed | :aborted => return
  }

  _ = Net.write(socket, "bye {word}\n")
}
