// Handles one connection: it reads each line, carries out its request, and sends the reply. Between
// replies, it sends the updates that are due.
import net
import shared_state
import server/auth_throttle
import server/config
import server/listener
import ./admission { Shortage }
import ./backlog { Holding }
import ./backpressure
import ./broker { Broker, Shared }
import ./crowding
import ./evaluation
import ./messages { Message }
import ./records { Edits, Id }
import ./refusal { Refusal }
import ./removals
import ./requests { Request }
import ./senders { Senders, Sending }
import ./subscriptions { Subscriptions }

pub const options: listener.Options = listener.Options {
  request_read_timeout: 30s,
  shutdown_timeout: 4s,
  files_per_connection: 0,
  memory_per_connection: 64 << 10,  // Enough for a full quota of subscriptions.
}

// A longer line is left with the system until there's memory to read it.
const short_line_size = 1 << 10

// What the server remembers about one connection.
type Session {
  is_editor: Bool = false,
  subscriptions: Subscriptions = Subscriptions(),

  // What `broker.discarded` returned when the subscriptions were last up to date. They may be
  // keeping alive whatever it has counted since.
  discarded_at_catch_up: Int = 0,
}

pub fn handle_connection(edit connection: listener.Connection, tokens: config.Tokens) {
  if crowding.is_crowded() { fail listener.EndReason.full }

  var session = Session {}
  loop {
    // This is why the claim in main.stet holds.
    invariant not session.is_editor or auth_throttle.verify_token_text returned :valid(_)

    connection.idle_timeout = if session.may_stay_silent() { forever } else { options.idle_timeout }
    connection.mark_idle()
    arrived = session.read_line_or_news(edit connection, short_line_size) catch :too_long {
      backpressure.before_small_work(session.is_editor)
      session.read_line_or_news(edit connection, requests.max_line_size)
    }

    // Updates go first, so no reply overtakes a publish that was acknowledged before its request.
    session.send_updates(edit connection)

    line = arrived else continue
    reply = session.answer(edit connection, requests.parse(line), tokens) catch Refusal(e) {
      // The lines after it won't be run, so the reply mustn't be held back for them.
      if e.ends_connection() { connection.skip(connection.buffered_size()) }
      session.send(edit connection, :error(e))
      if e.ends_connection() { return }
      continue
    }

    session.send(edit connection, reply, reply.own_memory())
    if reply is :snapshot(_, _, _) { Senders.note_snapshot(connection.socket) }
  }
}

// Returns none if updates are due before a line has arrived.
fn Session.read_line_or_news(
  self,
  edit connection: listener.Connection,
  max_size: Size,
) -> List<u8>? {
  news = @subscriptions.news() else return connection.read_line(max_size)
  connection.read_line_or(max_size, news, () => @subscriptions.are_behind())
}

fn Session.send_updates(edit self, edit connection: listener.Connection) {
  backpressure.before_small_work(@is_editor)
  are_due = @subscriptions.are_behind()
  if are_due {
    backpressure.before_updates(@is_editor, @subscriptions, () => @flush(edit connection))
  }

  // Either they're up to date already, or they will be before anything else runs.
  @discarded_at_catch_up = broker.discarded()
  if not are_due { return }

  bytes = @subscriptions.memory_to_catch_up()
  for update in @subscriptions.take_updates() { @send(edit connection, update, bytes) }
}

// Every wait for a client to read is in here or in `flush`, so that one who stalls can be cut off.
// The connection holds `bytes` for as long as this takes.
fn Session.send(self, edit connection: listener.Connection, message: Message, bytes: Size = 0) {
  sending = Sending(connection.socket, Holding { bytes, discarded: @discarded_at_catch_up })
  message.write(piece => {
    connection.send(piece)
    sending.note_sent(piece.size)
  })

  // Output is only held back to join the reply to a line that has arrived, if there's memory.
  if not connection.buffered().has('\n') or crowding.is_crowded() { connection.flush() }
  connection.mark_idle()
}

// Sends the replies that were held back, before a wait.
fn Session.flush(self, edit connection: listener.Connection) {
  _sending = Sending(connection.socket, Holding { bytes: 0, discarded: @discarded_at_catch_up })
  connection.flush()
}

// TCP keepalive drops such a client if it has died.
fn Session.may_stay_silent(self) -> Bool { @is_editor or @subscriptions.news() is not none }

// Runs the request, and runs it again for as long as room is being made for it.
fn Session.answer(
  edit self,
  edit connection: listener.Connection,
  request: Request,
  tokens: config.Tokens,
) -> Message {
  var tries = 0
  loop {
    invariant @is_editor == old @is_editor

    return @run(request, connection.socket, tokens) catch Shortage(shortage) {
      @flush(edit connection)
      if not admission.wait_for_room(shortage, tries) { fail short_of_memory() }

      tries += 1
      @send_updates(edit connection)
      continue
    }
  }
}

fn Session.run(edit self, request: Request, socket: net.Conn, tokens: config.Tokens) -> Message
    fails Refusal | Shortage {
  // Nothing is added unless there's memory for it, and an editor's removal is never refused.
  claim before Subscriptions.add(_, _, _) { admission.has_room_to_grow returned true }
  claim before Broker.publish(_, _, _, edits) {
    records.only_removes(edits) or admission.has_room_to_grow returned true
  }

  claim if old @is_editor and only_removes(request) { succeeds }

  // A result isn't begun on a crowded broker, since it takes memory until it has been read.
  claim if succeeds and request is :get(_) { crowding.is_crowded returned false }

  // Only an editor changes a record. Anyone else who tries is told to sign in, whatever state the
  // broker is in.
  claim before records.Records.publish(_, _, _) { old @is_editor }
  claim if not old @is_editor and request is :publish(_, _) | :delete(_) {
    fails Refusal { code: :not_an_editor, .. }
  }

  match request {
    :sign_in(token) => {
      check_token(socket, token, tokens)
      @is_editor = true
    }
    :publish(id, edits) => {
      @check_editor()
      publish(id, edits)
    }
    :delete(id) => {
      @check_editor()
      removals.carry_out((broker, tx) => broker.delete(edit tx, id))
    }
    :get(query) => {
      if crowding.is_crowded() { fail short_of_memory() }
      tree =
        shared_state.read(Shared, broker => evaluation.evaluate(broker.catalog.records, query).tree)
      return :result(Frozen.of(query), Frozen.of(tree))
    }
    :subscribe(name, query) => {
      @subscriptions.check_name(name)  // Waiting for memory wouldn't mend that.
      admission.admit_subscription(query)
      return @subscriptions.add(name, query)
    }
    :unsubscribe(name) => @subscriptions.remove(name)
    :sync => {}
    :stats => return :stats(shared_state.read(Shared, broker => broker.catalog.stats()))
  }

  :ok
}

spec fn only_removes(request: Request) -> Bool {
  request is :delete(_) or (request is :publish(_, edits) and records.only_removes(edits))
}

fn check_token(socket: net.Conn, token: Str, tokens: config.Tokens) {
  match auth_throttle.verify_token_text(socket, token, tokens) {
    :valid(_) => {}
    :invalid => fail Refusal { code: :bad_token, detail: "that isn't an editor's token" }
    :try_later => fail Refusal { code: :bad_token, detail: "too many wrong tokens, so try later" }
  }
}

fn Session.check_editor(self) {
  if not @is_editor {
    fail Refusal { code: :not_an_editor, detail: "send `editor TOKEN` first" }
  }
}

fn publish(id: Id, edits: Edits) {
  if edits.all((_, each) => each.is_removal()) {
    removals.carry_out((broker, tx) => broker.publish(edit tx, id, edits))
  } else {
    admission.admit_publish(edits)
    shared_state.change(Shared, (broker, tx) => broker.publish(edit tx, id, edits))
  }
}

fn short_of_memory() -> Refusal { refusal.full("the broker is short of memory") }

// The listener calls this whenever a connection ends, unless handle_connection returned normally.
pub fn send_goodbye(socket: net.Conn, reason: listener.EndReason) {
  word = match reason {
    :full => "full"
    :draining => "stopping"
    :idle => "idle"
    :too_long => "line_too_long"
    :stopped(_) | :closed | :aborted => return
  }

  _ = Net.write(socket, "bye {word}\n")
}
