// The lines that the server sends.
import json
import ./budget
import ./catalog { Stats }
import ./changes { Change, Index }
import ./records { Name }
import ./refusal { Refusal }
import ./shapes { Query, Shape }
import ./trees { Tree }

pub type Message =
  | ok
  | error(Refusal)
  | stats(Stats)
  | result(Frozen<Query>, Frozen<Tree>)
  | snapshot(Name, Frozen<Query>, Frozen<Tree>)
  | update(Name, Frozen<Query>, Frozen<List<Change>>)

// The memory of a reply that the broker doesn't have too.
pub fn Message.own_memory(self) -> Size {
  if self is :result(query, _) { query.size * budget.result_bytes_per_value } else { 0 }
}

// A line can be megabytes long, and its client may stop reading at any point. So it's never held
// whole: a piece is sent as soon as it has this many bytes.
const piece_size = 8 << 10

// Passes the message's line to `send`, a piece at a time.
pub fn Message.write<E>(self, send: fn(Str) fails E) fails E {
  var out = ""
  match self {
    :ok => out.add("ok")
    :error(refusal) => out.add("error {refusal.code.name} {refusal.detail}")
    :stats(stats) => out.add("stats {json.encode(stats)}")
    :result(query, tree) => {
      out.add("result ")
      write_tree(edit out, send, query.shape, tree.value)
    }
    :snapshot(name, query, tree) => {
      out.add("snapshot {name} ")
      write_tree(edit out, send, query.shape, tree.value)
    }
    :update(name, query, changes) => {
      out.add("update {name} ")
      write_patch(edit out, send, query.shape, changes.value)
    }
  }

  out.push('\n')
  send(out)
}

type TooLong {}

// The length of its line, or none if that's over `max_size`. It stops writing soon after that.
pub fn Message.size_within(self, max_size: Int) -> Size? {
  var size = 0
  @write(piece => {
    size += piece.size
    if size > max_size { fail TooLong {} }
  }) catch TooLong(_) {
    return none
  }

  size
}

fn send_if_full<E>(edit out: Text, send: fn(Str) fails E) fails E {
  if out.size >= piece_size {
    send(out)
    out.clear()
  }
}

fn write_tree<E>(edit out: Text, send: fn(Str) fails E, shape: Shape, tree: Tree) fails E {
  send_if_full(edit out, send)
  match (shape, tree) {
    (_, :null) => out.add("null")
    (_, :scalar(text)) => out.add(text.value)
    (_, :id(id)) => out.add("\"{id.value}\"")
    (:record(fields), :branch(children)) => {
      out.push('{')
      for at, field in fields {
        if at > 0 { out.push(',') }
        out.add("\"{field.label()}\":")
        write_tree(edit out, send, field.shape, children[at])
      }

      out.push('}')
    }
    (:list(_, item), :branch(children) | :keyed(children)) => {
      out.push('[')
      for at, child in children {
        if at > 0 { out.push(',') }
        write_tree(edit out, send, item, child)
      }

      out.push(']')
    }
    (:scalar | :id, :branch(_)) | (_, :keyed(_)) => panic("a tree comes from evaluating its shape")
  }
}

// Writes a JSON Patch (RFC 6902).
fn write_patch<E>(edit out: Text, send: fn(Str) fails E, shape: Shape, changes: [Change]) fails E {
  out.push('[')
  for at, change in changes {
    if at > 0 { out.push(',') }
    match change.action {
      :replace(value) => {
        out.add(`{"op":"replace"`)
        inner = write_pointer(edit out, "path", shape, change.path)
        out.add(`,"value":`)
        write_tree(edit out, send, inner, value)
      }
      :add(position, item) => {
        out.add(`{"op":"add"`)
        inner = write_pointer(edit out, "path", shape, change.path + [position])
        out.add(`,"value":`)
        write_tree(edit out, send, inner, item)
      }
      :remove(position) => {
        out.add(`{"op":"remove"`)
        _ = write_pointer(edit out, "path", shape, change.path + [position])
      }
      :move(from, to) => {
        out.add(`{"op":"move"`)
        _ = write_pointer(edit out, "from", shape, change.path + [from])
        _ = write_pointer(edit out, "path", shape, change.path + [to])
      }
    }

    out.push('}')
    send_if_full(edit out, send)
  }

  out.push(']')
}

// Writes one of an operation's members, and returns the part of the shape that its path leads to.
fn write_pointer(edit out: Text, member: Str, shape: Shape, path: [Index]) -> read Shape {
  out.add(",\"{member}\":\"")
  inner = write_path(edit out, shape, path)
  out.push('"')
  inner
}

fn write_path(edit out: Text, shape: Shape, path: [Index]) -> read Shape {
  at = path.first() else return shape
  match shape {
    :record(fields) => {
      out.add("/{fields[at].label()}")
      write_path(edit out, fields[at].shape, path[1..])
    }
    :list(_, item) => {
      out.add("/{at}")
      write_path(edit out, item, path[1..])
    }
    :scalar | :id => panic("a path comes from a result of its shape")
  }
}
