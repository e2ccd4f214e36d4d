// The lines that the server sends.
import json
import ./catalog { Stats }
import ./changes { Change }
import ./records { Name }
import ./refusal { Refusal }
import ./shapes { Query, Shape }
import ./trees { Tree }

pub type Message =
  | ok
  | error(Refusal)
  | stats(Stats)
  | result(Frozen<Query>, Frozen<Tree>)
  | snapshot(Name, Frozen<Query>, Frozen<Tree>)
  | update(Name, Frozen<Query>, Frozen<List<Change>>)

// A line can be megabytes long, and its client may stop reading at any point. So it's never held
// whole: a piece is sent as soon as it has this many bytes.
const piece_size = 8 << 10

// Passes the message's line to `send`, a piece at a time.
pub fn Message.write<E>(self, send: fn(Str) fails E) fails E {
  var out = ""
  match self {
    :ok => out.add("ok")
    :error(refusal) => out.add("error {refusal.code.name} {refusal.detail}")
    :stats(stats) => out.add("stats {json.encode(stats)}")
    :result(query, tree) => {
      out.add("result ")
      write_tree(edit out, send, query.shape, tree.value)
    }
    :snapshot(name, query, tree) => {
      out.add("snapshot {name} ")
      write_tree(edit out, send, query.shape, tree.value)
    }
    :update(name, query, changes) => {
      out.add("update {name} ")
      write_patch(edit out, send, query.shape, changes.value)
    }
  }

  out.push('\n')
  send(out)
}

fn write_tree<E>(edit out: Text, send: fn(Str) fails E, shape: Shape, tree: Tree) fails E {
  if out.size >= piece_size {
    send(out)
    out.clear()
  }

  match (shape, tree) {
    (_, :null) => out.add("null")
    (_, :scalar(text)) => out.add(text.value)
    (_, :id(id)) => out.add("\"{id}\"")
    (:record(fields), :branch(children)) => {
      out.push('{')
      for at, field in fields {
        if at > 0 { out.push(',') }
        out.add("\"{field.label()}\":")
        write_tree(edit out, send, field.shape, children[at])
      }

      out.push('}')
    }
    (:list(_, item), :branch(children)) => {
      out.push('[')
      for at, child in children {
        if at > 0 { out.push(',') }
        write_tree(edit out, send, item, child)
      }

      out.push(']')
    }
    (:scalar | :id, :branch(_)) => panic("a tree comes from evaluating its shape")
  }
}

// Writes a JSON Patch (RFC 6902). Every path is in the subscriber's result already, so each
// operation is a `replace`.
fn write_patch<E>(edit out: Text, send: fn(Str) fails E, shape: Shape, changes: [Change]) fails E {
  out.push('[')
  for at, change in changes {
    if at > 0 { out.push(',') }
    out.add(`{"op":"replace","path":"`)
    inner = write_path(edit out, shape, change.path)
    out.add(`","value":`)
    write_tree(edit out, send, inner, change.value)
    out.push('}')
  }

  out.push(']')
}

// Returns the part of the shape that the path leads to.
fn write_path(edit out: Text, shape: Shape, path: [Size]) -> read Shape {
  at = path.first() else return shape
  match shape {
    :record(fields) => {
      out.add("/{fields[at].label()}")
      write_path(edit out, fields[at].shape, path[1..])
    }
    :list(_, item) => {
      out.add("/{at}")
      write_path(edit out, item, path[1..])
    }
    :scalar | :id => panic("a path comes from a result of its shape")
  }
}
