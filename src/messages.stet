// The lines that the server sends.
import ./refusal { Refusal }
import ./shapes { Query, Shape }
import ./trees { Tree }

pub type Message = ok | error(Refusal) | result(Frozen<Query>, Frozen<Tree>)

pub fn Message.line(self) -> Text {
  var out = ""
  match self {
    :ok => out.add("ok")
    :error(refusal) => out.add("error {refusal.code.name} {refusal.detail}")
    :result(query, tree) => {
      out.add("result ")
      write_tree(edit out, query.shape, tree.value)
    }
  }

  out.push('\n')
  out
}

// About how many bytes `line` has, which can be megabytes.
pub fn Message.estimated_size(self) -> Int {
  match self {
    :ok | :error(_) => 0
    :result(_, tree) => estimated_tree_size(tree.value)
  }
}

const usual_name_size = 16

fn estimated_tree_size(tree: Tree) -> Int {
  usual_name_size + match tree {
    :null => 0
    :scalar(text) => text.size
    :branch(children) => children.sum(child => estimated_tree_size(child))
  }
}

fn write_tree(edit out: Text, shape: Shape, tree: Tree) {
  match (shape, tree) {
    (_, :null) => out.add("null")
    (_, :scalar(text)) => out.add(text.value)
    (:record(fields), :branch(children)) => {
      out.push('{')
      for at, field in fields {
        if at > 0 { out.push(',') }
        out.add("\"{field.name}\":")
        write_tree(edit out, field.shape, children[at])
      }

      out.push('}')
    }
    (:list(_, item), :branch(children)) => {
      out.push('[')
      for at, child in children {
        if at > 0 { out.push(',') }
        write_tree(edit out, item, child)
      }

      out.push(']')
    }
    (:scalar, :branch(_)) => panic("a tree comes from evaluating its shape")
  }
}
