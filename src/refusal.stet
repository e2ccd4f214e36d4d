// Why a request was refused. A refused request changes nothing.

// The word that follows `error` in a reply.
pub type Code =
  | unknown_command
  | malformed
  | too_large  // The request is over a limit, and will be however often it's sent.

// `detail` is for a person to read, and is one line.
pub data Refusal { code: Code, detail: Text }

pub fn malformed(detail: Str) -> Refusal { Refusal { code: :malformed, detail } }

pub fn too_large(detail: Str) -> Refusal { Refusal { code: :too_large, detail } }
