// Why a request was refused. A refused request changes nothing.

// The word that follows `error` in a reply.
pub type Code =
  | unknown_command
  | bad_token
  | not_an_editor
  | malformed
  | name_in_use
  | no_such_name
  | not_a_list
  | full       // There's no room for it now, but there may be later.
  | too_large  // The request is over a limit, and will be however often it's sent.

// `detail` is for a person to read, and is one line.
pub data Refusal { code: Code, detail: Text }

pub fn malformed(detail: Str) -> Refusal { Refusal { code: :malformed, detail } }

pub fn full(detail: Str) -> Refusal { Refusal { code: :full, detail } }

pub fn too_large(detail: Str) -> Refusal { Refusal { code: :too_large, detail } }

pub fn Refusal.in_field(self, name: Str) -> Refusal {
  Refusal { ..self, detail: "{name}: {@detail}" }
}

// After these, the client may be speaking some other protocol, or guessing at tokens, so its later
// lines mustn't run.
pub fn Refusal.ends_connection(self) -> Bool { @code is :unknown_command | :bad_token }
