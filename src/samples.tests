// Records and shapes that several modules' tests use.
import ./messages { Message }
import ./records { Address, Edits, Id, Name, Records }
import ./requests

pub const headline_box = `page:front { lead { title author { name } related[3] { title } } }`

// Each is what follows `publish` in a request.
pub const front_page: List<Text> = [
  `page:front {"lead":{"link":"story:1"}}`,
  `story:1 {"title":"Rain","author":{"link":"ann"},"related":{"links":["story:2"]},"words":300}`,
  `story:2 {"title":"Floods","author":{"link":"bo"}}`,
  `ann {"name":"Ann"}`,
  `bo {"name":"Bo"}`,
]

pub fn id(text: Str) -> Id { records.id_from(text) else panic("it's an id") }

pub fn address(record: Str, name: Name) -> Address {
  Address { id: id(record), name: Frozen.of(name) }
}

pub fn parse_publish(line: Str) -> (Id, Edits) {
  :publish(target, edits) = requests.parse("publish {line}") else panic("it's a publish")
  (target, edits)
}

pub fn records_of(lines: [Text]) -> Records {
  var all = Records()
  for line in lines {
    (target, edits) = parse_publish(line)
    _ = all.publish(target, edits)
  }

  all
}

pub fn line_of(message: Message) -> Text {
  var line = ""
  message.write(piece => line.add(piece))
  line
}
