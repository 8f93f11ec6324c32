// Reads datagrams, and words the replies. README.md describes the protocol.
import ./names { Name }

pub const max_request_size = 8192
const max_part_size = 1200  // With its heading, a part fits in one Ethernet frame.
pub const token_size = 22   // 16 random bytes, in base64

pub type Command = ping | bye | layout

// `command` is none if the rest of the datagram isn't a command.
pub data Request { token: Text, number: Int, command: Command? }

pub type Message = hello(Name) | request(Request)

pub type Refusal = bad_command | too_many_consoles

pub fn Refusal.reply(self) -> Text {
  match self {
    :bad_command => "error bad-command\n"
    :too_many_consoles => "error too-many-consoles\n"
  }
}

// Returns none for a datagram that isn't in this protocol. A reply never is, so two servers can't
// be set answering each other.
pub fn parse(datagram: [u8]) -> Message? {
  text = datagram.utf8_lossy()
  words = text.words().list()
  match words {
    ["hello", "pipe-organ-action/1", name] => :hello(try Name.of(name))
    [token, number, ..] if token.size == token_size =>
      :request(Request { token, number: try positive(number), command: parse_command(words[2..]) })
    else => none
  }
}

fn positive(word: Str) -> Int? {
  number = try Int.of(try word.to_u64())
  if number > 0 { number } else { none }
}

fn parse_command(words: [Str]) -> Command? {
  match words {
    ["ping"] => :ping
    ["bye"] => :bye
    ["layout"] => :layout
    else => none
  }
}

// Returns the datagrams for the reply to request `number`. A long reply is cut into parts.
pub fn datagrams(number: Int, reply: Str) -> List<List<u8>> {
  if reply.size <= max_part_size { return [concat(["{number} ", reply])] }

  parts = reply.bytes.chunks(max_part_size).list()
  List.filled_by(parts.size, i => concat(["{number} part {i + 1}/{parts.size}\n", parts[i]]))
}
