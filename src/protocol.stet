// Reads datagrams, and words the replies. README.md describes the protocol.
import ./layout { Note }
import ./names { Name }

pub const max_request_size = 8192
const max_part_size = 1200  // With its heading, a part fits in one Ethernet frame.
pub const token_size = 22   // 16 random bytes, in base64

const max_quoted = 100  // how many characters of a command the history keeps

pub type Piston = Int where 1 <= it <= 9999

// An entry's number. It stays as digits, since one that's too large for an Int is still a number,
// and is beyond the newest.
pub type Numeral = Text where 1 <= it.size <= max_quoted and it.bytes.all(byte => byte.is_digit())

// A change alters what sounds, and a poll only asks.
pub type Command =
  | ping
  | change(Change)
  | poll(Poll)
  | store(piston: Piston, keyboard: Name?)
  | recall(Piston)

pub type Change =
  | press(keyboard: Name, notes: List<Note>)
  | release(keyboard: Name, notes: List<Note>)
  | latch(keyboard: Name)
  | unlatch(keyboard: Name)
  | on(knobs: List<Name>)
  | off(knobs: List<Name>)
  | cancel
  | bye

pub type Poll =
  | layout
  | drawn
  | pipes
  | wind
  | why(rank: Name, note: Note)
  | history(after: Numeral)
  | state

// `command` is none if the rest of the datagram isn't a command. `words` is that rest, as the
// history shows it.
pub data Request { token: Text, number: Int, command: Command?, words: Text = "" }

pub type Message = hello(Name) | request(Request)

pub type Refusal =
  | bad_command
  | too_many_consoles
  | no_such_keyboard(Name)
  | no_such_key(Note)
  | no_such_knob(Name)
  | no_such_rank(Name)
  | no_such_pipe(Note)
  | no_such_entry(Numeral)
  | empty_piston
  | not_saved
  | maybe_saved

// What the organ answers. It's put into words only when it's sent.
pub type Reply =
  | welcome(token: Text)
  | ok(lines: Text)
  | refused(Refusal)
  | resend(missing: Int)
  | busy
  | old
  | no_session

// This leaves out the request's number.
pub fn Reply.text(self) -> Text {
  // A console can tell from the words what became of its hello or its request.
  claim result.starts_with("ok ") == (self is :welcome(_))
  claim result.starts_with("ok\n") == (self is :ok(_))
  claim result.starts_with("error ") == (self is :refused(_))
  claim (result == "ok\n") == (self is :ok(""))
  claim (result == "busy\n") == (self is :busy)

  match self {
    :welcome(token) => "ok {token}\n"
    :ok(lines) => "ok\n{lines}"
    :refused(refusal) => refusal.line()
    :resend(missing) => "resend {missing}\n"
    :busy => "busy\n"
    :old => "old\n"
    :no_session => "no-session\n"
  }
}

// It reads the same in a reply and in the history.
pub fn Refusal.line(self) -> Text {
  match self {
    :bad_command => "error bad-command\n"
    :too_many_consoles => "error too-many-consoles\n"
    :no_such_keyboard(name) => "error no-such-keyboard {name}\n"
    :no_such_key(note) => "error no-such-key {note}\n"
    :no_such_knob(name) => "error no-such-knob {name}\n"
    :no_such_rank(name) => "error no-such-rank {name}\n"
    :no_such_pipe(note) => "error no-such-pipe {note}\n"
    :no_such_entry(number) => "error no-such-entry {number}\n"
    :empty_piston => "error empty-piston\n"
    :not_saved => "error not-saved\n"
    :maybe_saved => "error maybe-saved\n"
  }
}

// Returns none for a datagram that isn't in this protocol. A reply never is, so two servers can't
// be set answering each other.
pub fn parse(datagram: [u8]) -> Message? {
  text = datagram.utf8_lossy()
  words = text.words().list()
  match words {
    ["hello", "pipe-organ-action/1", name] => :hello(try Name.of(name))
    [token, number, ..] if is_token(token) => :request(Request {
      token,
      number: try positive(number),
      command: parse_command(words[2..]),
      words: quote(words[2..]),
    })
    else => none
  }
}

// Only ASCII is sure to have taken as many bytes in the datagram as it does here, and a token's
// size is what keeps a request longer than `no-session`.
fn is_token(word: Str) -> Bool { word.size == token_size and word.is_ascii() }

fn positive(word: Str) -> Int? {
  number = try Int.of(try word.to_u64())
  if number > 0 { number } else { none }
}

// Other consoles are sent this, so nothing in it may break a line or act on a terminal.
fn quote(words: [Str]) -> Text {
  var quoted = ""
  for character in words.join(" ").chars {
    if quoted.size == max_quoted { break }
    quoted.push_char(if character is ' '..='~' { character } else { '?' })
  }

  quoted
}

fn parse_command(words: [Str]) -> Command? {
  match words {
    ["ping"] => :ping
    ["press", keyboard, _, ..] =>
      :change(:press(try Name.of(keyboard), try parse_notes(words[2..])))
    ["release", keyboard, _, ..] =>
      :change(:release(try Name.of(keyboard), try parse_notes(words[2..])))
    ["latch", keyboard] => :change(:latch(try Name.of(keyboard)))
    ["unlatch", keyboard] => :change(:unlatch(try Name.of(keyboard)))
    ["on", _, ..] => :change(:on(try parse_names(words[1..])))
    ["off", _, ..] => :change(:off(try parse_names(words[1..])))
    ["cancel"] => :change(:cancel)
    ["bye"] => :change(:bye)
    ["store", piston] => :store(try parse_piston(piston), none)
    ["store", piston, keyboard] => :store(try parse_piston(piston), try Name.of(keyboard))
    ["recall", piston] => :recall(try parse_piston(piston))
    ["layout"] => :poll(:layout)
    ["drawn"] => :poll(:drawn)
    ["pipes"] => :poll(:pipes)
    ["wind"] => :poll(:wind)
    ["why", rank, note] => :poll(:why(try Name.of(rank), try parse_note(note)))
    ["state"] => :poll(:state)
    ["history", after] => :poll(:history(try parse_numeral(after)))
    else => none
  }
}

fn parse_piston(word: Str) -> Piston? { Piston.of(try word.to_u64()) }

fn parse_note(word: Str) -> Note? { Note.of(try word.to_u64()) }

// As with a note, a refusal doesn't repeat its leading zeros.
fn parse_numeral(word: Str) -> Numeral? {
  first = min(word.bytes.skip(0, "0"), word.size - 1)
  Numeral.of(word[first..])
}

fn parse_notes(words: [Str]) -> List<Note>? {
  var notes = List<Note>()
  for word in words { notes.push(try parse_note(word)) }

  notes
}

fn parse_names(words: [Str]) -> List<Name>? {
  var parsed = List<Name>()
  for word in words { parsed.push(try Name.of(word)) }

  parsed
}

// Returns the datagrams for the reply to request `number`. A long reply is cut into parts.
pub fn datagrams(number: Int, reply: Str) -> List<List<u8>> {
  if reply.size <= max_part_size { return [concat(["{number} ", reply])] }

  parts = reply.bytes.chunks(max_part_size).list()
  List.filled_by(parts.size, i => concat(["{number} part {i + 1}/{parts.size}\n", parts[i]]))
}
