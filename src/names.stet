// The names of consoles and of the organ's parts, which are single words in the protocol.

fn is_name(text: Str) -> Bool {
  1 <= text.size <= 32
    and text.bytes.all(byte => byte is 'a'..='z' | 'A'..='Z' | '0'..='9' | '-' | '_' | '.' | '/')
}

pub type Name = Text where is_name(it), "must be 1 to 32 letters, digits or any of - _ . /"

expect Name.of("nazard-2.2/3") is not none
expect Name.of(each("", "two words", "flûte", "a".repeat(33))) is none
