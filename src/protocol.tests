test "a long reply is cut into numbered parts" {
  full = "x".repeat(1200)
  expect datagrams(7, full).map(bytes => bytes.utf8_lossy()) == ["7 {full}"]
  expect datagrams(7, "{full}y").map(bytes => bytes.utf8_lossy())
    == ["7 part 1/2\n{full}", "7 part 2/2\ny"]
}

test "any bytes after a token and a number are a request, so they get an answer" (rest: List<u8>) {
  verb = each("", "press great", "on", "store", "recall", "why principal")
  expect parse(concat(["{"t".repeat(22)} 5 {verb} ", rest]))
    is some(:request(Request { number: 5, .. }))
}

// Words are made of runs, so that they come to any size whichever way they're measured.
test "no datagram is shorter than the reply that it gets without a session" (
  runs: (u8, u8),
  number: u64,
) {
  for size in 0..=token_size {
    for first in 0..=size {
      word = List.filled(first, runs.0) + List.filled(size - first, runs.1)
      for datagram in [concat([word, " {number}"]), concat(["hello pipe-organ-action/1 ", word])] {
        replies = match (parse(datagram) else continue) {
          :hello(_) => [
            concat([Reply.welcome("t".repeat(token_size)).text()]),
            concat([Reply.refused(:too_many_consoles).text()]),
          ]
          :request(request) => datagrams(request.number, Reply.no_session.text())
        }

        expect replies.all(reply => reply.size <= datagram.size)
      }
    }
  }
}

fn quoted(command: [u8]) -> Text {
  some(:request(request)) = parse(concat(["{"t".repeat(22)} 1 ", command])) else panic("no request")
  request.words
}

test "a command is quoted single-spaced, in printable ASCII, and cut to 100 characters" {
  expect quoted(" press\t great\r\n060 \n") == "press great 060"
  expect quoted("é😀 ~!") == "?? ~!"
  expect quoted([0, 0x0b, 0x1b, 0x7f, 0xff, 'a']) == "?????a"
  expect quoted("é".repeat(101)) == "?".repeat(100)
  expect quoted("{"a".repeat(98)}     bc") == "{"a".repeat(98)} b"
  expect quoted("{"a".repeat(99)} b") == "{"a".repeat(99)} "
}

test "no command can put a line of its own into the history" (command: List<u8>) {
  words = quoted(command)
  expect words.size <= 100 and words.bytes.all(byte => 32 <= byte <= 126)
}
