test "a long reply is cut into numbered parts" {
  full = "x".repeat(1200)
  expect datagrams(7, full).map(bytes => bytes.utf8_lossy()) == ["7 {full}"]
  expect datagrams(7, "{full}y").map(bytes => bytes.utf8_lossy())
    == ["7 part 1/2\n{full}", "7 part 2/2\ny"]
}

test "any bytes after a token and a number are a request, so they get an answer" (rest: List<u8>) {
  verb = each("", "press great", "on", "store", "recall", "why principal")
  expect parse(concat(["{"t".repeat(22)} 5 {verb} ", rest]))
    is some(:request(Request { number: 5, .. }))
}
