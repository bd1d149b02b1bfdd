test "a name can't add a line or a value of its own" {
  expect escape("a\\b;c,d\r\nEND:VEVENT") == `a\\b\;c\,d\nEND:VEVENT`
}

test "a long line is folded between characters, and loses nothing" (start: Text) {
  line = escape(start) + "天上聖母聖誕".repeat(12)
  expect fold(line).split_text("\r\n").list().all(piece => piece.size <= 75)
  expect fold(line).replace("\r\n ", "") == line
}
