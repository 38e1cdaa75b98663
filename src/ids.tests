import ./samples

test "no name looks blank" {
  for c in samples.blank_chars() { expect not is_id("{c}{c}") }
}

test "four dashes are dropped from a ticket's id, but aren't a hyphen in a term's" {
  id = "A{each("\u{2053}", "\u{2043}", "\u{2d7}", "\u{2796}")}1"
  expect ticket_key(id) == ticket_key("A1") and reading_key(id) != reading_key("A-1")
}
