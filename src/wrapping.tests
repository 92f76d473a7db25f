type Piece = word | space | mark | newline | tab

table text_of(piece: Piece) -> Str {
  :word    => "Vault"
  :space   => " "
  :mark    => "→"
  :newline => "\n"
  :tab     => "\t"
}

test "a short text takes as many rows as wrapping gives it" (pieces: List<Piece>, columns: u8) {
  text = pieces.map(piece => text_of(piece)).join("")
  expect row_count(text, columns) == tui.wrap([Run { text }], columns).size
}
