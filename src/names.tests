test shortened {
  "abcdefg", 7     => "abcdefg"
  "abcdefg", 6     => "abc…fg"
  "abcdefg", 3     => "a…g"
  "abcdefg", 1     => "…"
  "語語語語", 5    => "語…語"
  "a\x1bcde\ng", 5 => "a\x1b…\ng"
}

// These take no room, join their neighbors, or have a width that depends on where they stand.
table Oddity      | text: Str {
  letter          | "x"
  tab             | "\t"
  carriage_return | "\r"
  newline         | "\n"
  accent          | "\u{301}"
  prefix          | "\u{600}"
  joiner          | "\u{200d}"
  direction_mark  | "\u{202e}"
  heart           | "❤"
  as_emoji        | "\u{fe0f}"
  half_flag       | "🇳"
  woman           | "👩"
}

type Columns = Int where 1 <= it <= 24

test "whatever is in a name, a label has no need to cut what's left of it" (
  parts: List<Oddity>,
  columns: Columns,
) {
  name = parts.map(part => part.text).join("")
  expect tui.display_width(shortened(name, columns)) <= columns
}
