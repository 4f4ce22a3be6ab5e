// A worker's or a branch's name in a table. Long ones often differ only at the end, which a label
// would cut off.
import unicode
import extra/term_ui as ui
import extra/tui

// Fills a table's cell.
pub fn show(name: Str) {
  claim ui.label.calls.size <= 1
  claim before ui.label(text, _, _, _, _) { stands_for(text, name) }

  ui.with_size(height: :fixed(1), (columns, _) => ui.label(shortened(name, columns)))
}

// It's the whole name, or its start and its end with "…" between them.
pub spec fn stands_for(text: Str, name: Str) -> Bool {
  text == name or any start in 0..=name.size {
    any end in start..=name.size {
      text.bytes == name.bytes[..start] + "…".bytes + name.bytes[end..]
    }
  }
}

// A name that's too wide loses its middle, and no character is split.
fn shortened(name: Str, columns: Size) -> Text {
  claim stands_for(result, name)

  if tui.display_width(name) <= columns { return name }

  var start = 0, used = 0
  for glyph in unicode.graphemes(name) {
    width = tui.display_width(glyph)
    if used + width > columns / 2 { break }
    used += width
    start += glyph.size
  }

  // The end gets what's left, but for one column for the "…".
  rest = name[start..]
  var dropped = rest.size
  while dropped > 0 {
    at = unicode.grapheme_start(rest, dropped - 1)
    used += tui.display_width(rest[at..dropped])
    if used >= columns { break }
    dropped = at
  }

  "{name[..start]}…{rest[dropped..]}"
}
