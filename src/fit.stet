// Measures text, so that a page can choose what to shorten or leave out. A widget that has too
// little room would cut its text wherever that ends, even within a number.
import extra/tui
import ./words { Wording }

// What a page has to itself, between the header and the list of keys.
pub data Room { columns: Size, rows: Size }

// A panel's top and bottom.
pub const border_rows = 2

// A table's headings, and the row that's selected.
pub const least_table_rows = 2

// The columns that a panel has for its title, or for its contents.
pub fn Room.panel_width(self) -> Size { max(@columns - 4, 0) }

// Whether a panel can have this many rows, and still leave room for a table in another.
pub fn Room.holds_beside_table(self, rows: Int) -> Bool {
  rows + least_table_rows + 2 * border_rows <= @rows
}

// How many rows this paragraph takes.
pub fn rows_for(text: Str, columns: Int) -> Size {
  tui.wrap([tui.Run { text }], max(columns, 1)).size
}

// The first wording that fits on one row, or else the last.
pub fn first_within(columns: Int, wordings: [Text]) -> Text {
  require wordings.size > 0
  claim wordings.has(result)

  wordings.first_where(each => tui.display_width(each) <= columns) else wordings[wordings.size - 1]
}

// A length of time, in words that fit these columns.
pub fn span(columns: Int, seconds: F64) -> Text {
  first_within(columns, [Wording.full, :short_years].map(wording => words.span(seconds, wording)))
}

expect [10, 9].map(columns => span(columns, 1e12 / 26.0)) == ["1.2k years", "1.2k yrs"]

// How long ago a moment was or how far ahead it is, in words that fit these columns.
pub fn age(columns: Int, moment: Moment, now: Moment) -> Text {
  wordings = [Wording.full, :short_future, :shortest]
  first_within(columns, wordings.map(wording => words.age(moment, now, wording)))
}

expect [17, 14, 13].map(columns => age(columns, Moment.epoch() + 60h, Moment.epoch()))
  == ["2.5 days from now", "2.5 days ahead", "2.5 d ahead"]
