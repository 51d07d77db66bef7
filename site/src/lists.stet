// What's the same in reading a list of counts and a list of addresses.

// Why a list is refused, in words for the customer.
pub data Problem { message: Text }

// A line that was skipped as headings.
pub data Headings { line_number: Int, excerpt: Text }

// As much of a line or a cell as is shown to the customer.
pub fn excerpt_of(text: Str) -> Str { text.trim().first_chars(60) }

// A line may end in a carriage return, a line feed or both. This also drops a byte order mark.
pub fn with_line_feeds(text: Str) -> Text {
  (text.strip_prefix("\u{feff}") else text).replace("\r\n", "\n").replace("\r", "\n")
}

// A spreadsheet writes an empty row as just its dividers.
pub fn has_no_content(text: Str) -> Bool { text.bytes.all(c => c.is_space() or c is ',' | ';') }
