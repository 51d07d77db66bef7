// Reads areas and their counts, as they're pasted from a spreadsheet or saved in a CSV file.
import ../../share/areas { Pieces, area_code, is_area, max_areas }

// A line that was skipped as headings. `excerpt` is its first 60 characters.
pub data Headings { line_number: Int, excerpt: Text }

pub data CountList { counts: Map<Text, Pieces>, headings: Headings?, totals_left_out: Int }
pub data Problem { message: Text }

// Each line has an area and then a count. Lines for the same area are added up, and the first line
// may be headings. Lines of totals are left out, even above the headings.
pub fn read(text: Str) -> CountList {
  var counts = Map<Text, Pieces>(), totals_left_out = 0, is_first = true
  var headings: Headings? = none
  for index, line in with_line_feeds(text).lines() {
    if line.bytes.all(c => c.is_space() or c is ',' | ';') { continue }
    if is_total(line) {
      totals_left_out += 1
      continue
    }

    is_heading = is_first and looks_like_headings(line)
    is_first = false
    if is_heading {
      headings = Headings { line_number: index + 1, excerpt: line.trim().first_chars(60) }
      continue
    }

    (area, pieces) = read_line(line) else fail Problem {
      message: "Line {index + 1} should have an area and then from 1 to 1,000,000 pieces, as in “941, 120”.",
    }

    counts[area] = Pieces.of((counts.get(area) else 0) + pieces)
      else fail Problem { message: "{area} has over 1,000,000 pieces." }
  }

  if counts.is_empty() { fail Problem { message: "There are no areas in that." } }
  if counts.size > max_areas {
    fail Problem {
      message: "That has over {max_areas.with_commas()} areas, so split it into two jobs.",
    }
  }

  CountList { counts, headings, totals_left_out }
}

// A line may end in a carriage return, a line feed or both. This also drops a byte order mark.
pub fn with_line_feeds(text: Str) -> Text {
  (text.strip_prefix("\u{feff}") else text).replace("\r\n", "\n").replace("\r", "\n")
}

// Whether the first column contains "total". The count needn't be readable, or even there.
fn is_total(line: Str) -> Bool {
  text = line.trim_start().lower_ascii()
  if not text.contains("total") { return false }

  // A column in quotes may have a divider in it, as "All areas, total" does.
  if text.strip_prefix("\"") is some(rest) and rest.cut('"').0.contains("total") { return true }

  // "Grand Total" by itself is one column.
  if not text.bytes.any(c => c.is_digit() or c is '\t' | ';' | ',') { return true }

  unquoted = text.replace("\"", "")
  if line.has('\t') { return unquoted.trim().cut('\t').0.contains("total") }
  (columns(unquoted.trim())?.0 else unquoted[..]).contains("total")
}

// A heading may have a digit in it, as "ZIP3" does, but only over the areas.
fn looks_like_headings(line: Str) -> Bool {
  (area, count) = columns(line.trim()) else return false
  area.bytes.any(c => c is 'a'..='z' | 'A'..='Z') and not count.bytes.any(c => c.is_digit())
}

fn read_line(line: Str) -> (Text, Pieces)? {
  (first, second) = try only_two_columns(line)
  area = without_quotes(first)
  if not is_area(area) { return none }
  (area_code(area), try read_count(without_quotes(second)))
}

fn only_two_columns(line: Str) -> (Str, Str)? {
  // Even a tab beside a blank cell shows that this is a spreadsheet's row, whose cells stay whole.
  if line.has('\t') {
    [area, count] = line.trim().split('\t').list() else return none
    return (area, count)
  }

  if may_have_third_column(line.trim()) { none } else { columns(line.trim()) }
}

// In "941,120,305" or "941 120 305", the 305 may be a column of its own.
fn may_have_third_column(line: Str) -> Bool {
  if line.has(';') { return false }

  // A count can only have a comma if it's set apart, by quotes or as in "941, 1,200".
  if line.cut(',').1 is some(rest) {
    return rest.has(',') and not (rest.starts_with("\"") or rest.starts_with(" "))
  }

  words = line.words().list()
  words.size >= 3
    and words[words.size - 2..].all(word => without_quotes(word).bytes.all(c => c.is_digit()))
}

// Quotes are only dropped from around a whole cell. Any others show that it's more or less than
// one.
fn without_quotes(cell: Str) -> Str {
  (cell.trim().strip_prefix("\"")?.strip_suffix("\"") else cell).trim()
}

// A count may have a comma in it and an area a space, so those only divide a line that has nothing
// plainer.
fn columns(line: Str) -> (Str, Str)? {
  if line.cut('\t') is (area, some(count)) { return (area, count) }
  if line.cut(';') is (area, some(count)) { return (area, count) }
  if line.cut(',') is (area, some(count)) {
    // "941 1,200" could be two things, and a guess would change someone's bill.
    is_unclear =
      area.trim().has(' ') and count.size == 3 and area.cut_last(' ').1?.to_int() is not none
    return if is_unclear { none } else { (area, count) }
  }

  (area, count) = line.cut_last(' ')
  (area, try count)
}

// Commas are only taken between thousands.
fn read_count(text: Str) -> Pieces? {
  pieces = try Pieces.of(try text.replace(",", "").to_int())
  if text == "{pieces}" or text == pieces.with_commas() { pieces } else { none }
}
