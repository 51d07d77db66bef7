// Reads areas and their counts, as they're pasted from a spreadsheet or saved in a CSV file.
import ../../share/areas { Pieces, area_code, is_area, max_areas }
import ./lists { Headings, Problem, excerpt_of, has_no_content, with_line_feeds }

pub data CountList { counts: Map<Text, Pieces>, headings: Headings?, totals_left_out: Int }

// Each line has an area and then a count. Lines for the same area are added up, and the first line
// may be headings. Lines of totals are left out, even above the headings.
pub fn read(text: Str) -> CountList {
  var counts = Map<Text, Pieces>(), totals_left_out = 0, is_first = true
  var headings: Headings? = none
  for index, line in with_line_feeds(text).lines() {
    if has_no_content(line) { continue }
    if is_total(line) {
      totals_left_out += 1
      continue
    }

    is_heading = is_first and looks_like_headings(line)
    is_first = false
    if is_heading {
      headings = Headings { line_number: index + 1, excerpt: excerpt_of(line) }
      continue
    }

    (area, pieces) = read_line(line) else fail Problem {
      message: "Line {index + 1} should have an area and then from 1 to 1,000,000 pieces, as in “941, 120”.",
    }

    counts[area] = Pieces.of((counts.get(area) else 0) + pieces)
      else fail Problem { message: "{area} has over 1,000,000 pieces." }
  }

  if counts.is_empty() { fail Problem { message: "There are no areas in that." } }
  if counts.size > max_areas {
    fail Problem {
      message: "That has over {max_areas.with_commas()} areas, so split it into two jobs.",
    }
  }

  CountList { counts, headings, totals_left_out }
}

// ## Dividing a line

// A line is divided at the first of these that it has. A count may have a comma in it and an area a
// space, so those only divide a line that has nothing plainer.
table ColumnDivider | mark: u8 {
  tab               | '\t'
  semicolon         | ';'
  comma             | ','
  space             | ' '
}

// `rest` is the line's count, unless there are more columns.
data Columns { divider: ColumnDivider, first: Str, rest: Str }

// Returns none if the line has one column, or if it's unclear where the first ends.
fn divide(line: Str) -> Columns? {
  // Even a tab at an end shows that this is a spreadsheet's row, whose cells stay whole. So the
  // divider is chosen before the blank cells there are trimmed off.
  divider = ColumnDivider.all.first_where(it => line.has(it.mark)) else :space
  text = line.trim()

  // An area may have spaces in it, as "SW1A 1AA" does, but a count can't.
  (first, after) = if divider is :space { text.cut_last(' ') } else { text.cut(divider.mark) }
  rest = try after
  if divider is :comma and may_be_one_count(first, rest) { return none }
  Columns { divider, first, rest }
}

// "SW 1,999" could be 1,999 pieces for SW or 999 for SW1, and a guess would change someone's bill.
// "SW 1,99" is clear, since a comma between thousands has three digits after it.
fn may_be_one_count(before_comma: Str, after_comma: Str) -> Bool {
  before_comma.trim().has(' ')
    and before_comma.cut_last(' ').1?.to_int() is not none
    and after_comma.size == 3
}

// ## What a line is

// Whether the first column contains "total". The count needn't be readable, or even there.
fn is_total(line: Str) -> Bool {
  text = line.lower_ascii()
  if not text.contains("total") { return false }

  // A column in quotes may have a divider in it, as "All areas, total" does.
  if text.trim().strip_prefix("\"")?.cut('"').0.contains("total") == true { return true }

  // With no figure to set apart, the space in "Grand Total" isn't a divider. In "941 total" it is,
  // since that may be an area whose count is wrong, and it's safer to refuse it than to drop it.
  unquoted = text.replace("\"", "")
  columns = divide(unquoted) else return true
  if columns.divider is :space and not has_digit(text) { return true }
  columns.first.contains("total")
}

// A heading may have a digit in it, as "ZIP3" does, but only over the areas. Headings are never
// billed, so they may have more columns. They needn't be whole cells either, so a tab at an end is
// trimmed off first, which lets a title such as "Spring mailing" stand beside a blank cell.
fn looks_like_headings(line: Str) -> Bool {
  Columns { first, rest, .. } = divide(line.trim()) else return false
  first.bytes.any(c => c is 'a'..='z' | 'A'..='Z') and not has_digit(rest)
}

fn has_digit(text: Str) -> Bool { text.bytes.any(c => c.is_digit()) }

// ## A line of mail

fn read_line(line: Str) -> (Text, Pieces)? {
  columns = try divide(line)
  area = without_quotes(columns.first)
  if columns.may_have_third() or not is_area(area) { return none }
  (area_code(area), try read_count(without_quotes(columns.rest)))
}

// In "941,120,305" or "941 120 305", the 305 may be a column of its own.
fn Columns.may_have_third(self) -> Bool {
  match @divider {
    :tab | :semicolon => @rest.has(@divider.mark)

    // A count can only have a comma if it's set apart, by quotes or as in "941, 1,200".
    :comma => @rest.has(',') and not (@rest.starts_with("\"") or @rest.starts_with(" "))

    // The line was cut at its last space, so the count may really be the word before that.
    :space => {
      words = @first.words().list() + @rest.words().list()
      words.size >= 3
        and words[words.size - 2..].all(word => without_quotes(word).bytes.all(c => c.is_digit()))
    }
  }
}

// Quotes are only dropped from around a whole cell. Any others show that it's more or less than
// one.
fn without_quotes(cell: Str) -> Str {
  (cell.trim().strip_prefix("\"")?.strip_suffix("\"") else cell).trim()
}

// Commas are only taken between thousands.
fn read_count(text: Str) -> Pieces? {
  pieces = try Pieces.of(try text.replace(",", "").to_int())
  if text == "{pieces}" or text == pieces.with_commas() { pieces } else { none }
}
