// Counts a list of addresses by ZIP code, as it's pasted from a spreadsheet or saved in a CSV file.
import csv
import unicode
import ../../share/areas { AreaKind, Pieces, max_areas }
import ./lists { Headings, Problem, excerpt_of, has_no_content, with_line_feeds }

// A list whose headings have been read. `text` begins with them.
pub type AddressList {
  pub readonly headings: Headings,
  pub readonly columns: List<Text>,
  divider: csv.Separator,
  text: Text,
}

// `left_out` has the numbers of the rows that weren't counted.
pub data Tally { counts: Map<Text, Pieces>, counted: Int, given_a_zero: Int, left_out: List<Int> }

// `number` is the one that a spreadsheet shows beside the row.
data Row { number: Int, cells: List<Text> }

data Zip { digits: Text, was_given_a_zero: Bool }

// The first row that isn't blank is headings.
pub fn read(text: Str) -> AddressList {
  lines = with_line_feeds(text)
  var rest = lines[..], number = 1
  while not rest.is_empty() {
    (line, divider) = first_row(rest)
    if read_rows(line, divider, number).first() is some(row) {
      headings = Headings { line_number: number, excerpt: excerpt_of(line) }
      return AddressList { headings, columns: row.cells, divider, text: rest }
    }

    rest = rest[min(line.size + 1, rest.size)..]
    number += 1
  }

  fail Problem { message: "There are no addresses in that." }
}

pub fn AddressList.likely_column(self) -> Int? {
  @columns.map(it => it.lower_ascii()).find_where(it => it.contains("zip") or it.contains("postal"))
}

// `kind` is that of the mailing that's chosen, if one is.
pub fn AddressList.count(self, zip_column: Int, kind: AreaKind?) -> Tally {
  require 0 <= zip_column < @columns.size

  rows = read_rows(@text, @divider, @headings.line_number)
  tally = tally_rows(
    rows[1..],
    @columns.size,
    zip_column,
    if kind is some(:zip3) { :zip3 } else { :zip5 },
  )
  if tally.counts.is_empty() {
    fail Problem { message: "No row has a ZIP code in that column, and a cell for each heading." }
  }

  if tally.counts.size > max_areas {
    fail Problem {
      message: "That has over {max_areas.with_commas()} areas, so split it into several jobs.",
    }
  }

  tally
}

fn tally_rows(rows: [Row], width: Int, zip_column: Int, kind: AreaKind) -> Tally {
  claim if succeeds { is_tally_of(rows, width, zip_column, kind, result) }

  // Whatever a ZIP is taken to be, no address goes missing, and none is billed twice.
  claim if succeeds {
    result.counts.values().sum() + result.left_out.size == rows.size
  }

  var tally = Tally { counts: Map(), counted: 0, given_a_zero: 0, left_out: [] }
  for at, row in rows {
    invariant is_tally_of(rows[..at], width, zip_column, kind, tally)
    invariant tally.counted + tally.left_out.size == at

    zip = row.zip(width, zip_column) else {
      tally.left_out.push(row.number)
      continue
    }

    area = kind.area_of(zip.digits)
    tally.counts[area] = Pieces.of((tally.counts.get(area) else 0) + 1)
      else fail Problem { message: "{area} has over 1,000,000 pieces." }
    tally.counted += 1
    if zip.was_given_a_zero { tally.given_a_zero += 1 }
  }

  tally
}

// In a row of another width, that cell may belong to another column, such as the house's number.
fn Row.zip(self, width: Int, column: Int) -> Zip? {
  if @cells.size == width { read_zip(@cells[column]) } else { none }
}

fn read_zip(cell: Str) -> Zip? {
  text = unicode.trim(cell)

  // A spreadsheet takes 02134 for a number, and drops its zero.
  if is_digits(text, 4) { return Zip { digits: "0{text}", was_given_a_zero: true } }

  digits = text.first_bytes(5)
  rest = text[digits.size..]
  plus_four = rest.strip_prefix("-") else rest.strip_prefix(" ") else rest
  is_zip = is_digits(digits, 5) and (rest.is_empty() or is_digits(plus_four, 4))
  if is_zip { Zip { digits, was_given_a_zero: false } } else { none }
}

fn is_digits(text: Str, size: Int) -> Bool {
  text.size == size and text.bytes.all(c => c.is_digit())
}

// Returns the text's first row, and what divides it. The csv library can't find that row, since it
// has to be told the divider.
fn first_row(text: Str) -> (Str, csv.Separator) {
  var divider: csv.Separator = ',', is_quoted = false, may_open_quote = true
  for at, c in text.bytes {
    if is_quoted {
      is_quoted = c != '"'  // A doubled quote closes the cell, and opens it again.
    } else if c == '"' and may_open_quote {
      is_quoted = true
    } else if c == '\n' {
      return (text[..at], divider)
    } else if c != ' ' {
      if c == '\t' { divider = '\t' }
      if c == ';' and divider == ',' { divider = ';' }
      may_open_quote = c == divider
    }
  }

  (text, divider)
}

// Returns the rows that aren't blank. A quote that doesn't begin a cell is just text.
fn read_rows(text: Str, divider: csv.Separator, first_number: Int) -> List<Row> {
  strict =
    csv.repair(text, divider, csv.Leniency { quotes: :allow_stray, trim_around_quotes: true })
  var reader = csv.reader_with_blank_lines(strict, divider)
  var rows = List<Row>(), number = first_number
  loop {
    has_row = reader.next() catch e {
      // The row is read as far as the cell that's at fault, and ditto marks before it may be why.
      if reader.row.size > 1 {
        check_no_ditto_marks(reader.row[..reader.row.size - 1], divider, number)
      }

      // If a later cell's quote were taken to close this one, the rows between would vanish.
      fault = if e.kind is :unclosed_quote {
        "that's never closed"
      } else {
        "that isn't closed at the end of its cell"
      }

      fail Problem { message: "Row {number} has a quote {fault}." }
    }

    if not has_row { return rows }
    check_no_ditto_marks(reader.row, divider, number)
    is_blank = reader.row.all(cell => has_no_content(cell))
    if not is_blank { rows.push(Row { number, cells: reader.row }) }
    number += 1
  }
}

// Two ditto marks on different lines read as the quotes of one cell, which swallows what's between
// them. Any cell's quotes have a divider or a line's edge outside them, and these inside too.
fn check_no_ditto_marks(cells: [Text], divider: csv.Separator, row_number: Int) {
  for cell in cells {
    if not cell.has('\n') { continue }
    parts = cell.replace("{Char(divider)}", "\n")
    if parts.cut('\n').0.is_blank() and parts.cut_last('\n').1?.is_blank() == true {
      fail Problem {
        message: "Row {row_number} has a ditto mark (\"). Write out what the marks stand for, and try again.",
      }
    }
  }
}

// ## What the claims mean

// Whether each row with a ZIP is one piece for its area, and just the others are reported.
spec fn is_tally_of(rows: [Row], width: Int, column: Int, kind: AreaKind, tally: Tally) -> Bool {
  tally.counted == tally.counts.values().sum()
    and tally.given_a_zero == rows.count(row => row.zip(width, column)?.was_given_a_zero == true)
    and tally.left_out == rows.filter(row => row.zip(width, column) is none).map(row => row.number)
    and every area: Text {
      (tally.counts.get(area) else 0) == rows.count(
        row => row.zip(width, column) is some(zip) and kind.area_of(zip.digits) == area
      )
    }
}
