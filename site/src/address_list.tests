fn counted(text: Str, kind: AreaKind? = none) -> Tally {
  list = read(text)
  list.count(list.likely_column() else never, kind)
}

fn outline(tally: Tally) -> Text {
  tally.counts.map((area, pieces) => "{area}={pieces}").join(" ")
}

test "addresses are counted by five digits, or by three for a 3-digit mailing, whatever divides them" {
  text = """
    Name|Street|ZIP Code
    "Lee, Ann"|1 Main St|94107
    Total Wine|2 Oak St|94107-1234
    Bo|3 Elm St|2134
    Cy|4 Pine St|94110
    """
  kind: AreaKind? = each(none, :as_written, :zip3, :zip5)
  tally = counted(text.replace("|", each(",", ";", "\t")), kind)
  expect outline(tally)
    == if kind is some(:zip3) { "941=3 021=1" } else { "94107=2 02134=1 94110=1" }
  expect tally.counted == 4 and tally.given_a_zero == 1 and tally.left_out.is_empty()
}

test "the rows that are left out have the numbers that a spreadsheet gives them" {
  text =
    "Name,Code\n\"Ann\nLee\",94107\nBo,\n,\nCy,K1A 0B1\nDi,Jr,94107\nEd,94107-123\nFlo,941071234"
  list = read(text.replace("\n", each("\n", "\r\n", "\r")))
  expect list.likely_column() is none
  tally = list.count(1, none)
  expect outline(tally) == "94107=2" and tally.left_out == [3, 5, 6, 7]
  expect list.count(0, none) fails e and e.message.starts_with("No row has a ZIP code")
}

test "a row of the wrong width is left out, even with a ZIP in the right place" {
  expect counted("ZIP,Name\n94107,Ann\n94107\n94107,Bo,\r\n94107,Cy\r").left_out == [3, 4]
}

test "the headings are the first row that isn't blank, and their first likely column is picked" {
  list = read("\u{feff}\n \t \n;;\n\"\",\"\"\nName,POSTAL code,Zip\nAnn,94107,10001\nBo")
  expect list.headings == Headings { line_number: 5, excerpt: "Name,POSTAL code,Zip" }
  expect list.likely_column() == 1 and list.count(1, none).left_out == [7]
  expect read("é".repeat(61)).headings.excerpt == "é".repeat(60)
}

test "a tab outside the headings' quotes divides the cells, or else a semicolon, or else a comma" {
  (text, columns) = each(
    ("a,b;c\td;e", "a,b;c|d;e"),
    ("a,b,c;d\n1\t2", "a,b,c|d"),
    ("\"a\tb\";c,d", "a\tb|c,d"),
    ("a, \"b\"\";\tc\"", "a|b\";\tc"),
    ("\"a\nb\";c", "a\nb|c"),
    ("5\" card;ZIP\n\"a\tb\";1", "5\" card|ZIP"),
    ("ZIP\n1;2", "ZIP"),
  )

  expect read(text).columns.join("|") == columns
}

test "a ZIP has five digits and perhaps four more, or has lost one zero" {
  expect read_zip(each("94107", " 94107 ", "94107\u{a0}", "94107-1234", "94107 1234", "941071234"))
    == Zip { digits: "94107", was_given_a_zero: false }
  expect read_zip(" 2134 ") == Zip { digits: "02134", was_given_a_zero: true }
  expect read_zip("02134")?.was_given_a_zero == false
}

expect read_zip(each("", "501", "941071", "21341234", "2134-1234", "9410712345", "9410é", "+2134"))
  is none

expect read_zip(each("94107-", "94107-123", "94107 - 1234", "94107  1234", "94107.0", "CA 94107"))
  is none

test "a quote inside a name doesn't lose an address" {
  tally = counted("Name,ZIP\nRob \"Bo\" Li,94107\n\"Cy\" Li,94107\n12\" Subs,94107\nDi, \"94107\" ")
  expect outline(tally) == "94107=4"
}

test "a stray quote in the headings doesn't hide the rows after them" {
  expect counted("ZIP;Size, \"large\n94107;4\n94107;5\"\n94107;6").counted == 3
  expect counted("ZIP, \"five\n94107\n94107\n5\";6\n94107").counted == 3
}

test "a list is refused if it has no addresses, or a quote that isn't closed" {
  (text, message) = each(
    (" \n,,\n", "There are no addresses in that."),
    ("Name,ZIP", "No row has a ZIP code in that column, and a cell for each heading."),
    ("\"Name,ZIP\nAnn,94107", "Row 1 has a quote that's never closed."),
    (
      "Name,ZIP\n\"Ann\nLee\",94107\n\n\"Bo,94107\nCy,94107",
      "Row 4 has a quote that's never closed.",
    ),
    (
      "Name,ZIP\n\"Ann,94107\nBo,94107\n\"Cy\",94107",
      "Row 2 has a quote that isn't closed at the end of its cell.",
    ),
  )

  expect counted(text) fails e and e.message == message
}

fn ditto_message(row_number: Int) -> Text {
  "Row {row_number} has a ditto mark (\"). Write out what the marks stand for, and try again."
}

test "a list is refused where two ditto marks would join its rows" {
  five_addresses = """
    Name|Street|City|ZIP
    Ann|1 Main|SF|94107
    Bo|2 Main|"|94107
    Cy|3 Main|"|94107
    Di|4 Main|"|94107
    Ed|5 Main|"|94107
    """
  (text, row_number) = each(
    (five_addresses.replace("|", "\t"), 3),
    ("Name,ZIP\n\",94107\n\",10001", 2),
    ("Name,Street,ZIP\nAnn,1 Main,94107\nBo,\",94107\nCy,3 Oak,10001\nDi, \" ,10001", 3),
    ("Name,Street,City,ZIP\nAnn,1 Main,\",94107\nBo,\",\",94107", 2),
    ("ZIP,\"\n94107,\"\n10001,Cy", 1),
    ("ZIP\n94107\n\"\n\"", 3),
  )

  expect counted(text) fails e and e.message == ditto_message(row_number)
}

test "a quoted cell may have a line break, unless both of its quotes are ditto marks" {
  cell = each("\n2 Oak St", "2 Oak St\n", ",\nRear", "; Rear\n;", "\"\"\n\"\"", ",", " , ")
  expect outline(counted("Street,ZIP\n\"{cell}\",94107\nBo,10001")) == "94107=1 10001=1"
}

test "a list may give up to 2,000 areas" {
  text = "ZIP\n" + List.filled_by(2_000, i => "{10_000 + i}\n").join("")
  expect counted(text).counts.size == 2_000 and counted(text + "94107", :zip3).counts.size == 21
  expect counted(text + "94107") fails e
    and e.message == "That has over 2,000 areas, so split it into several jobs."
}

// ## Any list

table Name  | text: Str {
  plain     | "Ann Lee"
  total     | "Total"
  number    | "10001"
  dividers  | "Lee, Ann;\tJr"
  quotes    | "\"Bo\", \"\""
  two_lines | "Ann,94110\r\n\nLee"
}

table Code | text: Str     | five: Str? {
  plain    | "94107"       | "94107"
  long     | " 94107-1234" | "94107"
  nearby   | "94110 1234"  | "94110"
  short    | "2134"        | "02134"
  foreign  | "K1A 0B1"     | none
  missing  | ""            | none
}

type Line = address(Name, Code) | too_wide(Name, Code) | too_narrow(Name) | empty | just_dividers

fn cells_of(line: Line) -> List<Text> {
  match line {
    :address(name, code) => [name.text, code.text]
    :too_wide(name, code) => [name.text, code.text, code.text]
    :too_narrow(name) => [name.text]
    :empty => []
    :just_dividers => ["", "", ""]
  }
}

test "every address is counted once, or reported as left out" (lines: List<Line>, kind: AreaKind?) {
  divider: csv.Separator = each(',', ';', '\t')
  var sheet = csv.Writer.for_programs(divider), areas = List<Text>(), left_out = List<Int>()
  sheet.write_row(["Name", "ZIP"])
  for i, line in lines {
    sheet.write_row(cells_of(line))
    if line is :address(_, code) and code.five is some(five) {
      areas.push(if kind is some(:zip3) { five[..3] } else { five })
    } else if line is not :empty | :just_dividers {
      left_out.push(i + 2)
    }
  }

  text = sheet.take_text()
  if areas.is_empty() {
    expect counted(text, kind) fails e and e.message.starts_with("No row has a ZIP code")
    return
  }

  tally = counted(text, kind)
  expect tally.counts == Map.of(areas, area => (area, Pieces(areas.count(it => it == area))))
  expect tally.counted == areas.size and tally.left_out == left_out
  expect tally.given_a_zero == lines.count(line => line is :address(_, :short))
}

// A cell as someone may type it, which a CSV writer wouldn't. "|" stands for the divider.
table Typed    | text: Str {
  plain        | "1 Main"
  inches       | `12" Subs`
  quoted       | `"Lee| Ann"`
  just_a_quote | `""""`
  two_lines    | "\"1 Main|\nApt 2\""
  ditto        | `"`
  spaced_ditto | `  " `
}

type TypedRows = List<(Typed, Typed)> where 1 <= it.size <= 6
type ZipColumn = Int where 0 <= it <= 2

fn Typed.is_ditto(self) -> Bool { self is :ditto | :spaced_ditto }

fn typed_line(take cells: List<Text>, zip: Str, zip_column: ZipColumn) -> Text {
  cells.insert(zip_column, zip)
  cells.join("|")
}

test "a list with ditto marks is refused, or has each row counted or reported" (
  rows: TypedRows,
  zip_column: ZipColumn,
) {
  lines = [typed_line(["Name", "Street"], "ZIP", zip_column)]
    + rows.map(((name, street)) => typed_line([name.text, street.text], "94107", zip_column))
  text = lines.join(each("\n", "\r\n", "\r")).replace("|", each(",", ";", "\t"))

  // Each cell that has a quote, with its row's number.
  var quotes = List<(Int, Typed)>()
  for i, (name, street) in rows {
    for cell in [name, street] {
      if cell is not :plain { quotes.push((i + 2, cell)) }
    }
  }

  first = quotes.find_where(((_, cell)) => cell.is_ditto()) else {
    expect counted(text).counted == rows.size
    return
  }

  row_number = quotes[first].0
  if quotes.get(first + 1) is some((next_row, next)) and next.is_ditto() and next_row > row_number {
    expect counted(text) fails e and e.message == ditto_message(row_number)
  } else {
    tally = counted(text) catch _ { return }
    expect tally.counted + tally.left_out.size == rows.size
  }
}
