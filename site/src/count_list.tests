fn outline(text: Str) -> Text {
  read(text).counts.map((area, pieces) => "{area}={pieces}").join(" ")
}

test "columns may be divided in any of the usual ways" {
  expect outline(each("k1a 0\t1,200", "K1A0;1200", "k1a 0, 1200", `"K1A0","1,200"`, "K1A0 1200"))
    == "K1A0=1200"
  expect outline(`"K1A 0" 1200`) == "K1A0=1200"
}

test "a count with a comma is taken where a space or quotes set it apart" {
  expect outline(each("941, 1,200", `941,"1,200"`, `"941", "1,200"`)) == "941=1200"
  expect outline(`"SW1A 1","120"`) == "SW1A1=120"
}

test "headings and blank lines are skipped, and an area's lines are added up" {
  expect outline("\u{feff}Area,Pieces\r\n021,5\r\n,\r\n941,7\r\n021,10\r\n") == "021=15 941=7"
}

test "a line ends at a carriage return, a line feed or the two together" {
  text = "ZIP,Pieces\r941,5\r100,7\r"
  expect outline(text) == "941=5 100=7"
  expect read(text).headings == Headings { line_number: 1, excerpt: "ZIP,Pieces" }
  expect read("941,5\r\n\r100,7\n606,x") fails e and e.message.starts_with("Line 4 should have")
}

test "a line that can't be read is named, and never guessed at" {
  line = each("941", "941,0", "941,-3", "941,1.5", "941,12,5", "941 1,200", "9.4,5", "SW,many")
  expect read("100,5\n\n{line}") fails e and e.message.starts_with("Line 3 should have")
}

test "a third column isn't read as more of the count" {
  line = each("941,120,305", `"941","120","305"`, `941,"120",305`, `"1,200",941`, "941 1,200,000")
  expect read("ZIP,Pieces,Route\n{line}") fails e and e.message.starts_with("Line 2 should have")
}

test "a third column isn't billed where only spaces divide a line" {
  line = each("941 120 305", " 941   120  305 ", "SW1A 1 120", "SW1A 1AA 85 7")
  expect read("ZIP Pieces Route\n{line}") fails e and e.message.starts_with("Line 2 should have")
  expect outline_and_totals("941 120\nSW1A 1AA 85\nTotal 205 7") == ("941=120 SW1A1AA=85", 1)
}

test "neither quotes nor a tab at a line's end hide a third column" {
  line = each(`941 120 "305"`, "941 120 305\t", "941,120,305\t", "\t941,120,305")
  expect read("100,5\n{line}") fails e and e.message.starts_with("Line 2 should have")
}

test "a row with a blank cell isn't billed, whatever its other cell has in it" {
  (text, line_number) = each(
    ("941\t700\n100\t500\n\t1,200", 3),
    ("941\t70,000\n100\t50,500\n\t120,500", 3),
    ("94107 1234\t\n10001\t5", 1),
    ("100,5\n941,700\t", 2),
    ("100\t5\n941\t\t700", 2),
  )

  expect read(text) fails e and e.message.starts_with("Line {line_number} should have")
}

test "a comma only divides a line where it can't be between a count's thousands" {
  (line, taken) = each(("SW 1,99", "SW1=99"), ("SW 1,1200", "SW1=1200"), ("SW 1;999", "SW1=999"))

  expect outline("100,5\n{line}") == "100=5 {taken}"
  expect read("100,5\nSW 1,999") fails e and e.message.starts_with("Line 2 should have")
}

test "nothing may follow a count, and it has no leading zero" {
  expect read("100,5\n{each("941,5,", "941;5;", "941,007")}") fails e
    and e.message.starts_with("Line 2 should have")
}

// README.md gives these as limits.
test "some lines are misread, since they look just like good ones" {
  (line, taken) =
    each(("941, 120,305", "941=120305"), ("941 120 A5 305", "941120A5=305"), ("1,200", "1=200"))

  expect outline("100,5\n{line}") == "100=5 {taken}"
}

test "the limits on a job are kept" {
  expect read("Area,Pieces") fails Problem { message: "There are no areas in that." }
  expect read("1,1000000\n1,1") fails Problem { message: "1 has over 1,000,000 pieces." }
  lines = List.filled_by(2_001, i => "{i},1")
  expect read(lines[..2_000].join("\n")).counts.size == 2_000
  expect read(lines.join("\n")) fails e
    and e.message == "That has over 2,000 areas, so split it into two jobs."
}

test "a first line is only skipped if it can't be meant as a count" {
  headings = each("ZIP3,Pieces", "Postal area\tNumber of pieces", "ZIP,Pieces\t", "a\t\tb\tc")
  expect outline("{headings}\n941,5") == "941=5"
  expect read("{each("100,many", "SW1,1o", "SW", "SW\t", "K1A 120\t")}\n941,5") fails e
    and e.message.starts_with("Line 1")
}

test "a title with a tab after it is headings, and so are three columns, but only in line 1" {
  (text, excerpt) = each(
    ("Spring mailing\t\n941\t5", "Spring mailing"),
    ("ZIP;Pieces;Route\n941;5", "ZIP;Pieces;Route"),
  )

  expect outline(text) == "941=5"
  expect read(text).headings == Headings { line_number: 1, excerpt }

  expect read("\tPieces\n941\t5") fails e and e.message.starts_with("Line 1 should have")
  expect read("Spring mailing\nZIP,Pieces\n941,5") fails e
    and e.message.starts_with("Line 2 should have")
}

test "the line that's skipped is given by its number, with up to 60 of its characters" {
  expect read("\u{feff}\r\n ZIP,Pieces \r\n941,5").headings
    == Headings { line_number: 2, excerpt: "ZIP,Pieces" }
  expect read("ZIP,{"é".repeat(each(56, 57, 5_000))}\n941,5").headings?.excerpt
    == "ZIP,{"é".repeat(56)}"
  expect read(each("941,5", "Total,Pieces\n941,5")).headings is none
}

test "headings don't say which column is which, and any with a count are read as an area" {
  expect outline("Pieces,ZIP\n120,941") == "120=941"
  expect outline("ZIP,2027\n941,5") == "ZIP=2027 941=5"
}

// ## Lines of totals

fn outline_and_totals(text: Str) -> (Text, Int) { (outline(text), read(text).totals_left_out) }

test outline_and_totals {
  "021,7\n021,3\n021 Total,10\n606,9\n606 Subtotal,9\nTOTAL:,19" => ("021=10 606=9", 3)
  "ZIP,Total\n100,900000\n941,800000\nTotal Result,\"1,700,000\"" => ("100=900000 941=800000", 1)
  "100,85\n941,120"                             => ("100=85 941=120", 0)
  "\u{feff}Total,85\r\nZIP,Count\r\n100,85\r\n" => ("100=85", 1)
  "Grand Total\nZIP,Pieces\n941,5\n100,7"       => ("941=5 100=7", 1)
  "ZIP Total\n100 85"                           => ("100=85", 1)
  "100,85\nSum,85"                              => ("100=85 SUM=85", 0)
}

test "a total is left out, however it's written and whatever its count" {
  line = each(
    "Total",
    "Grand Total",
    "Grand Total,",
    "021 Total\t",
    "\t021 Total",
    "Total 1,200",
    "\tTotal\t85",
    "\"\"\tTotal\t85",
    "Total\t85\t100%",
    "All areas, total\t85",
    `"All areas, total",85`,
    `"021" Total,85`,
  )

  expect outline_and_totals("100,85\n{line}\n941,120") == ("100=85 941=120", 1)
}

test "other bad lines are still refused, under the numbers that they have in the list" {
  line = each("941,many", "941,total", "SW;total", "SW\ttotal", "941,5,Total", "941 120 total ")
  expect read("100,85\nTotal,85\n{line}") fails e and e.message.starts_with("Line 3 should have")
}

test "a tab at its end keeps a line in one cell, which makes this one a total" {
  expect outline_and_totals("100,5\n941 total\t") == ("100=5", 1)
  expect read("100,5\n941 total") fails e and e.message.starts_with("Line 2 should have")
}

test "a total doesn't count as one of a job's areas" {
  expect read("Area,Pieces\nTotal,205") fails Problem { message: "There are no areas in that." }
  list = read(List.filled_by(2_000, i => "{i},1000000\n{i} Total,1000000").join("\n"))
  expect list.counts.size == 2_000 and list.totals_left_out == 2_000
}

table Divider | mark: Str {
  tab         | "\t"
  semicolon   | ";"
  comma       | ","
  space       | " "
}

table Place | code: Str {
  boston    | "021"
  chicago   | "606"
  ottawa    | "K1A"
}

table Prefix | words: Str {
  nothing    | ""
  grand      | "Grand "
  sub        | "Sub"
  area       | "021 "
}

table Suffix | words: Str {
  nothing    | ""
  colon      | ":"
  plural     | "s"
  long       | " für März 2027"
}

// Each of its five bits puts one letter of "total" in capitals.
type Capitals = Int where 0 <= it < 32
type Figure = plain(Int) | grouped(Int) | unreadable
type TotalLine { prefix: Prefix, capitals: Capitals, suffix: Suffix, figure: Figure }

// These are small enough that no area passes its limit.
type FewPieces = Int where 1 <= it <= 999
type Line = mail(Place, FewPieces) | total(TotalLine)
type Lines = List<Line> where it.size <= 20

type Layout { divider: Divider, is_quoted: Bool, has_headings: Bool }

fn Layout.line(self, first: Str, second: Str) -> Text {
  quote = if @is_quoted { "\"" } else { "" }
  "{quote}{first}{quote}{@divider.mark}{quote}{second}{quote}\n"
}

fn Layout.total_line(self, total: TotalLine) -> Text {
  letters = List.filled_by(5, i => {
    if (total.capitals >> i) & 1 == 1 { "TOTAL"[i..i + 1] } else { "total"[i..i + 1] }
  })

  figure = match total.figure {
    :plain(number) => "{number}"
    :grouped(number) => number.with_commas()
    :unreadable => "#REF!"
  }

  @line("{total.prefix.words}{letters.join("")}{total.suffix.words}", figure)
}

// Every figure is drawn freely, and totals may even come above the headings.
test "a list gives just its mail, with its lines of totals or without them" (
  layout: Layout,
  totals_above: List<TotalLine>,
  lines: Lines,
) {
  headings = if layout.has_headings { layout.line("ZIP", "Total") } else { "" }
  var with_totals = totals_above.map(total => layout.total_line(total)).join("") + headings
  var without_totals = copy headings, mail = Map<Text, Int>()
  for line in lines {
    match line {
      :mail(place, pieces) => {
        with_totals += layout.line(place.code, "{pieces}")
        without_totals += layout.line(place.code, "{pieces}")
        mail.get_or_insert(place.code, 0) += pieces
      }
      :total(total) => with_totals += layout.total_line(total)
    }
  }

  // Where only a space divides them, those headings are a line of totals themselves.
  in_headings = if layout.has_headings and layout.divider is :space { 1 } else { 0 }
  total_count = totals_above.size + lines.count(line => line is :total(_))
  for (text, left_out) in [(without_totals, 0), (with_totals, total_count)] {
    if mail.is_empty() {
      expect read(text) fails Problem { message: "There are no areas in that." }
    } else {
      expect outline(text) == mail.map((area, pieces) => "{area}={pieces}").join(" ")
      expect read(text).totals_left_out == left_out + in_headings
    }
  }
}

// ## Any row of a spreadsheet

type Lead = Int where 1 <= it <= 999

// A number by its groups of three digits, since those are what a comma can be mistaken among.
type Number = units(Lead) | thousands(Lead, Lead) | millions(Lead, Lead)
type Cell { number: Number, has_commas: Bool, is_quoted: Bool }
type MoreCells = List<Cell> where it.size <= 2

fn Cell.value(self) -> Int {
  match @number {
    :units(units) => units
    :thousands(thousands, units) => thousands * 1_000 + units
    :millions(millions, thousands) => millions * 1_000_000 + thousands * 1_000
  }
}

fn Cell.text(self) -> Text {
  digits = if @has_commas { @value().with_commas() } else { "{@value()}" }
  if @is_quoted { "\"{digits}\"" } else { digits }
}

// What a blank cell or a margin leaves at a line's end.
table Padding | mark: Str {
  nothing     | ""
  space       | " "
  tab         | "\t"
}

test "a row gives the area and the count in its first two cells, or is refused" (
  divider: Divider,
  place: Place,
  count: Cell,
  more: MoreCells,
  before: Padding,
  after: Padding,
) {
  cells = [count] + more
  line = "{place.code}{divider.mark}{cells.map(cell => cell.text()).join(divider.mark)}"
  padded = "{before.mark}{line}{after.mark}"
  if padded.has('\t') and divider is not :tab {
    expect read(padded) fails e and e.message.starts_with("Line 1 should have")
    return
  }

  taken = outline(padded) catch _ {
    may_be_divided = count.text().has(',') and match divider {
      :tab | :semicolon => false
      :comma => not count.is_quoted
      :space => true
    }

    expect cells.size > 1 or count.value() > 1_000_000 or may_be_divided
    return
  }

  expect taken == "{place.code}={count.value()}"
}

// Several of these would pass for a whole line, if they were divided at a space or a mark.
table Content | text: Str    | as_area: Str? | as_count: Int? {
  blank       | ""           | none          | none
  spaces      | "  "         | none          | none
  number      | "941"        | "941"         | 941
  grouped     | "1,200"      | none          | 1_200
  quoted      | `"120,500"`  | none          | 120_500
  plus_four   | "94107 1234" | "941071234"   | none
  postcode    | "K1A 120"    | "K1A120"      | none
  two_numbers | "941;700"    | none          | none
}

type Contents = List<Content> where 2 <= it.size <= 5

test "a row with tabs is taken just when it has an area and then its pieces, each in a whole cell" (
  cells: Contents,
) {
  text = "100\t5\n" + cells.map(cell => cell.text).join("\t")
  first = cells.find_where(cell => cell is not :blank | :spaces) else {
    expect outline(text) == "100=5"
    return
  }

  last = cells.find_last_where(cell => cell is not :blank | :spaces) else never
  if last == first + 1
      and (cells[first].as_area, cells[last].as_count) is (some(area), some(count)) {
    expect outline(text) == "100=5 {area}={count}"
  } else {
    expect read(text) fails e and e.message.starts_with("Line 2 should have")
  }
}

table Word | text: Str | is_number: Bool {
  number   | "12"      | true
  zeros    | "007"     | true
  mixed    | "1A"      | false
  letters  | "SW"      | false
}

type AreaWords = List<Word> where 1 <= it.size <= 3

test "spaces may divide an area too, unless a number then comes before the count" (
  words: AreaWords,
  pieces: FewPieces,
) {
  gap = each(" ", "   ")
  line = "{words.map(word => word.text).join(gap)}{gap}{pieces}"
  if words.size > 1 and words.last()?.is_number == true {
    expect read(line) fails e and e.message.starts_with("Line 1 should have")
  } else {
    expect outline(line) == "{words.map(word => word.text).join("")}={pieces}"
  }
}

// ## Any list, good or bad

table Sample | text: Str {
  commas     | "941,5"
  tabs       | "100\t1,200"
  spaces     | "606 7"
  headings   | "ZIP,Pieces"
  just_words | "Area Count"
  total      | "Total,12"
  blank      | ""
  unreadable | "606,x"
}

table Ending      | mark: Str {
  line_feed       | "\n"
  carriage_return | "\r"
  both            | "\r\n"
}

type EndedLines = List<(Sample, Ending)> where it.size <= 8

// All that the customer would be shown.
type Outcome = taken(CountList) | refused(Text)

fn outcome(text: Str) -> Outcome {
  :taken(read(text) catch e { return :refused(e.message) })
}

test "a list is read in the same way however its lines end" (lines: EndedLines) {
  var text = ""
  for (line, ending) in lines {
    // Without this space, the two lines' endings would be one.
    if text.ends_with("\r") and line is :blank and ending is :line_feed { text += " " }
    text += "{line.text}{ending.mark}"
  }

  expect outcome(text) == outcome(lines.map(((line, _)) => line.text).join("\n"))
}

table AnyTotal | text: Str {
  one_word     | "TOTAL"
  just_words   | "Grand Total"
  total_first  | "Total pieces"
  quoted       | `"ZIP" "Total"`
  with_margin  | "\tGrand Total"
  blank_figure | "Grand Total,"
  with_figure  | "021 Subtotal;12"
}

// Each line may have a total above it.
type TotaledLines = List<(AnyTotal?, Sample)> where it.size <= 6

// The totals' lines are left blank in the second list, so that the others keep their numbers.
test "a line of totals changes nothing else about a list, wherever it stands" (
  lines: TotaledLines,
) {
  with_totals = lines.map(((total, line)) => "{total?.text else ""}\n{line.text}\n").join("")
  var expected = outcome(lines.map(((_, line)) => "\n{line.text}\n").join(""))
  if edit expected is :taken(list) {
    list.totals_left_out += lines.count(((total, _)) => total is not none)
  }

  expect outcome(with_totals) == expected
}
