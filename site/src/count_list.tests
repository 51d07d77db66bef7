fn outline(text: Str) -> Text {
  read(text).map((area, pieces) => "{area}={pieces}").join(" ")
}

test "columns may be divided in any of the usual ways" {
  expect outline(each("k1a 0\t1,200", "K1A0;1200", "k1a 0, 1200", `"K1A0","1,200"`, "K1A 0 1200"))
    == "K1A0=1200"
}

test "headings and blank lines are skipped, and an area's lines are added up" {
  expect outline("\u{feff}Area,Pieces\r\n021,5\r\n,\r\n941,7\r\n021,10\r\n") == "021=15 941=7"
}

test "a line that can't be read is named, and never guessed at" {
  line = each("941", "941,0", "941,-3", "941,1.5", "941,12,5", "941 1,200", "9.4,5", "SW,many")
  expect read("100,5\n\n{line}") fails e and e.message.starts_with("Line 3 should have")
}

test "the limits on a job are kept" {
  expect read("Area,Pieces") fails Problem { message: "There are no areas in that." }
  expect read("1,1000000\n1,1") fails Problem { message: "1 has over 1,000,000 pieces." }
  lines = List.filled_by(2_001, i => "{i},1")
  expect read(lines[..2_000].join("\n")).size == 2_000
  expect read(lines.join("\n")) fails e and e.message.contains("over 2,000 areas")
}

test "a first line is only skipped if it can't be meant as a count" {
  expect outline("{each("ZIP3,Pieces", "Postal area\tNumber of pieces")}\n941,5") == "941=5"
  expect read("{each("100,many", "SW1,1o", "SW")}\n941,5") fails e
    and e.message.starts_with("Line 1")
}
