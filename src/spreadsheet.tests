expect row(["900", "", "Café", "4.10", "007"]) == "900,,Café,4.10,007\r\n"
expect row(["a, b", `"c"`, "d\ne"]) == "\"a, b\",\"\"\"c\"\"\",\"d\ne\"\r\n"

test "a cell that could run as a formula gets a ' in front" {
  cell = each(
    "=1+1",
    "+A1",
    "-1+1",
    "@SUM(A1)",
    "\t=1",
    "\r=1",
    "\n=1",
    "＝1",
    "＋A1",
    "－A1",
    "＠A1",
    "-",
    "- a point",
    "+1-555-0100",
    "-1.5*A1",
    "--1",
    "=HYPERLINK(\"a\",\"b\")",
  )
  expect csv.rows(row([cell, cell]), ',') == [["'{cell}", "'{cell}"]]
}

test "nothing else is altered" {
  cell = each(
    "-5",
    "+1.5",
    "4.10",
    "1E5",
    "true",
    "'=1",
    "a=1",
    "ann@example.com",
    "a,=1",
    "a;-b",
    "Tried:\n- a reset\n- a new wire",
    "a\r\nb",
    " a ",
  )
  expect csv.rows(row([cell, cell]), ',') == [[cell, cell]]
}

type Piece = letter | accent | comma | quote | line_feed | carriage_return | space | equals | minus

table text_of(piece: Piece) -> Str {
  :letter          => "a"
  :accent          => "é"
  :comma           => ","
  :quote           => "\""
  :line_feed       => "\n"
  :carriage_return => "\r"
  :space           => " "
  :equals          => "="
  :minus           => "-"
}

test "any row reads back as it was, apart from a ' before a formula" (drawn: List<List<Piece>>) {
  var cells: List<Text> = ["1"], expected: List<Text> = ["1"]
  for pieces in drawn {
    cell = pieces.map(it => Text(text_of(it))).join("")
    could_run = pieces.first() is some(:equals | :minus | :line_feed | :carriage_return)
    cells.push(cell)
    expected.push(if could_run { "'{cell}" } else { cell })
  }

  expect csv.rows(row(cells) + row(cells), ',') == [expected, expected]
}
