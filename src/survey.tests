// Returns the copy, with the chosen field blanked in these records.
fn copied(text: Str, field: Str, blanked: [Size]) -> Text {
  survey = Survey.read(text, [field])
  var published = copy survey.columns, bytes = List<u8>()
  for record in blanked { published[0].blank_out([u32(record)]) }
  survey.write_copy(published, piece => bytes.extend(piece))
  bytes.utf8_lossy()
}

test "columns come in the chosen order, and equal answers share a code" {
  survey =
    Survey.read("id,age,city\n1,30,Laval\n2,,\"Laval\"\n3,30,laval\n4, ,\"\"", ["city", "age"])
  expect survey.columns == [Column(Codes.of([1, 1, 2, 0], 3)), Column(Codes.of([1, 0, 1, 2], 3))]
}

test copied {
  "a,b\n1,2\n3,4\n", "b", [1]                     => "a,b\n1,2\n3,\n"
  "a,b\r\n1,2\r\n3,4", "a", [0]                   => "a,b\r\n,2\r\n3,4\r\n"
  "\u{feff}âge,b\n1,Québec\n", "âge", [0]         => "\u{feff}âge,b\n,Québec\n"
  "a,b\n\"x,\"\"y\"\"\nz\",\"=007\"\n\n", "a", [] => "a,b\n\"x,\"\"y\"\"\nz\",=007\n"
  "a\n1\n2\n", "a", [0]                           => "a\n\"\"\n2\n"
  "a,b\n", "a", []                                => "a,b\n"
}

test "any answers read back unchanged" (answers: List<(Text, Text)>) {
  rows: List<List<Text>> = [["a", "b"]] + answers.map(((a, b)) => [a, b])
  quoted = rows.map(row => row.map(answer => "\"{answer.replace("\"", "\"\"")}\"").join(","))
  expect csv.rows(copied(quoted.join("\n"), "b", []), ',') == rows
}

test "a copy of several pieces is whole" {
  text = "a\n" + "{"x".repeat(999)}\n".repeat(200)
  expect copied(text, "a", []) == text
}

test "a file that can't be checked is refused" {
  expect Survey.read("", ["a"]) fails Problem.no_header
  expect Survey.read("a,b\n", ["a", "B"]) fails Problem.unknown_field("B")
  expect Survey.read("a,a\n1,2\n", ["a"]) fails csv.ParseError { line: 1, kind: :duplicate_column }
  expect Survey.read("a,b\n1,2\n3\n", ["a"]) fails csv.ParseError {
    line: 3,
    kind: :wrong_cell_count,
  }
}
