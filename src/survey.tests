import random

fn fill_from(text: [u8], at: Int, edit buffer: [u8]) -> Int {
  bytes = text[at..].first_items(buffer.size)
  buffer[..bytes.size].copy_from(bytes)
  bytes.size
}

fn read_survey(text: Str, chosen: [Text]) -> (Survey, List<Column>) {
  read_text(text, chosen, "", 4)
}

fn Survey.whole_copy(self, text: Str, records: [Size]) -> Text {
  var blanked = List.filled(text.size / marks.block_size + 1, marks.nobody)
  var bytes = copy @header.bytes
  for record in records {
    marks.add(edit blanked[record / marks.block_size], record % marks.block_size)
  }

  for original in @pieces {
    reread = original.reread((at, edit buffer) => fill_from(text, at, edit buffer))
    bytes.append(@copy_of(reread, [blanked]))
  }

  bytes.utf8_lossy()
}

// Returns the copy, with the chosen field blanked in these records.
fn copied(text: Str, field: Str, blanked: [Size]) -> Text {
  read_survey(text, [field]).0.whole_copy(text, blanked)
}

test "columns come in the chosen order, and equal answers share a code" {
  (_, columns) =
    read_survey("id,age,city\n1,30,Laval\n2,,\"Laval\"\n3,30,laval\n4, ,\"\"", ["city", "age"])
  expect columns == [Column(Codes.of([1, 1, 2, 0], 3)), Column(Codes.of([1, 0, 1, 2], 3))]
}

test copied {
  "a,b\n1,2\n3,4\n", "b", [1]                     => "a,b\n1,2\n3,\n"
  "a,b\r\n1,2\r\n3,4", "a", [0]                   => "a,b\r\n,2\r\n3,4\r\n"
  "\u{feff}âge,b\n1,Québec\n", "âge", [0]         => "\u{feff}âge,b\n,Québec\n"
  "a,b\n\"x,\"\"y\"\"\nz\",\"=007\"\n\n", "a", [] => "a,b\n\"x,\"\"y\"\"\nz\",=007\n"
  "a\n1\n2\n", "a", [0]                           => "a\n\"\"\n2\n"
  "a,\"b\nc\"\r\n1,2\r\n", "a", [0]               => "a,\"b\nc\"\r\n,2\r\n"
  "a,b\n", "a", []                                => "a,b\n"
}

test "any answers read back unchanged" (answers: List<(Text, Text)>) {
  rows: List<List<Text>> = [["a", "b"]] + answers.map(((a, b)) => [a, b])
  quoted = rows.map(row => row.map(answer => "\"{answer.replace("\"", "\"\"")}\"").join(","))
  expect csv.rows(copied(quoted.join("\n"), "b", []), ',') == rows
}

test "with no blanks, the copy of tidy CSV has the same bytes" (name: Text, answers: List<Text>) {
  line_ending: csv.LineEnding = each(:lf, :crlf)
  var text: Text = each("", byte_order_mark)
  line_break = each("", "\n", "\r\n", "\r")
  for cell in [name] + answers {
    csv.add_exact_row(edit text, ["a", "b{line_break}{cell}"], ',', line_ending)
  }

  expect copied(text, "a", []) == text
}

test "a copy of several pieces is whole" {
  text = "a\n" + "{"x".repeat(999)}\n".repeat(200)
  expect copied(text, "a", []) == text
}

test "a file that can't be checked is refused" {
  expect read_survey("", ["a"]) fails Problem.no_header
  expect read_survey("a,b\n", ["a", "B"]) fails Problem.unknown_field("B")
  expect read_survey("a,a\n1,2\n", ["a"]) fails csv.ParseError { line: 1, kind: :duplicate_column }
  expect read_survey("a,b\n1,2\n3\n", ["a"]) fails csv.ParseError {
    line: 3,
    kind: :wrong_cell_count,
  }
}

test "a piece that has changed since it was checked isn't copied" {
  survey = read_survey("a,b\n1,2\n3,4\n", ["a"]).0
  expect survey.whole_copy(each("a,b\n1,2\n5,4\n", "a,b\n1,2\n3,"), []) fails Changed {}
}

// The plain version: it reads every row with the csv library, and blanks the first field of every
// third record. It also returns that field's codes.
fn plain_copy(text: Str, placeholder: Str) -> (Text, List<u32>) {
  var reader = csv.named_reader(text, ','), whole = "", found = List<u32>()
  if reader.names.is_empty() { fail Problem.no_header }
  position = reader.names.find("a") else fail Problem.unknown_field("a")
  from_header = text.trim_prefix(byte_order_mark)
  lines = from_header[from_header.skip(0, line_endings)..].split('\n').list()
  last_of_header = lines[reader.names.sum(name => name.count("\n"))]
  line_ending: csv.LineEnding = if last_of_header.ends_with("\r") { :crlf } else { :lf }
  if text.starts_with(byte_order_mark) { whole.add(byte_order_mark) }
  csv.add_exact_row(edit whole, reader.names, ',', line_ending)

  var code_of: Map<Text, u32> = Map.of_pairs([("", 0)])
  while reader.next() {
    var row = copy reader.row
    found.push(code_of.get_or_insert(row[position], u32(code_of.size)))
    if found.size % 3 == 1 { row[position] = placeholder }
    csv.add_exact_row(edit whole, row, ',', line_ending)
  }

  (whole, found)
}

fn copy_in_pieces(text: Str, survey: Survey, answers: Column) -> (Text, List<u32>) {
  records = List.filled_by(answers.size(), record => Size(record))
  (
    survey.whole_copy(text, records.filter(record => record % 3 == 0)),
    records.map(record => answers.answer(record)),
  )
}

// Makes CSV with every kind of cell and line ending, and now and then a fault.
fn awkward_survey(seed: u64) -> Text {
  var rng = random.new(seed)
  (width, oddness) = (1 + rng.below(3), [0.0, 0.01, 0.2][rng.below(3)])
  ending = ["\n", "\r\n"][rng.below(2)]
  odd_cells = [`"x"`, `""`, `"x,""y"`, "\"x\ny\"", "\u{feff}x", `\.`, "é", " "]
  var text = ["", "", byte_order_mark, "\n", "\r\n\n"][rng.below(5)]
    + ["b", "\"c\nd\"", "a"].last_items(width).join(",")
  for _ in 0..rng.below(150) {
    text.add(if rng.chance(oddness) { ["\n", "\r\n", "\n\n"][rng.below(3)] } else { ending })
    text.add(
      List
        .filled_by(width, _ => {
          if rng.chance(oddness) { odd_cells[rng.below(8)] } else { ["", "x", "y"][rng.below(3)] }
        })
        .join(",")
    )
    if rng.chance(0.003) { text.add(["\"", "\r", ",", "\nx"][rng.below(4)]) }
  }

  text + ["", ending][rng.below(2)]
}

test "pieces are read, copied and refused as the whole text would be" (seed: u64, size: u8) {
  (text, piece_size) = (awkward_survey(seed), 1 + Size(size) % 40)
  placeholder = each("", "NA", "\"a\",\n")
  expected = ("{plain_copy(text, placeholder)}") catch e { "{e}" }
  in_memory = {
    (survey, columns) = read_text(text, ["a"], placeholder, piece_size)
    "{copy_in_pieces(text, survey, columns[0])}"
  } catch e {
    "{e}"
  }

  expect in_memory == expected

  // Cutting by lines may fail, but it never gives a wrong answer.
  (survey, columns) = read_by_lines(
    text.size,
    ["a"],
    placeholder,
    piece_size,
    (at, edit buffer) => fill_from(text, at, edit buffer),
  ) catch _ {
    return
  }

  expect "{copy_in_pieces(text, survey, columns[0])}" == expected
}

test "a survey with no line breaks in its cells can be cut at any line" {
  text = "a,b\n" + "\"x,y\",{"z".repeat(3000)}\n1,2\n".repeat(3)
  (survey, _) =
    read_by_lines(text.size, ["a"], "", 8, (at, edit buffer) => fill_from(text, at, edit buffer))
  expect survey.pieces.size == 4 and survey.whole_copy(text, []) == text
}

// Each batch meets the answers in another order, and some are too long to pack or are quoted.
test "an answer has one code in all the pieces and batches" (seed: u64) {
  var rng = random.new(seed), text: Text = "a,b\n", plain: Map<Text, u32> = Map.of_pairs([("", 0)])
  expected = List.filled_by(4 * batch_size, _ => {
    answer = "x".repeat([0, 1, 7, 14, 15][rng.below(5)]) + ["", "y", "\u{0}"][rng.below(3)]
    text.add(if rng.chance(0.2) { "\"{answer}\",1234\n" } else { "{answer},1234\n" })
    plain.get_or_insert(answer, u32(plain.size))
  })

  (survey, columns) = read_survey(text, ["a"])
  found = List.filled_by(expected.size, record => columns[0].answer(record))
  expect survey.pieces.size > 2 * batch_size
  expect found.map(code => (code == blank, found.find(code)))
    == expected.map(code => (code == blank, expected.find(code)))
}

test "the placeholder is found among the answers of any batch" {
  long = "a code that's too long to pack"
  (placeholder, answer): (Str, Str) =
    each(("NA", "NA"), (long, long), ("99", "099"), ("99", "99.00000000000000000000"))
  (before, after): (Size, Size) = each((0, 3), (1, 2), (3, 0))
  filler = "x,x,1234\n".repeat(batch_size)
  text = "a,b,c\n{filler.repeat(before)},{answer},{answer}\n{filler.repeat(after)}"
  expect read_text(text, ["b", "a"], placeholder, 4).0.has_lookalike == [true, false]
  expect read_text(text, ["b", "a"], "", 4).0.has_lookalike == [false, false]
}
