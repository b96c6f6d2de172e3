// Reads the chosen fields of a CSV file into columns, and writes the file's copy.
import csv
import ./codes { Code, Codes, blank }
import ./column { Column }
import ./dictionary { Dictionary }

const byte_order_mark = "\u{feff}"

// The copy is passed on in pieces of about this many bytes.
const piece_size = 1 << 16

pub type Problem = no_header | unknown_field(Text) | too_many_records

// `positions` says where each chosen field is in a row, and `columns` has its answers. The other
// fields stay in `text`, which is read again for the copy.
pub type Survey { text: Str, positions: List<Size>, pub readonly columns: List<Column> }

pub fn Survey.read(text: Str, chosen: [Text]) -> Survey {
  var reader = csv.named_reader(text, ',')
  if reader.names.is_empty() { fail Problem.no_header }
  positions: List<Size> =
    chosen.map(name => reader.names.find(name) else fail Problem.unknown_field(name))

  var encoders = chosen.map(_ => Encoder {}), record_count = 0
  while reader.next() {
    if record_count == column.max_records { fail Problem.too_many_records }
    record_count += 1
    for field, position in positions { encoders[field].add(reader.row[position]) }
  }

  Survey { text, positions, columns: encoders.map(Encoder.column) }
}

// Writes the survey as CSV, without the answers that are blank in `published`. It keeps the
// original's byte-order mark, without which Excel garbles accents, and its kind of line ending.
pub fn Survey.write_copy<E>(self, published: [Column], add: fn([u8]) fails E) {
  require published.size == @positions.size

  line_ending: csv.LineEnding = if @text.cut('\n').0.ends_with("\r") { :crlf } else { :lf }
  var reader = csv.named_reader(@text, ',') catch _ { panic("the header was read before") }
  var piece = "", row = List<Text>.filled(reader.names.size, ""), record = 0
  if @text.starts_with(byte_order_mark) { piece.add(byte_order_mark) }
  csv.add_exact_row(edit piece, reader.names, ',', line_ending)

  while reader.next() catch _ { panic("the records were read before") } {
    for position, answer in reader.row {
      row[position].clear()
      row[position].add(answer)
    }

    for field, position in @positions {
      if not published[field].is_answered(record) { row[position].clear() }
    }

    csv.add_exact_row(edit piece, row, ',', line_ending)
    record += 1
    if piece.size >= piece_size {
      add(piece)
      piece.clear()
    }
  }

  add(piece)
}

type Encoder { answers: Dictionary = Dictionary.new(), codes: List<Code> = [] }

fn Encoder.add(edit self, answer: Str) { @codes.push(@answers.code_of(answer)) }
fn Encoder.column(self) -> Column { Column(Codes.of(@codes, @answers.code_limit())) }
