// Reads the chosen fields of a CSV file into columns, and makes the file's copy.
//
// The file is cut into pieces, which the cores share. Its text isn't kept, so each piece is read
// again for the copy. `read` fills a buffer from an offset in the file, and returns the bytes read.
import cores
import crc
import csv
import parallel
import csv/split
import ./cell_mask
import ./clash
import ./codes { Code, Codes, blank }
import ./column { Column }
import ./dictionary { Coded, Dictionary }
import ./marks { Marks }
import ./piece { Format, Malformed, byte_order_mark }

// A piece is about this many bytes, so that it stays in the cache while it's worked on.
pub const default_piece_size = 1 << 17

// One core reads this many pieces with the same dictionaries.
const batch_size = 32

const quote_or_newline = ascii_set("\"\n")
const line_endings = ascii_set("\r\n")

pub type Problem = no_header | unknown_field(Text) | too_many_records

// The file's bytes aren't the ones that were read before.
pub data Changed {}

// `header` is the start of the copy. It keeps the original's byte-order mark, without which Excel
// garbles accents, and its kind of line ending. `has_lookalike` says, for each chosen field,
// whether one of its answers would be taken for the placeholder, as `clash` defines that.
pub type Survey {
  pub readonly header: Text,
  format: Format,
  pub readonly header_piece: Piece,
  pub readonly pieces: List<Piece>,
  pub readonly has_lookalike: List<Bool> = [],
}

data Span { start: Int, size: Int }

pub type Piece {
  span: Span,
  checksum: u32,
  is_plain: Bool,
  record_count: Size,
  first_record: Size = 0,
}

// Reads a survey that's all in memory, and says what's wrong with a bad one.
pub fn read_text(
  text: Str,
  chosen: [Text],
  placeholder: Str,
  piece_size: Size,
) -> (Survey, List<Column>) {
  header_size = header_size(text) else text.size
  survey = Survey.new(text[..header_size], chosen, placeholder)
  ends = split.split_offsets(text.bytes[header_size..], piece_size).map(end => header_size + end)
  read_pieces(survey, spans(header_size, ends, text.size), (at, edit buffer) => {
    read_from_text(text, at, edit buffer)
  }) catch e {
    match e {
      Problem(problem) => fail problem
      else => {
        find_fault(text)
        panic("a piece was refused, but the survey is valid")
      }
    }
  }
}

// The `read` for a survey that's all in memory.
pub fn read_from_text(text: Str, at: Int, edit buffer: [u8]) -> Int {
  buffer.copy_from(text.bytes[at..][..buffer.size])
  buffer.size
}

// Reads a survey of this size a piece at a time, guessing that the pieces can be cut at any line.
// A wrong guess leaves a quote open. So if this fails with Malformed, only `read_text` can say
// whether the survey is bad.
pub fn read_by_lines<E: Copy>(
  size: Size,
  chosen: [Text],
  placeholder: Str,
  piece_size: Size,
  read: concurrent fn(Int, edit [u8]) -> Int fails E,
) -> (Survey, List<Column>) {
  var buffer = List.filled(min(size, piece_size), u8(0))
  buffer.truncate(read(0, edit buffer))
  header_size = header_size(buffer) else fail Malformed {}
  survey = Survey.new(buffer[..header_size].utf8() else fail Malformed {}, chosen, placeholder)

  var ends = List<Int>(), at = header_size + piece_size, nearby = [u8(0); 1024]
  while at < size {
    if nearby[..read(at, edit nearby)].find('\n') is some(offset) {
      ends.push(at + offset + 1)
      at += offset + 1 + piece_size
    } else {
      at += nearby.size
    }
  }

  read_pieces(survey, spans(header_size, ends, size), read)
}

// Returns where the first row ends, after any empty lines.
fn header_size(text: [u8]) -> Int? {
  var at = text.skip(
    if text.starts_with(byte_order_mark) { byte_order_mark.size } else { 0 },
    line_endings,
  )
  var is_quoted = false
  loop {
    at += try text[at..].find_in(quote_or_newline) + 1
    if text[at - 1] == '"' { is_quoted = not is_quoted } else if not is_quoted { return at }
  }
}

fn Survey.new(header: Str, chosen: [Text], placeholder: Str) -> Survey {
  names = csv.named_reader(header, ',').names
  if names.is_empty() { fail Problem.no_header }
  positions: List<Size> = chosen.map(name => names.find(name) else fail Problem.unknown_field(name))

  line_ending: csv.LineEnding = if header.ends_with("\r\n") { :crlf } else { :lf }
  var copied: Text = if header.starts_with(byte_order_mark) { byte_order_mark } else { "" }
  csv.add_exact_row(edit copied, names, ',', line_ending)
  Survey {
    header: copied,
    format: Format { width: names.size, positions, line_ending, placeholder },
    header_piece: Piece {
      span: Span { start: 0, size: header.size },
      checksum: crc.crc32c(0, concat([header, [u8(0); piece.padding]])),
      is_plain: false,
      record_count: 0,
    },
    pieces: [],
  }
}

fn spans(first: Int, ends: [Int], size: Int) -> List<Span> {
  var found = List<Span>(), start = first
  for end in ends + [size] {
    if start < end <= size {
      found.push(Span { start, size: end - start })
      start = end
    }
  }

  found
}

// Fails with the first thing that's wrong with the survey's records.
fn find_fault(text: Str) {
  var reader = csv.named_reader(text, ','), record_count = 0
  while reader.next() {
    if record_count == column.max_records { fail Problem.too_many_records }
    record_count += 1
  }
}

// Some pieces in a row. For each chosen field, it has a dictionary of its own and each piece's
// codes.
type Batch { pieces: List<Piece>, dictionaries: List<Dictionary>, fields: List<List<Coded>> }
  claim are_all_explained(@fields, @dictionaries)

spec fn are_all_explained(fields: [List<Coded>], dictionaries: [Dictionary]) -> Bool {
  fields.size == dictionaries.size and every field, parts in fields {
    every found in parts { dictionaries[field].explains(found) }
  }
}

fn read_pieces<E: Copy>(
  take survey: Survey,
  all_spans: [Span],
  read: concurrent fn(Int, edit [u8]) -> Int fails E,
) -> (Survey, List<Column>) {
  // A `cores.map` would do, but one over text in memory makes every loop in the program test
  // whether it should pause.
  batches = cores.fold(
    all_spans.chunks(batch_size).list(),
    :in_order,
    List<Batch>(),
    some_spans => read_batch(some_spans, survey.format, read),
    (edit done, take batch) => done.push(batch),
  )

  var record_count = 0
  for batch in batches {
    for found in batch.pieces {
      survey.pieces.push(Piece { ..found, first_record: record_count })
      record_count += found.record_count
    }
  }

  if record_count > column.max_records { fail Problem.too_many_records }
  columns = parallel.filled_by(
    survey.format.positions.size,
    field => join_batches(batches, field, record_count),
  )
  survey.has_lookalike = parallel.filled_by(
    columns.size,
    field => has_lookalike(batches, field, survey.format.placeholder),
  )
  (survey, columns)
}

// The answers' text isn't kept, so this has to be asked while the batches are still here.
fn has_lookalike(batches: [Batch], field: Size, placeholder: Str) -> Bool {
  claim if cells_of(batches, field).any(cell => clash.is_lookalike(cell, placeholder)) { result }

  proof cells_are_known(batches, field)
  batches.any(batch => clash.has_lookalike(batch.dictionaries[field], placeholder))
}

proof fn cells_are_known(batches: [Batch], field: Size) {
  claim every cell in cells_of(batches, field) {
    any batch in batches {
      field < batch.dictionaries.size
        and any text in batch.dictionaries[field].texts { text == cell }
    }
  }
}

fn read_batch<E>(
  some_spans: [Span],
  format: Format,
  read: fn(Int, edit [u8]) -> Int fails E,
) -> Batch {
  field_count = format.positions.size
  var pieces = List<Piece>(), dictionaries = List.filled(field_count, Dictionary.new())
  var fields = List.filled(field_count, List<Coded>())
  for span in some_spans {
    invariant are_all_explained(fields, dictionaries)

    padded = load(span, read)
    encoded = piece.encode(padded, format, edit dictionaries)
    pieces.push(Piece {
      span,
      checksum: crc.crc32c(0, padded),
      is_plain: encoded.is_plain,
      record_count: encoded.fields[0].codes.size(),
    })

    for field, found in take encoded.fields { fields[field].push(found) }
  }

  Batch { pieces, dictionaries, fields }
}

fn load<E>(span: Span, read: fn(Int, edit [u8]) -> Int fails E) -> List<u8> {
  var padded = List.filled(span.size + piece.padding, u8(0))
  if read(span.start, edit padded[..span.size]) < span.size { fail Changed {} }
  padded
}

// Two records show the same code just when their cells had the same answer, whichever pieces and
// batches they were in, and a record is blank just when its cell was empty.
spec fn stands_for(field: Column, cells: [List<u8>]) -> Bool {
  field.size() == cells.size and every record, answer in cells {
    (field.shows(record) == blank) == (answer.size == 0) and every other in 0..cells.size {
      (field.shows(other) == field.shows(record)) == (cells[other] == answer)
    }
  }
}

spec fn cells_of(batches: [Batch], field: Int) -> [List<u8>] {
  batches.flat_map(batch => cells_in(batch.fields.get(field) else []))
}

spec fn cells_in(parts: [Coded]) -> [List<u8>] { parts.flat_map(found => found.cells) }

fn join_batches(batches: [Batch], field: Size, record_count: Size) -> Column {
  claim stands_for(result, cells_of(batches, field))

  var answers = Dictionary.new(), new_codes = List<List<Code>>()
  for at, batch in batches {
    invariant new_codes.size == at and every done in 0..at {
      field < batches[done].dictionaries.size
        and answers.translates(batches[done].dictionaries[field], new_codes[done])
    }

    new_codes.push(answers.merge(batch.dictionaries[field]))
  }

  var joined = Codes.all_blank(record_count, answers.code_limit()), start = 0
  for at, batch in batches {
    invariant starts_with(joined, start, cells_of(batches[..at], field), answers)

    spec earlier = cells_of(batches[..at], field)
    parts = batch.fields[field]
    for done, found in parts {
      invariant starts_with(joined, start, earlier + cells_in(parts[..done]), answers)

      joined.store_renumbered(start, found.codes, new_codes[at])
      start += found.codes.size()
    }
  }

  if start != record_count { panic("a field has the wrong number of records") }
  Column(joined)
}

spec fn starts_with(joined: Codes, size: Int, cells: [List<u8>], answers: Dictionary) -> Bool {
  size == cells.size
    and size <= joined.size()
    and every record, answer in cells { answers.gives(joined.code(record), answer) }
}

pub fn Survey.all_pieces(self) -> List<Piece> { [@header_piece] + @pieces }

// A piece's text, which is the same as when it was checked.
pub type Reread { original: Piece, padded: List<u8> }

pub fn Piece.reread<E>(self, read: fn(Int, edit [u8]) -> Int fails E) -> Reread {
  padded = load(@span, read)
  if crc.crc32c(0, padded) != @checksum { fail Changed {} }
  Reread { original: self, padded }
}

// Returns a piece's copy. `blanks` has the records to write as blanks in each chosen field.
pub fn Survey.copy_of(self, text: Reread, blanks: [List<Marks>]) -> List<u8> {
  Piece { first_record, record_count, is_plain, .. } = text.original
  cells = cell_mask.of_piece(blanks, first_record, record_count, @format)
  piece.with_blanks(text.padded, @format, is_plain, record_count, cells)
}
