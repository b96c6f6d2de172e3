// Reads and copies a piece of a survey, which is a run of whole rows.
//
// A piece is plain if its copy needs no change but the blanks: it has no quotes or empty lines, and
// its rows end as the header does. Vector code finds the cells of a plain piece, and the csv
// library reads any other.
import csv
import masks
import ./codes { Code, blank }
import ./dictionary { Coded, Dictionary }
import ./marks

pub const byte_order_mark = "\u{feff}"

// A piece is followed by this many zeros, so that whole vectors can be read up to its end.
pub const padding = 64

// Every row has `width` cells, and `positions` says where each chosen field is. The copy writes a
// blank as `placeholder`.
pub data Format {
  width: Size,
  positions: List<Size>,
  line_ending: csv.LineEnding,
  placeholder: Text = "",
}

// The piece isn't UTF-8, or isn't whole rows of CSV with the right number of cells.
pub data Malformed {}

// The codes of the piece's records in each chosen field.
pub data Encoded { fields: List<Coded>, is_plain: Bool }

// There's a dictionary for each chosen field.
pub fn encode(padded: [u8], format: Format, edit dictionaries: [Dictionary]) -> Encoded {
  require dictionaries.size == format.positions.size
  claim if succeeds {
    result.fields.size == dictionaries.size
      and are_explained(result.fields, dictionaries)
      and all_extend(dictionaries, old dictionaries)
  }

  if plain_cell_starts(padded, format) is some(starts) {
    return Encoded {
      fields: encode_plain(padded, starts, format, edit dictionaries),
      is_plain: true,
    }
  }

  var drafts = List.filled(dictionaries.size, Draft {})
  each_row(padded, format, row => {
    invariant all_extend(dictionaries, old dictionaries) and all_agree(drafts, dictionaries)

    for field, position in format.positions {
      invariant all_extend(dictionaries, old dictionaries) and all_agree(drafts, dictionaries)

      drafts[field].add(row[position], edit dictionaries[field])
    }
  })

  fields = List.filled_by(
    drafts.size,
    field => dictionaries[field].coded(drafts[field].codes, drafts[field].cells),
  )
  Encoded { fields, is_plain: false }
}

// A `Coded` whose limit isn't known yet.
type Draft { codes: List<Code> = [], cells: ProofOnly<List<List<u8>>> = proof_only([]) }

inline fn Draft.add(edit self, answer: [u8], edit known: Dictionary) {
  proved require known.gives_all(@codes, @cells)
  claim known.gives_all(@codes, @cells) and known.extends(old known)
  claim @cells == old @cells + [answer]

  @codes.push(known.code_of(answer))
  @cells = proof_only(@cells + [answer])
}

spec fn all_agree(drafts: [Draft], dictionaries: [Dictionary]) -> Bool {
  drafts.size == dictionaries.size
    and every field, draft in drafts { dictionaries[field].gives_all(draft.codes, draft.cells) }
}

pub spec fn are_explained(fields: [Coded], dictionaries: [Dictionary]) -> Bool {
  fields.size <= dictionaries.size
    and every field, found in fields { dictionaries[field].explains(found) }
}

pub spec fn all_extend(dictionaries: [Dictionary], earlier: [Dictionary]) -> Bool {
  dictionaries.size == earlier.size
    and every field in 0..earlier.size { dictionaries[field].extends(earlier[field]) }
}

// Returns the copy of a piece that has been encoded. Its cells are numbered from 0, row by row, and
// `blanks` has a bit for each that's to be written as a blank.
pub fn with_blanks(
  padded: [u8],
  format: Format,
  is_plain: Bool,
  record_count: Size,
  blanks: [u64],
) -> List<u8> {
  if is_plain {
    if blanks.all(word => word == 0) { return padded[..padded.size - padding].list() }
    starts =
      cell_starts(padded, record_count * format.width) else panic("the cells were found before")
    return copy_plain(padded, starts, format, blanks)
  }

  var copied = "", cells = List<Text>.filled(format.width, ""), cell = 0
  each_row(padded, format, row => {
    for position, answer in row {
      cells[position].clear()
      is_blank = (blanks[cell / 64] >> (cell % 64)) & 1 == 1
      cells[position].add(if is_blank { format.placeholder } else { answer })
      cell += 1
    }

    csv.add_exact_row(edit copied, cells, ',', format.line_ending)
  }) catch _ {
    panic("the rows were read before")
  }

  copied.into_bytes()
}

fn each_row(padded: [u8], format: Format, visit: fn([Text])) {
  // The empty line stops the reader from taking the start of a cell for the file's byte-order mark.
  text = concat(["\n", padded[..padded.size - padding]]).into_text() else fail Malformed {}
  var reader = csv.reader(text, ',')
  reader.max_cells = format.width
  while reader.next() catch _ { fail Malformed {} } {
    if reader.row.size != format.width { fail Malformed {} }
    visit(reader.row)
  }
}

// Returns where each cell starts, and then the piece's size, or none if the piece isn't plain.
fn plain_cell_starts(padded: [u8], format: Format) -> List<u32>? {
  text = padded[..padded.size - padding]

  // With one field, an empty line would pass for a record. Positions have to fit in 32 bits.
  if format.width == 1 or not text.ends_with("\n") or padded.size > u32.max_value() { return none }

  found = take_stock(padded)
  is_crlf = format.line_ending is :crlf
  if found.has_quote or found.returns != (if is_crlf { found.lines } else { 0 }) { return none }
  if found.lines > text.size / format.width { return none }
  if not found.is_ascii and (text.utf8() is none or text.contains(byte_order_mark)) { return none }

  // If each row's last cell ends a line, there's no line ending left over to be anywhere else.
  starts = try cell_starts(padded, found.lines * format.width)
  for row in 1..=found.lines {
    end = Int(starts[row * format.width])
    if text[end - 1] != '\n' or (is_crlf and text[end - 2] != '\r') { return none }
  }

  starts
}

// The numbers of LFs and CRs in a piece, and what else it has.
data Stock { lines: Int, returns: Int, has_quote: Bool, is_ascii: Bool }

simd fn take_stock(padded: [u8]) -> Stock {
  var lines = 0, returns = 0, quotes: u64 = 0, high_bits: u64 = 0
  for at in 0..padded.size / 64 {
    word = padded[64 * at..][..64]
    lines += masks.bitmask_x64(k => word[k] == '\n').count_ones()
    returns += masks.bitmask_x64(k => word[k] == '\r').count_ones()
    quotes |= masks.bitmask_x64(k => word[k] == '"')
    high_bits |= masks.bitmask_x64(k => word[k] >= 128)
  }

  Stock { lines, returns, has_quote: quotes != 0, is_ascii: high_bits == 0 }
}

// Returns 0 and the position after each comma and LF, or none unless there are that many.
simd fn cell_starts(padded: [u8], cell_count: Size) -> List<u32>? {
  var starts = List.filled(cell_count + 65, u32(0)), found = 0
  edit places = starts[1..]
  for at in 0..padded.size / 64 {
    word = padded[64 * at..][..64]
    var separators = masks.bitmask_x64(k => (word[k] == ',') | (word[k] == '\n'))
    count = separators.count_ones()
    if found + count > cell_count { return none }

    // A branch for each separator would often be mispredicted, so this writes spare places too.
    edit next = places[found..][..64]
    after = u32(64 * at + 1)
    place_starts<16>(edit next[..16], after, edit separators)
    for done in 16..count by 4 {
      place_starts<4>(edit next[done..][..4], after, edit separators)
    }

    found += count
  }

  if found < cell_count { return none }
  starts.truncate(cell_count + 1)
  starts
}

inline fn place_starts<n>(edit places: [u32], after: u32, edit separators: u64) {
  for k in 0..n {
    places[k] = after + u32(masks.first_set_bit(separators))
    separators = masks.clear_first_set_bit(separators)
  }
}

simd fn encode_plain(
  padded: [u8],
  starts: [u32],
  format: Format,
  edit dictionaries: [Dictionary],
) -> List<Coded> {
  claim result.size == format.positions.size and are_explained(result, dictionaries)
  claim all_extend(dictionaries, old dictionaries)

  var found = List.filled(starts.size / format.width, blank), scratch = List<dictionary.Packed>()
  var fields = List<Coded>()
  for field, position in format.positions {
    invariant fields.size == field and are_explained(fields, dictionaries)

    ends_in_crlf = position == format.width - 1 and format.line_ending is :crlf
    cells = dictionary.Cells {
      text: padded,
      starts: starts[position..],
      stride: u32(format.width),
      separator_size: if ends_in_crlf { 2 } else { 1 },
    }

    dictionaries[field].encode(cells, edit found, edit scratch)
    spec answers = range_list(0, found.size).map(record => cells.answer(record))
    fields.push(dictionaries[field].coded(found, proof_only(answers)))
  }

  fields
}

simd fn copy_plain(padded: [u8], starts: [u32], format: Format, blanks: [u64]) -> List<u8> {
  filler = as_cell(format.placeholder)
  padded_filler = concat([filler, [u8(0); padding]])
  room = padded.size + filler.size * blanks.sum(word => word.count_ones())
  var copied = List.filled(room, u8(0)), from = 0, to = 0
  for at, word in blanks {
    marks.each_bit(word, bit => {
      cell = starts[64 * at + bit..][..2]
      to += copy_run(padded, from, cell[0], edit copied, to)
      if not filler.is_empty() {
        to += copy_run(padded_filler, 0, filler.size, edit copied, to)
      }

      // In a plain piece, a CR can only be the start of a line ending.
      from = Int(cell[1]) - 1
      if format.line_ending is :crlf and padded[from] == '\n' { from -= 1 }
    })
  }

  to += copy_run(padded, from, padded.size - padding, edit copied, to)
  copied.truncate(to)
  copied
}

// Quotes the text if it needs that in a row of several cells, which a plain piece's rows all are.
fn as_cell(text: Text) -> Text {
  var row = ""
  csv.add_exact_row(edit row, [text, ""], ',', :lf)
  row.trim_suffix(",\n")
}

// Returns the run's size. It copies whole vectors, so it overwrites some of what follows.
inline fn copy_run(padded: [u8], from: Int, end: Int, edit copied: [u8], to: Int) -> Int {
  var done = 0
  loop {
    copied[to + done..][..padding].copy_from(padded[from + done..][..padding])
    done += padding
    if done >= end - from { return end - from }
  }
}
