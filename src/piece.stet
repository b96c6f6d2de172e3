// Reads and copies a piece of a survey, which is a run of whole rows.
//
// A piece is plain if its copy needs no change but the blanks: it has no quotes or empty lines, and
// its rows end as the header does. Vector code finds the cells of a plain piece, and the csv
// library reads any other.
import csv
import masks
import ./codes { Code, Codes, blank }
import ./dictionary { Dictionary }
import ./marks

pub const byte_order_mark = "\u{feff}"

// A piece is followed by this many zeros, so that whole vectors can be read up to its end.
pub const padding = 64

// Every row has `width` cells, and `positions` says where each chosen field is.
pub data Format { width: Size, positions: List<Size>, line_ending: csv.LineEnding }

// The piece isn't UTF-8, or isn't whole rows of CSV with the right number of cells.
pub data Malformed {}

// The codes of the piece's records in each chosen field.
pub data Encoded { fields: List<Codes>, is_plain: Bool }

// There's a dictionary for each chosen field.
pub fn encode(padded: [u8], format: Format, edit dictionaries: [Dictionary]) -> Encoded {
  if plain_cell_starts(padded, format) is some(starts) {
    return Encoded {
      fields: encode_plain(padded, starts, format, edit dictionaries),
      is_plain: true,
    }
  }

  var lists = dictionaries.map(_ => List<Code>())
  each_row(padded, format, row => {
    for field, position in format.positions {
      lists[field].push(dictionaries[field].code_of(row[position]))
    }
  })

  fields =
    List.filled_by(lists.size, field => Codes.of(lists[field], dictionaries[field].code_limit()))
  Encoded { fields, is_plain: false }
}

// Returns the copy of a piece that has been encoded. Its cells are numbered from 0, row by row, and
// `blanked` has a bit for each that's to be left empty.
pub fn with_blanks(
  padded: [u8],
  format: Format,
  is_plain: Bool,
  record_count: Size,
  blanked: [u64],
) -> List<u8> {
  if is_plain {
    if blanked.all(word => word == 0) { return padded[..padded.size - padding].list() }
    starts =
      cell_starts(padded, record_count * format.width) else panic("the cells were found before")
    return copy_plain(padded, starts, format, blanked)
  }

  var copied = "", cells = List<Text>.filled(format.width, ""), cell = 0
  each_row(padded, format, row => {
    for position, answer in row {
      cells[position].clear()
      if (blanked[cell / 64] >> (cell % 64)) & 1 == 0 { cells[position].add(answer) }
      cell += 1
    }

    csv.add_exact_row(edit copied, cells, ',', format.line_ending)
  }) catch _ {
    panic("the rows were read before")
  }

  copied.into_bytes()
}

fn each_row(padded: [u8], format: Format, visit: fn([Text])) {
  // The empty line stops the reader from taking the start of a cell for the file's byte-order mark.
  text = concat(["\n", padded[..padded.size - padding]]).into_text() else fail Malformed {}
  var reader = csv.reader(text, ',')
  reader.max_cells = format.width
  while reader.next() catch _ { fail Malformed {} } {
    if reader.row.size != format.width { fail Malformed {} }
    visit(reader.row)
  }
}

// Returns where each cell starts, and then the piece's size, or none if the piece isn't plain.
fn plain_cell_starts(padded: [u8], format: Format) -> List<u32>? {
  text = padded[..padded.size - padding]

  // With one field, an empty line would pass for a record. Positions have to fit in 32 bits.
  if format.width == 1 or not text.ends_with("\n") or padded.size > u32.max_value() { return none }

  found = take_stock(padded)
  is_crlf = format.line_ending is :crlf
  if found.has_quote or found.returns != (if is_crlf { found.lines } else { 0 }) { return none }
  if found.lines > text.size / format.width { return none }
  if not found.is_ascii and (text.utf8() is none or text.contains(byte_order_mark)) { return none }

  // If each row's last cell ends a line, there's no line ending left over to be anywhere else.
  starts = try cell_starts(padded, found.lines * format.width)
  for row in 1..=found.lines {
    end = Int(starts[row * format.width])
    if text[end - 1] != '\n' or (is_crlf and text[end - 2] != '\r') { return none }
  }

  starts
}

// The numbers of LFs and CRs in a piece, and what else it has.
data Stock { lines: Int, returns: Int, has_quote: Bool, is_ascii: Bool }

simd fn take_stock(padded: [u8]) -> Stock {
  var lines = 0, returns = 0, quotes: u64 = 0, high_bits: u64 = 0
  for at in 0..padded.size / 64 {
    word = padded[64 * at..][..64]
    lines += masks.bitmask_x64(k => word[k] == '\n').count_ones()
    returns += masks.bitmask_x64(k => word[k] == '\r').count_ones()
    quotes |= masks.bitmask_x64(k => word[k] == '"')
    high_bits |= masks.bitmask_x64(k => word[k] >= 128)
  }

  Stock { lines, returns, has_quote: quotes != 0, is_ascii: high_bits == 0 }
}

// Returns 0 and the position after each comma and LF, or none unless there are that many.
simd fn cell_starts(padded: [u8], cell_count: Size) -> List<u32>? {
  var starts = List.filled(cell_count + 65, u32(0)), found = 0
  edit places = starts[1..]
  for at in 0..padded.size / 64 {
    word = padded[64 * at..][..64]
    var separators = masks.bitmask_x64(k => (word[k] == ',') | (word[k] == '\n'))
    count = separators.count_ones()
    if found + count > cell_count { return none }

    // A branch for each separator would often be mispredicted, so this writes spare places too.
    edit next = places[found..][..64]
    after = u32(64 * at + 1)
    place_starts<16>(edit next[..16], after, edit separators)
    for done in 16..count by 4 {
      place_starts<4>(edit next[done..][..4], after, edit separators)
    }

    found += count
  }

  if found < cell_count { return none }
  starts.truncate(cell_count + 1)
  starts
}

inline fn place_starts<n>(edit places: [u32], after: u32, edit separators: u64) {
  for k in 0..n {
    places[k] = after + u32(masks.first_set_bit(separators))
    separators = masks.clear_first_set_bit(separators)
  }
}

simd fn encode_plain(
  padded: [u8],
  starts: [u32],
  format: Format,
  edit dictionaries: [Dictionary],
) -> List<Codes> {
  var found = List.filled(starts.size / format.width, blank), scratch = List<dictionary.Packed>()
  var fields = List<Codes>()
  for field, position in format.positions {
    ends_in_crlf = position == format.width - 1 and format.line_ending is :crlf
    cells = dictionary.Cells {
      text: padded,
      starts: starts[position..],
      stride: u32(format.width),
      separator_size: if ends_in_crlf { 2 } else { 1 },
    }

    dictionaries[field].encode(cells, edit found, edit scratch)
    fields.push(Codes.of(found, dictionaries[field].code_limit()))
  }

  fields
}

simd fn copy_plain(padded: [u8], starts: [u32], format: Format, blanked: [u64]) -> List<u8> {
  var copied = List.filled(padded.size, u8(0)), from = 0, to = 0
  for at, word in blanked {
    marks.each_bit(word, bit => {
      cell = starts[64 * at + bit..][..2]
      to += copy_run(padded, from, cell[0], edit copied, to)

      // In a plain piece, a CR can only be the start of a line ending.
      from = Int(cell[1]) - 1
      if format.line_ending is :crlf and padded[from] == '\n' { from -= 1 }
    })
  }

  to += copy_run(padded, from, padded.size - padding, edit copied, to)
  copied.truncate(to)
  copied
}

// Returns the run's size. It copies whole vectors, so it overwrites some of what follows.
inline fn copy_run(padded: [u8], from: Int, end: Int, edit copied: [u8], to: Int) -> Int {
  var done = 0
  loop {
    copied[to + done..][..padding].copy_from(padded[from + done..][..padding])
    done += padding
    if done >= end - from { return end - from }
  }
}
