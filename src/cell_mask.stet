// Works out which of a piece's cells the copy writes as blanks.
import ./marks { Marks }
import ./piece { Format }

// Returns a bit for each of a piece's cells, row by row, that's set if its record is marked.
pub fn of_piece(
  blanks: [List<Marks>],
  first_record: Size,
  record_count: Size,
  format: Format,
) -> List<u64> {
  require blanks.size == format.positions.size
  require format.positions.all(position => position < format.width)
  claim every row in 0..record_count {
    every position in 0..format.width {
      has_cell(result, row, position, format.width) == any field in 0..blanks.size {
        is_blank_at(blanks[field], first_record + row, format.positions[field], position)
      }
    }
  }

  var cells = List.filled((record_count * format.width).ceil_div(64), u64(0))
  for field, chosen in format.positions {
    invariant every row in 0..record_count {
      every position in 0..format.width {
        has_cell(cells, row, position, format.width) == any done in 0..field {
          is_blank_at(blanks[done], first_record + row, format.positions[done], position)
        }
      }
    }

    add_cells(edit cells, blanks[field], first_record, record_count, chosen, format.width)
  }

  cells
}

spec fn is_blank_at(blanks: [Marks], record: Int, chosen: Int, position: Int) -> Bool {
  position == chosen and marks.includes(blanks, record)
}

spec fn has_cell(cells: [u64], row: Int, position: Int, width: Int) -> Bool {
  cell = row * width + position
  has_bit(cells.get(cell / 64) else 0, cell % 64)
}

inline fn add_cells(
  edit cells: [u64],
  blanks: [Marks],
  first_record: Size,
  record_count: Size,
  chosen: Size,
  width: Size,
) {
  proved require chosen < width
  claim every row in 0..record_count {
    every position in 0..width {
      has_cell(cells, row, position, width)
        == (has_cell(old cells, row, position, width)
          or is_blank_at(blanks, first_record + row, chosen, position))
    }
  }

  end = first_record + record_count
  var record = marks.next_marked(blanks, first_record, end)
  while record < end {
    invariant first_record <= record <= end and (record == end or marks.includes(blanks, record))
    invariant every row in 0..record_count {
      every position in 0..width {
        has_cell(cells, row, position, width)
          == (has_cell(old cells, row, position, width)
            or (first_record + row < record
              and is_blank_at(blanks, first_record + row, chosen, position)))
      }
    }

    add_cell(edit cells, record - first_record, chosen, width)
    record = marks.next_marked(blanks, record + 1, end)
  }
}

inline fn add_cell(edit cells: [u64], blank_row: Size, chosen: Size, width: Size) {
  proved require chosen < width
  claim every row: Size {
    every position in 0..width {
      has_cell(cells, row, position, width)
        == (has_cell(old cells, row, position, width) or (row == blank_row and position == chosen))
    }
  }

  cell = blank_row * width + chosen
  cells[cell / 64] |= u64(1) << (cell % 64)
}
