// Works out which of a piece's cells the copy writes as blanks.
import ./marks { Marks }
import ./piece { Format }

// Returns a bit for each of a piece's cells, row by row, that's set if its record is marked.
pub fn of_piece(
  blanked: [List<Marks>],
  first_record: Size,
  record_count: Size,
  format: Format,
) -> List<u64> {
  require blanked.size == format.positions.size
  require format.positions.all(position => position < format.width)
  claim every row in 0..record_count {
    every position in 0..format.width {
      has_cell(result, row, position, format.width) == any field in 0..blanked.size {
        is_lost_at(blanked[field], first_record + row, format.positions[field], position)
      }
    }
  }

  var cells = List.filled((record_count * format.width).ceil_div(64), u64(0))
  for field, chosen in format.positions {
    invariant every row in 0..record_count {
      every position in 0..format.width {
        has_cell(cells, row, position, format.width) == any done in 0..field {
          is_lost_at(blanked[done], first_record + row, format.positions[done], position)
        }
      }
    }

    add_cells(edit cells, blanked[field], first_record, record_count, chosen, format.width)
  }

  cells
}

spec fn is_lost_at(lost: [Marks], record: Int, chosen: Int, position: Int) -> Bool {
  position == chosen and marks.includes(lost, record)
}

spec fn has_cell(cells: [u64], row: Int, position: Int, width: Int) -> Bool {
  cell = row * width + position
  has_bit(cells.get(cell / 64) else 0, cell % 64)
}

inline fn add_cells(
  edit cells: [u64],
  lost: [Marks],
  first_record: Size,
  record_count: Size,
  chosen: Size,
  width: Size,
) {
  proved require chosen < width
  claim every row in 0..record_count {
    every position in 0..width {
      has_cell(cells, row, position, width)
        == (has_cell(old cells, row, position, width)
          or is_lost_at(lost, first_record + row, chosen, position))
    }
  }

  end = first_record + record_count
  var record = marks.next_marked(lost, first_record, end)
  while record < end {
    invariant first_record <= record <= end and (record == end or marks.includes(lost, record))
    invariant every row in 0..record_count {
      every position in 0..width {
        has_cell(cells, row, position, width)
          == (has_cell(old cells, row, position, width)
            or (first_record + row < record
              and is_lost_at(lost, first_record + row, chosen, position)))
      }
    }

    add_cell(edit cells, record - first_record, chosen, width)
    record = marks.next_marked(lost, record + 1, end)
  }
}

inline fn add_cell(edit cells: [u64], lost_row: Size, chosen: Size, width: Size) {
  proved require chosen < width
  claim every row: Size {
    every position in 0..width {
      has_cell(cells, row, position, width)
        == (has_cell(old cells, row, position, width) or (row == lost_row and position == chosen))
    }
  }

  cell = lost_row * width + chosen
  cells[cell / 64] |= u64(1) << (cell % 64)
}
