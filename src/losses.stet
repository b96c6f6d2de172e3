// The answers that a round has blanked, as they were before.
import parallel
import ./codes { Code, Codes }
import ./column { Column, is_blanked_copy }
import ./losers { Losers }

// `codes` has what each field's losers showed in it.
pub type Losses { losers: Losers, codes: List<Codes> }

pub data Answer { field: Size, code: Code }
pub data Loser { record: u32, lost: List<Answer> }

// Blanks the chosen answers. Those that were dropped already, as rare answers, are left out of the
// result. Nobody shows a combination with one of them now, so they can't have made anything rare.
pub fn blank_chosen(edit columns: [Column], take chosen: Losers) -> Losses {
  claim is_blanked_copy(columns, old columns)

  chosen.by_field.parallel_each((field, edit records) => {
    records.retain(record => columns[field].is_answered(record))
  })

  before =
    parallel.filled_by(columns.size, field => columns[field].codes.select(chosen.by_field[field]))
  columns.parallel_each((field, edit answers) => answers.blank_out(chosen.by_field[field]))
  Losses { losers: chosen, codes: before }
}

pub fn Losses.count(self) -> Int { @losers.count() }

pub fn Losses.loser_count(self) -> Int {
  var words = List<u64>()
  for records in @losers.by_field {
    if records.last() is some(last) { words.grow_to(last / 64 + 1, 0) }
    for record in records { words[record / 64] |= u64(1) << (record % 64) }
  }

  words.sum(word => word.count_ones())
}

pub fn Losses.by_record(self) -> List<Loser> {
  var lost_by = Map<u32, List<Answer>>()
  for field, records in @losers.by_field {
    for at, record in records {
      lost_by.get_or_insert(record, []).push(Answer { field, code: @codes[field].at(at) })
    }
  }

  lost_by.map((record, lost) => Loser { record, lost })
}
