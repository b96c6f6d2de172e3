// The answers that a round has blanked, as they were before.
import parallel
import ./codes { Code, Codes }
import ./column { Column, is_blanked_copy }
import ./marks { Marks, block_size, nobody }
import ./targets { Targets }

// `codes` has what each field's targets showed in it.
pub type BlankedAnswers { targets: Targets, codes: List<Codes> }

pub data Answer { field: Size, code: Code }
pub data ChangedRecord { record: u32, lost: List<Answer> }

// Blanks the targets' answers. Those that were dropped already, as rare answers, are left out of
// the result. Nobody shows a combination with one of them now, so they can't have made anything
// rare.
pub fn blank_targets(edit columns: [Column], take targets: Targets) -> BlankedAnswers {
  claim is_blanked_copy(columns, old columns)

  targets.by_field.parallel_each((field, edit records) => {
    records.retain(record => columns[field].is_answered(record))
  })

  before =
    parallel.filled_by(columns.size, field => columns[field].codes.select(targets.by_field[field]))
  columns.parallel_each((field, edit answers) => answers.blank_out(targets.by_field[field]))
  BlankedAnswers { targets, codes: before }
}

pub fn BlankedAnswers.count(self) -> Int { @targets.count() }

// Counts each record once, however many answers it lost.
pub fn BlankedAnswers.record_count(self) -> Int {
  var changed = List<Marks>()
  for records in @targets.by_field {
    if records.last() is some(last) { changed.grow_to(last / block_size + 1, nobody) }
    marks.add_listed(edit changed, records)
  }

  marks.count(changed)
}

pub fn BlankedAnswers.by_record(self) -> List<ChangedRecord> {
  var lost_by = Map<u32, List<Answer>>()
  for field, records in @targets.by_field {
    for at, record in records {
      lost_by.get_or_insert(record, []).push(Answer { field, code: @codes[field].at(at) })
    }
  }

  lost_by.map((record, lost) => ChangedRecord { record, lost })
}
