// Decides what the copy leaves out, and what the report says of that.
import ./audit
import ./column { Column, is_blanked_copy }
import ./marks { Marks }
import ./priority { Priority, kept_level, last_level }
import ./rarity { Policy }
import ./report { Original, Report }
import ./suppression

// The copy is the survey without the cells in `blanked`, which marks records for each chosen field.
pub data Release { blanked: List<List<Marks>>, report: Report }

// Takes the survey's chosen fields, and leaves them as they'll be in the copy.
pub fn Release.prepare(edit columns: [Column], priorities: [Priority], policy: Policy) -> Release {
  require priorities.size == columns.size

  // Rule 1.
  claim audit.has_nothing_rare(columns, policy)

  // Rule 2: answers are only blanked, and the copy leaves out exactly those.
  claim is_blanked_copy(columns, old columns) and result.blanked.size == columns.size
  claim every field, lost in result.blanked {
    every record: Int {
      marks.includes(lost, record) == columns[field].has_lost((old columns)[field], record)
    }
  }

  // Rule 4.
  claim result.report.is_exact(old columns, columns)

  // Rule 6: the copy leaves out nothing of a kept field.
  claim every field, given in priorities {
    every record: Int {
      given is not :keep or not marks.includes(result.blanked[field], record)
    }
  }

  // Rule 7.
  claim every level in kept_level + 1..last_level + 1 {
    suppression.is_settled(columns, old columns, priorities, level, policy)
  }

  before = columns.map(Original.of)
  suppression.suppress(edit columns, priorities, policy)
  Release {
    blanked: List.filled_by(before.size, field => before[field].blanked_in(columns[field])),
    report: Report.of(before, columns),
  }
}
