// Decides what the copy leaves out, and what the report says of that.
import ./audit
import ./column { Column, is_blanked_copy }
import ./marks { Marks }
import ./priority { Priority, kept_level, last_level }
import ./rarity { Policy }
import ./report { Original, Report }
import ./suppression

// The copy is the survey with a blank written in each cell of `blanks`, which marks records for
// each chosen field. Those are the cells that lost an answer. With a placeholder, the cells that
// were always empty have to be written again, so they're marked too.
pub data Release { blanks: List<List<Marks>>, report: Report }

// Takes the survey's chosen fields, and leaves them as they'll be in the copy.
pub fn Release.prepare(
  edit columns: [Column],
  priorities: [Priority],
  policy: Policy,
  has_placeholder: Bool,
) -> Release {
  require priorities.size == columns.size

  // Rule 1.
  claim audit.has_nothing_rare(columns, policy)

  // Rule 2: answers are only blanked, and the copy leaves out exactly those.
  claim is_blanked_copy(columns, old columns) and result.blanks.size == columns.size
  claim every field, marked in result.blanks {
    every record: Int {
      marks.includes(marked, record)
        == (columns[field].has_lost((old columns)[field], record)
          or (has_placeholder and (old columns)[field].is_blank(record)))
    }
  }

  // Rule 4.
  claim result.report.is_exact(old columns, columns)

  // Rule 6: the copy leaves out nothing of a kept field.
  claim every field, given in priorities {
    every record: Int {
      given is not :keep
        or not marks.includes(result.blanks[field], record)
        or (has_placeholder and (old columns)[field].is_blank(record))
    }
  }

  // Rule 3: no later level has a part in how a field comes out.
  claim every level in kept_level + 1..last_level + 1 {
    suppression.is_settled(columns, old columns, priorities, level, policy)
  }

  // Rule 7: the placeholder goes wherever a chosen field shows no answer.
  claim if has_placeholder {
    every field, marked in result.blanks {
      every record: Int {
        marks.includes(marked, record) == columns[field].is_blank(record)
      }
    }
  }

  before = columns.map(Original.of)
  suppression.suppress(edit columns, priorities, policy)
  Release {
    blanks: List.filled_by(before.size, field => {
      if has_placeholder {
        columns[field].blanks()
      } else {
        before[field].blanked_in(columns[field])
      }
    }),
    report: Report.of(before, columns),
  }
}
