// Runs a round with no tables, after one that blanked answers in few records.
//
// Only a combination that one of those records has lost can have become rare. So each of them is
// compared with all the records, and its lost combinations are counted as far as the minimum.
import parallel
import ./blanked_answers { Answer, BlankedAnswers, ChangedRecord }
import ./choice { FieldSet }
import ./codes { blank }
import ./column { Column, is_blanked_copy }
import ./marks { FlatMarks, Marks, Word, nobody }
import ./ranking { Rare }
import ./rarity { Policy }
import ./targets { Targets }

// The cores share this many changed records at a time.
const batch_size = 64

// These records show a rare combination in these fields.
data Finding { fields: FieldSet, records: Word }

// Does what `rarity.blank_rare` does, given the last round's losses. If there are more than
// `max_findings` to hold, it blanks nothing and returns none.
pub fn blank_rare(
  edit columns: [Column],
  last: BlankedAnswers,
  settled: Size,
  policy: Policy,
  max_findings: Int,
) -> BlankedAnswers? {
  claim is_blanked_copy(columns, old columns)

  var by_block = columns[0].answered.map(_ => Map<FieldSet, Marks>()), held = 0
  for batch in last.by_record().chunks(batch_size) {
    for findings in parallel.map(batch, changed => find_rare(changed, columns, policy)) {
      held += findings.size
      if held > max_findings { return none }
      for Finding { fields, records } in findings {
        marks.add_word(edit by_block[records.block()].get_or_insert(fields, nobody), records)
      }
    }
  }

  var chosen = Targets(columns.size)
  for block, rare in by_block {
    chosen.judge(block, rare.map((fields, records) => Rare { fields, records }), settled)
  }

  blanked_answers.blank_targets(edit columns, chosen)
}

// Marks the records that show the answer that a changed record gave in this field.
data Agreement { field: u32, records: FlatMarks }

// Finds the records that still show a combination that this one has lost, if it's now rare.
fn find_rare(changed: ChangedRecord, columns: [Column], policy: Policy) -> List<Finding> {
  ChangedRecord { record, lost } = changed
  kept = List
    .filled_by(columns.size, field => Answer { field, code: columns[field].codes.at(record) })
    .filter(answer => answer.code != blank)
  agreements = (rarest_first(lost, columns) + rarest_first(kept, columns)).map(answer => {
    records = columns[answer.field].codes.matching(answer.code)
    Agreement { field: u32(answer.field), records }
  })

  rare_combinations(agreements, lost.size, policy)
}

// In this order, a pair has few records, and a common triple is soon seen to be common.
fn rarest_first(answers: [Answer], columns: [Column]) -> List<Answer> {
  answers.sorted_by(answer => columns[answer.field].counts[answer.code])
}

// Goes through the combinations that have any of the first `lost_count` answers.
simd fn rare_combinations(answers: [Agreement], lost_count: Size, policy: Policy) -> List<Finding> {
  var found = List<Finding>()
  everyone = List.filled_by(answers[0].records.size, at => Word { at, bits: u64.max_value() })
  var singles = copy everyone, pairs = copy everyone
  for a, first in answers[..lost_count] {
    single_words = narrow(everyone, first, edit singles)
    single = singles[..single_words]
    add_if_rare(edit found, [first.field; 3], single, first, policy.min_count)
    if policy.max_size == 1 { continue }

    for b in a + 1..answers.size {
      second = answers[b]
      pair_words = narrow(single, second, edit pairs)
      pair = pairs[..pair_words]
      (low, high) = (min(first.field, second.field), max(first.field, second.field))
      add_if_rare(edit found, [low, high, high], pair, second, policy.min_count)
      if policy.max_size == 2 { continue }

      for third in answers[b + 1..] {
        add_if_rare(edit found, [low, high, third.field], pair, third, policy.min_count)
      }
    }
  }

  found
}

// Starts `room` with those of the records that have this answer too, and returns the words used.
inline fn narrow(records: [Word], answer: Agreement, edit room: [Word]) -> Int {
  var size = 0
  words = answer.records[..]
  for Word { at, bits } in records {
    left = bits & words[at]
    room[size] = Word { at, bits: left }
    size += Int(left != 0)
  }

  size
}

// Adds those of the records that have this answer too, if there are too few of them.
inline fn add_if_rare(
  edit found: List<Finding>,
  take fields: FieldSet,
  records: [Word],
  answer: Agreement,
  min_count: Int,
) {
  var count = 0
  words = answer.records[..]
  for Word { at, bits } in records {
    count += (bits & words[at]).count_ones()
    if count >= min_count { return }
  }

  if count == 0 { return }

  // Two changed records may find the same combination, and it has to count only once.
  fields.sort()
  for Word { at, bits } in records {
    left = bits & words[at]
    if left != 0 {
      found.push(Finding { fields, records: Word { at, bits: left } })
    }
  }
}
