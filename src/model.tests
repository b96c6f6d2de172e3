// A slow and obvious version of the spec for the tests to compare with, and surveys to try it on.
// It works on rows of text, in which "" is a blank.
import random
import ./column { Column }

pub type Rows = List<List<Text>>

// Lists every set of up to `max_size` fields.
pub fn field_sets(field_count: Int, max_size: Int) -> List<List<Size>> {
  var sets: List<List<Size>> = [[]]
  for field in 0..field_count {
    sets.append(sets.filter(set => set.size < max_size).map(set => set + [field]))
  }

  sets.filter(set => not set.is_empty())
}

// Returns, for each row, the sets of fields in which it shows a rare combination.
pub fn rare_sets(rows: Rows, min_count: Int, max_size: Int) -> List<List<List<Size>>> {
  rows.map(row => field_sets(row.size, max_size).filter(fields => {
    fields.all(field => row[field] != "")
      and rows.count(other => fields.all(field => other[field] == row[field])) < min_count
  }))
}

// Blanks every row by the same counts, and counts again until nothing is rare.
pub fn suppressed(take rows: Rows, min_count: Int, max_size: Int) -> Rows {
  loop {
    rare = rare_sets(rows, min_count, max_size)
    if rare.all(sets => sets.is_empty()) { return rows }
    for at, sets in rare {
      edit row = rows[at]
      loop {
        left = sets.filter(fields => fields.all(field => row[field] != ""))
        if left.is_empty() { break }
        ranks = List.filled_by(row.size, field => (left.count(fields => fields.has(field)), field))
        row[ranks.sorted()[row.size - 1].1] = ""
      }
    }
  }
}

// Reads rows such as "ax b. ay", which have a letter for each answer and a period for a blank.
pub fn rows_of(drawing: Str) -> Rows {
  drawing.words().map(word => word.char_list().map(c => if c == '.' { "" } else { "{c}" }))
}

// Gives each letter its place in the alphabet as its code.
pub fn columns_of(rows: Rows, field_count: Size) -> List<Column> {
  List.filled_by(field_count, field => {
    codes = rows.map(row => if row[field] == "" { u32(0) } else { u32(row[field][0] - 'a' + 1) })
    Column { codes, code_limit: (codes.max() else 0) + 1 }
  })
}

pub data Sample { seed: u64, field_count: FieldCount, min_count: SmallCount, max_size: SetSize }
pub type FieldCount = Int where 1 <= it <= 5
pub type SmallCount = Int where 1 <= it <= 4
pub type SetSize = Int where 1 <= it <= 3

// Makes up to 150 rows. Early letters are likelier, so that there are rare and common answers.
pub fn Sample.rows(self) -> Rows {
  var rng = random.new(@seed)
  row_count = rng.below(if rng.chance(0.3) { 151 } else { 30 })
  spreads = List.filled_by(@field_count, _ => [1, 2, 3, 5, 26][rng.below(5)])
  List.filled_by(row_count, _ => spreads.map(spread => {
    if rng.chance(0.1) { "" } else { "{Char(u8('a' + rng.below(rng.below(spread) + 1)))}" }
  }))
}
