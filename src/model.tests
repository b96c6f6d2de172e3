// A slow and obvious version of the spec for the tests to compare with, and surveys to try it on.
// It works on rows of text, in which "" is a blank.
import random
import ./choice { FieldSet }
import ./codes { Codes }
import ./column { Column }
import ./priority { Priority }

pub type Rows = List<List<Text>>

// Lists every set of up to `max_size` fields.
pub fn field_sets(field_count: Int, max_size: Int) -> List<List<Size>> {
  var sets: List<List<Size>> = [[]]
  for field in 0..field_count {
    sets.append(sets.filter(set => set.size < max_size).map(set => set + [field]))
  }

  sets.filter(set => not set.is_empty())
}

pub fn field_set(fields: [Size]) -> FieldSet {
  [u32(fields[0]), u32(fields[min(1, fields.size - 1)]), u32(fields[fields.size - 1])]
}

// Returns, for each row, the sets of fields in which it shows a rare combination.
pub fn rare_sets(rows: Rows, min_count: Int, max_size: Int) -> List<List<List<Size>>> {
  var rare = rows.map(_ => List<List<Size>>())
  for fields in field_sets(rows.first()?.size else 0, max_size) {
    combinations = rows.map(row => fields.map(field => row[field][..]))
    var counts = Map<List<Str>, Int>()
    for answers in combinations { counts.increment(answers) }
    for at, answers in combinations {
      if not answers.has("") and counts[answers] < min_count { rare[at].push(fields) }
    }
  }

  rare
}

// Returns the first of the smallest sets with a rare combination, and how many rows show one in it.
pub fn smallest_rare_set(rows: Rows, min_count: Int, max_size: Int) -> (List<Size>, Int)? {
  rare = rare_sets(rows, min_count, max_size)
  for size in 1..=max_size {
    for fields in field_sets(rows.first()?.size else 0, size).sorted() {
      records = rare.count(sets => sets.has(fields))
      if records > 0 { return (fields, records) }
    }
  }

  none
}

pub fn suppressed(rows: Rows, min_count: Int, max_size: Int) -> Rows {
  suppressed_by_level(rows, List.filled(rows.first()?.size else 0, 1), min_count, max_size)
}

// Takes a level for each field, and settles the lowest first.
pub fn suppressed_by_level(take rows: Rows, levels: [Int], min_count: Int, max_size: Int) -> Rows {
  for level in Set.of(levels).keys().sorted() {
    rows = settled(rows, levels, level, min_count, max_size)
  }

  rows
}

// Blanks the level's fields in every row by the same counts, and counts again until nothing is rare
// in this level and the earlier ones.
pub fn settled(take rows: Rows, levels: [Int], level: Int, min_count: Int, max_size: Int) -> Rows {
  own = List.filled_by(levels.size, field => Size(field)).filter(field => levels[field] == level)
  loop {
    rare = rare_sets(up_to_level(rows, levels, level), min_count, max_size)
    if rare.all(sets => sets.is_empty()) { return rows }
    for at, sets in rare {
      edit row = rows[at]
      loop {
        left = sets.filter(fields => fields.all(field => row[field] != ""))
        if left.is_empty() { break }
        ranks = own.map(field => (left.count(fields => fields.has(field)), field))
        (count, loser) = ranks.sorted()[own.size - 1]
        if count == 0 { panic("an earlier level has a rare combination") }
        row[loser] = ""
      }
    }
  }
}

// Hides the answers of later levels.
pub fn up_to_level(rows: Rows, levels: [Int], level: Int) -> Rows {
  rows.map(row => {
    List.filled_by(row.size, field => if levels[field] <= level { row[field] } else { "" })
  })
}

pub fn with_blanks_as(rows: Rows, placeholder: Text) -> Rows {
  rows.map(row => row.map(answer => if answer == "" { placeholder } else { answer }))
}

// Returns the first field in which the placeholder would stand for both an answer and a blank.
pub fn ambiguous_field(original: Rows, blanked: Rows, placeholder: Text) -> Size? {
  for field in 0..(original.first()?.size else 0) {
    if original.any(row => read_alike(row[field], placeholder))
        and blanked.any(row => row[field] == "") {
      return field
    }
  }

  none
}

// Says whether two cells have the same text, or are plain numbers of the same value.
pub fn read_alike(a: Str, b: Str) -> Bool {
  width = max(a.size, b.size)
  a == b or (written_out(a, width) is some(number) and written_out(b, width) == number)
}

// Writes a plain number with this many digits on each side of its point.
fn written_out(cell: Str, width: Size) -> Text? {
  text = cell.trim_chars(" ")
  (whole, fraction) = (text.strip_prefix("+") else text.trim_prefix("-")).cut('.')
  digits = whole + (fraction else "")
  if digits == "" or not digits.bytes.all(digit => digit.is_digit()) { return none }
  sign = if text.starts_with("-") and digits.bytes.any(digit => digit != '0') { "-" } else { "+" }
  "{sign}{whole.pad_start(width, '0')}.{(fraction else "").pad_end(width, '0')}"
}

// Reads rows such as "ax b. ay", which have a letter for each answer and a period for a blank.
pub fn rows_of(drawing: Str) -> Rows {
  drawing.words().map(word => word.char_list().map(c => if c == '.' { "" } else { "{c}" }))
}

// Gives each answer its place in `answers_of` as its code.
pub fn columns_of(rows: Rows, field_count: Size) -> List<Column> {
  List.filled_by(field_count, field => {
    var code_of = Map<Text, u32>()
    for code, answer in answers_of(rows, field) { code_of[answer] = u32(code) }
    Column(Codes.of(rows.map(row => code_of[row[field]]), u32(code_of.size)))
  })
}

// Turns the columns that were made from these rows back into text.
pub fn published(rows: Rows, columns: [Column]) -> Rows {
  answers = List.filled_by(columns.size, field => answers_of(rows, field))
  List.filled_by(rows.size, record => {
    List.filled_by(columns.size, field => answers[field][columns[field].answer(record)])
  })
}

// Lists a field's different answers in order, starting with the blank.
pub fn answers_of(rows: Rows, field: Size) -> List<Text> {
  Set.of(rows.map(row => row[field]) + [""]).keys().sorted()
}

pub data Sample { seed: u64, field_count: FieldCount, min_count: SmallCount, max_size: SetSize }
pub type FieldCount = Int where 1 <= it <= 5
pub type SmallCount = Int where 1 <= it <= 4
pub type SetSize = Int where 1 <= it <= 3

// Makes up to 150 rows. Early letters are likelier, so that there are rare and common answers.
pub fn Sample.rows(self) -> Rows {
  var rng = random.new(@seed)
  row_count = rng.below(if rng.chance(0.3) { 151 } else { 30 })
  spreads = List.filled_by(@field_count, _ => [1, 2, 3, 5, 26][rng.below(5)])
  List.filled_by(row_count, _ => spreads.map(spread => {
    if rng.chance(0.1) { "" } else { "{Char(u8('a' + rng.below(rng.below(spread) + 1)))}" }
  }))
}

// Gives the fields a few different priorities, so that levels are often shared.
pub fn Sample.priorities(self) -> List<Priority> {
  var rng = random.new(~@seed)
  choices: List<Priority> = [:keep, :ranked(1), :ranked(2), :ranked(10), :ranked(99), :unranked]
  usual = choices[rng.below(choices.size)]
  List.filled_by(@field_count, _ => {
    if rng.chance(0.4) { usual } else { choices[rng.below(choices.size)] }
  })
}

// The kept fields are at level 0.
pub fn levels_of(priorities: [Priority]) -> List<Int> {
  priorities.map(given => match given {
    :keep => 0
    :ranked(rank) => rank
    :unranked => Int.max_value()
  })
}

// Makes a larger survey. Early answers are likelier, and some follow from the field before, so that
// blanks cascade for several rounds.
pub fn skewed_rows(seed: u64, row_count: Size, spreads: [Int]) -> Rows {
  var rng = random.new(seed)
  List.filled_by(row_count, _ => {
    var answer = 0
    spreads.map(spread => {
      answer = if rng.chance(0.3) { answer % spread } else { rng.below(rng.below(spread) + 1) }
      if rng.chance(0.1) { "" } else { "{answer}" }
    })
  })
}
