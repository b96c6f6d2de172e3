import ./marks { block_size }
import ./model { Rows, Sample }

fn suppressed(rows: Rows, field_count: Size, policy: Policy) -> Rows {
  by_level(rows, List.filled(field_count, Priority.unranked), policy)
}

fn by_level(rows: Rows, priorities: [Priority], policy: Policy) -> Rows {
  var columns = model.columns_of(rows, priorities.size)
  suppress(edit columns, priorities, policy)
  model.published(rows, columns)
}

fn published(drawing: Str, min_count: rarity.MinCount) -> Text {
  rows = model.rows_of(drawing)
  suppressed(rows, rows[0].size, Policy { min_count, max_size: 3 })
    .map(row => row.map(answer => if answer == "" { "." } else { answer }).join(""))
    .join(" ")
}

test published {
  "ab ab ab", 3       => "ab ab ab"
  "ab ab ab", 4       => ".. .. .."
  "ab cd", 1          => "ab cd"
  "zb ab ab", 2       => ".b ab ab"
  ".. ab ab", 2       => ".. ab ab"
  "ab aa aa bb bb", 2 => "a. aa aa bb bb"
}

// The first record loses its z to hide the pair. That leaves the second record's z on its own.
test "a blank can make another record's answer rare" {
  expect published("az .z ab ab", 2) == "a. .. ab ab"
}

test "it blanks the same answers as the model" (sample: Sample) {
  rows = sample.rows()
  policy = Policy { min_count: sample.min_count, max_size: sample.max_size }
  expect suppressed(rows, sample.field_count, policy)
    == model.suppressed(rows, sample.min_count, sample.max_size)
}

// These have counts and codes of over a byte, and fields of every size.
test "it blanks the same answers as the model in larger surveys" {
  set_time_limit(120s)
  (row_count, spreads, min_count): (Size, List<Int>, rarity.MinCount) = each(
    (2000, [3, 40, 2, 12, 5], 4),
    (2000, [600, 2, 600], 2),
    (600, [27, 2, 30, 40, 19, 25, 3], 2),
    (3000, [2, 3, 2, 4], 256),
    (3000, [3, 2, 50], 257),
  )
  rows = model.skewed_rows(1, row_count, spreads)
  policy = Policy { min_count, max_size: 3 }
  expect suppressed(rows, spreads.size, policy) == model.suppressed(rows, min_count, 3)
}

test "nobody can be singled out afterward, in whatever order the records came" (sample: Sample) {
  rows = sample.rows()
  policy = Policy { min_count: sample.min_count, max_size: sample.max_size }
  after = suppressed(rows, sample.field_count, policy)
  expect model.rare_sets(after, sample.min_count, sample.max_size).all(sets => sets.is_empty())
  expect suppressed(rows.reversed(), sample.field_count, policy) == after.reversed()
}

test "a rare record is found at either edge of a block" {
  at = each(0, block_size - 1, block_size, 2 * block_size)
  var rows = model.rows_of("ab ".repeat(2 * block_size + 1))
  rows[at][0] = "z"
  after = suppressed(rows, 2, Policy { min_count: 2, max_size: 3 })
  rows[at][0] = ""
  expect after == rows
}

// The first record loses its last answer, which is never seen with z elsewhere. The second is then
// alone with its triple, although each of its pairs is still common.
test "a blank can make another record's triple rare" {
  others = ".aab .aab .aba .aba .baa .baa zaa. zaa."
  expect published("zaaa .aaa {others}", 2) == "zaa. .aa. {others}"
}

// The sample's rows, without what would make its kept fields too rare.
fn keepable_rows(sample: Sample) -> Rows {
  levels = model.levels_of(sample.priorities())
  model.settled(sample.rows(), levels, 0, sample.min_count, sample.max_size)
}

test "with priorities, it blanks the same answers as the model" (sample: Sample) {
  Sample { min_count, max_size, .. } = sample
  (rows, priorities) = (keepable_rows(sample), sample.priorities())
  expect by_level(rows, priorities, Policy { min_count, max_size })
    == model.suppressed_by_level(rows, model.levels_of(priorities), min_count, max_size)
}

test "with priorities, it blanks the same answers as the model in larger surveys" {
  set_time_limit(120s)
  (spreads, priorities): (List<Int>, List<Priority>) = each(
    ([3, 40, 2, 12, 5], [:unranked, :ranked(1), :keep, :ranked(7), :ranked(7)]),
    ([600, 2, 600], [:unranked, :unranked, :ranked(99)]),
  )
  rows = model.skewed_rows(1, 1500, spreads)
  expect by_level(rows, priorities, Policy { min_count: 3, max_size: 3 })
    == model.suppressed_by_level(rows, model.levels_of(priorities), 3, 3)
}

fn only_fields<T: Copy>(row: [T], fields: [Size]) -> List<T> { fields.map(field => row[field]) }

test "leaving out the later levels changes nothing in the earlier ones" (sample: Sample) {
  policy = Policy { min_count: sample.min_count, max_size: sample.max_size }
  (rows, priorities) = (keepable_rows(sample), sample.priorities())
  levels = model.levels_of(priorities)
  whole = by_level(rows, priorities, policy)
  for last in levels {
    fields = List.filled_by(levels.size, at => Size(at)).filter(field => levels[field] <= last)
    fewer = rows.map(row => only_fields(row, fields))
    expect by_level(fewer, only_fields(priorities, fields), policy)
      == whole.map(row => only_fields(row, fields))
  }
}
