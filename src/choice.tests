import ./model

fn choose(rare: [List<Size>]) -> List<Int> { fields_to_blank(rare.map(model.field_set), 5) }

test "nothing is blanked if nothing is rare" { expect choose([]).is_empty() }

test "the field that's in the most rare combinations goes first" {
  expect choose([[0, 1], [0, 2], [0, 3, 4]]) == [0]
  expect choose([[3, 4], [0, 1], [1, 2]]) == [1, 4]
}

test "in a tie, the later field goes" { expect choose([[0, 2, 3]]) == [3] }

// Field 1 starts in more combinations than field 3, but field 0 takes most of them away.
test "the fields are ranked again after each blank" {
  expect choose([[0, 1], [0, 1, 2], [0, 1, 4], [0, 2], [0, 4], [1, 3], [2, 3]]) == [0, 3]
}

// Field 0 is in the most. Of the others, field 1 leads only by what it shares with field 0.
test "a settled field isn't blanked, but its combinations count for the others" {
  rare: List<List<Size>> = [[0, 1], [0, 1, 2], [0, 3]]
  expect choose(rare) == [0]
  expect fields_to_blank(rare.map(set => within_level(model.field_set(set), 1)), 4) == [1, 3]
}
