import ./model

fn Column.answers(self) -> List<Code> { List.filled_by(@size(), record => @answer(record)) }

test "answers keep their labels when rare ones are dropped and the rest are renumbered" {
  var column = copy model.columns_of(model.rows_of("a b b c c c d d ."), 1)[0]
  column.blank_out([1])
  column.keep_from(2)
  expect column.answers() == [0, 0, 0, 3, 3, 3, 4, 4, 0]
  expect column.codes.limit == 3 and column.counts == [4, 3, 2]
  expect column.answer_count() == 5 and column.category_count() == 2

  column.blank_out([3, 6, 7])
  expect column.counts == column.codes.counts() and column.answered == column.codes.answered()
  expect column.category_count() == 1

  before = copy column
  column.blank_out([0, 3, 3])
  expect column == before
}

test "the blanks don't run past the last record" {
  size: Size = each(0, 1, block_size - 1, block_size, block_size + 1)
  column = Column(Codes.of(List.filled_by(size, record => Code(record % 2)), 2))
  expect marks.count(column.blanks()) == size.ceil_div(2)
}
