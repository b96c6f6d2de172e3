import ./model

test percentage {
  0, 0         => "-"
  0, 7         => "0.0%"
  1, 1_000_000 => "<0.1%"
  1, 8         => "12.5%"
  1, 3         => "33.3%"
  2, 3         => "66.7%"
  7, 7         => "100.0%"
}

test "an answer that was already blank isn't a loss, and a record is counted once" {
  original = model.columns_of(model.rows_of("aa. aa. ab. zy. .b."), 3)
  published = model.columns_of(model.rows_of("aa. aa. .b. ... .b."), 3)
  report = Report.of(original.map(Original.of), published)
  expect report.describe(["âge", "city", "unasked"], [:unranked, :unranked, :unranked]) == """
    field    answers  blanked  share  categories  lost
    âge            4        2  50.0%           2     1
    city           5        1  20.0%           3     1
    unasked        0        0      -           0     0

    2 of 5 records lost an answer.

    """
}
