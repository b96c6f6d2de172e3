// Rules 3 and 6: --priority and --keep.
import server/scenarios { read_file, run_command, write_file }
import ../main { earlier_copy, expect_copy, expect_refusal, file_names, with_tool, workers }
import ../model { Sample }
import ./samples { arguments_for, as_csv, names_of }

const residents = """
  province,sex,age,job
  ON,F,30s,nurse
  ON,F,30s,nurse
  ON,M,30s,nurse
  ON,M,60s,cook
  YT,F,60s,cook
  YT,M,60s,cook
  YT,,60s,pilot

  """

test "a ranked field loses nothing for the sake of the others" with scenarios {
  published = """
    id,age,province,job,income
    1,30-39,QC,nurse,71000
    2,30-39,QC,nurse,68000
    3,30-39,QC,teacher,64000
    4,30-39,QC,teacher,66000
    5,30-39,,nurse,98000
    6,60-69,ON,teacher,88000
    7,60-69,ON,teacher,91000
    8,,,nurse,79000
    9,60-69,ON,,150000

    """
  report = """
    field     priority  answers  blanked  share  categories  lost
    age              -        9        1  11.1%           2     0
    province         -        9        2  22.2%           3     1
    job              1        9        1  11.1%           3     1

    3 of 9 records lost an answer.

    """
  options = "-f age,province,job -k 2 --priority job=1"
  expect_copy(workers, options, published, report)
}

test "in a shared level, the order of --fields breaks ties" with scenarios {
  original = """
    age,province,job
    30s,ON,cook
    30s,ON,cook
    30s,ON,cook
    30s,QC,nurse
    60s,QC,cook

    """
  published = """
    age,province,job
    30s,ON,cook
    30s,ON,cook
    30s,ON,cook
    30s,,
    ,,cook

    """
  report = """
    field     priority  answers  blanked  share  categories  lost
    age              1        5        1  20.0%           2     1
    province         1        5        2  40.0%           2     1
    job              -        5        1  20.0%           2     1

    2 of 5 records lost an answer.

    """
  options = "-f age,province,job -k 2 --priority province=1,age=1"
  expect_copy(original, options, published, report)
}

test "a priority can be quoted, and is split at its last =" with scenarios {
  original = """
    "income, k=1000",area
    40,north
    40,north
    40,south
    90,south
    90,

    """
  published = """
    "income, k=1000",area
    40,north
    40,north
    40,
    90,
    90,

    """
  report = """
    field           priority  answers  blanked  share  categories  lost
    area                   -        4        2  50.0%           2     1
    income, k=1000         7        5        0   0.0%           2     0

    2 of 5 records lost an answer.

    """
  options = `-f 'area,"income, k=1000"' -k 2 --priority '"income, k=1000=7"'`
  expect_copy(original, options, published, report)
}

test "the kept fields come first, and then the numbers by their value" with scenarios {
  original = """
    province,age,job
    ON,30s,cook
    ON,60s,cook
    ON,30s,nurse
    ON,30s,nurse
    ON,60s,teacher
    ON,60s,teacher
    YT,30s,cook
    YT,60s,nurse

    """
  published = """
    province,age,job
    ON,30s,
    ON,60s,
    ON,30s,nurse
    ON,30s,nurse
    ON,60s,teacher
    ON,60s,teacher
    YT,,
    YT,,

    """
  report = """
    field     priority  answers  blanked  share  categories  lost
    job             10        8        4  50.0%           3     1
    age              2        8        2  25.0%           2     0
    province      keep        8        0   0.0%           2     0

    4 of 8 records lost an answer.

    """
  options = "-f job,age,province -k 2 --keep province --priority job=10,age=2"
  expect_copy(original, options, published, report)
}

test "a survey with no records can have priorities" with scenarios {
  report = """
    field  priority  answers  blanked  share  categories  lost
    a          keep        0        0      -           0     0
    b             1        0        0      -           0     0
    c             -        0        0      -           0     0

    0 of 0 records lost an answer.

    """
  expect_copy("a,b,c\n", "-f a,b,c -k 2 --keep a --priority b=1", "a,b,c\n", report)
}

test "--max-size applies to the kept fields too" with scenarios {
  published = """
    province,sex,age,job
    ON,F,30s,nurse
    ON,F,30s,nurse
    ON,M,30s,nurse
    ON,M,60s,cook
    YT,F,60s,cook
    YT,M,60s,cook
    YT,,60s,

    """
  report = """
    field     priority  answers  blanked  share  categories  lost
    province      keep        7        0   0.0%           2     0
    sex           keep        6        0   0.0%           2     0
    age           keep        7        0   0.0%           2     0
    job              -        7        1  14.3%           3     1

    1 of 7 records lost an answer.

    """
  options = "-f province,sex,age,job -k 2 --keep age,sex,province --max-size 1"
  expect_copy(residents, options, published, report)
}

test "kept fields that are too rare are named, and an earlier copy is left alone" with scenarios {
  (original, options, named): (Str, Str, Str) = each(
    (workers, "-f age,province,job --keep age,province", "province (records: 1)"),
    (residents, "-f province,sex,age,job --keep age,sex,province", "province+sex (records: 2)"),
    (residents, "-f job,age,sex,province --keep province,sex,age", "age+sex (records: 2)"),
  )
  with_tool(() => {
    write_file("survey", original)
    expect_refusal("survey {options} -k 2 -o out", 4, "kept fields are too rare: {named}")
    write_file("out", earlier_copy)
    expect run_command("survey {options} -k 2 -o out").exit_code == 4
    expect file_names() == ["in", "out", "survey"] and read_file("out") == earlier_copy
  })
}

test "with priorities, the copy or the refusal matches the model's" (sample: Sample)
    with scenarios {
  Sample { field_count, min_count, max_size, .. } = sample
  (rows, priorities) = (sample.rows(), sample.priorities())
  (names, levels) = (names_of(sample), model.levels_of(priorities))
  arguments = "{arguments_for(sample, priorities)} -o out"
  too_rare = model.smallest_rare_set(model.up_to_level(rows, levels, 0), min_count, max_size)
  with_tool(() => {
    write_file("sample", as_csv(rows, names))
    if too_rare is some((fields, records)) {
      listed = fields.map(field => names[field]).join("+")
      expect_refusal(arguments, 4, "kept fields are too rare: {listed} (records: {records})")
    } else {
      expected = model.suppressed_by_level(rows, levels, min_count, max_size)
      expect run_command(arguments).exit_code == 0 and read_file("out") == as_csv(expected, names)
    }
  })
}
