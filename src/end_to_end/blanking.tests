// Rules 1 to 4: what the copy leaves out, and what the report says of it.
import server/scenarios { CommandResult, read_file, run_command, write_file }
import ../main { expect_copy, file_names, people, with_tool }
import ../model { Sample }
import ./samples { arguments_for, as_csv, names_of }

// All of the first record's pairs are common, but its triple isn't.
const rare_triple = """
  sex,age,job
  F,30s,cook
  F,30s,nurse
  F,30s,nurse
  F,60s,cook
  F,60s,cook
  M,30s,cook
  M,30s,cook

  """

test "it blanks rare answers in the chosen fields, and leaves the rest" with scenarios {
  with_tool(() => {
    stdout = """
      field  answers  blanked  share  categories  lost
      age          4        1  25.0%           2     1
      city         4        1  25.0%           2     1

      2 of 4 records lost an answer.

      """
    expect run_command("in --fields age,city --min-count 2 --out out") == CommandResult { stdout }
    expect read_file("out")
      == "id,age,city,income\n1,30s,Laval,52000\n2,30s,Laval,61000\n3,,Laval,18000\n4,30s,,75000\n"
    expect read_file("in") == people
  })
}

test "the order of --fields breaks ties, and a name can be quoted" with scenarios {
  with_tool(() => {
    write_file("tie", "\"x,1\",y\na,b\na,a\na,a\nb,b\nb,b\n")
    expect run_command(`tie -f '"x,1",y' -k 2 -o out`).exit_code == 0
    expect read_file("out") == "\"x,1\",y\na,\na,a\na,a\nb,b\nb,b\n"
    expect run_command(`tie -f 'y,"x,1"' -k 2 -o out`).exit_code == 0
    expect read_file("out") == "\"x,1\",y\n,b\na,a\na,a\nb,b\nb,b\n"
  })
}

test "a blank can cost another record its answer" with scenarios {
  original = "id,age,job\n1,30s,pilot\n2,,pilot\n3,30s,cook\n4,30s,cook\n"
  report = """
    field  answers  blanked  share  categories  lost
    age          3        0   0.0%           1     0
    job          4        2  50.0%           2     1

    2 of 4 records lost an answer.

    """
  expect_copy(original, "-f age,job -k 2", original.replace("pilot", ""), report)
}

test "a rare triple loses the field that's last in --fields" with scenarios {
  report = """
    field  answers  blanked  share  categories  lost
    job          7        0   0.0%           2     0
    age          7        0   0.0%           2     0
    sex          7        1  14.3%           2     0

    1 of 7 records lost an answer.

    """
  published = rare_triple.replace("F,30s,cook", ",30s,cook")
  expect_copy(rare_triple, "-f job,age,sex -k 2", published, report)
}

test "--max-size 2 allows a rare triple, and /dev/null gives just the report" with scenarios {
  stdout = """
    field  answers  blanked  share  categories  lost
    job          7        0   0.0%           2     0
    age          7        0   0.0%           2     0
    sex          7        0   0.0%           2     0

    0 of 7 records lost an answer.

    """
  with_tool(() => {
    write_file("survey", rare_triple)
    expect run_command("survey -f job,age,sex -k 2 --max-size 2 -o /dev/null")
      == CommandResult { stdout }
    expect file_names() == ["in", "survey"]
  })
}

test "the copy has the survey's byte-order mark and its header's line ending" with scenarios {
  original = "\u{feff}age,job\r\n30s,nurse\r\n\"30s\",cook\r\n30s,cook\r\n\r\n60s,nurse\n60s,nurse"
  published = "\u{feff}age,job\r\n,nurse\r\n30s,cook\r\n30s,cook\r\n60s,nurse\r\n60s,nurse\r\n"
  report = """
    field  priority  answers  blanked  share  categories  lost
    job           7        5        0   0.0%           2     0
    age           7        5        1  20.0%           2     0

    1 of 5 records lost an answer.

    """
  expect_copy(original, "-f job,age -k 2 --priority age=07,job=7", published, report)
}

test "the copy of a survey with no records is its header" with scenarios {
  report = """
    field  answers  blanked  share  categories  lost
    age          0        0      -           0     0
    job          0        0      -           0     0

    0 of 0 records lost an answer.

    """
  expect_copy("id,age,job\n", "-f age,job -k 2", "id,age,job\n", report)
}

test "the copy and the report match the model's" (sample: Sample) with scenarios {
  (rows, names) = (sample.rows(), names_of(sample))
  expected = model.suppressed(rows, sample.min_count, sample.max_size)
  with_tool(() => {
    write_file("sample", as_csv(rows, names))
    outcome = run_command("{arguments_for(sample, [])} -o out")
    expect outcome.exit_code == 0 and read_file("out") == as_csv(expected, names)

    for field, name in names {
      before = rows.map(row => row[field]).filter(answer => answer != "")
      after = expected.map(row => row[field]).filter(answer => answer != "")
      words = outcome.stdout.lines()[field + 1].words().list()
      categories = Set.of(before).size
      expect words[..3].join(" ") == "{name} {before.size} {before.size - after.size}"
      expect words[4..].join(" ") == "{categories} {categories - Set.of(after).size}"
    }

    changed = List.filled_by(rows.size, at => rows[at] != expected[at]).count(differs => differs)
    expect outcome.stdout.ends_with("\n{changed} of {rows.size} records lost an answer.\n")
  })
}
