// Rule 7: how --blank-as is read, and where its code is written.
import system
import server/scenarios { read_file, run_command, write_file }
import ../main { expect_copy, expect_refusal, jobs, people, with_tool }
import ../model { Sample }
import ./clashes { clash_message }
import ./samples { arguments_for, as_csv, names_of }

const jobs_report = """
  field  answers  blanked  share  categories  lost
  job          3        1  33.3%           2     1

  1 of 3 records lost an answer.

  """

const forgotten_placeholder = "--blank-as needs a code, and what it was given looks like an option"

test "blanks can be written as a code, which a later run reads as an answer" with scenarios {
  original = """
    id,age,province,job
    1,30s,QC,nurse
    2,30s,QC,nurse
    3,30s,NU,nurse
    4,60s,ON,cook
    5,60s,ON,cook
    6,60s,ON,pilot

    """
  published = """
    id,age,province,job
    1,30s,QC,nurse
    2,30s,QC,nurse
    3,30s,NA,nurse
    4,60s,ON,cook
    5,60s,ON,cook
    6,60s,ON,NA

    """
  report = """
    field     answers  blanked  share  categories  lost
    age             6        0   0.0%           2     0
    province        6        1  16.7%           3     1
    job             6        1  16.7%           3     1

    2 of 6 records lost an answer.

    """
  expect_copy(original, "-f age,province,job -k 2 --blank-as NA", published, report)

  reread = """
    field     answers  blanked  share  categories  lost
    age             6        0   0.0%           2     0
    province        6        0   0.0%           3     0
    job             6        0   0.0%           3     0

    0 of 6 records lost an answer.

    """
  expect_copy(published, "-f age,province,job -k 1", published, reread)
}

test "the code fills the chosen fields' empty cells, kept or not, and no others" with scenarios {
  original = """
    province,note,age
    ON,,34
    ON,late,34
    ON,,71
    ON,,
    ,moved,34

    """
  published = """
    province,note,age
    ON,,34
    ON,late,34
    ON,,-9
    ON,,-9
    -9,moved,34

    """
  report = """
    field     priority  answers  blanked  share  categories  lost
    age              -        4        1  25.0%           2     1
    province      keep        4        0   0.0%           1     0

    1 of 5 records lost an answer.

    """
  expect_copy(original, "-f age,province -k 2 --keep province --blank-as -9", published, report)

  reread = """
    field     answers  blanked  share  categories  lost
    province        5        0   0.0%           2     0
    note            2        0   0.0%           2     0
    age             5        0   0.0%           2     0

    0 of 5 records lost an answer.

    """
  expect_copy(published, "-f province,note,age -k 1", published, reread)
}

test "a code is one piece of text, and is quoted if CSV needs that" with scenarios {
  original = "job\ncook\npilot\ncook\n\"\"\n"
  published = "job\ncook\n\"none, or \"\"withheld\"\"\"\ncook\n\"none, or \"\"withheld\"\"\"\n"
  report = """
    field  answers  blanked  share  categories  lost
    job          3        1  33.3%           2     1

    1 of 4 records lost an answer.

    """
  expect_copy(original, `-f job -k 2 --blank-as 'none, or "withheld"'`, published, report)

  reread = """
    field  answers  blanked  share  categories  lost
    job          4        0   0.0%           2     0

    0 of 4 records lost an answer.

    """
  expect_copy(published, "-f job -k 1", published, reread)
}

test "an empty code is the same as none" with scenarios {
  original = "age,job\n30s,cook\n30s,cook\n30s,pilot\n"
  published = "age,job\n30s,cook\n30s,cook\n30s,\n"
  report = """
    field  answers  blanked  share  categories  lost
    age          3        0   0.0%           1     0
    job          3        1  33.3%           2     1

    1 of 3 records lost an answer.

    """
  expect_copy(original, "-f age,job -k 2 --blank-as ''", published, report)
}

test "a code is written as it's given, even if it starts with a hyphen" with scenarios {
  placeholder = each(".", " n/A ", "-", "--", "-NA", "-k", "---", "=1", "néant", "\u{10fe80}")
  with_tool(() => {
    write_file("survey", "a,b\r\n1,\r\n,2\r\n")
    expect run_command(
      "survey -f a,b -k 1 --blank-as '{system.decode_file_name(placeholder)}' -o out"
    ).exit_code == 0
    expect read_file("out") == "a,b\r\n1,{placeholder}\r\n{placeholder},2\r\n"
  })
}

// The model's answers are single letters, so "b" is often one of them, and "NA" never is.
test "with a code, the copy is the model's, and the report is unchanged" (sample: Sample)
    with scenarios {
  Sample { field_count, min_count, max_size, .. } = sample
  (rows, priorities) = (sample.rows(), sample.priorities())
  (names, levels) = (names_of(sample), model.levels_of(priorities))
  arguments = arguments_for(sample, priorities)
  placeholder: Text = each("NA", "b")
  coded = "{arguments} --blank-as {placeholder} -o out"
  with_tool(() => {
    write_file("sample", as_csv(rows, names))
    uncoded = run_command("{arguments} -o uncoded")
    if uncoded.exit_code == 4 {
      expect run_command(coded) == uncoded and read_file("out") is none
      return
    }

    expected = model.suppressed_by_level(rows, levels, min_count, max_size)
    if model.ambiguous_field(rows, expected, placeholder) is some(field) {
      expect_refusal(coded, 2, clash_message(names[field]))
    } else {
      expect run_command(coded) == uncoded
      expect read_file("out") == as_csv(model.with_blanks_as(expected, placeholder), names)
    }
  })
}

test "a bad --blank-as is refused" with scenarios {
  with_tool(() => {
    start = "in -f age,city -k 2 -o out --blank-as"
    expect_refusal("{start} {system.decode_file_name([0xe9])}", 2, "--blank-as isn't UTF-8 text")
    for codes in ["NA --blank-as .", "NA --blank-as NA", "'' --blank-as NA"] {
      outcome = run_command("{start} {codes}")
      expect outcome.exit_code == 2 and outcome.stdout == "" and outcome.stderr.contains("twice")
    }

    expect run_command(start).exit_code == 2 and read_file("out") is none
  })
}

test "a forgotten code doesn't swallow --keep" with scenarios {
  with_tool(() => {
    write_file("survey", jobs)
    expect_refusal("survey -f job -k 2 --blank-as --keep=job -o out", 2, forgotten_placeholder)
    expect_refusal("survey -f job -k 2 --blank-as --keep job -o out", 2, forgotten_placeholder)
  })
}

test "two hyphens alone are a code" with scenarios {
  expect_copy(jobs, "-f job -k 2 --blank-as --", jobs.replace("pilot", "--"), jobs_report)
}

// Without the option that was swallowed, the rest of the command line may or may not be valid.
test "a forgotten code is reported, whichever option follows it" with scenarios {
  between = each(" ", "=")
  options = [
    "fields age,city", "min-count 1", "max-size 2", "keep age", "priority city=1", "out out",
  ].map(option => "--{option.replace(" ", between)}")
  at = each(0..options.size)
  arguments = "in {options[..at].join(" ")} --blank-as {options[at..].join(" ")}"
  with_tool(() => expect_refusal(arguments, 2, forgotten_placeholder))
}

test "a code is refused just if it starts with two hyphens and a letter" with scenarios {
  (between, hyphens) = (each(" ", "="), each("", "-", "--", "---", " --"))
  with_tool(() => {
    for rest in ["a", "z=1", "A", "Zoo", "help", "", "9", "@a", "[", "`", "\{", " a", "é"] {
      placeholder = "{hyphens}{rest}"
      arguments = "in -f age -k 2 --blank-as{between}'{placeholder}' -o"
      if hyphens == "--" and rest is "a" | "z=1" | "A" | "Zoo" | "help" {
        expect_refusal("{arguments} out", 2, forgotten_placeholder)
      } else {
        expect run_command("{arguments} coded").exit_code == 0
        expect read_file("coded") == people.replace("90s", placeholder)
      }
    }
  })
}
