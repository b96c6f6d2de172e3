// Bad surveys and bad options, and which is reported if there are several faults.
import server/scenarios { read_file, run_command, write_file }
import ../main { expect_refusal, file_names, jobs, with_tool, workers }

test "a bad survey is refused" with scenarios {
  with_tool(() => {
    write_file("empty", "")
    write_file("short", "age,city\n30s,Laval\n30s\n")
    write_file("latin1", [u8('a'), '\n', 0xe9])
    expect_refusal("none -f age -k 2 -o out", 1, `"none": no such file or folder`)
    expect_refusal("empty -f age -k 2 -o out", 1, "the survey has no header row")
    expect_refusal("in -f age,City -k 2 -o out", 1, `the survey has no field "City"`)
    wrong_size = "a row has a different number of cells than the header, on line 3"
    expect_refusal("short -f age -k 2 -o out", 1, "the survey isn't valid CSV: {wrong_size}")
    expect_refusal("latin1 -f a -k 2 -o out", 1, `"latin1": it isn't UTF-8 text`)
  })
}

test "bad options are refused" with scenarios {
  with_tool(() => {
    expect_refusal("in -f age,age -k 2 -o out", 2, `--fields has "age" twice`)
    expect_refusal("in -f age -k 2 -o ./in", 2, "--out is the survey itself")
    for list in ["''", "age,", `'"age'`, "'age\ncity'"] {
      expect_refusal("in -f {list} -k 2 -o out", 2, "--fields needs names with commas between them")
    }

    for options in ["", "-k 0", "-k 2 --max-size 0", "-k 2 --max-size 4", "-k 2 -f city"] {
      expect run_command("in -f age -o out {options}").exit_code == 2
      expect read_file("out") is none
    }
  })
}

test "a bad --keep is refused" with scenarios {
  with_tool(() => {
    write_file("workers", workers)
    unchosen = `--keep has "province", which isn't in --fields`
    expect_refusal("workers -f age,job -k 2 --keep province -o out", 2, unchosen)

    start = "in -f age,city -k 1 -o out --keep"
    expect_refusal("{start} age,city,age", 2, `--keep has "age" twice`)
    expect_refusal("{start} age --priority age=1", 2, `--keep and --priority both have "age"`)
    for list in ["''", "age,", `'"age'`, "'age\ncity'"] {
      expect_refusal("{start} {list}", 2, "--keep needs names with commas between them")
    }

    expect run_command("{start} age --keep city").exit_code == 2 and read_file("out") is none
  })
}

test "a bad --priority is refused" with scenarios {
  with_tool(() => {
    start = "in -f age,city -k 2 -o out --priority"
    expect_refusal("{start} id=1", 2, `--priority has "id", which isn't in --fields`)
    expect_refusal("{start} age=1,city=2,age=1", 2, `--priority has "age" twice`)
    expect_refusal("{start} =1", 2, `--priority has "=1", which has no name`)
    for list in ["''", "age=1,", `'"age=1'`, "'age=1\ncity=2'"] {
      expect_refusal("{start} {list}", 2, "--priority needs names with commas between them")
    }

    for ending in ["", "=", "=0", "=100", "=-1", "=+1", "= 1", "=1.0", "=1_0", "=x", "=١", "=1="] {
      problem = "which doesn't end with = and a whole number from 1 to 99"
      expect_refusal("{start} 'age{ending}'", 2, "--priority has \"age{ending}\", {problem}")
    }

    expect run_command("{start} age={"9".repeat(30)}").exit_code == 2
    expect run_command("{start} age=1 --priority city=2").exit_code == 2
    expect read_file("out") is none
  })
}

test "an --out that's the survey is refused after a bad survey, and before rare kept fields"
    with scenarios {
  wrong_size = "a row has a different number of cells than the header, on line 3"
  (original, options, exit_code, message): (Text, Str, u8, Text) = each(
    ("id,job\n1,cook\n2\n3,cook\n", "-o survey", 1, "the survey isn't valid CSV: {wrong_size}"),
    (jobs, "--keep job -o ./survey", 2, "--out is the survey itself"),
  )
  with_tool(() => {
    write_file("survey", original)
    expect_refusal("survey -f job -k 2 {options}", exit_code, message)
    expect file_names() == ["in", "survey"] and read_file("survey") == original
  })
}

test "a bad survey or bad options are refused before kept fields that are too rare" with scenarios {
  with_tool(() => {
    start = "in -k 2 --keep age"
    expect_refusal("{start} -f age -o out", 4, "kept fields are too rare: age (records: 1)")
    expect_refusal("{start} -f age,City -o out", 1, `the survey has no field "City"`)
    expect_refusal("{start} -f age -o ./in", 2, "--out is the survey itself")
    expect run_command("{start} -f age,city --priority city=0 -o out").exit_code == 2
  })
}

test "kept fields that are too rare are reported before a code that's an answer" with scenarios {
  with_tool(() => {
    arguments = "in -f age,city -k 2 --keep age --blank-as Laval -o out"
    expect_refusal(arguments, 4, "kept fields are too rare: age (records: 1)")
  })
}
