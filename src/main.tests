// These tests run the real main on a simulated machine.
import server/scenarios {
  CommandResult, HostProcess, check_all_or_nothing, check_concurrent, main_host, read_file,
  run_command, start_command, write_file,
}
import file_details
import random
import sim
import unix
import ./model { Sample }

const people = """
  id,age,city,income
  1,30s,Laval,52000
  2,30s,Laval,61000
  3,90s,Laval,18000
  4,30s,"Iqaluit, NU",75000

  """

fn with_tool(scene: fn()) {
  scenarios.run(main, autostart: false, files: [("in", people)], scene)
}

test "it blanks rare answers in the chosen fields, and leaves the rest" with scenarios {
  with_tool(() => {
    stdout = """
      field  answers  blanked  share  categories  lost
      age          4        1  25.0%           2     1
      city         4        1  25.0%           2     1

      2 of 4 records lost an answer.

      """
    expect run_command("in --fields age,city --min-count 2 --out out") == CommandResult { stdout }
    expect read_file("out")
      == "id,age,city,income\n1,30s,Laval,52000\n2,30s,Laval,61000\n3,,Laval,18000\n4,30s,,75000\n"
    expect read_file("in") == people
  })
}

test "the order of --fields breaks ties, and a name can be quoted" with scenarios {
  with_tool(() => {
    write_file("tie", "\"x,1\",y\na,b\na,a\na,a\nb,b\nb,b\n")
    expect run_command(`tie -f '"x,1",y' -k 2 -o out`).exit_code == 0
    expect read_file("out") == "\"x,1\",y\na,\na,a\na,a\nb,b\nb,b\n"
    expect run_command(`tie -f 'y,"x,1"' -k 2 -o out`).exit_code == 0
    expect read_file("out") == "\"x,1\",y\n,b\na,a\na,a\nb,b\nb,b\n"
  })
}

// Puts an id that isn't chosen in front of the fields, and writes those in reverse order.
fn as_csv(rows: model.Rows, names: [Text]) -> Text {
  var text = "id,{names.reversed().join(",")}\n"
  for id, row in rows { text.add("{id},{row.reversed().join(",")}\n") }
  text
}

fn names_of(sample: Sample) -> List<Text> {
  List.filled_by(sample.field_count, field => "q{field}")
}

// The command line, without --out. --keep and --priority are in the opposite order to --fields.
fn arguments_for(sample: Sample, priorities: [Priority]) -> Text {
  names = names_of(sample)
  var kept = List<Text>(), ranked = List<Text>()
  for field, given in reverse priorities {
    if given is :keep { kept.push(names[field]) }
    if given is :ranked(rank) { ranked.push("{names[field]}={rank}") }
  }

  var arguments = "sample -f {names.join(",")} -k {sample.min_count} --max-size {sample.max_size}"
  if not kept.is_empty() { arguments.add(" --keep {kept.join(",")}") }
  if not ranked.is_empty() { arguments.add(" --priority {ranked.join(",")}") }
  arguments
}

test "the copy and the report match the model's" (sample: Sample) with scenarios {
  (rows, names) = (sample.rows(), names_of(sample))
  expected = model.suppressed(rows, sample.min_count, sample.max_size)
  with_tool(() => {
    write_file("sample", as_csv(rows, names))
    outcome = run_command("{arguments_for(sample, [])} -o out")
    expect outcome.exit_code == 0 and read_file("out") == as_csv(expected, names)

    for field, name in names {
      before = rows.map(row => row[field]).filter(answer => answer != "")
      after = expected.map(row => row[field]).filter(answer => answer != "")
      words = outcome.stdout.lines()[field + 1].words().list()
      categories = Set.of(before).size
      expect words[..3].join(" ") == "{name} {before.size} {before.size - after.size}"
      expect words[4..].join(" ") == "{categories} {categories - Set.of(after).size}"
    }

    changed = List.filled_by(rows.size, at => rows[at] != expected[at]).count(differs => differs)
    expect outcome.stdout.ends_with("\n{changed} of {rows.size} records lost an answer.\n")
  })
}

fn expect_refusal(arguments: Str, exit_code: u8, message: Str) {
  expect run_command(arguments) == CommandResult { exit_code, stderr: "rarecheck: {message}\n" }
  expect read_file("out") is none and read_file("in") == people
}

test "a bad survey is refused" with scenarios {
  with_tool(() => {
    write_file("empty", "")
    write_file("short", "age,city\n30s,Laval\n30s\n")
    write_file("latin1", [u8('a'), '\n', 0xe9])
    expect_refusal("none -f age -k 2 -o out", 1, `"none": no such file or folder`)
    expect_refusal("empty -f age -k 2 -o out", 1, "the survey has no header row")
    expect_refusal("in -f age,City -k 2 -o out", 1, `the survey has no field "City"`)
    wrong_size = "a row has a different number of cells than the header, on line 3"
    expect_refusal("short -f age -k 2 -o out", 1, "the survey isn't valid CSV: {wrong_size}")
    expect_refusal("latin1 -f a -k 2 -o out", 1, `"latin1": it isn't UTF-8 text`)
  })
}

test "bad options are refused" with scenarios {
  with_tool(() => {
    expect_refusal("in -f age,age -k 2 -o out", 2, `--fields has "age" twice`)
    expect_refusal("in -f age -k 2 -o ./in", 2, "--out is the survey itself")
    for list in ["''", "age,", `'"age'`, "'age\ncity'"] {
      expect_refusal("in -f {list} -k 2 -o out", 2, "--fields needs names with commas between them")
    }

    for options in ["", "-k 0", "-k 2 --max-size 0", "-k 2 --max-size 4", "-k 2 -f city"] {
      expect run_command("in -f age -o out {options}").exit_code == 2
      expect read_file("out") is none
    }
  })
}

test "a copy that can't be written is an error" with scenarios {
  with_tool(() => {
    message = `the copy wasn't written: "no/out": no such file or folder`
    expect_refusal("in -f age -k 2 -o no/out", 3, message)
  })
}

test "a report that can't be printed is an error" with scenarios {
  with_tool(() => {
    process = start_command("in -f age -k 2 -o out")
    process.close_output()
    expect process.wait_for_exit(1m) == 3
  })
}

test "whatever fails, the copy is the old one or the new one" with scenarios {
  with_tool(() => {
    write_file("out", earlier_copy)
    check_all_or_nothing("in -f age,city -k 2 -o out")
  })
}

test "two runs that write the same copy don't mix their output" with scenarios {
  with_tool(() => check_concurrent("in -f age,city -k 2 -o out", "in -f id -k 2 -o out"))
}

// Four records make a piece. They all have the same age, except for the odd one.
fn long_survey(piece_count: Size, odd_record: Int) -> Text {
  note = "x".repeat(survey.default_piece_size / 4)
  ages = List.filled_by(4 * piece_count, record => if record == odd_record { 90 } else { 30 })
  "age,note\n" + ages.map(age => "{age},{note}\n").join("")
}

const earlier_copy = "an earlier copy"

const changed_survey = CommandResult {
  exit_code: 1,
  stderr: "rarecheck: the survey changed while it was being checked\n",
}

// Runs the command again and again, with an earlier copy in place. Each run is paused for
// `interrupt` before a file operation, which is `step` later than in the last run. `check` is given
// how the run ended, and what `interrupt` returned if the run got that far. It says when to stop.
fn interrupt_in_turn<T>(
  original: Str,
  first: Size,
  step: Size,
  interrupt: concurrent fn(HostProcess) -> T,
  check: fn(CommandResult, T?) -> Progress,
  survey_age: Duration = 0s,
) {
  for operation in first..100 * step by step {
    write_file("survey", original)
    write_file("out", earlier_copy)
    scenarios.wait(survey_age)
    process = start_command("survey -f age -k 2 -o out")
    (ended, interrupted) = sim.pause_at_file_operation(
      operation,
      1m,
      () => process.wait_for_exit(1m),
      _ => interrupt(process),
    )

    expect file_names() == ["in", "out", "survey"]
    exit_code = ended else panic("the command didn't end")
    outcome = CommandResult { exit_code, stdout: process.stdout(), stderr: process.stderr() }
    if check(outcome, interrupted) is :stop { return }
  }

  panic("the command has more file operations than were tried")
}

type Progress = go_on | stop

// Another program makes one record unique, before each of the command's file operations in turn. In
// the longest survey, a batch of the copy has been written by the time that the change is found.
test "a survey that changes between its readings fails, and leaves an earlier copy" with scenarios {
  set_time_limit(120s)
  longest = 2 * write_batch_size + 1
  (piece_count, odd_record, step): (Size, Int, Size) =
    each((3, 0, 1), (3, 6, 1), (3, 11, 1), (longest, 4 * longest - 1, longest))
  (original, changed) = (long_survey(piece_count, -1), long_survey(piece_count, odd_record))
  with_tool(() => {
    var refusals = 0
    interrupt_in_turn(
      original,
      step,
      step,
      _ => write_file("survey", changed),
      (outcome, change) => {
        if change is none {
          expect refusals > 0 and outcome.exit_code == 0 and read_file("out") == original
          return :stop
        }

        if outcome.exit_code == 0 {
          // The change came before the survey was opened, or after the copy was whole.
          expect read_file("out") == original or read_file("out") == copy_of(changed)
        } else {
          refusals += 1
          expect outcome == changed_survey and read_file("out") == earlier_copy
        }

        :go_on
      },
    )
  })
}

// Makes a change before each of the command's file operations in turn, from when the first has
// found the survey until the copy is whole. Returns each run's copy, or none if it noticed the
// change.
fn copies_despite(original: Str, change: concurrent fn()) -> List<Text?> {
  var copies = List<Text?>()
  interrupt_in_turn(
    original,
    first: 2,
    step: 1,
    interrupt: _ => {
      change()
      file_names().any(name => read_file(name) == copy_of(original))
    },
    check: (outcome, was_whole) => {
      if outcome.exit_code != 0 {
        expect outcome == changed_survey and read_file("out") == earlier_copy
      }

      if was_whole == true and not copies.is_empty() { return :stop }
      copies.push(if outcome.exit_code == 0 { read_file("out") } else { none })
      :go_on
    },
    survey_age: 1s,
  )

  copies
}

fn copy_of(original: Str) -> Text { original.replace("90,", ",") }
fn noted_survey(note: Str) -> Text { "age,note\n30,{note}\n30,{note}\n90,{note}\n" }

test "a survey with line breaks fails if a longer one is written over it" with scenarios {
  longer = noted_survey("\"new\nnote\"") + "90,\n"
  with_tool(() => {
    copies = copies_despite(noted_survey("\"old\nnote\""), () => write_file("survey", longer))
    expect copies.all(copied => copied is none)
  })
}

test "any write to the survey fails the run, whatever it leaves there" with scenarios {
  set_time_limit(120s)
  original = noted_survey(each("plain", "\"line\nbreak\""))
  written: List<u8> = each(
    concat([original]),
    concat([original, "30,\n"]),
    concat([original, "30,\"cut sh"]),
    concat([original, [0xc3]]),
    concat([original.replace("90", "30")]),
    concat([original.replace("age", "AGE")]),
    concat(["age,note\n"]),
    [],
  )
  with_tool(() => {
    expect copies_despite(original, () => write_file("survey", written))
      .all(copied => copied is none)
  })
}

test "a write that keeps the survey's size and time gives no stale or mixed copy" with scenarios {
  original = noted_survey(each("plain", "\"line\nbreak\""))
  written = original.replace("note", each("note", "NOTE")).replace("30", each("30", "40"))
  with_tool(() => {
    copies = copies_despite(original, () => main_host().edit_disk(disk => {
      with Fs, Disk, FileInfo, FileControl = edit disk {
        before = io.stat("survey") else panic("there's no survey")
        Fs.write_file("survey", written)
        file_details.set_times("survey", before.modified, before.modified)
      } catch e {
        panic("{e}")
      }
    }))

    expect copies.all(copied => copied is none or copied == copy_of(written))
  })
}

test "a change to the survey's permissions isn't a write" with scenarios {
  original = noted_survey(each("plain", "\"line\nbreak\""))
  with_tool(() => {
    copies = copies_despite(original, () => main_host().edit_disk(disk => {
      with Fs, Disk, FileInfo, FileControl = edit disk {
        file_details.chmod("survey", 0o600)
      } catch e {
        panic("{e}")
      }
    }))

    expect copies.all(copied => copied == copy_of(original))
  })
}

// This includes hidden files.
fn file_names() -> List<Text> { main_host().edit_disk(disk => disk.files.keys().sorted()) }

// The signal comes before each of the command's file operations in turn.
test "a run that's told to stop leaves the earlier copy or the whole new one" with scenarios {
  set_time_limit(120s)
  longest = 2 * write_batch_size + 1
  (signal, piece_count, step): (unix.SignalKind, Size, Size) =
    each((:int, 2, 1), (:term, 1, 1), (:hup, 1, 1), (:quit, 1, 1), (:int, longest, longest))
  original = long_survey(piece_count, 0)
  with_tool(() => {
    var signals_sent = 0
    interrupt_in_turn(
      original,
      step,
      step,
      process => process.signal(signal),
      (outcome, sent) => {
        if sent is none {
          expect signals_sent > 0
            and outcome.exit_code == 0
            and read_file("out") == copy_of(original)
          return :stop
        }

        signals_sent += 1
        expect outcome.exit_code == Int(signal.exit_code())
        expect read_file("out") == earlier_copy or read_file("out") == copy_of(original)
        :go_on
      },
    )
  })
}

test "a full disk leaves the earlier copy, and no part of the new one" with scenarios {
  free_bytes = each(0, 1000, 2 * survey.default_piece_size)
  with_tool(() => {
    write_file("long", long_survey(3, 0))
    write_file("out", earlier_copy)
    main_host().edit_disk(disk => { disk.free_bytes = free_bytes })
    expect run_command("long -f age -k 2 -o out").exit_code == 3
    expect file_names() == ["in", "long", "out"] and read_file("out") == earlier_copy
  })
}

fn expect_copy(original: Str, options: Str, published: Str, report: Str) {
  with_tool(() => {
    write_file("survey", original)
    expect run_command("survey {options} -o out") == CommandResult { stdout: report }
    expect read_file("out") == published
  })
}

const workers = """
  id,age,province,job,income
  1,30-39,QC,nurse,71000
  2,30-39,QC,nurse,68000
  3,30-39,QC,teacher,64000
  4,30-39,QC,teacher,66000
  5,30-39,NU,nurse,98000
  6,60-69,ON,teacher,88000
  7,60-69,ON,teacher,91000
  8,60-69,ON,nurse,79000
  9,60-69,ON,astronaut,150000

  """

test "a ranked field loses nothing for the sake of the others" with scenarios {
  published = """
    id,age,province,job,income
    1,30-39,QC,nurse,71000
    2,30-39,QC,nurse,68000
    3,30-39,QC,teacher,64000
    4,30-39,QC,teacher,66000
    5,30-39,,nurse,98000
    6,60-69,ON,teacher,88000
    7,60-69,ON,teacher,91000
    8,,,nurse,79000
    9,60-69,ON,,150000

    """
  report = """
    field     priority  answers  blanked  share  categories  lost
    age              -        9        1  11.1%           2     0
    province         -        9        2  22.2%           3     1
    job              1        9        1  11.1%           3     1

    3 of 9 records lost an answer.

    """
  options = "-f age,province,job -k 2 --priority job=1"
  expect_copy(workers, options, published, report)
}

test "in a shared level, the order of --fields breaks ties" with scenarios {
  original = """
    age,province,job
    30s,ON,cook
    30s,ON,cook
    30s,ON,cook
    30s,QC,nurse
    60s,QC,cook

    """
  published = """
    age,province,job
    30s,ON,cook
    30s,ON,cook
    30s,ON,cook
    30s,,
    ,,cook

    """
  report = """
    field     priority  answers  blanked  share  categories  lost
    age              1        5        1  20.0%           2     1
    province         1        5        2  40.0%           2     1
    job              -        5        1  20.0%           2     1

    2 of 5 records lost an answer.

    """
  options = "-f age,province,job -k 2 --priority province=1,age=1"
  expect_copy(original, options, published, report)
}

test "a priority can be quoted, and is split at its last =" with scenarios {
  original = """
    "income, k=1000",area
    40,north
    40,north
    40,south
    90,south
    90,

    """
  published = """
    "income, k=1000",area
    40,north
    40,north
    40,
    90,
    90,

    """
  report = """
    field           priority  answers  blanked  share  categories  lost
    area                   -        4        2  50.0%           2     1
    income, k=1000         7        5        0   0.0%           2     0

    2 of 5 records lost an answer.

    """
  options = `-f 'area,"income, k=1000"' -k 2 --priority '"income, k=1000=7"'`
  expect_copy(original, options, published, report)
}

test "a bad --priority is refused" with scenarios {
  with_tool(() => {
    start = "in -f age,city -k 2 -o out --priority"
    expect_refusal("{start} id=1", 2, `--priority has "id", which isn't in --fields`)
    expect_refusal("{start} age=1,city=2,age=1", 2, `--priority has "age" twice`)
    expect_refusal("{start} =1", 2, `--priority has "=1", which has no name`)
    for list in ["''", "age=1,", `'"age=1'`, "'age=1\ncity=2'"] {
      expect_refusal("{start} {list}", 2, "--priority needs names with commas between them")
    }

    for ending in ["", "=", "=0", "=100", "=-1", "=+1", "= 1", "=1.0", "=1_0", "=x", "=١", "=1="] {
      problem = "which doesn't end with = and a whole number from 1 to 99"
      expect_refusal("{start} 'age{ending}'", 2, "--priority has \"age{ending}\", {problem}")
    }

    expect run_command("{start} age={"9".repeat(30)}").exit_code == 2
    expect run_command("{start} age=1 --priority city=2").exit_code == 2
    expect read_file("out") is none
  })
}

expect parse_ranking("age=07") == ("age", 7) and parse_ranking("a=1=99") == ("a=1", 99)

test "the kept fields come first, and then the numbers by their value" with scenarios {
  original = """
    province,age,job
    ON,30s,cook
    ON,60s,cook
    ON,30s,nurse
    ON,30s,nurse
    ON,60s,teacher
    ON,60s,teacher
    YT,30s,cook
    YT,60s,nurse

    """
  published = """
    province,age,job
    ON,30s,
    ON,60s,
    ON,30s,nurse
    ON,30s,nurse
    ON,60s,teacher
    ON,60s,teacher
    YT,,
    YT,,

    """
  report = """
    field     priority  answers  blanked  share  categories  lost
    job             10        8        4  50.0%           3     1
    age              2        8        2  25.0%           2     0
    province      keep        8        0   0.0%           2     0

    4 of 8 records lost an answer.

    """
  options = "-f job,age,province -k 2 --keep province --priority job=10,age=2"
  expect_copy(original, options, published, report)
}

const residents = """
  province,sex,age,job
  ON,F,30s,nurse
  ON,F,30s,nurse
  ON,M,30s,nurse
  ON,M,60s,cook
  YT,F,60s,cook
  YT,M,60s,cook
  YT,,60s,pilot

  """

test "--max-size applies to the kept fields too" with scenarios {
  published = """
    province,sex,age,job
    ON,F,30s,nurse
    ON,F,30s,nurse
    ON,M,30s,nurse
    ON,M,60s,cook
    YT,F,60s,cook
    YT,M,60s,cook
    YT,,60s,

    """
  report = """
    field     priority  answers  blanked  share  categories  lost
    province      keep        7        0   0.0%           2     0
    sex           keep        6        0   0.0%           2     0
    age           keep        7        0   0.0%           2     0
    job              -        7        1  14.3%           3     1

    1 of 7 records lost an answer.

    """
  options = "-f province,sex,age,job -k 2 --keep age,sex,province --max-size 1"
  expect_copy(residents, options, published, report)
}

test "kept fields that are too rare are named, and an earlier copy is left alone" with scenarios {
  (original, options, named): (Str, Str, Str) = each(
    (workers, "-f age,province,job --keep age,province", "province (records: 1)"),
    (residents, "-f province,sex,age,job --keep age,sex,province", "province+sex (records: 2)"),
    (residents, "-f job,age,sex,province --keep province,sex,age", "age+sex (records: 2)"),
  )
  with_tool(() => {
    write_file("survey", original)
    expect_refusal("survey {options} -k 2 -o out", 4, "kept fields are too rare: {named}")
    write_file("out", earlier_copy)
    expect run_command("survey {options} -k 2 -o out").exit_code == 4
    expect file_names() == ["in", "out", "survey"] and read_file("out") == earlier_copy
  })
}

test "a bad --keep is refused" with scenarios {
  with_tool(() => {
    write_file("workers", workers)
    unchosen = `--keep has "province", which isn't in --fields`
    expect_refusal("workers -f age,job -k 2 --keep province -o out", 2, unchosen)

    start = "in -f age,city -k 1 -o out --keep"
    expect_refusal("{start} age,city,age", 2, `--keep has "age" twice`)
    expect_refusal("{start} age --priority age=1", 2, `--keep and --priority both have "age"`)
    for list in ["''", "age,", `'"age'`, "'age\ncity'"] {
      expect_refusal("{start} {list}", 2, "--keep needs names with commas between them")
    }

    expect run_command("{start} age --keep city").exit_code == 2 and read_file("out") is none
  })
}

test "a bad survey or bad options are refused before kept fields that are too rare" with scenarios {
  with_tool(() => {
    start = "in -k 2 --keep age"
    expect_refusal("{start} -f age -o out", 4, "kept fields are too rare: age (records: 1)")
    expect_refusal("{start} -f age,City -o out", 1, `the survey has no field "City"`)
    expect_refusal("{start} -f age -o ./in", 2, "--out is the survey itself")
    expect run_command("{start} -f age,city --priority city=0 -o out").exit_code == 2
  })
}

test "a survey with no records can have priorities" with scenarios {
  report = """
    field  priority  answers  blanked  share  categories  lost
    a          keep        0        0      -           0     0
    b             1        0        0      -           0     0
    c             -        0        0      -           0     0

    0 of 0 records lost an answer.

    """
  expect_copy("a,b,c\n", "-f a,b,c -k 2 --keep a --priority b=1", "a,b,c\n", report)
}

test "with priorities, the copy or the refusal matches the model's" (sample: Sample)
    with scenarios {
  Sample { field_count, min_count, max_size, .. } = sample
  (rows, priorities) = (sample.rows(), sample.priorities())
  (names, levels) = (names_of(sample), model.levels_of(priorities))
  arguments = "{arguments_for(sample, priorities)} -o out"
  too_rare = model.smallest_rare_set(model.up_to_level(rows, levels, 0), min_count, max_size)
  with_tool(() => {
    write_file("sample", as_csv(rows, names))
    if too_rare is some((fields, records)) {
      listed = fields.map(field => names[field]).join("+")
      expect_refusal(arguments, 4, "kept fields are too rare: {listed} (records: {records})")
    } else {
      expected = model.suppressed_by_level(rows, levels, min_count, max_size)
      expect run_command(arguments).exit_code == 0 and read_file("out") == as_csv(expected, names)
    }
  })
}

test "blanks can be written as a code, which a later run reads as an answer" with scenarios {
  original = """
    id,age,province,job
    1,30s,QC,nurse
    2,30s,QC,nurse
    3,30s,NU,nurse
    4,60s,ON,cook
    5,60s,ON,cook
    6,60s,ON,pilot

    """
  published = """
    id,age,province,job
    1,30s,QC,nurse
    2,30s,QC,nurse
    3,30s,NA,nurse
    4,60s,ON,cook
    5,60s,ON,cook
    6,60s,ON,NA

    """
  report = """
    field     answers  blanked  share  categories  lost
    age             6        0   0.0%           2     0
    province        6        1  16.7%           3     1
    job             6        1  16.7%           3     1

    2 of 6 records lost an answer.

    """
  expect_copy(original, "-f age,province,job -k 2 --blank-as NA", published, report)

  reread = """
    field     answers  blanked  share  categories  lost
    age             6        0   0.0%           2     0
    province        6        0   0.0%           3     0
    job             6        0   0.0%           3     0

    0 of 6 records lost an answer.

    """
  expect_copy(published, "-f age,province,job -k 1", published, reread)
}

test "the code fills the chosen fields' empty cells, kept or not, and no others" with scenarios {
  original = """
    province,note,age
    ON,,34
    ON,late,34
    ON,,71
    ON,,
    ,moved,34

    """
  published = """
    province,note,age
    ON,,34
    ON,late,34
    ON,,-9
    ON,,-9
    -9,moved,34

    """
  report = """
    field     priority  answers  blanked  share  categories  lost
    age              -        4        1  25.0%           2     1
    province      keep        4        0   0.0%           1     0

    1 of 5 records lost an answer.

    """
  expect_copy(original, "-f age,province -k 2 --keep province --blank-as -9", published, report)

  reread = """
    field     answers  blanked  share  categories  lost
    province        5        0   0.0%           2     0
    note            2        0   0.0%           2     0
    age             5        0   0.0%           2     0

    0 of 5 records lost an answer.

    """
  expect_copy(published, "-f province,note,age -k 1", published, reread)
}

test "a code is one piece of text, and is quoted if CSV needs that" with scenarios {
  original = "job\ncook\npilot\ncook\n\"\"\n"
  published = "job\ncook\n\"none, or \"\"withheld\"\"\"\ncook\n\"none, or \"\"withheld\"\"\"\n"
  report = """
    field  answers  blanked  share  categories  lost
    job          3        1  33.3%           2     1

    1 of 4 records lost an answer.

    """
  expect_copy(original, `-f job -k 2 --blank-as 'none, or "withheld"'`, published, report)

  reread = """
    field  answers  blanked  share  categories  lost
    job          4        0   0.0%           2     0

    0 of 4 records lost an answer.

    """
  expect_copy(published, "-f job -k 1", published, reread)
}

test "an empty code is the same as none" with scenarios {
  original = "age,job\n30s,cook\n30s,cook\n30s,pilot\n"
  published = "age,job\n30s,cook\n30s,cook\n30s,\n"
  report = """
    field  answers  blanked  share  categories  lost
    age          3        0   0.0%           1     0
    job          3        1  33.3%           2     1

    1 of 3 records lost an answer.

    """
  expect_copy(original, "-f age,job -k 2 --blank-as ''", published, report)
}

test "a code is written as it's given, even if it starts with a hyphen" with scenarios {
  code = each(".", " n/A ", "-", "--", "-NA", "-k", "---", "=1", "néant", "\u{10fe80}")
  with_tool(() => {
    write_file("survey", "a,b\r\n1,\r\n,2\r\n")
    expect run_command(
      "survey -f a,b -k 1 --blank-as '{system.decode_file_name(code)}' -o out"
    ).exit_code == 0
    expect read_file("out") == "a,b\r\n1,{code}\r\n{code},2\r\n"
  })
}

test "a bad --blank-as is refused" with scenarios {
  with_tool(() => {
    start = "in -f age,city -k 2 -o out --blank-as"
    expect_refusal("{start} {system.decode_file_name([0xe9])}", 2, "--blank-as isn't UTF-8 text")
    for codes in ["NA --blank-as .", "NA --blank-as NA", "'' --blank-as NA"] {
      outcome = run_command("{start} {codes}")
      expect outcome.exit_code == 2 and outcome.stdout == "" and outcome.stderr.contains("twice")
    }

    expect run_command(start).exit_code == 2 and read_file("out") is none
  })
}

// The model's answers are single letters, so "b" is often one of them, and "NA" never is.
test "with a code, the copy is the model's, and the report is unchanged" (sample: Sample)
    with scenarios {
  Sample { field_count, min_count, max_size, .. } = sample
  (rows, priorities) = (sample.rows(), sample.priorities())
  (names, levels) = (names_of(sample), model.levels_of(priorities))
  arguments = arguments_for(sample, priorities)
  code: Text = each("NA", "b")
  coded = "{arguments} --blank-as {code} -o out"
  with_tool(() => {
    write_file("sample", as_csv(rows, names))
    uncoded = run_command("{arguments} -o uncoded")
    if uncoded.exit_code == 4 {
      expect run_command(coded) == uncoded and read_file("out") is none
      return
    }

    expected = model.suppressed_by_level(rows, levels, min_count, max_size)
    if model.ambiguous_field(rows, expected, code) is some(field) {
      expect_refusal(coded, 2, ambiguous_code(names[field]))
    } else {
      expect run_command(coded) == uncoded
      expect read_file("out") == as_csv(model.with_blanks_as(expected, code), names)
    }
  })
}

test "a code is refused if a field has it as an answer, and has a blank too" with scenarios {
  ages = each(
    ["99", "99", "71"],  // The 71 would become 99.
    ["34", "34", "99"],  // The rare 99 would still be there.
    ["99", "99", ""],
    [`"99"`, `"99"`, "71"],
  )
  with_tool(() => {
    write_file("survey", "age,job\n" + ages.map(age => "{age},cook\n").join(""))
    arguments = "survey -f job,age -k 2 --blank-as 99 -o out"
    expect_refusal(arguments, 2, ambiguous_code("age"))
    write_file("out", earlier_copy)
    expect run_command(arguments).exit_code == 2
    expect file_names() == ["in", "out", "survey"] and read_file("out") == earlier_copy
  })
}

test "a code may be a name, or an answer in a field that has no blank written" with scenarios {
  with_tool(() => {
    write_file("survey", "NA,job,note\nNA,na,NA\nNA,na,\nNA,NA ,NA\n")
    expect run_command("survey -f NA,job -k 2 --blank-as NA -o out").exit_code == 0
    expect read_file("out") == "NA,job,note\nNA,na,NA\nNA,na,\nNA,NA,NA\n"
  })
}

test "kept fields that are too rare are reported before a code that's an answer" with scenarios {
  with_tool(() => {
    arguments = "in -f age,city -k 2 --keep age --blank-as Laval -o out"
    expect_refusal(arguments, 4, "kept fields are too rare: age (records: 1)")
  })
}

const jobs = "id,job\n1,cook\n2,cook\n3,pilot\n"
const jobs_report = """
  field  answers  blanked  share  categories  lost
  job          3        1  33.3%           2     1

  1 of 3 records lost an answer.

  """

const forgotten_code = "--blank-as needs a code, and what it was given looks like an option"

test "a forgotten code doesn't swallow --keep" with scenarios {
  with_tool(() => {
    write_file("survey", jobs)
    expect_refusal("survey -f job -k 2 --blank-as --keep=job -o out", 2, forgotten_code)
    expect_refusal("survey -f job -k 2 --blank-as --keep job -o out", 2, forgotten_code)
  })
}

test "two hyphens alone are a code" with scenarios {
  expect_copy(jobs, "-f job -k 2 --blank-as --", jobs.replace("pilot", "--"), jobs_report)
}

// Without the option that was swallowed, the rest of the command line may or may not be valid.
test "a forgotten code is reported, whichever option follows it" with scenarios {
  between = each(" ", "=")
  options = [
    "fields age,city", "min-count 1", "max-size 2", "keep age", "priority city=1", "out out",
  ].map(option => "--{option.replace(" ", between)}")
  at = each(0..options.size)
  arguments = "in {options[..at].join(" ")} --blank-as {options[at..].join(" ")}"
  with_tool(() => expect_refusal(arguments, 2, forgotten_code))
}

test "a code is refused just if it starts with two hyphens and a letter" with scenarios {
  (between, hyphens) = (each(" ", "="), each("", "-", "--", "---", " --"))
  with_tool(() => {
    for rest in ["a", "z=1", "A", "Zoo", "help", "", "9", "@a", "[", "`", "\{", " a", "é"] {
      code = "{hyphens}{rest}"
      arguments = "in -f age -k 2 --blank-as{between}'{code}' -o"
      if hyphens == "--" and rest is "a" | "z=1" | "A" | "Zoo" | "help" {
        expect_refusal("{arguments} out", 2, forgotten_code)
      } else {
        expect run_command("{arguments} coded").exit_code == 0
        expect read_file("coded") == people.replace("90s", code)
      }
    }
  })
}

fn ambiguous_code(field: Str) -> Text {
  "--blank-as is also an answer in \"{field}\", so its blanks need another code"
}

test "a code is refused if it's the same number as an answer" with scenarios {
  (original, options, field): (Str, Str, Str) = each(
    ("id,age\n1,99.0\n2,99.0\n3,71.0\n", "-f age --blank-as 99", "age"),
    ("hours,change\n40,5\n40,5\n12, -009\n", "-f hours,change --blank-as -9.0", "change"),
  )
  with_tool(() => {
    write_file("survey", original)
    expect_refusal("survey {options} -k 2 -o out", 2, ambiguous_code(field))
  })
}

test "other numbers don't clash with a code, and answers are compared exactly" with scenarios {
  start = "age,hours\n099,990\n099,990\n"
  original = "{start}099,-99\n099,9.9e1\n099,99.00000000000000000001\n099,7\n099,07\n"
  report = """
    field  answers  blanked  share  categories  lost
    age          7        0   0.0%           1     0
    hours        7        5  71.4%           6     5

    5 of 7 records lost an answer.

    """
  expect_copy(original, "-f age,hours -k 2 --blank-as 99", start + "099,99\n".repeat(5), report)
}

// Writes these digits as a number, or now and then as something that's nearly one.
fn spelling(edit rng: random.Rng, whole: Str, fraction: Str) -> Text {
  (spaces, zeros) = (["", "", " ", "  "], ["", "", "0", "00000000000000000000"])
  var text = spaces[rng.below(4)] + ["", "", "+", "-"][rng.below(4)] + zeros[rng.below(4)] + whole
  if fraction != "" or rng.chance(0.5) { text.add(".{fraction}{zeros[rng.below(4)]}") }
  if text == "" or rng.chance(0.2) {
    text.insert(rng.below(text.size + 1), ["0", "1", ".", "-", " ", "\t", "e0", "٩"][rng.below(8)])
  }

  text + spaces[rng.below(4)]
}

test "a code is refused just when a blank would read as an answer" (seed: u64) with scenarios {
  var rng = random.new(seed)
  (whole, fraction) =
    each(("", ""), ("99", ""), ("", "05"), ("123456789012345678901234567890", "25"))
  code = spelling(edit rng, whole, fraction)
  rows: model.Rows = [[spelling(edit rng, whole, fraction)], ["71"], ["71"]]
  expected = model.suppressed(rows, 2, 3)
  arguments = "survey -f age -k 2 --blank-as '{code}' -o out"
  with_tool(() => {
    write_file("survey", as_csv(rows, ["age"]))
    if model.ambiguous_field(rows, expected, code) is none {
      expect run_command(arguments).exit_code == 0
      expect read_file("out") == as_csv(model.with_blanks_as(expected, code), ["age"])
    } else {
      expect_refusal(arguments, 2, ambiguous_code("age"))
    }
  })
}

test "a blank can cost another record its answer" with scenarios {
  original = "id,age,job\n1,30s,pilot\n2,,pilot\n3,30s,cook\n4,30s,cook\n"
  report = """
    field  answers  blanked  share  categories  lost
    age          3        0   0.0%           1     0
    job          4        2  50.0%           2     1

    2 of 4 records lost an answer.

    """
  expect_copy(original, "-f age,job -k 2", original.replace("pilot", ""), report)
}

// All of the first record's pairs are common, but its triple isn't.
const rare_triple = """
  sex,age,job
  F,30s,cook
  F,30s,nurse
  F,30s,nurse
  F,60s,cook
  F,60s,cook
  M,30s,cook
  M,30s,cook

  """

test "a rare triple loses the field that's last in --fields" with scenarios {
  report = """
    field  answers  blanked  share  categories  lost
    job          7        0   0.0%           2     0
    age          7        0   0.0%           2     0
    sex          7        1  14.3%           2     0

    1 of 7 records lost an answer.

    """
  published = rare_triple.replace("F,30s,cook", ",30s,cook")
  expect_copy(rare_triple, "-f job,age,sex -k 2", published, report)
}

test "--max-size 2 allows a rare triple, and /dev/null gives just the report" with scenarios {
  stdout = """
    field  answers  blanked  share  categories  lost
    job          7        0   0.0%           2     0
    age          7        0   0.0%           2     0
    sex          7        0   0.0%           2     0

    0 of 7 records lost an answer.

    """
  with_tool(() => {
    write_file("survey", rare_triple)
    expect run_command("survey -f job,age,sex -k 2 --max-size 2 -o /dev/null")
      == CommandResult { stdout }
    expect file_names() == ["in", "survey"]
  })
}

test "the copy has the survey's byte-order mark and its header's line ending" with scenarios {
  original = "\u{feff}age,job\r\n30s,nurse\r\n\"30s\",cook\r\n30s,cook\r\n\r\n60s,nurse\n60s,nurse"
  published = "\u{feff}age,job\r\n,nurse\r\n30s,cook\r\n30s,cook\r\n60s,nurse\r\n60s,nurse\r\n"
  report = """
    field  priority  answers  blanked  share  categories  lost
    job           7        5        0   0.0%           2     0
    age           7        5        1  20.0%           2     0

    1 of 5 records lost an answer.

    """
  expect_copy(original, "-f job,age -k 2 --priority age=07,job=7", published, report)
}

test "the copy of a survey with no records is its header" with scenarios {
  report = """
    field  answers  blanked  share  categories  lost
    age          0        0      -           0     0
    job          0        0      -           0     0

    0 of 0 records lost an answer.

    """
  expect_copy("id,age,job\n", "-f age,job -k 2", "id,age,job\n", report)
}

test "an --out that's the survey is refused after a bad survey, and before rare kept fields"
    with scenarios {
  wrong_size = "a row has a different number of cells than the header, on line 3"
  (original, options, exit_code, message): (Text, Str, u8, Text) = each(
    ("id,job\n1,cook\n2\n3,cook\n", "-o survey", 1, "the survey isn't valid CSV: {wrong_size}"),
    (jobs, "--keep job -o ./survey", 2, "--out is the survey itself"),
  )
  with_tool(() => {
    write_file("survey", original)
    expect_refusal("survey -f job -k 2 {options}", exit_code, message)
    expect file_names() == ["in", "survey"] and read_file("survey") == original
  })
}
