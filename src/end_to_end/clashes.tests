// A --blank-as code is refused if it would be taken for one of a field's answers.
import random
import server/scenarios { read_file, run_command, write_file }
import ../main { earlier_copy, expect_copy, expect_refusal, file_names, with_tool }
import ../model
import ./samples { as_csv }

pub fn clash_message(field: Str) -> Text {
  "--blank-as is also an answer in \"{field}\", so its blanks need another code"
}

// Writes these digits as a number, or now and then as something that's nearly one.
fn spelling(edit rng: random.Rng, whole: Str, fraction: Str) -> Text {
  (spaces, zeros) = (["", "", " ", "  "], ["", "", "0", "00000000000000000000"])
  var text = spaces[rng.below(4)] + ["", "", "+", "-"][rng.below(4)] + zeros[rng.below(4)] + whole
  if fraction != "" or rng.chance(0.5) { text.add(".{fraction}{zeros[rng.below(4)]}") }
  if text == "" or rng.chance(0.2) {
    text.insert(rng.below(text.size + 1), ["0", "1", ".", "-", " ", "\t", "e0", "٩"][rng.below(8)])
  }

  text + spaces[rng.below(4)]
}

test "a code is refused if a field has it as an answer, and has a blank too" with scenarios {
  ages = each(
    ["99", "99", "71"],  // The 71 would become 99.
    ["34", "34", "99"],  // The rare 99 would still be there.
    ["99", "99", ""],
    [`"99"`, `"99"`, "71"],
  )
  with_tool(() => {
    write_file("survey", "age,job\n" + ages.map(age => "{age},cook\n").join(""))
    arguments = "survey -f job,age -k 2 --blank-as 99 -o out"
    expect_refusal(arguments, 2, clash_message("age"))
    write_file("out", earlier_copy)
    expect run_command(arguments).exit_code == 2
    expect file_names() == ["in", "out", "survey"] and read_file("out") == earlier_copy
  })
}

test "a code may be a name, or an answer in a field that has no blank written" with scenarios {
  with_tool(() => {
    write_file("survey", "NA,job,note\nNA,na,NA\nNA,na,\nNA,NA ,NA\n")
    expect run_command("survey -f NA,job -k 2 --blank-as NA -o out").exit_code == 0
    expect read_file("out") == "NA,job,note\nNA,na,NA\nNA,na,\nNA,NA,NA\n"
  })
}

test "a code is refused if it's the same number as an answer" with scenarios {
  (original, options, field): (Str, Str, Str) = each(
    ("id,age\n1,99.0\n2,99.0\n3,71.0\n", "-f age --blank-as 99", "age"),
    ("hours,change\n40,5\n40,5\n12, -009\n", "-f hours,change --blank-as -9.0", "change"),
  )
  with_tool(() => {
    write_file("survey", original)
    expect_refusal("survey {options} -k 2 -o out", 2, clash_message(field))
  })
}

test "other numbers don't clash with a code, and answers are compared exactly" with scenarios {
  start = "age,hours\n099,990\n099,990\n"
  original = "{start}099,-99\n099,9.9e1\n099,99.00000000000000000001\n099,7\n099,07\n"
  report = """
    field  answers  blanked  share  categories  lost
    age          7        0   0.0%           1     0
    hours        7        5  71.4%           6     5

    5 of 7 records lost an answer.

    """
  expect_copy(original, "-f age,hours -k 2 --blank-as 99", start + "099,99\n".repeat(5), report)
}

test "a code is refused just when a blank would read as an answer" (seed: u64) with scenarios {
  var rng = random.new(seed)
  (whole, fraction) =
    each(("", ""), ("99", ""), ("", "05"), ("123456789012345678901234567890", "25"))
  placeholder = spelling(edit rng, whole, fraction)
  rows: model.Rows = [[spelling(edit rng, whole, fraction)], ["71"], ["71"]]
  expected = model.suppressed(rows, 2, 3)
  arguments = "survey -f age -k 2 --blank-as '{placeholder}' -o out"
  with_tool(() => {
    write_file("survey", as_csv(rows, ["age"]))
    if model.ambiguous_field(rows, expected, placeholder) is none {
      expect run_command(arguments).exit_code == 0
      expect read_file("out") == as_csv(model.with_blanks_as(expected, placeholder), ["age"])
    } else {
      expect_refusal(arguments, 2, clash_message("age"))
    }
  })
}
