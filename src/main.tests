// Runs the real main on a simulated machine, for the tests in end_to_end/.
import server/scenarios { CommandResult, main_host, read_file, run_command, write_file }

pub const people = """
  id,age,city,income
  1,30s,Laval,52000
  2,30s,Laval,61000
  3,90s,Laval,18000
  4,30s,"Iqaluit, NU",75000

  """

pub const workers = """
  id,age,province,job,income
  1,30-39,QC,nurse,71000
  2,30-39,QC,nurse,68000
  3,30-39,QC,teacher,64000
  4,30-39,QC,teacher,66000
  5,30-39,NU,nurse,98000
  6,60-69,ON,teacher,88000
  7,60-69,ON,teacher,91000
  8,60-69,ON,nurse,79000
  9,60-69,ON,astronaut,150000

  """

pub const jobs = "id,job\n1,cook\n2,cook\n3,pilot\n"

pub const earlier_copy = "an earlier copy"

pub fn with_tool(scene: fn()) {
  scenarios.run(main, autostart: false, files: [("in", people)], scene)
}

// This includes hidden files.
pub fn file_names() -> List<Text> { main_host().edit_disk(disk => disk.files.keys().sorted()) }

pub fn expect_copy(original: Str, options: Str, published: Str, report: Str) {
  with_tool(() => {
    write_file("survey", original)
    expect run_command("survey {options} -o out") == CommandResult { stdout: report }
    expect read_file("out") == published
  })
}

pub fn expect_refusal(arguments: Str, exit_code: u8, message: Str) {
  expect run_command(arguments) == CommandResult { exit_code, stderr: "rarecheck: {message}\n" }
  expect read_file("out") is none and read_file("in") == people
}
