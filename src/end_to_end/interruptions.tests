// Helpers for the tests that interrupt a run.
import sim
import server/scenarios { CommandResult, HostProcess, start_command, write_file }
import ../main { earlier_copy, file_names }
import ../survey

// Four records make a piece. They all have the same age, except for the odd one.
pub fn long_survey(piece_count: Size, odd_record: Int) -> Text {
  note = "x".repeat(survey.default_piece_size / 4)
  ages = List.filled_by(4 * piece_count, record => if record == odd_record { 90 } else { 30 })
  "age,note\n" + ages.map(age => "{age},{note}\n").join("")
}

pub fn copy_of(original: Str) -> Text { original.replace("90,", ",") }

pub type Progress = go_on | stop

// Runs the command again and again, with an earlier copy in place. Each run is paused for
// `interrupt` before a file operation, which is `step` later than in the last run. `check` is given
// how the run ended, and what `interrupt` returned if the run got that far. It says when to stop.
pub fn interrupt_in_turn<T>(
  original: Str,
  first: Size,
  step: Size,
  interrupt: concurrent fn(HostProcess) -> T,
  check: fn(CommandResult, T?) -> Progress,
  survey_age: Duration = 0s,
  out: Str = "out",
) {
  for operation in first..100 * step by step {
    write_file("survey", original)
    write_file("out", earlier_copy)
    scenarios.wait(survey_age)
    process = start_command("survey -f age -k 2 -o {out}")
    (ended, interrupted) = sim.pause_at_file_operation(
      operation,
      1m,
      () => process.wait_for_exit(1m),
      _ => interrupt(process),
    )

    expect file_names() == ["in", "out", "survey"]
    exit_code = ended else panic("the command didn't end")
    outcome = CommandResult { exit_code, stdout: process.stdout(), stderr: process.stderr() }
    if check(outcome, interrupted) is :stop { return }
  }

  panic("the command has more file operations than were tried")
}
