// Rule 5: a copy comes from just one version of the survey.
import file_details
import io
import server/scenarios { CommandResult, main_host, read_file, write_file }
import ../main { earlier_copy, file_names, with_tool }
import ../output { write_batch_size }
import ./interruptions { copy_of, interrupt_in_turn, long_survey }

const changed_survey = CommandResult {
  exit_code: 1,
  stderr: "rarecheck: the survey changed while it was being checked\n",
}

fn noted_survey(note: Str) -> Text { "age,note\n30,{note}\n30,{note}\n90,{note}\n" }

// Makes a change before each of the command's file operations in turn, from when the first has
// found the survey until the copy is whole. Returns each run's copy, or none if it noticed the
// change.
fn copies_despite(original: Str, change: concurrent fn()) -> List<Text?> {
  var copies = List<Text?>()
  interrupt_in_turn(
    original,
    first: 2,
    step: 1,
    interrupt: _ => {
      change()
      file_names().any(name => read_file(name) == copy_of(original))
    },
    check: (outcome, was_whole) => {
      if outcome.exit_code != 0 {
        expect outcome == changed_survey and read_file("out") == earlier_copy
      }

      if was_whole == true and not copies.is_empty() { return :stop }
      copies.push(if outcome.exit_code == 0 { read_file("out") } else { none })
      :go_on
    },
    survey_age: 1s,
  )

  copies
}

// Another program makes one record unique, before each of the command's file operations in turn. In
// the longest survey, a batch of the copy has been written by the time that the change is found.
test "a survey that changes between its readings fails, and leaves an earlier copy" with scenarios {
  set_time_limit(120s)
  longest = 2 * write_batch_size + 1
  (piece_count, odd_record, step): (Size, Int, Size) =
    each((3, 0, 1), (3, 6, 1), (3, 11, 1), (longest, 4 * longest - 1, longest))
  (original, changed) = (long_survey(piece_count, -1), long_survey(piece_count, odd_record))
  with_tool(() => {
    var refusals = 0
    interrupt_in_turn(
      original,
      step,
      step,
      _ => write_file("survey", changed),
      (outcome, change) => {
        if change is none {
          expect refusals > 0 and outcome.exit_code == 0 and read_file("out") == original
          return :stop
        }

        if outcome.exit_code == 0 {
          // The change came before the survey was opened, or after the copy was whole.
          expect read_file("out") == original or read_file("out") == copy_of(changed)
        } else {
          refusals += 1
          expect outcome == changed_survey and read_file("out") == earlier_copy
        }

        :go_on
      },
    )
  })
}

test "a survey with line breaks fails if a longer one is written over it" with scenarios {
  longer = noted_survey("\"new\nnote\"") + "90,\n"
  with_tool(() => {
    copies = copies_despite(noted_survey("\"old\nnote\""), () => write_file("survey", longer))
    expect copies.all(copied => copied is none)
  })
}

test "any write to the survey fails the run, whatever it leaves there" with scenarios {
  set_time_limit(120s)
  original = noted_survey(each("plain", "\"line\nbreak\""))
  written: List<u8> = each(
    concat([original]),
    concat([original, "30,\n"]),
    concat([original, "30,\"cut sh"]),
    concat([original, [0xc3]]),
    concat([original.replace("90", "30")]),
    concat([original.replace("age", "AGE")]),
    concat(["age,note\n"]),
    [],
  )
  with_tool(() => {
    expect copies_despite(original, () => write_file("survey", written))
      .all(copied => copied is none)
  })
}

test "a write to the survey fails a run that only wants the report" with scenarios {
  original = noted_survey("plain")
  written = each(original, original.replace("90", "30"))
  with_tool(() => {
    var outcomes = List<CommandResult>()
    interrupt_in_turn(
      original,
      first: 2,
      step: 1,
      interrupt: _ => write_file("survey", written),
      check: (outcome, change) => {
        if change is none { return :stop }
        outcomes.push(outcome)
        :go_on
      },
      survey_age: 1s,
      out: "/dev/null",
    )

    expect not outcomes.is_empty() and outcomes.all(outcome => outcome == changed_survey)
  })
}

test "a write that keeps the survey's size and time gives no stale or mixed copy" with scenarios {
  original = noted_survey(each("plain", "\"line\nbreak\""))
  written = original.replace("note", each("note", "NOTE")).replace("30", each("30", "40"))
  with_tool(() => {
    copies = copies_despite(original, () => main_host().edit_disk(disk => {
      with Fs, Disk, FileInfo, FileControl = edit disk {
        before = io.stat("survey") else panic("there's no survey")
        Fs.write_file("survey", written)
        file_details.set_times("survey", before.modified, before.modified)
      } catch e {
        panic("{e}")
      }
    }))

    expect copies.all(copied => copied is none or copied == copy_of(written))
  })
}

test "a change to the survey's permissions isn't a write" with scenarios {
  original = noted_survey(each("plain", "\"line\nbreak\""))
  with_tool(() => {
    copies = copies_despite(original, () => main_host().edit_disk(disk => {
      with Fs, Disk, FileInfo, FileControl = edit disk {
        file_details.chmod("survey", 0o600)
      } catch e {
        panic("{e}")
      }
    }))

    expect copies.all(copied => copied == copy_of(original))
  })
}
