// Rule 5: a run that fails or is told to stop leaves no half-written copy.
import unix
import server/scenarios {
  check_all_or_nothing, check_concurrent, main_host, read_file, run_command, start_command,
  write_file,
}
import ../main { earlier_copy, expect_refusal, file_names, with_tool }
import ../output { write_batch_size }
import ../survey
import ./interruptions { copy_of, interrupt_in_turn, long_survey }

test "a copy that can't be written is an error" with scenarios {
  with_tool(() => {
    message = `the copy wasn't written: "no/out": no such file or folder`
    expect_refusal("in -f age -k 2 -o no/out", 3, message)
  })
}

test "a report that can't be printed is an error" with scenarios {
  with_tool(() => {
    process = start_command("in -f age -k 2 -o out")
    process.close_output()
    expect process.wait_for_exit(1m) == 3
  })
}

test "whatever fails, the copy is the old one or the new one" with scenarios {
  with_tool(() => {
    write_file("out", earlier_copy)
    check_all_or_nothing("in -f age,city -k 2 -o out")
  })
}

test "two runs that write the same copy don't mix their output" with scenarios {
  with_tool(() => check_concurrent("in -f age,city -k 2 -o out", "in -f id -k 2 -o out"))
}

test "a full disk leaves the earlier copy, and no part of the new one" with scenarios {
  free_bytes = each(0, 1000, 2 * survey.default_piece_size)
  with_tool(() => {
    write_file("long", long_survey(3, 0))
    write_file("out", earlier_copy)
    main_host().edit_disk(disk => { disk.free_bytes = free_bytes })
    expect run_command("long -f age -k 2 -o out").exit_code == 3
    expect file_names() == ["in", "long", "out"] and read_file("out") == earlier_copy
  })
}

// The signal comes before each of the command's file operations in turn.
test "a run that's told to stop leaves the earlier copy or the whole new one" with scenarios {
  set_time_limit(120s)
  longest = 2 * write_batch_size + 1
  (signal, piece_count, step): (unix.SignalKind, Size, Size) =
    each((:int, 2, 1), (:term, 1, 1), (:hup, 1, 1), (:quit, 1, 1), (:int, longest, longest))
  original = long_survey(piece_count, 0)
  with_tool(() => {
    var signals_sent = 0
    interrupt_in_turn(
      original,
      step,
      step,
      process => process.signal(signal),
      (outcome, sent) => {
        if sent is none {
          expect signals_sent > 0
            and outcome.exit_code == 0
            and read_file("out") == copy_of(original)
          return :stop
        }

        signals_sent += 1
        expect outcome.exit_code == Int(signal.exit_code())
        expect read_file("out") == earlier_copy or read_file("out") == copy_of(original)
        :go_on
      },
    )
  })
}
