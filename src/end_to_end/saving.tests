// A change is accepted only once it's saved, and then it lasts.
import server/scenarios { becomes_true, power_loss, read_file, set_disk_fault, write_file }
import ../keyboard { right }
import ../main { first_recordings, in_lab }
import ./disk_faults { for_each_failing_call }
import ./lab { export_now, press, quit, screen, start_review, start_with_extra_taps }

test "decisions outlast Ctrl-C, and can be undone in the next session" with scenarios {
  in_lab(() => {
    first = start_review()
    press(first, "bx", "0 open, 2 decided")
    first.type_text("\x03")
    expect first.wait_for_exit(1s) == 130

    second = start_review()
    press(second, "u", "Question 1: beat 5")
    quit(second)
    press(start_review(), "", "1 open, 1 decided")
    expect read_file("taps.csv") == first_recordings()
  })
}

test "an accepted decision outlasts a power cut" with scenarios {
  in_lab(() => {
    press(start_review(), "b", "1 decided")
    power_loss()
    press(start_review(), "", "1 open, 1 decided")
  })
}

test "whatever fails, no decision that the screen accepted is lost" with scenarios {
  in_lab(() => {
    process = start_review()
    press(process, "a", "1 decided")
    simulate(() => {
      process.type_text("x")
      _ = becomes_true(1s, () => screen(process).contains("2 decided"))
    })

    was_accepted = screen(process).contains("2 decided")
    power_loss()
    next = start_review()
    press(next, "", "decided")
    expect screen(next).contains("2 decided")
      or (not was_accepted and screen(next).contains("1 decided"))
  })
}

test "a decision that can't be saved isn't accepted" with scenarios {
  in_lab(() => {
    process = start_review()
    press(process, "", "2 open")
    set_disk_fault(:full)
    press(process, "a", "couldn't be saved")
    press(process, "", "2 open, 0 decided")
    set_disk_fault(:ok)
    press(process, "a", "1 open, 1 decided")
  })
}

test "a correction or a reopening that can't be saved isn't accepted" with scenarios {
  in_lab(() => {
    process = start_with_extra_taps("1180")
    press(process, "tm{right}", "Marked: beats 1 to 2")
    for (key, before, after) in [
      ("x", "0 decided", "Excluded beats 1 to 2"),
      ("r", "1 decided", "Reopened beats 1 to 2"),
    ] {
      set_disk_fault(:full)
      press(process, key, "couldn't be saved")
      press(process, "", before)
      set_disk_fault(:ok)
      press(process, key, after)
    }
  })
}

test "an undo that's refused saves nothing" with scenarios {
  in_lab(() => {
    press(start_review(), "u", "nothing to undo")
    expect read_file("out/decisions.json") is none
  })
}

test "whichever calls of a save fail, the next try is accepted and lasts" with scenarios {
  in_lab(() => {
    (key, calls_in_a_row) = (each("a", "x"), each(1, 6))
    for_each_failing_call(calls_in_a_row, (edit fault) => {
      process = start_review()
      press(process, "a", "1 decided")
      fault.during(() => {
        process.type_text("a")
        scenarios.wait(1s)
      })

      was_refused = screen(process).contains("couldn't be saved")
      press(process, if was_refused { key } else { "" }, "2 decided")
      accepted = read_file("out/decisions.json")
      power_loss()
      expect read_file("out/decisions.json") == accepted
    })
  })
}

test "a folder in the place of the decisions stops a save, but not an export" with scenarios {
  in_lab(() => {
    process = start_with_extra_taps("")
    write_file("out/decisions.json/inside", "")
    press(process, "ts", "couldn't be saved")
    expect export_now(process).counts() == "8 pairs"
  })
}
