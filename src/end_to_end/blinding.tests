// No participant, trial name or condition reaches the terminal.
import server/scenarios { read_file, set_disk_fault, start_command, write_file }
import ../keyboard { down, enter, right, up }
import ../main { in_lab }
import ../rows { lab_file, marked_label, one_question, two_questions }
import ./disk_faults { for_each_failing_call }
import ./lab { expect_blind, press, quit, screen, start_review, write_rows }

fn expect_blind_refusal(arguments: Str, reason: Str) {
  process = start_command(arguments)
  expect process.wait_for_exit(1s) == 1 and process.stderr().contains(reason)
  expect_blind(process)
}

test "the screens and the saved decisions are the same whatever the labels" with scenarios {
  in_lab(() => {
    write_file("other.csv", lab_file(two_questions("bo,7,placebo")))
    first = start_review()
    second = start_command("other.csv other", has_terminal: true)
    for (keys, expected) in [
      ("z", "← more"),
      ("b", "1 open"),
      ("e", "first"),
      ("x", "Done"),
      ("e", "Wrote"),
      ("tf", "Beat 6 of 9"),
      ("m{right}", "Marked"),
      ("x", "3 decided"),
      ("r", "Reopened"),
    ] {
      press(first, keys, expected)
      press(second, keys, expected)
      expect screen(first) == screen(second)
    }

    expect read_file("out/decisions.json") == read_file("other/decisions.json")
  })
}

test "no screen or notice shows a label" with scenarios {
  in_lab(() => {
    write_rows(one_question())
    process = start_review()
    for (keys, expected) in [
      ("u", "nothing to undo"),
      ("npze", "decide every stretch first"),
      ("a", "Chose A"),
      ("u", "Took back"),
      ("b", "Chose B"),
      ("ux", "Excluded"),
      ("e", "Wrote"),
      ("tf", "nothing to find"),
      ("r", "no decision on this beat"),
      ("s", "was skipped"),
      ("x", "already decided"),
      ("r", "Reopened"),
      ("u", "Took back the last reopening"),
      (right + down + enter, "already taken"),
      (up + enter, "Paired"),
      ("{right}{right}m{right}x", "Excluded beats 4 to 5"),
    ] {
      press(process, keys, expected)
    }

    set_disk_fault(:full)
    press(process, "u", "couldn't be saved")
    process.resize(60, 24)
    press(process, "", "Make the window")
    process.type_text("\x03")
    expect process.wait_for_exit(1s) == 130
    expect_blind(process)
  })
}

test "no refusal of the recordings shows a label, even one in the wrong place" with scenarios {
  in_lab(() => {
    good = lab_file(two_questions(marked_label))
    for (file, reason) in [
      (good.replace("time_ms", marked_label), "no column named"),
      (good.replace("time_ms", "time_ms,{marked_label},time_ms"), "two columns"),
      ("{good.lines()[0]},{marked_label}", "no rows"),
      (good + "a,1,{marked_label}", "time_ms must be"),
      (good + "a,{marked_label},0", "event must be"),
      (good + "{marked_label},tap", "line 23"),
      (good + "\"{marked_label},tap,0", "line 23"),
      (good + "{marked_label},beat,0", "two beats at the same time"),
      (good + "{marked_label}2,beat,0", "fewer than two beats"),
      (good + two_questions("{marked_label}2").join("\n"), "the same times"),
    ] {
      write_file("taps.csv", file)
      expect_blind_refusal("taps.csv out", reason)
    }

    write_file("taps.csv", good.into_bytes() + [0xff])
    expect_blind_refusal("taps.csv out", "UTF-8")
  })
}

test "no refusal of the folder or the terminal shows a label" with scenarios {
  in_lab(() => {
    write_rows(one_question())
    expect_blind_refusal("taps.csv .", "doesn't hold the recordings")
    process = start_review()
    press(process, "ae", "Wrote")
    expect_blind_refusal("taps.csv out", "another review is open")
    quit(process)
    expect_blind_refusal("taps.csv out", "can't use the terminal")
    write_rows(one_question(last_tap: "2001"))
    expect_blind_refusal("taps.csv out", "its times differ")
    write_file("out/decisions.json", marked_label)
    expect_blind_refusal("taps.csv out", "damaged")
  })
}

test "an export that's blocked by a folder shows no label" with scenarios {
  in_lab(() => {
    write_rows(one_question())
    inside = "out/{each("errors", "left-out")}.csv/inside"
    write_file(inside, "")
    process = start_review()
    press(process, "ae", "The export is incomplete")
    expect read_file(inside) == ""
    quit(process)
    expect_blind(process)
  })
}

test "whichever call to the disk fails, no label is shown" with scenarios {
  in_lab(() => {
    write_rows(one_question())
    for_each_failing_call((edit fault) => fault.during(() => {
      process = start_review()
      for key in "aetsruq".chars {
        if process.wait_for_exit(1s) is none { process.type_text("{key}") }
      }

      expect process.wait_for_exit(1s) is some(0 | 1)
      expect_blind(process)
    }))

    expect read_file("out/left-out.csv") is not none
  })
}
