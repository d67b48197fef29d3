// When the recordings are edited between sessions, a decision stays with its trial, or the program
// refuses to start.
import server/scenarios { HostProcess, read_file, run_command, write_file }
import ../keyboard { right }
import ../main { first_recordings, in_lab }
import ../rows { one_question }
import ./lab {
  copy_refusal, press, quit, refusal, review_and_export, start_review, write_rows, write_two_trials,
}

// This is 2000.001 to the nearest microsecond, but 2000.000 by way of a float.
const just_over_a_tie = "2000.00050000000000000001"

// Skips beat 3 of trial 1, and then answers trial 2's question.
fn skip_and_answer() -> HostProcess {
  write_two_trials()
  process = start_review()
  press(process, "tsta", "0 open, 2 decided")
  process
}

fn remove_or_mend_trial_1(is_removed: Bool) {
  mended: List<Text> = if is_removed { [] } else { one_question(last_tap: "2002") }
  write_rows(one_question("ann,1,drug") + mended)
}

test "decisions that don't suit the recordings are left alone" with scenarios {
  in_lab(() => {
    process = start_review()
    press(process, "a", "1 decided")
    quit(process)
    write_file("taps.csv", first_recordings().replace("925", "926"))
    expect run_command("taps.csv out")
      == refusal("a trial that has decisions is missing from the recordings, or its times differ")
    write_file("out/decisions.json", "notes")
    expect run_command("taps.csv out") == refusal("decisions.json is damaged")
    expect read_file("out/decisions.json") == "notes"
  })
}

test "trials a microsecond apart keep their decisions when the rows are reversed" with scenarios {
  in_lab(() => {
    both = one_question("ann,1,drug") + one_question("bo,2,placebo", "2000.001")
    write_rows(both)
    before = review_and_export("2 open", "bx").rows()
    expect [("ann,1,drug", "bo,2,placebo"), ("bo,2,placebo", "ann,1,drug")].any(
      ((chosen, excluded)) => {
        before.has("{chosen},3,4,1000,1085,85.000,researcher")
          and before.has("{chosen},5,6,5,0,0,0,1,0,0")
          and before.has("{excluded},5,6,4,0,1,0,0,2,1")
      }
    )

    write_rows(both.reversed())
    expect review_and_export("0 open, 2 decided").rows().sorted() == before.sorted()
  })
}

test "trials that a float can't tell apart keep their decisions when the rows are reversed"
    with scenarios {
  in_lab(() => {
    both = one_question("ann,1,drug") + one_question("bo,2,placebo", just_over_a_tie)
    write_rows(both)
    before = review_and_export("2 open", "bx").rows()
    write_rows(both.reversed())
    expect review_and_export("0 open, 2 decided").rows().sorted() == before.sorted()
  })
}

test "a copy that's added ahead of a decided trial doesn't take its decision" with scenarios {
  in_lab(() => {
    write_rows(one_question("ann,1,drug"))
    process = start_review()
    press(process, "b", "1 decided")
    quit(process)
    decisions = read_file("out/decisions.json") else panic("it was saved")

    write_rows(one_question("bo,2,placebo") + one_question("ann,1,drug"))
    expect run_command("taps.csv out") == copy_refusal(13, 2)
    expect read_file("out/decisions.json") == decisions

    write_rows(one_question("ann,1,drug"))
    press(start_review(), "", "0 open, 1 decided")
  })
}

test "a saved decision that would fit two trials is given to neither" with scenarios {
  in_lab(() => {
    write_rows(one_question("ann,1,drug"))
    before = review_and_export("1 open", "b").rows()
    write_rows(one_question("bo,2,placebo", just_over_a_tie) + one_question("ann,1,drug"))
    expect run_command("taps.csv out")
      == refusal("a trial that has decisions is missing from the recordings, or its times differ")
    write_rows(one_question("ann,1,drug"))
    expect review_and_export("0 open, 1 decided").rows() == before
  })
}

test "a trial with no decision left can be removed, or have its times changed" with scenarios {
  in_lab(() => {
    first = skip_and_answer()
    press(first, "t{right}{right}r", "1 open, 1 decided")
    quit(first)

    (is_removed, open) = each((true, 0), (false, 1))
    remove_or_mend_trial_1(is_removed)
    second = start_review()
    press(second, "", "{open} open, 1 decided")
    press(second, "u", "{open + 1} open, 0 decided")
    press(second, "u", "nothing to undo")
  })
}

test "a trial whose skip stands can't be removed, or have its times changed" with scenarios {
  in_lab(() => {
    quit(skip_and_answer())
    decisions = read_file("out/decisions.json") else panic("it was saved")
    remove_or_mend_trial_1(each(true, false))
    expect run_command("taps.csv out")
      == refusal("a trial that has decisions is missing from the recordings, or its times differ")
    expect read_file("out/decisions.json") == decisions
  })
}

test "forgotten changes come back with their trial, unless there was a save meanwhile"
    with scenarios {
  in_lab(() => {
    write_two_trials()
    first = start_review()
    press(first, "tsr", "Reopened")
    quit(first)

    remove_or_mend_trial_1(is_removed: true)
    second = start_review()
    press(second, "u", "nothing to undo")
    is_saved = each(false, true)
    if is_saved { press(second, "au", "Took back") }
    quit(second)

    write_two_trials()
    third = start_review()
    press(third, "", "2 open, 0 decided")
    press(third, "u", if is_saved { "nothing to undo" } else { "1 open, 1 decided" })
  })
}
