// Corrections and reopenings in the trial view, as far as the export.
import server/scenarios { power_loss, read_file, read_file_bytes, write_file }
import ../keyboard { down, enter, left, right, up }
import ../main { in_lab }
import ../rows { always_late, marked_label, one_question, untapped }
import ./lab {
  expect_blind, export_now, press, quit, start_review, start_with_extra_taps, write_rows,
}

// The last version without a trial view saved this.
const chose_b: [u8] = embed "../golden/chose_b.json"

test "a pair made by hand is the researcher's, and outlasts a kill or a power cut" with scenarios {
  in_lab(() => {
    var process = start_with_extra_taps("1180")
    press(process, "tf", "Beat 3 of 8: tap 3, -20 ms, settled by the program")
    press(process, down, "Picked: tap 4, +180 ms")
    expect read_file("out/decisions.json") is none
    press(process, enter, "0 open, 1 decided")
    if each(false, true) {
      if each(false, true) { power_loss() } else { process.signal(:kill) }
      _ = process.wait_for_exit(1s)
      process = start_review()
    }

    exported = export_now(process)
    expect exported.pairs()[2] == "3 4 180.000 researcher"
    expect exported.counts() == "8 pairs, 1 stray_taps"
    expect exported.pairs().count(pair => pair.ends_with(" -20.000 program")) == 7
  })
}

test "a skipped beat's tap becomes a stray, and f passes over it" with scenarios {
  in_lab(() => {
    process = start_with_extra_taps("1180")
    press(process, "t{right.repeat(5)}s", "Beat 6 of 8: skipped, decided")
    expect export_now(process).counts() == "7 pairs, 1 skipped_beats, 2 stray_taps"
    press(process, "{left}{left}f", "Beat 3 of")
    press(process, "r", "There's no decision on this beat")
    press(process, "u", "Beat 6 of")
    expect export_now(process).counts() == "8 pairs, 1 stray_taps"
  })
}

test "a marked range is excluded with its taps, and can't then be corrected" with scenarios {
  in_lab(() => {
    process = start_with_extra_taps("1180")
    press(process, "t{right.repeat(3)}m{left}{left}x", "Beat 2 of 8: excluded, decided")
    press(process, right + each(enter, "s", "x"), "beat 3 is already decided")
    expect export_now(process).counts()
      == "5 pairs, 3 excluded_beats, 4 excluded_taps, 1 excluded_stretches"
  })
}

test "a tap that's halfway between two beats is excluded with the earlier" with scenarios {
  in_lab(() => {
    (beat, taps) = each((3, 2), (4, 1))
    process = start_with_extra_taps("1250")
    press(process, "t{right.repeat(beat - 1)}x", "Excluded beat {beat}.")
    expect export_now(process).counts().contains(", {taps} excluded_taps")
  })
}

test "a correction that takes a decided tap, or crosses it, is refused" with scenarios {
  in_lab(() => {
    process = start_with_extra_taps("1150 1300")
    press(process, "t{right}{right}{down}{down}{enter}", "Paired beat 3 with tap 5.")
    decisions = read_file("out/decisions.json") else panic("it was saved")
    press(process, right + up + enter, "tap 5 is already taken")
    press(process, up + enter, "out of order with the decision on beat 3")
    press(process, "x", "tap 5 is already taken")
    expect read_file("out/decisions.json") == decisions

    exported = export_now(process)
    expect exported.pairs()[2..4] == ["3 5 300.000 researcher", "4 6 -20.000 program"]
    expect exported.counts() == "8 pairs, 2 stray_taps"
  })
}

test "excluding part of a long stretch splits its question" with scenarios {
  in_lab(() => {
    write_rows(always_late())
    process = start_review()
    press(process, "", "Question 1: beats 1 to 20")
    press(process, "t{right.repeat(8)}m{right.repeat(3)}x", "2 open, 1 decided")
    press(process, "t", "Question 1: beats 1 to 8")
    press(process, "a", "Question 1: beats 13 to 20")
    press(process, "a", "0 open, 3 decided")

    exported = export_now(process)
    expect exported.pairs().all(pair => pair.ends_with(" 200.000 researcher"))
    expect exported.counts() == "16 pairs, 4 excluded_beats, 4 excluded_taps, 1 excluded_stretches"
    press(process, "t{right.repeat(4)}r", "1 open, 2 decided")
    press(process, "t", "Question 1: beats 1 to 8")
  })
}

test "a trial with no taps can be looked at, but not corrected" with scenarios {
  in_lab(() => {
    write_rows(untapped() + untapped("{marked_label}2"))
    process = start_review()
    press(process, "tp", "Trial 2 of 2")
    press(process, "n", "Trial 1 of 2")
    press(process, "f", "nothing to find")
    press(process, "s", "this trial has no taps")
    press(process, enter, "Can't pair this beat")
    press(process, "x", "this trial has no taps")
    press(process, "", "0 decided")
    quit(process)
    expect read_file("out/decisions.json") is none
    expect_blind(process)
  })
}

test "a reopening leaves later decisions alone, and is undone in the next session" with scenarios {
  in_lab(() => {
    first = start_with_extra_taps("1180")
    press(first, "tf{down}{enter}{right.repeat(3)}s", "2 decided")
    press(first, "{left.repeat(3)}r", "Beat 3 of 8: tap 3, -20 ms, settled by the program")
    press(first, right.repeat(3), "Beat 6 of 8: skipped, decided")
    press(first, "", "1 decided")
    quit(first)

    second = start_review()
    for (keys, beat, decided) in [
      ("tu", "Beat 3 of 8: tap 4, +180 ms, decided", 2),
      ("u", "Beat 6 of 8: tap 7, -20 ms, settled", 1),
      ("u", "Beat 3 of 8: tap 3, -20 ms, settled", 0),
    ] {
      press(second, keys, beat)
      press(second, "", "{decided} decided")
    }

    press(second, "u", "nothing to undo")
  })
}

test "an answer in an old folder can be reopened, and corrected" with scenarios {
  in_lab(() => {
    write_rows(one_question())
    write_file("out/decisions.json", chose_b)
    process = start_review()
    press(process, "", "0 open, 1 decided")
    press(process, "t{right}{right}s", "already decided")
    expect read_file_bytes("out/decisions.json") == chose_b

    press(process, "r", "1 open, 0 decided")
    press(process, "", "Beat 3 of 5: tap 3, -75 ms, in doubt")
    press(process, "e", "decide every stretch first")
    press(process, down + enter, "0 open, 1 decided")
    expect export_now(process).pairs()[2] == "3 4 85.000 researcher"
  })
}
