// These tests run the real main on a simulated machine.
import server/scenarios {
  main_host, power_loss, read_file, read_file_bytes, run_command, write_file,
}
import ./keyboard { down, enter, left, right, up }
import ./rows {
  always_late, lab_file, marked_label, one_question, steady_with, two_questions, untapped,
}
import ./end_to_end/lab {
  copy_refusal, expect_blind, export_now, press, quit, refusal, review_and_export, screen,
  start_review, start_with_extra_taps, start_with_lead_in, unwrapped, write_rows,
}

// What taps.csv holds until a test writes its own rows.
pub fn first_recordings() -> Text { lab_file(two_questions("ann,1,drug")) }

pub fn in_lab(scene: fn()) {
  scenarios.run(main, autostart: false, files: [("taps.csv", first_recordings())], scene)
}

test "it says why it can't start" with scenarios {
  in_lab(() => {
    expect run_command("none.csv out") == refusal(`"none.csv": no such file or folder`)
    expect run_command("taps.csv out").stderr.contains("can't use the terminal")
    expect run_command("taps.csv .").stderr.contains("doesn't hold the recordings")
    write_file("taps.csv", "participant,trial,condition,event,time_ms\nann,1,drug,clap,0")
    expect run_command("taps.csv out")
      == refusal("line 2 of the recordings: event must be beat or tap")
  })
}

test "a copied trial is refused before the folder is made" with scenarios {
  in_lab(() => {
    write_rows(one_question("ann,1,drug") + one_question("bo,2,placebo"))
    expect run_command("taps.csv out") == copy_refusal(13, 2)
    expect not main_host().edit_disk((edit disk) => disk.is_folder("out"))
  })
}

test "a copy is found among its original's rows, and in another spelling" with scenarios {
  in_lab(() => {
    first = one_question("ann,1,drug")
    second = one_question("bo,2,placebo").map(row => row.replace("925", "925.0004"))
    write_rows(List.filled_by(first.size, at => "{first[at]}\n{second[at]}"))
    expect run_command("taps.csv out") == copy_refusal(3, 2)
  })
}

test "of several copies, the one that starts first is reported" with scenarios {
  in_lab(() => {
    write_rows(
      one_question("ann,1,drug")
        + one_question("bo,2,placebo", "2000.001")
        + one_question("cy,3,quiet", "2000.001")
        + one_question("di,4,loud")
    )
    expect run_command("taps.csv out") == copy_refusal(24, 13)
  })
}

test "trials with no taps aren't copies" with scenarios {
  in_lab(() => {
    write_rows(untapped("ann,1,drug") + untapped("bo,2,placebo") + one_question("cy,3,quiet"))
    exported = review_and_export("1 open", "b").rows()
    expect exported.has("ann,1,drug,5,0,0,5,0,0,0,0,0")
      and exported.has("bo,2,placebo,5,0,0,5,0,0,0,0,0")
  })
}

test "a pair made by hand is the researcher's, and outlasts a kill or a power cut" with scenarios {
  in_lab(() => {
    var process = start_with_extra_taps("1180")
    press(process, "tf", "Beat 3 of 8: tap 3, -20 ms, settled by the program")
    press(process, down, "Picked: tap 4, +180 ms")
    expect read_file("out/decisions.json") is none
    press(process, enter, "0 open, 1 decided")
    if each(false, true) {
      if each(false, true) { power_loss() } else { process.signal(:kill) }
      _ = process.wait_for_exit(1s)
      process = start_review()
    }

    exported = export_now(process)
    expect exported.pairs()[2] == "3 4 180.000 researcher"
    expect exported.counts() == "8 pairs, 1 stray_taps"
    expect exported.pairs().count(pair => pair.ends_with(" -20.000 program")) == 7
  })
}

test "a skipped beat's tap becomes a stray, and f passes over it" with scenarios {
  in_lab(() => {
    process = start_with_extra_taps("1180")
    press(process, "t{right.repeat(5)}s", "Beat 6 of 8: skipped, decided")
    expect export_now(process).counts() == "7 pairs, 1 skipped_beats, 2 stray_taps"
    press(process, "{left}{left}f", "Beat 3 of")
    press(process, "r", "There's no decision on this beat")
    press(process, "u", "Beat 6 of")
    expect export_now(process).counts() == "8 pairs, 1 stray_taps"
  })
}

test "a marked range is excluded with its taps, and can't then be corrected" with scenarios {
  in_lab(() => {
    process = start_with_extra_taps("1180")
    press(process, "t{right.repeat(3)}m{left}{left}x", "Beat 2 of 8: excluded, decided")
    press(process, right + each(enter, "s", "x"), "beat 3 is already decided")
    expect export_now(process).counts()
      == "5 pairs, 3 excluded_beats, 4 excluded_taps, 1 excluded_stretches"
  })
}

test "a tap that's halfway between two beats is excluded with the earlier" with scenarios {
  in_lab(() => {
    (beat, taps) = each((3, 2), (4, 1))
    process = start_with_extra_taps("1250")
    press(process, "t{right.repeat(beat - 1)}x", "Excluded beat {beat}.")
    expect export_now(process).counts().contains(", {taps} excluded_taps")
  })
}

test "a correction that takes a decided tap, or crosses it, is refused" with scenarios {
  in_lab(() => {
    process = start_with_extra_taps("1150 1300")
    press(process, "t{right}{right}{down}{down}{enter}", "Paired beat 3 with tap 5.")
    decisions = read_file("out/decisions.json") else panic("it was saved")
    press(process, right + up + enter, "tap 5 is already taken")
    press(process, up + enter, "out of order with the decision on beat 3")
    press(process, "x", "tap 5 is already taken")
    expect read_file("out/decisions.json") == decisions

    exported = export_now(process)
    expect exported.pairs()[2..4] == ["3 5 300.000 researcher", "4 6 -20.000 program"]
    expect exported.counts() == "8 pairs, 2 stray_taps"
  })
}

test "a reopening leaves later decisions alone, and is undone in the next session" with scenarios {
  in_lab(() => {
    first = start_with_extra_taps("1180")
    press(first, "tf{down}{enter}{right.repeat(3)}s", "2 decided")
    press(first, "{left.repeat(3)}r", "Beat 3 of 8: tap 3, -20 ms, settled by the program")
    press(first, right.repeat(3), "Beat 6 of 8: skipped, decided")
    press(first, "", "1 decided")
    quit(first)

    second = start_review()
    for (keys, beat, decided) in [
      ("tu", "Beat 3 of 8: tap 4, +180 ms, decided", 2),
      ("u", "Beat 6 of 8: tap 7, -20 ms, settled", 1),
      ("u", "Beat 3 of 8: tap 3, -20 ms, settled", 0),
    ] {
      press(second, keys, beat)
      press(second, "", "{decided} decided")
    }

    press(second, "u", "nothing to undo")
  })
}

// The last version without a trial view saved this.
const chose_b: [u8] = embed "golden/chose_b.json"

test "an answer in an old folder can be reopened, and corrected" with scenarios {
  in_lab(() => {
    write_rows(one_question())
    write_file("out/decisions.json", chose_b)
    process = start_review()
    press(process, "", "0 open, 1 decided")
    press(process, "t{right}{right}s", "already decided")
    expect read_file_bytes("out/decisions.json") == chose_b

    press(process, "r", "1 open, 0 decided")
    press(process, "", "Beat 3 of 5: tap 3, -75 ms, in doubt")
    press(process, "e", "decide every stretch first")
    press(process, down + enter, "0 open, 1 decided")
    expect export_now(process).pairs()[2] == "3 4 85.000 researcher"
  })
}

test "excluding part of a long stretch splits its question" with scenarios {
  in_lab(() => {
    write_rows(always_late())
    process = start_review()
    press(process, "", "Question 1: beats 1 to 20")
    press(process, "t{right.repeat(8)}m{right.repeat(3)}x", "2 open, 1 decided")
    press(process, "t", "Question 1: beats 1 to 8")
    press(process, "a", "Question 1: beats 13 to 20")
    press(process, "a", "0 open, 3 decided")

    exported = export_now(process)
    expect exported.pairs().all(pair => pair.ends_with(" 200.000 researcher"))
    expect exported.counts() == "16 pairs, 4 excluded_beats, 4 excluded_taps, 1 excluded_stretches"
    press(process, "t{right.repeat(4)}r", "1 open, 2 decided")
    press(process, "t", "Question 1: beats 1 to 8")
  })
}

test "a trial with no taps can be looked at, but not corrected" with scenarios {
  in_lab(() => {
    write_rows(untapped() + untapped("{marked_label}2"))
    process = start_review()
    press(process, "tp", "Trial 2 of 2")
    press(process, "n", "Trial 1 of 2")
    press(process, "f", "nothing to find")
    press(process, "s", "this trial has no taps")
    press(process, enter, "Can't pair this beat")
    press(process, "x", "this trial has no taps")
    press(process, "", "0 decided")
    quit(process)
    expect read_file("out/decisions.json") is none
    expect_blind(process)
  })
}

test "a lead-in is counted in two last columns, and in the notice" with scenarios {
  in_lab(() => {
    write_rows(steady_with("1180"))
    process = start_with_lead_in(2, "0 open, 0 decided")
    exported = export_now(process)
    expect exported.pairs()[0] == "3 3 -20.000 program"
    expect unwrapped(process).contains("2 lead-in beats, 2 lead-in taps.")
    expect exported.left_out.lines() == [
      "participant,trial,condition,beats,taps,pairs,skipped_beats,excluded_beats,bounces,stray_taps,excluded_taps,excluded_stretches,lead_in_beats,lead_in_taps",
      "{marked_label},8,9,6,0,0,0,1,0,0,2,2",
    ]
  })
}

test "a tap that's halfway past the lead-in's last beat is in it" with scenarios {
  in_lab(() => {
    (tap, counts) = each(
      ("1250", "5 pairs, 3 lead_in_beats, 4 lead_in_taps"),
      ("1251", "5 pairs, 1 stray_taps, 3 lead_in_beats, 3 lead_in_taps"),
    )

    write_rows(steady_with(tap))
    expect export_now(start_with_lead_in(3, "0 open")).counts() == counts
  })
}

test "a question goes while the lead-in covers it, and comes back without one" with scenarios {
  in_lab(() => {
    write_rows(one_question())
    first = start_with_lead_in(2, "1 open")
    press(first, "", "Question 1: beat 3 of")
    quit(first)

    second = start_with_lead_in(3, "0 open, 0 decided")
    exported = export_now(second)
    expect exported.pairs() == ["4 5 0.000 program", "5 6 0.000 program"]
    expect exported.counts() == "2 pairs, 3 lead_in_beats, 4 lead_in_taps"
    quit(second)
    press(start_review(), "", "Question 1: beat 3 of")
  })
}

test "a long question starts after the lead-in, and its answer outlasts a longer one"
    with scenarios {
  in_lab(() => {
    write_rows(always_late())
    first = start_with_lead_in(4, "1 open")
    press(first, "", "Question 1: beats 5 to 20")
    press(first, "a", "0 open, 1 decided")
    exported = export_now(first)
    expect exported.pairs().all(pair => pair.ends_with(" 200.000 researcher"))
    expect exported.counts() == "16 pairs, 4 lead_in_beats, 4 lead_in_taps"
    quit(first)

    decisions = read_file("out/decisions.json") else panic("it was saved")
    expect export_now(start_with_lead_in(each(6, 1000), "0 open, 1 decided")) == exported
    expect read_file("out/decisions.json") == decisions
  })
}

test "the lead-in can't be corrected, reopened, undone or found" with scenarios {
  in_lab(() => {
    write_rows(steady_with("1180"))
    process = start_with_lead_in(3, "0 open")
    for (keys, expected) in [
      ("t", "Beat 1 of 8: lead-in"),
      (enter, "beat 1 is in the lead-in"),
      ("r", "no decision on this beat"),
      ("s", "beat 1 is in the lead-in"),
      ("u", "nothing to undo"),
      ("x", "beat 1 is in the lead-in"),
      ("f", "nothing to find"),
      (right.repeat(3) + up, "Picked: tap 4, -320 ms"),
      (enter, "tap 4 is in the lead-in"),
      ("", "0 decided"),
    ] {
      press(process, keys, expected)
    }

    quit(process)
    expect read_file("out/decisions.json") is none
    expect_blind(process)
  })
}

test "a skip outlasts its session's lead-in, and a lead-in of 0 adds no columns" with scenarios {
  in_lab(() => {
    write_rows(steady_with("1180"))
    first = start_with_lead_in(2, "0 open")
    press(first, "t{right.repeat(5)}s", "Beat 6 of 8: skipped, decided")
    expect export_now(first).counts()
      == "5 pairs, 1 skipped_beats, 2 stray_taps, 2 lead_in_beats, 2 lead_in_taps"
    quit(first)

    second = start_with_lead_in(0, "1 decided")
    exported = export_now(second)
    expect exported.counts() == "7 pairs, 1 skipped_beats, 2 stray_taps"
    expect exported.left_out.ends_with(",excluded_stretches\n{marked_label},8,9,7,1,0,0,2,0,0\n")
    expect not screen(second).contains("lead-in")
  })
}

test "a lead-in may cover a whole trial, even one with no taps" with scenarios {
  in_lab(() => {
    write_rows(one_question("ann,1,drug") + untapped("bo,2,placebo"))
    exported = export_now(start_with_lead_in(1000, "0 open"))
    expect exported.pairs() == []
    expect exported.left_out.lines()[1..]
      == ["ann,1,drug,5,6,0,0,0,0,0,0,0,5,6", "bo,2,placebo,5,0,0,0,0,0,0,0,0,5,0"]
  })
}

test "a bad lead-in is a usage error, and the folder isn't made" with scenarios {
  in_lab(() => {
    ended = run_command("taps.csv out --lead-in {each("-1", "1001", "2.5", "two", "")}")
    expect ended.exit_code == 2 and ended.stderr.lines()[0].contains("--lead-in")
    expect not main_host().edit_disk((edit disk) => disk.is_folder("out"))
  })
}

test "the export's notice counts an answer's pairs that are now in the lead-in" with scenarios {
  in_lab(() => {
    write_rows(always_late())
    first = start_review()
    press(first, "a", "1 decided")
    quit(first)

    second = start_with_lead_in(4, "0 open, 1 decided")
    second.resize(80, 22)
    press(second, each("", "t"), "1 decided")
    expect export_now(second).counts() == "20 pairs"
    expect unwrapped(second).contains(
      "Wrote errors.csv and left-out.csv. Kept 20 timing errors. Left out 0 skipped beats, "
        + "0 excluded beats, 0 bounces, 0 stray taps, 0 excluded taps, 0 lead-in beats, "
        + "0 lead-in taps. 4 kept pairs use the lead-in, and r reopens their decisions."
    )
    expect screen(second).lines()[21].contains("q quit")
  })
}

test "the export's notice counts a pair that has only its tap in the lead-in" with scenarios {
  in_lab(() => {
    first = start_with_extra_taps("1180")
    press(first, "t{right.repeat(3)}{up}{enter}", "Paired beat 4 with tap 4.")
    quit(first)

    second = start_with_lead_in(3, "0 open, 1 decided")
    expect export_now(second).pairs().size == 5
    expect unwrapped(second).contains("1 kept pair uses the lead-in, and r reopens its decision.")
  })
}
