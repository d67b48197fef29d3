// These tests run the real main on a simulated machine.
import server/scenarios { main_host, read_file, run_command, write_file }
import ./keyboard { enter, right, up }
import ./rows {
  always_late, lab_file, marked_label, one_question, steady_with, two_questions, untapped,
}
import ./end_to_end/lab {
  copy_refusal, expect_blind, export_now, press, quit, refusal, review_and_export, screen,
  start_review, start_with_extra_taps, start_with_lead_in, unwrapped, write_rows,
}

// What taps.csv holds until a test writes its own rows.
pub fn first_recordings() -> Text { lab_file(two_questions("ann,1,drug")) }

pub fn in_lab(scene: fn()) {
  scenarios.run(main, autostart: false, files: [("taps.csv", first_recordings())], scene)
}

test "it says why it can't start" with scenarios {
  in_lab(() => {
    expect run_command("none.csv out") == refusal(`"none.csv": no such file or folder`)
    expect run_command("taps.csv out").stderr.contains("can't use the terminal")
    expect run_command("taps.csv .").stderr.contains("doesn't hold the recordings")
    write_file("taps.csv", "participant,trial,condition,event,time_ms\nann,1,drug,clap,0")
    expect run_command("taps.csv out")
      == refusal("line 2 of the recordings: event must be beat or tap")
  })
}

test "a copied trial is refused before the folder is made" with scenarios {
  in_lab(() => {
    write_rows(one_question("ann,1,drug") + one_question("bo,2,placebo"))
    expect run_command("taps.csv out") == copy_refusal(13, 2)
    expect not main_host().edit_disk((edit disk) => disk.is_folder("out"))
  })
}

test "a copy is found among its original's rows, and in another spelling" with scenarios {
  in_lab(() => {
    first = one_question("ann,1,drug")
    second = one_question("bo,2,placebo").map(row => row.replace("925", "925.0004"))
    write_rows(List.filled_by(first.size, at => "{first[at]}\n{second[at]}"))
    expect run_command("taps.csv out") == copy_refusal(3, 2)
  })
}

test "of several copies, the one that starts first is reported" with scenarios {
  in_lab(() => {
    write_rows(
      one_question("ann,1,drug")
        + one_question("bo,2,placebo", "2000.001")
        + one_question("cy,3,quiet", "2000.001")
        + one_question("di,4,loud")
    )
    expect run_command("taps.csv out") == copy_refusal(24, 13)
  })
}

test "trials with no taps aren't copies" with scenarios {
  in_lab(() => {
    write_rows(untapped("ann,1,drug") + untapped("bo,2,placebo") + one_question("cy,3,quiet"))
    exported = review_and_export("1 open", "b").rows()
    expect exported.has("ann,1,drug,5,0,0,5,0,0,0,0,0")
      and exported.has("bo,2,placebo,5,0,0,5,0,0,0,0,0")
  })
}

test "a lead-in is counted in two last columns, and in the notice" with scenarios {
  in_lab(() => {
    write_rows(steady_with("1180"))
    process = start_with_lead_in(2, "0 open, 0 decided")
    exported = export_now(process)
    expect exported.pairs()[0] == "3 3 -20.000 program"
    expect unwrapped(process).contains("2 lead-in beats, 2 lead-in taps.")
    expect exported.left_out.lines() == [
      "participant,trial,condition,beats,taps,pairs,skipped_beats,excluded_beats,bounces,stray_taps,excluded_taps,excluded_stretches,lead_in_beats,lead_in_taps",
      "{marked_label},8,9,6,0,0,0,1,0,0,2,2",
    ]
  })
}

test "a tap that's halfway past the lead-in's last beat is in it" with scenarios {
  in_lab(() => {
    (tap, counts) = each(
      ("1250", "5 pairs, 3 lead_in_beats, 4 lead_in_taps"),
      ("1251", "5 pairs, 1 stray_taps, 3 lead_in_beats, 3 lead_in_taps"),
    )

    write_rows(steady_with(tap))
    expect export_now(start_with_lead_in(3, "0 open")).counts() == counts
  })
}

test "a question goes while the lead-in covers it, and comes back without one" with scenarios {
  in_lab(() => {
    write_rows(one_question())
    first = start_with_lead_in(2, "1 open")
    press(first, "", "Question 1: beat 3 of")
    quit(first)

    second = start_with_lead_in(3, "0 open, 0 decided")
    exported = export_now(second)
    expect exported.pairs() == ["4 5 0.000 program", "5 6 0.000 program"]
    expect exported.counts() == "2 pairs, 3 lead_in_beats, 4 lead_in_taps"
    quit(second)
    press(start_review(), "", "Question 1: beat 3 of")
  })
}

test "a long question starts after the lead-in, and its answer outlasts a longer one"
    with scenarios {
  in_lab(() => {
    write_rows(always_late())
    first = start_with_lead_in(4, "1 open")
    press(first, "", "Question 1: beats 5 to 20")
    press(first, "a", "0 open, 1 decided")
    exported = export_now(first)
    expect exported.pairs().all(pair => pair.ends_with(" 200.000 researcher"))
    expect exported.counts() == "16 pairs, 4 lead_in_beats, 4 lead_in_taps"
    quit(first)

    decisions = read_file("out/decisions.json") else panic("it was saved")
    expect export_now(start_with_lead_in(each(6, 1000), "0 open, 1 decided")) == exported
    expect read_file("out/decisions.json") == decisions
  })
}

test "the lead-in can't be corrected, reopened, undone or found" with scenarios {
  in_lab(() => {
    write_rows(steady_with("1180"))
    process = start_with_lead_in(3, "0 open")
    for (keys, expected) in [
      ("t", "Beat 1 of 8: lead-in"),
      (enter, "beat 1 is in the lead-in"),
      ("r", "no decision on this beat"),
      ("s", "beat 1 is in the lead-in"),
      ("u", "nothing to undo"),
      ("x", "beat 1 is in the lead-in"),
      ("f", "nothing to find"),
      (right.repeat(3) + up, "Picked: tap 4, -320 ms"),
      (enter, "tap 4 is in the lead-in"),
      ("", "0 decided"),
    ] {
      press(process, keys, expected)
    }

    quit(process)
    expect read_file("out/decisions.json") is none
    expect_blind(process)
  })
}

test "a skip outlasts its session's lead-in, and a lead-in of 0 adds no columns" with scenarios {
  in_lab(() => {
    write_rows(steady_with("1180"))
    first = start_with_lead_in(2, "0 open")
    press(first, "t{right.repeat(5)}s", "Beat 6 of 8: skipped, decided")
    expect export_now(first).counts()
      == "5 pairs, 1 skipped_beats, 2 stray_taps, 2 lead_in_beats, 2 lead_in_taps"
    quit(first)

    second = start_with_lead_in(0, "1 decided")
    exported = export_now(second)
    expect exported.counts() == "7 pairs, 1 skipped_beats, 2 stray_taps"
    expect exported.left_out.ends_with(",excluded_stretches\n{marked_label},8,9,7,1,0,0,2,0,0\n")
    expect not screen(second).contains("lead-in")
  })
}

test "a lead-in may cover a whole trial, even one with no taps" with scenarios {
  in_lab(() => {
    write_rows(one_question("ann,1,drug") + untapped("bo,2,placebo"))
    exported = export_now(start_with_lead_in(1000, "0 open"))
    expect exported.pairs() == []
    expect exported.left_out.lines()[1..]
      == ["ann,1,drug,5,6,0,0,0,0,0,0,0,5,6", "bo,2,placebo,5,0,0,0,0,0,0,0,0,5,0"]
  })
}

test "a bad lead-in is a usage error, and the folder isn't made" with scenarios {
  in_lab(() => {
    ended = run_command("taps.csv out --lead-in {each("-1", "1001", "2.5", "two", "")}")
    expect ended.exit_code == 2 and ended.stderr.lines()[0].contains("--lead-in")
    expect not main_host().edit_disk((edit disk) => disk.is_folder("out"))
  })
}

test "the export's notice counts an answer's pairs that are now in the lead-in" with scenarios {
  in_lab(() => {
    write_rows(always_late())
    first = start_review()
    press(first, "a", "1 decided")
    quit(first)

    second = start_with_lead_in(4, "0 open, 1 decided")
    second.resize(80, 22)
    press(second, each("", "t"), "1 decided")
    expect export_now(second).counts() == "20 pairs"
    expect unwrapped(second).contains(
      "Wrote errors.csv and left-out.csv. Kept 20 timing errors. Left out 0 skipped beats, "
        + "0 excluded beats, 0 bounces, 0 stray taps, 0 excluded taps, 0 lead-in beats, "
        + "0 lead-in taps. 4 kept pairs use the lead-in, and r reopens their decisions."
    )
    expect screen(second).lines()[21].contains("q quit")
  })
}

test "the export's notice counts a pair that has only its tap in the lead-in" with scenarios {
  in_lab(() => {
    first = start_with_extra_taps("1180")
    press(first, "t{right.repeat(3)}{up}{enter}", "Paired beat 4 with tap 4.")
    quit(first)

    second = start_with_lead_in(3, "0 open, 1 decided")
    expect export_now(second).pairs().size == 5
    expect unwrapped(second).contains("1 kept pair uses the lead-in, and r reopens its decision.")
  })
}
