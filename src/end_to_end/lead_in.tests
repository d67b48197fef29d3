// What --lead-in leaves out, and how it meets the decisions of earlier sessions.
import server/scenarios { HostProcess, read_file }
import ../keyboard { enter, home_key, right, up }
import ../main { in_lab }
import ../rows { always_late, marked_label, one_question, steady_with, untapped }
import ./lab {
  expect_blind, export_now, press, quit, screen, start_review, start_with_extra_taps,
  start_with_lead_in, unwrapped, write_rows,
}

// What the trial view draws along this row of its timeline.
fn dots(process: HostProcess, row: Str) -> Text {
  shown = screen(process)
  line = shown.lines().first_where(one => one.starts_with("│{row} ")) else panic("it's drawn")
  line.trim_prefix("│{row}").trim_suffix("│").trim().replace("┈", "")
}

test "a lead-in is counted in two last columns, and in the notice" with scenarios {
  in_lab(() => {
    write_rows(steady_with("1180"))
    process = start_with_lead_in(2, "0 open, 0 decided")
    exported = export_now(process)
    expect exported.pairs()[0] == "3 3 -20.000 program"
    expect unwrapped(process).contains("2 lead-in beats, 2 lead-in taps.")
    expect exported.left_out.lines() == [
      "participant,trial,condition,beats,taps,pairs,skipped_beats,excluded_beats,bounces,stray_taps,excluded_taps,excluded_stretches,lead_in_beats,lead_in_taps",
      "{marked_label},8,9,6,0,0,0,1,0,0,2,2",
    ]
  })
}

test "a tap that's halfway past the lead-in's last beat is in it" with scenarios {
  in_lab(() => {
    (tap, counts) = each(
      ("1250", "5 pairs, 3 lead_in_beats, 4 lead_in_taps"),
      ("1251", "5 pairs, 1 stray_taps, 3 lead_in_beats, 3 lead_in_taps"),
    )

    write_rows(steady_with(tap))
    expect export_now(start_with_lead_in(3, "0 open")).counts() == counts
  })
}

test "a lead-in may cover a whole trial, even one with no taps" with scenarios {
  in_lab(() => {
    write_rows(one_question("ann,1,drug") + untapped("bo,2,placebo"))
    exported = export_now(start_with_lead_in(1000, "0 open"))
    expect exported.pairs() == []
    expect exported.left_out.lines()[1..]
      == ["ann,1,drug,5,6,0,0,0,0,0,0,0,5,6", "bo,2,placebo,5,0,0,0,0,0,0,0,0,5,0"]
  })
}

test "a question goes while the lead-in covers it, and comes back without one" with scenarios {
  in_lab(() => {
    write_rows(one_question())
    first = start_with_lead_in(2, "1 open")
    press(first, "", "Question 1: beat 3 of")
    quit(first)

    second = start_with_lead_in(3, "0 open, 0 decided")
    exported = export_now(second)
    expect exported.pairs() == ["4 5 0.000 program", "5 6 0.000 program"]
    expect exported.counts() == "2 pairs, 3 lead_in_beats, 4 lead_in_taps"
    quit(second)
    press(start_review(), "", "Question 1: beat 3 of")
  })
}

test "the lead-in can't be corrected, reopened, undone or found" with scenarios {
  in_lab(() => {
    write_rows(steady_with("1180"))
    process = start_with_lead_in(3, "0 open")
    for (keys, expected) in [
      ("t", "Beat 1 of 8: lead-in"),
      (enter, "beat 1 is in the lead-in"),
      ("r", "no decision on this beat"),
      ("s", "beat 1 is in the lead-in"),
      ("u", "nothing to undo"),
      ("x", "beat 1 is in the lead-in"),
      ("f", "nothing to find"),
      (right.repeat(3) + up, "Picked: tap 4, -320 ms"),
      (enter, "tap 4 is in the lead-in"),
      ("", "0 decided"),
    ] {
      press(process, keys, expected)
    }

    quit(process)
    expect read_file("out/decisions.json") is none
    expect_blind(process)
  })
}

test "a long question starts after the lead-in, and its answer outlasts a longer one"
    with scenarios {
  in_lab(() => {
    write_rows(always_late())
    first = start_with_lead_in(4, "1 open")
    press(first, "", "Question 1: beats 5 to 20")
    press(first, "a", "0 open, 1 decided")
    exported = export_now(first)
    expect exported.pairs().all(pair => pair.ends_with(" 200.000 researcher"))
    expect exported.counts() == "16 pairs, 4 lead_in_beats, 4 lead_in_taps"
    quit(first)

    decisions = read_file("out/decisions.json") else panic("it was saved")
    expect export_now(start_with_lead_in(each(6, 1000), "0 open, 1 decided")) == exported
    expect read_file("out/decisions.json") == decisions
  })
}

test "an earlier skip in the lead-in is described, drawn and counted as a skip" with scenarios {
  in_lab(() => {
    write_rows(one_question())
    first = start_review()
    press(first, "t{home_key}s", "1 decided")
    quit(first)

    second = start_with_lead_in(3, "0 open, 1 decided")
    press(second, "t", "Beat 1 of 5: skipped, decided")
    expect dots(second, "beat") == "○××●●" and dots(second, "tap") == "××××●●"
    press(second, "f", "nothing to find")
    expect export_now(second).counts()
      == "2 pairs, 1 skipped_beats, 2 lead_in_beats, 4 lead_in_taps"
  })
}

test "a skip outlasts its session's lead-in, and a lead-in of 0 adds no columns" with scenarios {
  in_lab(() => {
    write_rows(steady_with("1180"))
    first = start_with_lead_in(2, "0 open")
    press(first, "t{right.repeat(5)}s", "Beat 6 of 8: skipped, decided")
    expect export_now(first).counts()
      == "5 pairs, 1 skipped_beats, 2 stray_taps, 2 lead_in_beats, 2 lead_in_taps"
    quit(first)

    second = start_with_lead_in(0, "1 decided")
    exported = export_now(second)
    expect exported.counts() == "7 pairs, 1 skipped_beats, 2 stray_taps"
    expect exported.left_out.ends_with(",excluded_stretches\n{marked_label},8,9,7,1,0,0,2,0,0\n")
    expect not screen(second).contains("lead-in")
  })
}

test "the export's notice counts an answer's pairs that are now in the lead-in" with scenarios {
  in_lab(() => {
    write_rows(always_late())
    first = start_review()
    press(first, "a", "1 decided")
    quit(first)

    second = start_with_lead_in(4, "0 open, 1 decided")
    second.resize(80, 22)
    press(second, each("", "t"), "1 decided")
    expect export_now(second).counts() == "20 pairs"
    expect unwrapped(second).contains(
      "Wrote errors.csv and left-out.csv. Kept 20 timing errors. Left out 0 skipped beats, "
        + "0 excluded beats, 0 bounces, 0 stray taps, 0 excluded taps, 0 lead-in beats, "
        + "0 lead-in taps. 4 kept pairs use the lead-in, and r reopens their decisions."
    )
    expect screen(second).lines()[21].contains("q quit")
  })
}

test "the export's notice counts a pair that has only its tap in the lead-in" with scenarios {
  in_lab(() => {
    first = start_with_extra_taps("1180")
    press(first, "t{right.repeat(3)}{up}{enter}", "Paired beat 4 with tap 4.")
    quit(first)

    second = start_with_lead_in(3, "0 open, 1 decided")
    expect export_now(second).pairs().size == 5
    expect unwrapped(second).contains("1 kept pair uses the lead-in, and r reopens its decision.")
  })
}
