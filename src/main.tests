// These tests run the real main on a simulated machine.
import extra/tui
import server/scenarios {
  CommandResult, HostProcess, becomes_true, main_host, power_loss, read_file, run_command,
  set_disk_fault, start_command, write_file,
}

// A trial with two questions, at beats 3 and 5. It also has a bounce, a stray tap and a skip.
fn recordings(label: Str = "ann,1,drug") -> Text {
  var text = "participant,trial,condition,event,time_ms\n"
  for beat in 0..9 { text.add("{label},beat,{beat * 500}\n") }
  for tap in "-10.2500 20 500 925 1085 1500 1925 2085 2500 2750 3000 4000".words() {
    text.add("{label},tap,{tap}\n")
  }

  text
}

fn in_lab(scene: fn()) {
  scenarios.run(main, autostart: false, files: [("taps.csv", recordings())], scene)
}

fn start_review() -> HostProcess { start_command("taps.csv out", has_terminal: true) }

fn screen(process: HostProcess) -> Text {
  var pane = tui.Pane.new(80, 24, 0)
  _ = pane.push(process.terminal_output().bytes)
  pane.frame(0).text()
}

fn press(process: HostProcess, keys: Str, expected: Str) {
  process.type_text(keys)
  _ = becomes_true(5s, () => screen(process).contains(expected))
  expect screen(process).contains(expected)
}

fn refusal(message: Str) -> CommandResult {
  CommandResult { exit_code: 1, stderr: "whichbeat: {message}\n" }
}

fn quit(process: HostProcess) {
  process.type_text("q")
  expect process.wait_for_exit(1s) == 0
}

test "the export has each error, with its times as written, and counts the rest" with scenarios {
  in_lab(() => {
    process = start_review()
    press(
      process,
      "bxe",
      "Kept 7 timing errors. Left out 1 skipped beat, 1 excluded beat, 1 bounce",
    )
    expect read_file("out/errors.csv") == """
      participant,trial,condition,beat,tap,beat_ms,tap_ms,error_ms,paired_by
      ann,1,drug,1,1,0,-10.2500,-10.250,program
      ann,1,drug,2,3,500,500,0.000,program
      ann,1,drug,3,5,1000,1085,85.000,researcher
      ann,1,drug,4,6,1500,1500,0.000,program
      ann,1,drug,6,9,2500,2500,0.000,program
      ann,1,drug,7,11,3000,3000,0.000,program
      ann,1,drug,9,12,4000,4000,0.000,program

      """
    counts = read_file("out/left-out.csv") else panic("it was exported")
    expect counts.lines() == [
      "participant,trial,condition,beats,taps,pairs,skipped_beats,excluded_beats,bounces,stray_taps,excluded_taps,excluded_stretches",
      "ann,1,drug,9,12,7,1,1,1,2,2,1",
    ]
    expect read_file("taps.csv") == recordings()
  })
}

test "nothing is exported while a stretch is open" with scenarios {
  in_lab(() => {
    press(start_review(), "ae", "decide every stretch first")
    expect read_file("out/errors.csv") is none and read_file("out/left-out.csv") is none
  })
}

test "an export that fails says so, and leaves no old counts" with scenarios {
  in_lab(() => {
    process = start_review()
    press(process, "aae", "Wrote")
    press(process, "ux", "Excluded")
    set_disk_fault(:full)
    press(process, "e", "The export is incomplete")
    expect read_file("out/left-out.csv") is none
  })
}

test "the screens and the saved decisions are the same whatever the labels" with scenarios {
  in_lab(() => {
    write_file("other.csv", recordings("bo,7,placebo"))
    first = start_review()
    second = start_command("other.csv other", has_terminal: true)
    for (keys, expected) in [
      ("z", "← more"),
      ("b", "1 open"),
      ("e", "first"),
      ("x", "Done"),
      ("e", "Wrote"),
    ] {
      press(first, keys, expected)
      press(second, keys, expected)
      expect screen(first) == screen(second)
    }

    expect read_file("out/decisions.json") == read_file("other/decisions.json")
  })
}

test "decisions outlast Ctrl-C, and can be undone in the next session" with scenarios {
  in_lab(() => {
    first = start_review()
    press(first, "bx", "0 open, 2 decided")
    first.type_text("\x03")
    expect first.wait_for_exit(1s) == 130

    second = start_review()
    press(second, "u", "Question 1: beat 5")
    quit(second)
    press(start_review(), "", "1 open, 1 decided")
    expect read_file("taps.csv") == recordings()
  })
}

test "an accepted decision outlasts a power cut" with scenarios {
  in_lab(() => {
    press(start_review(), "b", "1 decided")
    power_loss()
    press(start_review(), "", "1 open, 1 decided")
  })
}

test "whatever fails, no decision that the screen accepted is lost" with scenarios {
  in_lab(() => {
    process = start_review()
    press(process, "a", "1 decided")
    simulate(() => {
      process.type_text("x")
      _ = becomes_true(1s, () => screen(process).contains("2 decided"))
    })

    was_accepted = screen(process).contains("2 decided")
    power_loss()
    next = start_review()
    press(next, "", "decided")
    expect screen(next).contains("2 decided")
      or (not was_accepted and screen(next).contains("1 decided"))
  })
}

test "a decision that can't be saved isn't accepted" with scenarios {
  in_lab(() => {
    process = start_review()
    press(process, "", "2 open")
    set_disk_fault(:full)
    press(process, "a", "couldn't be saved")
    press(process, "", "2 open, 0 decided")
    set_disk_fault(:ok)
    press(process, "a", "1 open, 1 decided")
  })
}

test "an undo that's refused saves nothing" with scenarios {
  in_lab(() => {
    press(start_review(), "u", "nothing to undo")
    expect read_file("out/decisions.json") is none
  })
}

test "a second session in the same folder is refused until the first ends" with scenarios {
  in_lab(() => {
    first = start_review()
    press(first, "a", "1 decided")
    expect run_command("taps.csv out") == refusal("another review is open in that folder")
    quit(first)
    press(start_review(), "a", "2 decided")
  })
}

test "decisions that don't suit the recordings are left alone" with scenarios {
  in_lab(() => {
    process = start_review()
    press(process, "a", "1 decided")
    quit(process)
    write_file("taps.csv", recordings().replace("925", "926"))
    expect run_command("taps.csv out")
      == refusal("a trial that has decisions is missing from the recordings, or its times differ")
    write_file("out/decisions.json", "notes")
    expect run_command("taps.csv out") == refusal("decisions.json is damaged")
    expect read_file("out/decisions.json") == "notes"
  })
}

test "it says why it can't start" with scenarios {
  in_lab(() => {
    expect run_command("none.csv out") == refusal(`"none.csv": no such file or folder`)
    expect run_command("taps.csv out").stderr.contains("can't use the terminal")
    expect run_command("taps.csv .").stderr.contains("doesn't hold the recordings")
    write_file("taps.csv", "participant,trial,condition,event,time_ms\nann,1,drug,clap,0")
    expect run_command("taps.csv out")
      == refusal("line 2 of the recordings: event must be beat or tap")
  })
}

// The 11 rows of a trial that has one question, at beat 3.
fn short_trial(label: Str, last_tap: Str = "2000") -> List<Text> {
  List.filled_by(5, beat => "{label},beat,{beat * 500}")
    + "0 500 925 1085 1500 {last_tap}".words().map(tap => "{label},tap,{tap}")
}

fn write_rows(rows: [Text]) {
  write_file("taps.csv", "participant,trial,condition,event,time_ms\n{rows.join("\n")}\n")
}

fn copy_refusal(line: Int, original: Int) -> CommandResult {
  refusal(
    "line {line} of the recordings: the trial that starts here has the same times as the one that starts on line {original}"
  )
}

test "a copied trial is refused before the folder is made" with scenarios {
  in_lab(() => {
    write_rows(short_trial("ann,1,drug") + short_trial("bo,2,placebo"))
    expect run_command("taps.csv out") == copy_refusal(13, 2)
    expect not main_host().edit_disk((edit disk) => disk.is_folder("out"))
  })
}

test "a copy is found among its original's rows, and in another spelling" with scenarios {
  in_lab(() => {
    first = short_trial("ann,1,drug")
    second = short_trial("bo,2,placebo").map(row => row.replace("925", "925.0004"))
    write_rows(List.filled_by(first.size, at => "{first[at]}\n{second[at]}"))
    expect run_command("taps.csv out") == copy_refusal(3, 2)
  })
}

test "of several copies, the one that starts first is reported" with scenarios {
  in_lab(() => {
    write_rows(
      short_trial("ann,1,drug")
        + short_trial("bo,2,placebo", "2000.001")
        + short_trial("cy,3,quiet", "2000.001")
        + short_trial("di,4,loud")
    )
    expect run_command("taps.csv out") == copy_refusal(24, 13)
  })
}

test "a copy that's added ahead of a decided trial doesn't take its decision" with scenarios {
  in_lab(() => {
    write_rows(short_trial("ann,1,drug"))
    process = start_review()
    press(process, "b", "1 decided")
    quit(process)
    decisions = read_file("out/decisions.json") else panic("it was saved")

    write_rows(short_trial("bo,2,placebo") + short_trial("ann,1,drug"))
    expect run_command("taps.csv out") == copy_refusal(13, 2)
    expect read_file("out/decisions.json") == decisions

    write_rows(short_trial("ann,1,drug"))
    press(start_review(), "", "0 open, 1 decided")
  })
}

// Runs a session that opens as expected, and exports after these keys. Returns both tables' rows.
fn exported_rows(opening: Str, keys: Str) -> List<Text> {
  process = start_review()
  press(process, "", opening)
  press(process, "{keys}e", "Wrote")
  quit(process)
  ["errors", "left-out"].flat_map(name => {
    table = read_file("out/{name}.csv") else panic("it was exported")
    table.lines()[1..].map(row => "{row}")
  })
}

test "trials a microsecond apart keep their decisions when the rows are reversed" with scenarios {
  in_lab(() => {
    rows = short_trial("ann,1,drug") + short_trial("bo,2,placebo", "2000.001")
    write_rows(rows)
    before = exported_rows("2 open", "bx")
    expect [("ann,1,drug", "bo,2,placebo"), ("bo,2,placebo", "ann,1,drug")].any(
      ((chosen, excluded)) => {
        before.has("{chosen},3,4,1000,1085,85.000,researcher")
          and before.has("{chosen},5,6,5,0,0,0,1,0,0")
          and before.has("{excluded},5,6,4,0,1,0,0,2,1")
      }
    )

    write_rows(rows.reversed())
    expect exported_rows("0 open, 2 decided", "").sorted() == before.sorted()
  })
}

test "trials with no taps aren't copies" with scenarios {
  in_lab(() => {
    untapped = short_trial("ann,1,drug") + short_trial("bo,2,placebo")
    write_rows(untapped.filter(row => row.contains("beat")) + short_trial("cy,3,quiet"))
    rows = exported_rows("1 open", "b")
    expect rows.has("ann,1,drug,5,0,0,5,0,0,0,0,0") and rows.has("bo,2,placebo,5,0,0,5,0,0,0,0,0")
  })
}

// This is 2000.001 to the nearest microsecond, but 2000.000 by way of a float.
const just_over_a_tie = "2000.00050000000000000001"

test "trials that a float can't tell apart keep their decisions when the rows are reversed"
    with scenarios {
  in_lab(() => {
    rows = short_trial("ann,1,drug") + short_trial("bo,2,placebo", just_over_a_tie)
    write_rows(rows)
    before = exported_rows("2 open", "bx")
    write_rows(rows.reversed())
    expect exported_rows("0 open, 2 decided", "").sorted() == before.sorted()
  })
}

test "a saved decision that would fit two trials is given to neither" with scenarios {
  in_lab(() => {
    write_rows(short_trial("ann,1,drug"))
    before = exported_rows("1 open", "b")
    write_rows(short_trial("bo,2,placebo", just_over_a_tie) + short_trial("ann,1,drug"))
    expect run_command("taps.csv out")
      == refusal("a trial that has decisions is missing from the recordings, or its times differ")
    write_rows(short_trial("ann,1,drug"))
    expect exported_rows("0 open, 1 decided", "") == before
  })
}

// Each label is one letter that the program never uses, so no wrapping or redrawing can split it.
const marked_label = "Ж,Ψ,Ω"

// This looks at all that was ever written, and not just at what's on the screen now.
fn expect_blind(process: HostProcess) {
  output = process.terminal_output() + process.stdout() + process.stderr()
  expect marked_label.split(',').filter(mark => output.contains(mark)) == []
}

test "an export that's blocked by a folder shows no label" with scenarios {
  in_lab(() => {
    write_rows(short_trial(marked_label))
    write_file("out/{each("errors", "left-out")}.csv/inside", "")
    process = start_review()
    press(process, "ae", "The export is incomplete")
    quit(process)
    expect_blind(process)
  })
}

test "no screen or notice shows a label" with scenarios {
  in_lab(() => {
    write_rows(short_trial(marked_label))
    process = start_review()
    for (keys, expected) in [
      ("u", "nothing to undo"),
      ("npze", "decide every stretch first"),
      ("a", "Chose A"),
      ("u", "Took back"),
      ("b", "Chose B"),
      ("ux", "Excluded"),
      ("e", "Wrote"),
    ] {
      press(process, keys, expected)
    }

    set_disk_fault(:full)
    press(process, "u", "couldn't be saved")
    process.resize(60, 24)
    press(process, "", "Make the window")
    process.type_text("\x03")
    expect process.wait_for_exit(1s) == 130
    expect_blind(process)
  })
}

fn expect_blind_refusal(arguments: Str, reason: Str) {
  process = start_command(arguments)
  expect process.wait_for_exit(1s) == 1 and process.stderr().contains(reason)
  expect_blind(process)
}

test "no refusal of the recordings shows a label, even one in the wrong place" with scenarios {
  in_lab(() => {
    good = recordings(marked_label)
    for (file, reason) in [
      (good.replace("time_ms", marked_label), "no column named"),
      (good.replace("time_ms", "time_ms,{marked_label},time_ms"), "two columns"),
      ("{good.lines()[0]},{marked_label}", "no rows"),
      (good + "a,1,{marked_label}", "time_ms must be"),
      (good + "a,{marked_label},0", "event must be"),
      (good + "{marked_label},tap", "line 23"),
      (good + "\"{marked_label},tap,0", "line 23"),
      (good + "{marked_label},beat,0", "two beats at the same time"),
      (good + "{marked_label}2,beat,0", "fewer than two beats"),
      (good + recordings("{marked_label}2").lines()[1..].join("\n"), "the same times"),
    ] {
      write_file("taps.csv", file)
      expect_blind_refusal("taps.csv out", reason)
    }

    write_file("taps.csv", good.into_bytes() + [0xff])
    expect_blind_refusal("taps.csv out", "UTF-8")
  })
}

test "no refusal of the folder or the terminal shows a label" with scenarios {
  in_lab(() => {
    write_rows(short_trial(marked_label))
    expect_blind_refusal("taps.csv .", "doesn't hold the recordings")
    process = start_review()
    press(process, "ae", "Wrote")
    expect_blind_refusal("taps.csv out", "another review is open")
    quit(process)
    expect_blind_refusal("taps.csv out", "can't use the terminal")
    write_rows(short_trial(marked_label, "2001"))
    expect_blind_refusal("taps.csv out", "its times differ")
    write_file("out/decisions.json", marked_label)
    expect_blind_refusal("taps.csv out", "damaged")
  })
}

test "whichever call to the disk fails, no label is shown" with scenarios {
  in_lab(() => {
    write_rows(short_trial(marked_label))
    var passing_calls = 0
    loop {
      main_host().edit_disk((edit disk) => { disk.failing_calls = [passing_calls] })
      process = start_command("taps.csv out{passing_calls}", has_terminal: true)
      for key in "aeuq".chars {
        if process.wait_for_exit(1s) is none { process.type_text("{key}") }
      }

      expect process.wait_for_exit(1s) is some(0 | 1)
      expect_blind(process)

      // Once a session ends before its fault, each of its calls has been tried.
      if main_host().edit_disk((edit disk) => disk.failing_calls.size > 0) { break }
      passing_calls += 1
    }

    expect passing_calls > 0 and read_file("out{passing_calls}/left-out.csv") is not none
  })
}
