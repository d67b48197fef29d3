// What an export writes, and what it leaves if it fails.
import file_details
import io
import server/scenarios { HostProcess, main_host, power_loss, read_file, set_disk_fault }
import ../keyboard { right }
import ../main { first_recordings, in_lab }
import ../rows { one_question, trial_rows }
import ./disk_faults { changes_to_disk, for_each_failing_call }
import ./lab { export_now, press, quit, review_and_export, start_review, write_rows }

fn restrict_tables() {
  main_host().run_function(() => {
    file_details.chmod("out/errors.csv", 0o640)
    file_details.chmod("out/left-out.csv", 0o600)
    io.sync_tree("out")
  })
}

fn modes_in_folder() -> List<Text> {
  main_host().run_function(() => io.list_names("out").map(name => {
    details = file_details.metadata("out/{name}", follow: false) else panic("it was listed")
    "{name} {details.mode.to_radix(8, 3)}"
  }))
}

const restricted_modes: List<Text> = ["decisions.json 644", "errors.csv 640", "left-out.csv 600"]

// Exports a changed decision through `disturb`, and then once more in the next session.
fn check_disturbed_export(disturb: fn(HostProcess)) {
  process = start_review()
  press(process, "aae", "Wrote")
  restrict_tables()
  (old_errors, old_counts) = (read_file("out/errors.csv"), read_file("out/left-out.csv"))
  press(process, "ux", "Excluded")
  disturb(process)
  if read_file("out/left-out.csv") is some(counts) {
    expect (counts == old_counts) == (read_file("out/errors.csv") == old_errors)
  }

  expect review_and_export("0 open").rows().last() == "ann,1,drug,9,12,7,1,1,1,2,2,1"
}

// An export makes fewer changes to the disk than this, as the test below checks.
const export_change_limit = 40

test "the export has each error, with its times as written, and counts the rest" with scenarios {
  in_lab(() => {
    process = start_review()
    process.type_text("bx")
    exported = export_now(process)
    press(process, "", "Kept 7 timing errors. Left out 1 skipped beat, 1 excluded beat, 1 bounce")
    expect exported.errors == """
      participant,trial,condition,beat,tap,beat_ms,tap_ms,error_ms,paired_by
      ann,1,drug,1,1,0,-10.2500,-10.250,program
      ann,1,drug,2,3,500,500,0.000,program
      ann,1,drug,3,5,1000,1085,85.000,researcher
      ann,1,drug,4,6,1500,1500,0.000,program
      ann,1,drug,6,9,2500,2500,0.000,program
      ann,1,drug,7,11,3000,3000,0.000,program
      ann,1,drug,9,12,4000,4000,0.000,program

      """
    expect exported.left_out.lines() == [
      "participant,trial,condition,beats,taps,pairs,skipped_beats,excluded_beats,bounces,stray_taps,excluded_taps,excluded_stretches",
      "ann,1,drug,9,12,7,1,1,1,2,2,1",
    ]
    expect read_file("taps.csv") == first_recordings()
  })
}

test "a tap that's deep in a pause is a stray, wherever the pause lies" with scenarios {
  in_lab(() => {
    (beats, taps, counts) = each(
      ("0 500 1000 11000", "0 500 1000 9000", "3 pairs, 1 skipped_beats, 1 stray_taps"),
      ("0 500 1000 11000", "0 500 1000 13000", "3 pairs, 1 skipped_beats, 1 stray_taps"),
      ("0 10000 10500 11000", "2000 10000 10500 11000", "3 pairs, 1 skipped_beats, 1 stray_taps"),
      ("0 500 1000 3000", "0 500 1000 1500 2000 2500", "3 pairs, 1 skipped_beats, 3 stray_taps"),
      (
        "0 500 10500 20500 21000",
        "0 500 12500 20500 21000",
        "4 pairs, 1 skipped_beats, 1 stray_taps",
      ),
    )

    write_rows(trial_rows(beats, taps))
    expect review_and_export("0 open").counts() == counts
  })
}

test "a tap that's near the beat after a last pause is paired" with scenarios {
  in_lab(() => {
    write_rows(trial_rows("0 500 1000 11000", "0 500 1000 10950"))
    exported = review_and_export("0 open")
    expect exported.counts() == "4 pairs" and exported.pairs()[3] == "4 4 -50.000 program"
  })
}

test "a bounce goes by the interval with no cap" with scenarios {
  in_lab(() => {
    write_rows(trial_rows("0 100 200 5200", "0 100 200 2000 2100"))
    expect review_and_export("0 open").counts()
      == "3 pairs, 1 skipped_beats, 1 bounces, 1 stray_taps"
  })
}

test "the screen rounds an error to the even millisecond, and the export doesn't" with scenarios {
  in_lab(() => {
    write_rows(trial_rows("0 500 1000", "0.5 501.5 997.5"))
    process = start_review()
    press(process, "t", "Beat 1 of 3: tap 1, 0 ms")
    press(process, right, "Beat 2 of 3: tap 2, +2 ms")
    press(process, right, "Beat 3 of 3: tap 3, -2 ms")
    expect export_now(process).pairs()
      == ["1 1 0.500 program", "2 2 1.500 program", "3 3 -2.500 program"]
  })
}

test "an export stays as it is until the next one" with scenarios {
  in_lab(() => {
    write_rows(one_question())
    process = start_review()
    press(process, "a", "Chose A")
    first = export_now(process)
    press(process, "ub", "Chose B")
    quit(process)
    expect first.pairs()[2] == "3 3 -75.000 researcher"
    expect read_file("out/errors.csv") == first.errors
    expect review_and_export("0 open").pairs()[2] == "3 4 85.000 researcher"
  })
}

test "nothing is exported while a stretch is open" with scenarios {
  in_lab(() => {
    press(start_review(), "ae", "decide every stretch first")
    expect read_file("out/errors.csv") is none and read_file("out/left-out.csv") is none
  })
}

test "an export that fails says so, and leaves no old counts" with scenarios {
  in_lab(() => {
    process = start_review()
    press(process, "aae", "Wrote")
    press(process, "ux", "Excluded")
    set_disk_fault(:full)
    press(process, "e", "The export is incomplete")
    expect read_file("out/left-out.csv") is none
  })
}

test "each table keeps its permissions in the next export" with scenarios {
  in_lab(() => {
    write_rows(one_question())
    before = review_and_export("1 open", "a").rows()
    restrict_tables()
    expect review_and_export("0 open").rows() == before
    expect modes_in_folder() == restricted_modes
  })
}

test "whichever call of an export fails, the tables agree and stay private" with scenarios {
  set_time_limit(120s)
  in_lab(() => for_each_failing_call((edit fault) => {
    check_disturbed_export(process => fault.during(() => {
      process.type_text("e")
      quit(process)
    }))

    // If the disk fails just as `io.save` copies a file's permissions, it lets only the owner in.
    expect modes_in_folder()
      is ["decisions.json 644", "errors.csv 640" | "errors.csv 600", "left-out.csv 600"]
  }))
}

test "wherever a power cut stops an export, the tables agree and keep their permissions"
    with scenarios {
  in_lab(() => {
    check_disturbed_export(process => {
      (passing_changes, before) = (each(0..=export_change_limit), changes_to_disk())
      main_host().edit_disk((edit disk) => { disk.power_loss_after = passing_changes })
      process.type_text("e")
      scenarios.wait(1s)
      if passing_changes == export_change_limit {
        expect changes_to_disk() - before < export_change_limit
      }

      power_loss()
    })

    expect modes_in_folder() == restricted_modes
  })
}
