// These tests start the real main on a simulated machine. Those in end_to_end/ go on from there.
import server/scenarios { main_host, run_command, write_file }
import ./rows { lab_file, one_question, two_questions, untapped }
import ./end_to_end/lab { copy_refusal, refusal, review_and_export, write_rows }

// What taps.csv holds until a test writes its own rows.
pub fn first_recordings() -> Text { lab_file(two_questions("ann,1,drug")) }

pub fn in_lab(scene: fn()) {
  scenarios.run(main, autostart: false, files: [("taps.csv", first_recordings())], scene)
}

test "it says why it can't start" with scenarios {
  in_lab(() => {
    expect run_command("none.csv out") == refusal(`"none.csv": no such file or folder`)
    expect run_command("taps.csv out").stderr.contains("can't use the terminal")
    expect run_command("taps.csv .").stderr.contains("doesn't hold the recordings")
    write_file("taps.csv", "participant,trial,condition,event,time_ms\nann,1,drug,clap,0")
    expect run_command("taps.csv out")
      == refusal("line 2 of the recordings: event must be beat or tap")
  })
}

test "a copied trial is refused before the folder is made" with scenarios {
  in_lab(() => {
    write_rows(one_question("ann,1,drug") + one_question("bo,2,placebo"))
    expect run_command("taps.csv out") == copy_refusal(13, 2)
    expect not main_host().edit_disk((edit disk) => disk.is_folder("out"))
  })
}

test "a copy is found among its original's rows, and in another spelling" with scenarios {
  in_lab(() => {
    first = one_question("ann,1,drug")
    second = one_question("bo,2,placebo").map(row => row.replace("925", "925.0004"))
    write_rows(List.filled_by(first.size, at => "{first[at]}\n{second[at]}"))
    expect run_command("taps.csv out") == copy_refusal(3, 2)
  })
}

test "of several copies, the one that starts first is reported" with scenarios {
  in_lab(() => {
    write_rows(
      one_question("ann,1,drug")
        + one_question("bo,2,placebo", "2000.001")
        + one_question("cy,3,quiet", "2000.001")
        + one_question("di,4,loud")
    )
    expect run_command("taps.csv out") == copy_refusal(24, 13)
  })
}

test "trials with no taps aren't copies" with scenarios {
  in_lab(() => {
    write_rows(untapped("ann,1,drug") + untapped("bo,2,placebo") + one_question("cy,3,quiet"))
    exported = review_and_export("1 open", "b").rows()
    expect exported.has("ann,1,drug,5,0,0,5,0,0,0,0,0")
      and exported.has("bo,2,placebo,5,0,0,5,0,0,0,0,0")
  })
}

test "a bad lead-in is a usage error, and the folder isn't made" with scenarios {
  in_lab(() => {
    ended = run_command("taps.csv out --lead-in {each("-1", "1001", "2.5", "two", "")}")
    expect ended.exit_code == 2 and ended.stderr.lines()[0].contains("--lead-in")
    expect not main_host().edit_disk((edit disk) => disk.is_folder("out"))
  })
}
