// These tests run the real main on a simulated machine.
import extra/tui
import server/scenarios {
  CommandResult, HostProcess, becomes_true, run_command, start_command, write_file,
}

const recordings =
  "participant,trial,condition,event,time_ms\nann,1,drug,beat,0\nann,1,drug,beat,500\n"

fn in_lab(scene: fn()) {
  scenarios.run(main, autostart: false, files: [("taps.csv", recordings)], scene)
}

fn screen(process: HostProcess) -> Text {
  var pane = tui.Pane.new(80, 24, 0)
  _ = pane.push(process.terminal_output().bytes)
  pane.frame(0).text()
}

fn press(process: HostProcess, keys: Str, expected: Str) {
  process.type_text(keys)
  _ = becomes_true(5s, () => screen(process).contains(expected))
  expect screen(process).contains(expected)
}

fn refusal(message: Str) -> CommandResult {
  CommandResult { exit_code: 1, stderr: "whichbeat: {message}\n" }
}

test "q is a success, and Ctrl-C isn't" with scenarios {
  (key, code) = each(("q", 0), ("\x03", 130))
  in_lab(() => {
    process = start_command("taps.csv", has_terminal: true)
    press(process, "", "0 open")
    process.type_text(key)
    expect process.wait_for_exit(1s) == code
  })
}

test "it says why it can't start" with scenarios {
  in_lab(() => {
    expect run_command("none.csv") == refusal(`"none.csv": no such file or folder`)
    expect run_command("taps.csv").stderr.contains("can't use the terminal")
    write_file("taps.csv", "participant,trial,condition,event,time_ms\nann,1,drug,clap,0")
    expect run_command("taps.csv") == refusal("line 2 of the recordings: event must be beat or tap")
  })
}
