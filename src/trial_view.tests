import ./keyboard { down, end_key, enter, home_key, left, press, right, up }
import ./recording { Recording }
import ./samples { to_metronome, with_extra_taps }

fn opened(recordings: [Recording]) -> App { App.new(Review.new(recordings, [])) }

// There's a question at beat 3, and another at beat 5.
fn double_taps() -> Recording {
  to_metronome(7, [0, 500, 925, 1085, 1500, 1925, 2085, 2500, 3000])
}

test "t opens on the current question, and goes back to it" {
  var state = opened([double_taps()])
  question = press(edit state, "nz")
  expect press(edit state, "t").contains("Beat 5 of 7: tap 6, -75 ms, in doubt")
  expect press(edit state, "{left}zt") == question
}

test "with no question, t opens on beat 1 of trial 1, whatever the order of the file" {
  recordings = [with_extra_taps([1180]), to_metronome(3, [0]), to_metronome(4, [0])]
  var forward = opened(recordings), backward = opened(recordings.reversed())
  for (keys, number) in [("t", 1), ("{right}p", 3), ("{right}n", 1), ("n", 2)] {
    screen = press(edit forward, keys)
    expect screen.contains("Trial {number} of 3") and screen.contains("Beat 1 of")
    expect press(edit backward, keys) == screen
  }
}

test "the cursor stops at a trial's ends" {
  var state = opened([with_extra_taps([1180])])
  expect press(edit state, "t{left}").contains("Beat 1 of 8: tap 1, -20 ms, settled by the program")
  expect press(edit state, right).contains("Beat 2 of")
  expect press(edit state, end_key + right).contains("Beat 8 of 8: tap 9,")
  expect press(edit state, left).contains("Beat 7 of")
  expect press(edit state, home_key).contains("Beat 1 of")
}

test "the words say what became of the beat, and who settled that" {
  var state = opened([double_taps(), to_metronome(3, [0, 1000])])
  _ = press(edit state, "bxt")
  if not press(edit state, "").contains("of 7") { _ = press(edit state, "n") }
  expect press(edit state, right + right).contains("Beat 3 of 7: tap 4, +85 ms, decided")
  excluded = press(edit state, right + right)
  expect excluded.contains("Beat 5 of 7: excluded, decided") and excluded.count("┈×") == 3
  expect press(edit state, "n{right}").contains("Beat 2 of 3: skipped, settled by the program")
  expect press(edit state, "u").contains("Beat 5 of 7: tap 6, -75 ms, in doubt")
}

test "the timeline follows the cursor, whatever the beat" (seed: u64, is_zoomed: Bool) {
  var state = opened([samples.paused(seed)])
  var screen = press(edit state, if is_zoomed { "tz{home_key}" } else { "t{home_key}" })
  for beat in 1..=30 {
    [pointer, numbers, beats, _, taps, pick, ..] =
      screen.lines()[3..] else panic("there's a timeline")
    column = pointer.char_list().find('▼') else panic("the cursor is in sight")
    expect numbers.replace("│", "").words().has("{beat}") and numbers.char_list()[column] != ' '
    expect beats.char_list()[column] != '┈'
    expect pick.char_list().find('▲') is some(under) and taps.char_list()[under] != '┈'
    screen = press(edit state, right)
  }
}

test "zooming separates a bounce from its tap, and lasts while the cursor moves" {
  var state = opened([with_extra_taps([965])])
  expect not press(edit state, "t{right}").contains("┈●○┈")
  expect press(edit state, "z{right}").contains("┈●○┈")
}

test "f stays on the only beat that there is to find, and says if there's none" {
  var one = opened([with_extra_taps([1180])]), clean = opened([with_extra_taps([])])
  found = press(edit one, "tf")
  expect found.contains("Beat 3 of") and press(edit one, "f") == found
  nothing = press(edit clean, "t{right}f")
  expect nothing.contains("Beat 2 of") and nothing.contains("There's nothing to find")
}

test "the pick starts on the beat's own tap, stops at the ends, and is forgotten after a move" {
  var state = opened([with_extra_taps([1005])])
  for (keys, picked) in [
    ("t{right}{right}", "tap 3, -20 ms"),
    (up, "tap 3, -20 ms"),
    (down, "tap 4, +5 ms"),
    (down + down, "tap 5, +480 ms"),
    (up, "tap 4, +5 ms"),
    (right + left, "tap 3, -20 ms"),
    ("s", "tap 4, +5 ms"),
  ] {
    expect press(edit state, keys).contains("Picked: {picked}")
  }
}

test "Enter is refused with no candidate, where s and x aren't" {
  var state = opened([to_metronome(3, [0, 1000])])
  refused = press(edit state, "t{right}{down}{enter}")
  expect refused.contains("No tap is a candidate") and refused.contains("Can't pair this beat")
  expect refused.contains("0 decided") and press(edit state, each("s", "x")).contains("1 decided")
}

// Beat 1 is decided, and beats 2 to 4 are marked.
fn marked() -> App {
  var state = opened([with_extra_taps([1180]), with_extra_taps([1181])])
  _ = press(edit state, "ts{right}m{right}{right}")
  state
}

test "the marked range is shown, and outlasts looking and refusals" {
  var state = marked()
  screen = press(edit state, each("", "zz", down, "{home_key}xf{right}"))
  expect screen.contains("Marked: beats 2 to 4") and screen.contains(" {"═".repeat(17)}▼═ ")
}

test "the mark is cleared by m, by any change, and by leaving the trial or the view" {
  var state = marked()
  screen = press(edit state, each("m", "s", "x", enter, "u", "np", "ff", "tt"))
  expect not screen.contains("Marked") and not screen.contains("═")
}

test "t returns to its question, though a correction has settled an earlier one" {
  taps = [0, 425, 585, 1000, 1425, 1585, 2000, 2425, 2585, 3000]
  var state = opened([to_metronome(7, taps)])
  expect press(edit state, "n").contains("Question 2: beat 4")
  expect press(edit state, "t{left}{left}{enter}t").contains("Question 1: beat 4")
  expect press(edit state, "u").contains("Question 1: beat 2")
}
