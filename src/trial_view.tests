import random
import ./app { Notice }
import ./keyboard { down, end_key, enter, home_key, left, press, right, up }
import ./recording { Recording }
import ./samples { double_taps, to_metronome, with_extra_taps }
import ./saved
import ./nearby

fn opened(recordings: [Recording], lead_in_beats: Size = 0) -> App {
  App.new(Review.new(recordings, [], lead_in_beats))
}

test "t opens on the current question, and goes back to it" {
  var state = opened([double_taps()])
  question = press(edit state, "nz")
  expect press(edit state, "t").contains("Beat 5 of 7: tap 6, -75 ms, in doubt")
  expect press(edit state, "{left}zt") == question
}

test "with no question, t opens on beat 1 of trial 1, whatever the order of the file" {
  recordings = [with_extra_taps([1180]), to_metronome(3, [0]), to_metronome(4, [0])]
  var forward = opened(recordings), backward = opened(recordings.reversed())
  for (keys, number) in [("t", 1), ("{right}p", 3), ("{right}n", 1), ("n", 2)] {
    screen = press(edit forward, keys)
    expect screen.contains("Trial {number} of 3") and screen.contains("Beat 1 of")
    expect press(edit backward, keys) == screen
  }
}

test "the cursor stops at a trial's ends" {
  var state = opened([with_extra_taps([1180])])
  expect press(edit state, "t{left}").contains("Beat 1 of 8: tap 1, -20 ms, settled by the program")
  expect press(edit state, right).contains("Beat 2 of")
  expect press(edit state, end_key + right).contains("Beat 8 of 8: tap 9,")
  expect press(edit state, left).contains("Beat 7 of")
  expect press(edit state, home_key).contains("Beat 1 of")
}

test "the words say what became of the beat, and who settled that" {
  var state = opened([double_taps(), to_metronome(3, [0, 1000])])
  _ = press(edit state, "bxt")
  if not press(edit state, "").contains("of 7") { _ = press(edit state, "n") }
  expect press(edit state, right + right).contains("Beat 3 of 7: tap 4, +85 ms, decided")
  excluded = press(edit state, right + right)
  expect excluded.contains("Beat 5 of 7: excluded, decided") and excluded.count("┈×") == 3
  expect press(edit state, "n{right}").contains("Beat 2 of 3: skipped, settled by the program")
  expect press(edit state, "u").contains("Beat 5 of 7: tap 6, -75 ms, in doubt")
}

test "the timeline has every pair, with the cursor, the marked beats and the picked tap" {
  var state = opened([double_taps()])
  lines = press(edit state, "t{left}m{right}{down}").lines()[3..10]
  expect lines.map(line => line.trim_prefix("│").trim_suffix("│").trim_end()).join("\n") == """
                           ══════════▼═
                   1        2        3        4        5        6        7
    beat  ┈┈┈┈┈┈┈┈┈●┈┈┈┈┈┈┈┈●┈┈┈┈┈┈┈┈●┈┈┈┈┈┈┈┈●┈┈┈┈┈┈┈┈?┈┈┈┈┈┈┈┈●┈┈┈┈┈┈┈┈●┈┈┈┈┈┈┈┈
                   │        │      ┏━┛        │      ╭─╯        │        │
    tap   ┈┈┈┈┈┈┈┈┈●┈┈┈┈┈┈┈┈●┈┈┈┈┈┈●┈┈?┈┈┈┈┈┈┈●┈┈┈┈┈┈?┈┈?┈┈┈┈┈┈┈●┈┈┈┈┈┈┈┈●┈┈┈┈┈┈┈┈
                                      ▲
    ms             0        0     -75         0     -75         0        0
    """
}

test "the timeline follows the cursor, whatever the beat" (seed: u64, is_zoomed: Bool) {
  var state = opened([samples.paused(seed)])
  var screen = press(edit state, if is_zoomed { "tz{home_key}" } else { "t{home_key}" })
  for beat in 1..=30 {
    [pointer, numbers, beats, _, taps, pick, ..] =
      screen.lines()[3..] else panic("there's a timeline")
    column = pointer.char_list().find('▼') else panic("the cursor is in sight")
    expect numbers.replace("│", "").words().has("{beat}") and numbers.char_list()[column] != ' '
    expect beats.char_list()[column] != '┈'
    expect pick.char_list().find('▲') is some(under) and taps.char_list()[under] != '┈'
    screen = press(edit state, right)
  }
}

test "zooming separates a bounce from its tap, and lasts while the cursor moves" {
  var state = opened([with_extra_taps([965])])
  expect not press(edit state, "t{right}").contains("┈●○┈")
  expect press(edit state, "z{right}").contains("┈●○┈")
}

test "f stays on the only beat that there is to find, and says if there's none" {
  var one = opened([with_extra_taps([1180])]), clean = opened([with_extra_taps([])])
  found = press(edit one, "tf")
  expect found.contains("Beat 3 of") and press(edit one, "f") == found
  nothing = press(edit clean, "t{right}f")
  expect nothing.contains("Beat 2 of") and nothing.contains("There's nothing to find")
}

test "the pick starts on the beat's own tap, stops at the ends, and is forgotten after a move" {
  var state = opened([with_extra_taps([1005])])
  for (keys, picked) in [
    ("t{right}{right}", "tap 3, -20 ms"),
    (up, "tap 3, -20 ms"),
    (down, "tap 4, +5 ms"),
    (down + down, "tap 5, +480 ms"),
    (up, "tap 4, +5 ms"),
    (right + left, "tap 3, -20 ms"),
    ("s", "tap 4, +5 ms"),
  ] {
    expect press(edit state, keys).contains("Picked: {picked}")
  }
}

test "Enter is refused with no candidate, where s and x aren't" {
  var state = opened([to_metronome(3, [0, 1000])])
  refused = press(edit state, "t{right}{down}{enter}")
  expect refused.contains("No tap is a candidate") and refused.contains("Can't pair this beat")
  expect refused.contains("0 decided") and press(edit state, each("s", "x")).contains("1 decided")
}

// Beat 1 is decided, and beats 2 to 4 are marked.
fn marked() -> App {
  var state = opened([with_extra_taps([1180]), with_extra_taps([1181])])
  _ = press(edit state, "ts{right}m{right}{right}")
  state
}

test "the marked range is shown, and outlasts looking and refusals" {
  var state = marked()
  screen = press(edit state, each("", "zz", down, "{home_key}xf{right}"))
  expect screen.contains("Marked: beats 2 to 4") and screen.contains(" {"═".repeat(17)}▼═ ")
}

test "the mark is cleared by m, by any change, and by leaving the trial or the view" {
  var state = marked()
  screen = press(edit state, each("m", "s", "x", enter, "u", "np", "ff", "tt"))
  expect not screen.contains("Marked") and not screen.contains("═")
}

test "t returns to its question, though a correction has settled an earlier one" {
  taps = [0, 425, 585, 1000, 1425, 1585, 2000, 2425, 2585, 3000]
  var state = opened([to_metronome(7, taps)])
  expect press(edit state, "n").contains("Question 2: beat 4")
  expect press(edit state, "t{left}{left}{enter}t").contains("Question 1: beat 4")
  expect press(edit state, "u").contains("Question 1: beat 2")
}

test "r reopens the whole decision, and u goes to its first beat from any trial" {
  var state = marked()
  reopened = press(edit state, "xr")
  expect reopened.contains("Reopened beats 2 to 4.") and reopened.contains("1 decided")
  expect reopened.contains("Beat 4 of 8: tap 5, -20 ms, settled by the program")
  restored = press(edit state, "nu")
  expect restored.contains("Took back the last reopening.") and restored.contains("2 decided")
  expect restored.contains("Trial 1 of") and restored.contains("Beat 2 of 8: excluded, decided")
}

test "the words, every key and the longest notice fit in the smallest window" {
  var state = marked()
  state.notice = Notice { text: "An export's notice\ncan take\nas many as\nfour rows." }
  screen = press(edit state, "")
  expect screen.contains(state.notice.text) and screen.contains("Picked")
  keys = screen.lines().last_items(3).join(" ")
  expect "← → Home End n p f ↑ ↓ Enter s m x r z u e t q".words().all(key => keys.words().has(key))
  expect not screen.contains("…")
}

fn check_any_keys(seed: u64, lead_in_beats: Size = 0) {
  recordings = [
    samples.erratic(seed),
    samples.tiny(seed),
    samples.paused(seed),
    to_metronome(2, []),
  ]
  keys = [left, right, right, home_key, end_key, up, down, enter, enter]
    + "t n p f f z m s x r r u a b".words().list()
  var rng = random.new(seed), state = opened(recordings, lead_in_beats), earlier = List<Review>()
  _ = press(edit state, "t")
  for _ in 0..80 {
    (key, before) = (keys[rng.below(keys.size)], state)
    _ = press(edit state, key)
    (was, now) = (before.review.value, state.review.value)
    if key == "u" {
      expect now == (earlier.pop() else was)
    } else if now != was {
      expect [enter, "s", "x", "r", "a", "b"].has(key) and not state.notice.is_problem
      expect now.decided_count() == was.decided_count() + if key == "r" { -1 } else { 1 }
      expect (state.cursor?.trial, state.cursor?.beat)
        == (before.cursor?.trial, before.cursor?.beat)
      expect saved.resume(recordings, saved.encode(now), lead_in_beats) == now
      earlier.push(was)
    }

    if state.cursor is some(at) and at.pick(now.trials[at.trial].value) is some(picked) {
      expect nearby.candidates(recordings[at.trial], at.beat).has(picked.tap)
    }

    expect (state.question() is none) == (now.open_count() == 0)
  }

  var resumed = saved.resume(recordings, saved.encode(state.review.value), lead_in_beats)
  while resumed.undo() is not none { expect resumed == earlier.pop() }
  expect earlier.is_empty()
}

test "whatever the keys, each change is one decision, and is undone exactly after a restart" (
  seed: u64,
) {
  check_any_keys(seed)
}

test "with a lead-in too, each change is one decision, and is undone exactly" (seed: u64) {
  check_any_keys(seed, lead_in_beats: 1 + Int(seed % 3))
}

test "a refusal names the lead-in, even with no candidate or no taps" {
  taps: List<Int> = each([], [1000], [0, 500, 1000])
  var state = opened([to_metronome(3, taps)], lead_in_beats: 1)
  refused = press(edit state, "t" + each(enter, "s", "x", "m{end_key}x"))
  expect refused.contains("beat 1 is in the lead-in") and refused.contains("0 decided")
}

test "the lead-in is drawn as an exclusion is, in both views, but has its own name" {
  var led = opened([double_taps()], lead_in_beats: 3), excluded = opened([double_taps()])
  _ = press(edit excluded, "tm{home_key}x")
  expect press(edit led, "").lines()[1..] == press(edit excluded, "t").lines()[1..]

  screen = press(edit led, "t{left}{left}")
  expect screen.contains("Beat 3 of 7: lead-in") and screen.count("┈×") == 7
  expect screen.lines()[1..12] == press(edit excluded, "t{left}{left}").lines()[1..12]
  expect press(edit led, right).contains("Beat 4 of 7: tap 5, 0 ms, settled by the program")
}

test "an earlier answer in the lead-in is shown, and can be reopened and brought back" {
  var earlier = opened([double_taps()])
  _ = press(edit earlier, "ba")
  var state = App.new(Review.new([double_taps()], earlier.review.changes, lead_in_beats: 3))
  for (keys, words, crosses) in [
    ("t{right}{right}", "Beat 3 of 7: tap 4, +85 ms, decided", 4),
    ("s", "beat 3 is in the lead-in", 4),
    ("r", "Beat 3 of 7: lead-in", 7),
    ("r", "no decision on this beat", 7),
    ("u", "Beat 3 of 7: tap 4, +85 ms, decided", 4),
  ] {
    screen = press(edit state, keys)
    expect screen.contains(words) and screen.contains("0 open") and screen.count("┈×") == crosses
  }
}
