import ./decision { Decision }
import ./doubts { Doubt }
import ./samples { recorded, to_metronome }

fn picture(
  trial: Trial,
  doubt: Doubt,
  pairs: [Pair],
  columns: Int = 60,
  offset: Size = 0,
  is_zoomed: Bool = false,
) -> Text {
  var frame = Frame.new((columns, rows))
  visible = Scroller.new(trial.recording, doubt.stretch, columns, is_zoomed).visible(offset)
  draw(edit frame, trial, Explanation { stretch: doubt.stretch, pairs, style: Style {} }, visible)
  frame.text().trim_end()
}

// All that scrolling and zooming can show of an explanation in the smallest window.
fn every_picture(trial: Trial, doubt: Doubt, pairs: [Pair]) -> List<Text> {
  [false, true].flat_map(is_zoomed => {
    last = Scroller.new(trial.recording, doubt.stretch, 78, is_zoomed).last_offset()
    List.filled_by(last + 1, offset => picture(trial, doubt, pairs, 78, offset, is_zoomed))
  })
}

test "each explanation has its own lines and errors, among the settled pairs" {
  trial = Trial.new(to_metronome(7, [0, 450, 1245, 1745, 2500, 2510, 3000]), [])
  doubt = trial.doubts[0]
  expect picture(trial, doubt, doubt.best) == """
                1      2      3      4     5      6      7
    beat  ┈┈┈┈┈┈●┈┈┈┈┈┈●┈┈┈┈┈┈○┈┈┈┈┈┈●┈┈┈┈┈●┈┈┈┈┈┈●┈┈┈┈┈┈●┈┈┈┈┈┈
                │     ╭╯         ┏━━━┛  ┏━━┛      │      │
    tap   ┈┈┈┈┈┈●┈┈┈┈┈●┈┈┈┈┈┈┈┈┈┈●┈┈┈┈┈┈●┈┈┈┈┈┈┈┈┈2┈┈┈┈┈┈●┈┈┈┈┈┈
    ms          0    -50       -255   -255        0      0
    """
  expect picture(trial, doubt, doubt.rival) == """
                1      2      3      4     5      6      7
    beat  ┈┈┈┈┈┈●┈┈┈┈┈┈●┈┈┈┈┈┈●┈┈┈┈┈┈●┈┈┈┈┈○┈┈┈┈┈┈●┈┈┈┈┈┈●┈┈┈┈┈┈
                │     ╭╯      ┗━━┓   ┗━━┓         │      │
    tap   ┈┈┈┈┈┈●┈┈┈┈┈●┈┈┈┈┈┈┈┈┈┈●┈┈┈┈┈┈●┈┈┈┈┈┈┈┈┈2┈┈┈┈┈┈●┈┈┈┈┈┈
    ms          0    -50       +245   +245        0      0
    """
}

test "a neighboring stretch is marked as open, and then as excluded" {
  open = Trial.new(samples.double_taps(), [])
  [first, second] = open.doubts else panic("there are two double taps")
  expect picture(open, second, second.best).count("?") == 3
  decided = open.with_decision(Decision { stretch: first.stretch, verdict: :excluded })
  expect picture(decided, second, second.best).count("×") == 3
}

test "a pair that's out of sight leaves no line in the margin" {
  trial = Trial.new(to_metronome(6, [0, 500, 1000, 1655, 2000, 2500]), [])
  expect picture(trial, trial.doubts[0], []).count("│") == 4
}

test "the pairs before a pause aren't drawn as left out" {
  before: List<Int> = [0, 500, 1000, 1500, 2000, 2500, 12_000]
  trial = Trial.new(recorded(before + [12_500, 13_000], before + [12_415, 12_575, 13_000]), [])
  expect picture(trial, trial.doubts[0], trial.doubts[0].best, 78).lines()[beat_row].count("○") == 0
}

test "whatever the beat, no more is drawn as left out than is left out" (seed: u64) {
  trial = Trial.new(samples.paused(seed), [])
  for doubt in trial.doubts {
    for text in every_picture(trial, doubt, doubt.best) {
      expect text.lines()[beat_row].count("○") <= trial.recording.beats.size - trial.pairs.size
      expect text.lines()[tap_row].count("○") <= trial.recording.taps.size - trial.pairs.size
    }
  }
}

test "the numbers of beats that a pause crowds together don't run into each other" {
  trial = Trial.new(recorded([0, 500, 30_000, 30_500], [0, 425, 585, 30_000, 30_500]), [])
  expect picture(trial, trial.doubts[0], [], 78).lines()[number_row].words().list() == ["2", "3"]
}

test "the errors around a disputed one don't crowd it out" {
  beats = [0, 60_000, 60_500, 61_000, 120_000]
  trial = Trial.new(recorded(beats, [0, 60_000, 60_500, 61_250, 120_000]), [])
  doubt = trial.doubts[0]
  expect picture(trial, doubt, doubt.best + doubt.rival, 78).contains("+250")
}

fn numbers_in(lines: [Str]) -> List<Int> {
  lines.flat_map(line => line.words().filter_map(word => word.to_int()))
}

test "whatever the beat, each beat's number is whole, and the disputed errors can be read" (
  seed: u64,
) {
  trial = Trial.new(samples.paused(seed), [])
  for doubt in trial.doubts {
    for pairs in [doubt.best, doubt.rival] {
      seen = every_picture(trial, doubt, pairs)
      Span { start, end } = doubt.stretch.beats
      for text in seen {
        numbers = numbers_in(text.lines()[number_row..beat_row])
        expect numbers.is_sorted() and not numbers.is_empty()
        expect numbers.all(number => start - context_beats < number <= end + context_beats)
      }

      errors = seen.map(text => numbers_in(text.lines()[error_row..]))
      for pair in pairs {
        error = trial.recording.error(pair).units / 1000
        expect errors.any(drawn => drawn.has(error))

        // The two rows have room for these without a key being pressed.
        if end - start <= 2 { expect errors[0].has(error) }
      }
    }
  }
}

fn check_scrolling(seed: u64) {
  trial = Trial.new(samples.erratic(seed), [])
  for doubt in trial.doubts {
    last = Scroller.new(trial.recording, doubt.stretch, 60, is_zoomed: false).last_offset()
    seen = List.filled_by(last + 1, offset => picture(trial, doubt, doubt.rival, offset: offset))
    for pair in doubt.rival {
      expect seen.any(text => text.contains("{trial.recording.error(pair).units / 1000}"))
    }
  }
}

test "scrolling brings every disputed error into view" (seed: u64) { check_scrolling(seed) }

test "three paired taps in quick succession each have their error drawn" {
  check_scrolling(each(12_913_694_348_437_981_734, 2_209_412_225_490_200_802))
}

test "it can be drawn at any width and offset" (seed: u64, columns: u8, offset: u8) {
  trial = Trial.new(samples.tiny(seed), [])
  for doubt in trial.doubts { _ = picture(trial, doubt, doubt.best, columns, offset) }
}
