// Rows of a lab's CSV file, for the other tests. Times are given as they're written in the file, in
// milliseconds, with spaces between them.

// Each label is one letter that the program never uses, so no wrapping or redrawing can split it.
pub const marked_label = "Ж,Ψ,Ω"

pub fn trial_rows(beats: Str, taps: Str, label: Str = marked_label) -> List<Text> {
  beats.words().map(beat => "{label},beat,{beat}") + taps.words().map(tap => "{label},tap,{tap}")
}

pub fn lab_file(rows: [Text]) -> Text {
  "participant,trial,condition,event,time_ms\n{rows.join("\n")}\n"
}

// The times 0, 500 and so on, each moved by `delay`.
pub fn metronome(count: Size, delay: Int = 0) -> Text {
  List.filled_by(count, at => "{at * 500 + delay}").join(" ")
}

// The 11 rows of a trial that has one question, at beat 3.
pub fn one_question(label: Str = marked_label, last_tap: Str = "2000") -> List<Text> {
  trial_rows(metronome(5), "0 500 925 1085 1500 {last_tap}", label)
}

// A trial with two questions, at beats 3 and 5. It also has a bounce, a stray tap and a skip.
pub fn two_questions(label: Str) -> List<Text> {
  trial_rows(metronome(9), "-10.2500 20 500 925 1085 1500 1925 2085 2500 2750 3000 4000", label)
}

// Eight beats with a tap 20 ms before each, and these taps too.
pub fn steady_with(extra_taps: Str) -> List<Text> {
  trial_rows(metronome(8), "{metronome(8, delay: -20)} {extra_taps}")
}

// Twenty beats with a tap 200 ms after each, which makes one long question.
pub fn always_late() -> List<Text> { trial_rows(metronome(20), metronome(20, delay: 200)) }

pub fn untapped(label: Str = marked_label) -> List<Text> { trial_rows(metronome(5), "", label) }
