import random
import ./recording { Milliseconds }

const header = "participant,trial,condition,event,time_ms\n"

fn problem_in(text: Str) -> Text {
  _ = Study.read(text) catch e { return "{e.line}: {e.problem.message()}" }
  "none"
}

test "rows may come in any order, and other columns are ignored" {
  study = Study.read("""
    time_ms,event,key,condition,trial,participant
    500,beat,,fast,1,ann
    0,beat,,slow,1,ann
     480 , tap ,j,fast,1,ann
    0,beat,,fast,1,ann
    -20.5,tap,j,fast,1,ann
    900,beat,,slow,1,ann
    """)
  expect study.labels.map(label => label.condition) == ["fast", "slow"]
  expect study.recordings[0].beats.map(beat => beat.micros) == [0, 500_000]
  expect study.recordings[0].taps.map(tap => tap.micros) == [-20_500, 480_000]
  expect study.recordings[1].taps.is_empty()
}

test "a repeated column matters only if it's one that's read" {
  rows = "\na,1,x,beat,0,1,2\na,1,x,beat,500,3,4"
  expect problem_in("{header.trim()},note,note{rows}") == "none"
  expect problem_in("{header.trim()},note,{each("time_ms", " time_ms")}{rows}")
    == "1: two columns are named time_ms"
}

test "spaces around a quoted cell are ignored" {
  expect problem_in(header + "a, 1, \"fast, loud\" , beat, 0\na,1,\"fast, loud\",beat,500")
    == "none"
}

test "a file's layout doesn't change the study" (seed: u64) {
  var rng = random.new(seed)
  plain = header + "a,1,x,beat,0\nb,2,y,beat,7\na,1,x,tap,1.5\na,1,x,beat,500\nb,2,y,beat,9"

  // The columns from 5 on are other ones.
  var columns = List.filled_by(5 + rng.below(4), column => column), file = ""
  rng.shuffle(edit columns)
  for line in plain.lines() {
    cells = columns.map(column => {
      cell = line.split(',').get(column) else ["", "note", "key"][rng.below(3)]
      quote = if rng.chance(0.5) { "\"" } else { "" }
      "{" ".repeat(rng.below(2))}{quote}{cell}{quote}{" ".repeat(rng.below(2))}"
    })

    file.add(cells.join(",") + ["\n", "\r\n", "\n\n"][rng.below(3)])
  }

  expect Study.read(file) == Study.read(plain)
}

test "a time keeps its digits, and is rounded to a microsecond only for calculations" {
  time = Time.read("523.1006000238419") else panic("that's a time")
  expect time.written == "523.1006000238419" and time.micros == 523_101
  expect Time.read("3999999999999.999")?.micros == 3_999_999_999_999_999
  expect Time.read(each("", "NA", "NaN", "inf", "5e12", "-1e300")) is none
}

fn micros_in(written: Str) -> Int? { Time.read(written)?.micros }

test micros_in {
  "1800000000000.0014"        => 1_800_000_000_000_001
  "-3999999997044.835423"     => -3_999_999_997_044_835
  "0.0005"                    => 0
  "0.00050000000000000000001" => 1
  "-.0015"                    => -2
  "6e-4"                      => 1
  "+25.E-4"                   => 2
  "1e0003"                    => 1_000_000
  "1e-99999999999999999999"   => 0
  "0e99999999999999999999"    => 0
  "4e12"                      => 4_000_000_000_000_000
  "-4e12"                     => -4_000_000_000_000_000
  "4000000000000.001"         => none
  "-4000000000000.0006"       => none
  "9223372036854775.8079"     => none
  "1e99999999999999999999"    => none
  "1.0005x"                   => none
}

test "a time of up to 15 digits rounds as a float does" (digits: i32, exponent: i8) {
  written = "{digits}.5e{exponent % 16}"
  rounded = Milliseconds.from_float(written.to_float() else panic("that's a number"), :half_even)
  is_in_range = rounded is some(time) and time.units.abs() <= 4_000_000_000_000_000
  expect micros_in(written) == if is_in_range { rounded?.units } else { none }
}

test "a mistake is reported by its line, without quoting it" {
  expect problem_in("") == "1: there are no rows below the header"
  expect problem_in(header) == "1: there are no rows below the header"
  expect problem_in("participant,trial,event,time_ms\na,1,tap,0")
    == "1: there's no column named condition"
  expect problem_in(header + "a,1,tap,drug,0") == "2: event must be beat or tap"
  expect problem_in(header + "a,1,0,tap,drug") == "2: time_ms must be a number from -4e12 to 4e12"
  expect problem_in(header + "a,1,x,beat,0\na,1,x,beat,9\na,2,x,tap,5")
    == "4: the trial that starts here has fewer than two beats"
  expect problem_in(header + "a,1,x,beat,0\na,1,x,beat,0.0")
    == "2: the trial that starts here has two beats at the same time"
  expect problem_in(header + "a,1,x,beat,0\na,1,x").starts_with("3: ")
}

test "a damaged file doesn't cause a panic" (position: u8, byte: u8) {
  var file = (header + "a,1,x,beat,0\na,1,x,tap,1.5\n\"a\",1,x,beat,500\n").into_bytes()
  file[Int(position) % file.size] = byte
  _ = problem_in(file.utf8_lossy())
}

// With so few times to choose from, trials are often the same, or a microsecond apart.
data Sketch { last_beat: Int, taps: List<Int> }

test "a file is refused just when it has a copy, and the earliest is reported" (seed: u64) {
  var rng = random.new(seed), rows = List<(Size, Text)>()
  sketches = List.filled_by(5, _ => {
    tap_count = rng.below(3)
    Sketch {
      last_beat: 1 + rng.below(2),
      taps: List.filled_by(tap_count, _ => rng.below(2)).sorted(),
    }
  })

  for trial, sketch in sketches {
    for at, micros in [0, sketch.last_beat] + sketch.taps {
      written = ["0.00{micros}", "{micros}e-3", "0.00{micros}4999999999999999999"][rng.below(3)]
      rows.push((trial, "a,{trial},x,{if at < 2 { "beat" } else { "tap" }},{written}"))
    }
  }

  rng.shuffle(edit rows)
  starts = List.filled_by(
    5,
    trial => 2 + (rows.find_where(row => row.0 == trial) else panic("it has beats")),
  )
  var copies = List<(Int, Int)>()
  for j, later in sketches {
    for i, earlier in sketches {
      if starts[i] < starts[j] and earlier == later and later.taps.size > 0 {
        copies.push((starts[j], starts[i]))
      }
    }
  }

  expect problem_in(header + rows.map(row => row.1).join("\n")) == match copies.min() {
    some((line, original)) => "{line}: the trial that starts here has the same times as the one that starts on line {original}"
    none => "none"
  }
}
