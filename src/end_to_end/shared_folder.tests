// A review leaves alone the decisions that another review, or a backup, puts in its folder.
import io
import server/scenarios {
  HostProcess, main_host, read_file, run_command, set_disk_fault, start_command, write_file,
}
import ../main { in_lab }
import ../rows { one_question }
import ./disk_faults { changes_to_disk }
import ./lab {
  expect_blind, press, quit, refusal, screen, start_review, write_rows, write_two_trials,
}

const start_again = "quit and start again"

// The lock goes with the folder, so another review can then start under the old name.
fn move_folder_away() { main_host().run_function(() => io.rename("out", "old")) }

// Returns the decisions that it saved.
fn exclude_both(folder: Str) -> Text {
  process = start_command("taps.csv {folder}", has_terminal: true)
  press(process, "xx", "0 open, 2 decided")
  quit(process)
  read_file("{folder}/decisions.json") else panic("it was saved")
}

fn expect_both_excluded() {
  process = start_review()
  press(process, "", "0 open, 2 decided")
  press(process, "e", "2 excluded beats")
}

// Both are open, and both save under the same name.
fn two_reviews() -> List<HostProcess> {
  first = start_review()
  press(first, "", "2 open")
  move_folder_away()
  second = start_review()
  press(second, "", "2 open")
  [first, second]
}

// Each starts from the questions.
table Command | keys: Str {
  choose      | "a"
  exclude     | "x"
  skip        | "ts"
  reopen      | "tr"
  undo        | "u"
  export      | "e"
}

type Turns = List<(Bool, Command)> where it.size <= 8

test "a second session in the same folder is refused until the first ends" with scenarios {
  in_lab(() => {
    first = start_review()
    press(first, "a", "1 decided")
    expect run_command("taps.csv out") == refusal("another review is open in that folder")
    quit(first)
    press(start_review(), "a", "2 decided")
  })
}

test "a review whose folder was renamed doesn't overwrite the next one's decisions" with scenarios {
  in_lab(() => {
    write_two_trials()
    first = start_review()
    press(first, "", "2 open")
    move_folder_away()
    _ = exclude_both("out")
    press(first, "a", start_again)
    press(first, "", "2 open, 0 decided")
    quit(first)
    expect_blind(first)
    expect_both_excluded()
  })
}

test "a backup that's restored into an open folder is left alone" with scenarios {
  in_lab(() => {
    write_two_trials()
    backup = exclude_both("backup")
    process = start_review()
    press(process, "aa", "2 decided")
    write_file("out/decisions.json", backup)
    press(process, each("u", "e"), start_again)
    quit(process)
    expect read_file("out/errors.csv") is none and read_file("out/left-out.csv") is none
    expect read_file("out/decisions.json") == backup
    expect_both_excluded()
  })
}

test "damaged decisions stop a review only until they're put back" with scenarios {
  in_lab(() => {
    write_rows(one_question())
    process = start_review()
    press(process, "a", "1 decided")
    own = read_file("out/decisions.json") else panic("it was saved")
    write_file("out/decisions.json", "notes")
    before = changes_to_disk()
    press(process, each("u", "e"), start_again)
    expect changes_to_disk() == before

    write_file("out/decisions.json", own)
    press(process, "u", "1 open, 0 decided")
  })
}

test "a review goes on if its decisions are missing, or only spelled another way" with scenarios {
  in_lab(() => {
    process = start_review()
    press(process, "ab", "2 decided")
    own = read_file("out/decisions.json") else panic("it was saved")
    scenarios.remove_file("out/decisions.json")
    if each(false, true) { write_file("out/decisions.json", own.replace(",", ",\n")) }
    press(process, "e", "Wrote")
    press(process, "u", "1 decided")
    quit(process)
    press(start_review(), "", "1 open, 1 decided")
  })
}

test "an answer that couldn't be saved isn't this review's if another then saves it"
    with scenarios {
  in_lab(() => {
    reviews = two_reviews()
    set_disk_fault(:full)
    press(reviews[0], "a", "couldn't be saved")
    set_disk_fault(:ok)
    press(reviews[1], "a", "1 decided")
    press(reviews[0], "x", start_again)
  })
}

test "a review is refused, and writes nothing, just when it hasn't seen the saved decisions" (
  turns: Turns,
) with scenarios {
  set_time_limit(120s)
  in_lab(() => {
    reviews = two_reviews()
    var seen = List.filled(2, Text(`{"answers":[]}`))
    for (is_second, command) in turns {
      at = if is_second { 1 } else { 0 }
      is_stale = read_file("out/decisions.json") is some(found) and found != seen[at]
      before = changes_to_disk()
      reviews[at].type_text(command.keys)
      scenarios.wait(1s)
      expect screen(reviews[at]).contains(start_again) == is_stale
      if is_stale {
        expect changes_to_disk() == before
      } else if read_file("out/decisions.json") is some(own) {
        seen[at] = own
      }

      if command.keys.starts_with("t") { reviews[at].type_text("t") }
    }
  })
}

test "of two reviews that answer at once, just one is accepted, and it's saved" with scenarios {
  in_lab(() => {
    reviews = two_reviews()
    simulate(only: [], () => {
      reviews[0].type_text("a")
      reviews[1].type_text("x")
      scenarios.wait(1m)
    })

    winner = reviews.find_where(one => screen(one).contains("1 decided")) else panic("neither won")
    press(reviews[1 - winner], "", start_again)
    press(reviews[1 - winner], "", "0 decided")
    expect read_file("out/decisions.json") is some(file)
      and file.contains("excluded") == (winner == 1)
  })
}
