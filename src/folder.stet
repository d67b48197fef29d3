// The rules for keeping the results folder: its lock, its decisions and its two tables. This is the
// only module that writes files.
import file_changes { Snapshot }
import io
import ./export
import ./review { Review }
import ./saved { Seen }
import ./study { Study }

pub type Folder { path: Path, pub readonly seen: Seen }

pub table Problem  | message: LogLine {
  holds_recordings | "choose a folder that doesn't hold the recordings, so that they can't be overwritten"
  in_use           | "another review is open in that folder"
}

// Makes the folder if it's missing, and locks it. Two sessions in one folder would overwrite each
// other's decisions.
pub fn lock(path: Path, recordings: Path) -> io.Lock {
  {
    if io.is_within(recordings, path) { fail Problem.holds_recordings }
    io.make_folders(path)
    io.lock("{path}/", 0s)
  } catch io.Error { reason: :busy, .. } {
    fail Problem.in_use
  }
}

// Returns the folder, and the saved decisions to resume from.
pub fn Folder.open(path: Path) -> (Folder, List<u8>) {
  contents = read_decisions(path).bytes else saved.no_changes()
  (Folder { path, seen: Seen.new(contents) }, contents)
}

fn decisions_file(folder: Path) -> Path { "{folder}/decisions.json" }

fn read_decisions(folder: Path) -> Snapshot { file_changes.snapshot(decisions_file(folder)) }

// Fails with `changed` if the folder holds decisions that this review hasn't seen. The lock doesn't
// stop anyone from renaming the folder, or from restoring a backup into it.
pub fn Folder.check_decisions(self) -> Snapshot {
  found = read_decisions(@path) catch io.Error { reason: :is_folder, .. } {
    // Like a missing file, a folder in its place holds nobody's decisions, so an export may go
    // ahead. A save still fails, since it can't replace a folder.
    Snapshot { bytes: none }
  }

  if found.bytes is some(contents) and not @seen.has(contents) {
    fail io.error(decisions_file(@path), :changed)
  }

  found
}

// `found` is what `check_decisions` returned.
pub fn Folder.save_decisions(edit self, found: Snapshot, contents: [u8]) {
  found.replace_if_unchanged(decisions_file(@path), contents) catch e {
    // A save that fails at its last step has replaced the file all the same.
    may_be_there = (read_decisions(@path).bytes == contents) catch _ { true }
    if may_be_there and e.reason is not :changed { @seen.add(contents) }
    fail e
  }

  @seen = Seen.new(contents)
}

pub fn Folder.save_tables(self, experiment: Study, finished: Review)
    fails export.Unfinished | io.Error uses files {
  tables = export.tables(experiment, finished)

  // The counts go first and come back last, so that old ones never sit beside new errors. They wait
  // under another name, which keeps their permissions even if this export fails.
  counts: Path = "{@path}/left-out.csv"
  waiting: Path = "{@path}/.left-out.waiting"
  if io.exists(counts) {
    _ = io.open_to_write(counts)  // What can't be saved over, such as a folder, mustn't be moved.
    io.rename(counts, waiting)
  }

  io.save(waiting, tables.left_out)
  io.save("{@path}/errors.csv", tables.errors)
  io.rename(waiting, counts)
}
