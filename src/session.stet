// A review that's open in a folder. It carries out the requests that need the disk.
import file_changes { Snapshot }
import io
import ./app { App, Notice, Outcome, Request }
import ./export
import ./folder { Folder }
import ./recording { Recording }
import ./saved { Seen }
import ./study { Study }

pub type Session { pub state: App, pub readonly folder: Folder }

pub fn Session.open(path: Path, recordings: [Recording], lead_in_beats: Size) -> Session {
  (folder, decisions) = Folder.open(path)
  Session { state: App.new(saved.resume(recordings, decisions, lead_in_beats)), folder }
}

// The screen moves on only once the change is on the disk.
fn Session.change_and_save(edit self, change: fn(edit App) -> Outcome) {
  found = @folder.check_decisions()
  var next = @state
  match change(edit next) {
    :refused => @state.notice = next.notice
    :changed => {
      @folder.save_decisions(found, saved.encode(next.review.value))
      @state = next
    }
  }
}

fn Session.write_export(edit self, experiment: Study) {
  _ = @folder.check_decisions()
  @folder.save_tables(experiment, @state.review.value) catch export.Unfinished(_) {
    return @state.report_problem("The export names the conditions, so decide every stretch first.")
  }

  @state.notice = Notice { text: export.summary(@state.review.value) }
}

pub fn Session.carry_out(edit self, request: Request, experiment: Study) {
  // No request changes the review unless its whole new history is safely on the disk.
  claim identical(@state.review, old @state.review)
    or (last Snapshot.replace_if_unchanged(_, _, contents, _) returned _
      and saved.holds(contents, @state.review.value))

  // A change that's refused saves nothing.
  claim if Snapshot.replace_if_unchanged returned _ {
    @state.review.changes.size != (old @state).review.changes.size
  }

  // Nothing is saved or exported if the folder holds decisions that this review hasn't seen.
  claim before Snapshot.replace_if_unchanged(found, _, _, _) { is_known(found, old @folder.seen) }
  claim before Folder.save_tables(_, _, _) {
    (last folder.read_decisions returned found and is_known(found, old @folder.seen))
      or folder.read_decisions failed io.Error { reason: :is_folder, .. }
  }

  // No request removes the lead-in.
  claim @state.review.lead_in_beats == (old @state).review.lead_in_beats

  {
    match request {
      :answer(choice) => @change_and_save((edit next) => next.answer(choice))
      :correct(tool) => @change_and_save((edit next) => next.correct(tool))
      :reopen => @change_and_save((edit next) => next.reopen())
      :undo => @change_and_save((edit next) => next.undo())
      :export => @write_export(experiment)
    }
  } catch e {
    @state.report_problem(failure_notice(request, e))
  }
}

spec fn is_known(found: Snapshot, seen: Seen) -> Bool {
  if found.bytes is some(contents) { seen.has(contents) } else { true }
}

fn failure_notice(request: Request, e: io.Error) -> Text {
  if e.reason is :changed {
    "The folder's decisions were changed elsewhere, so quit and start again."
  } else if request is :export {
    "The export is incomplete, so try it again: {e}"
  } else {
    "That couldn't be saved, so try it again: {e}"
  }
}
