// Fails each call to the simulated machine's disk in turn, for the other tests.
import io
import server/scenarios { main_host }

// The disk lets some calls pass, and then fails one or more in a row.
pub type DiskFault { passing_calls: Size, calls_in_a_row: Size, was_met: Bool = false }

// Repeats `attempt`, each time with no results folder and with a fault that comes one call later.
// The last attempt ends before its fault, so by then every call has been failed.
pub fn for_each_failing_call(calls_in_a_row: Size = 1, attempt: fn(edit DiskFault)) {
  var passing_calls = 0
  loop {
    main_host().run_function(() => io.remove_tree("out"))
    var fault = DiskFault { passing_calls, calls_in_a_row }
    attempt(edit fault)
    if not fault.was_met { break }
    passing_calls += 1
  }

  expect passing_calls > 0
}

// Only the calls that are made during `work` count, or can fail.
pub fn DiskFault.during(edit self, work: fn()) {
  planned: List<Int> = [@passing_calls] + List.filled(@calls_in_a_row - 1, 0)
  main_host().edit_disk((edit disk) => { disk.failing_calls = planned })
  work()
  unmet = main_host().edit_disk((edit disk) => replace(edit disk.failing_calls, []))
  @was_met = unmet.size < planned.size
}

pub fn changes_to_disk() -> Int { main_host().edit_disk((edit disk) => disk.changes_tried) }
