// How a monitor stops.

part of breaker

shared port Cancel = CancelFlag { note, has_come }

type CancelFlag { is_set: Bool = false }

fn CancelFlag.note(edit self) { @is_set = true }
fn CancelFlag.has_come(self) -> Bool { @is_set }

fn run_body<E>(body: fn() fails E) fails E {
  body() catch e {
    refuse_new_streams()
    runs.stop_all()  // Otherwise the failure would wait for every healthy stream, forever.
    fail e
  }

  // From now on a cancel is a stop, and new streams are refused after that too.
  runs.after_each_turn(_ => if Cancel.has_come() { runs.stop_all() })
}

// Returns false if the stream has been unregistered already, or the monitor has stopped.
fn wait_to_begin() -> Bool {
  // Until a run has waited, a panic in it would end the caller too. This also lets `monitor` note
  // a cancel that has only just come.
  if not pause(0s) { return false }

  // After a stop, this sets off another sweep of the runs. It comes after the pause so that streams
  // which were registered together are stopped together, since each sweep visits every run.
  runs.note_change()
  runs.end_turn() catch runs.Stopped(_) { return false }
  true
}

// A stop only reaches the runs that there are, and any that's finishing may register more.
fn refuse_new_streams() { runs.after_each_turn(_ => runs.stop_all()) }
