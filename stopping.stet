// How a monitor stops, and why no stream is polled afterward.
//
// A stop cancels the runs that there are, which ends their streams. But a handler or a background
// run that's still finishing may register more. So every stop leaves a *sweep* on its scope, which
// stops the runs again, and every new stream sets that off before its first poll (`wait_to_begin`).
// What differs is who hears of the stop, and so leaves the sweep:
//
//   The stop                                Who leaves the sweep
//   the monitor's body fails                `run_body`, at once
//   the monitor is canceled or times out    `run_body`, to begin once the `Cancel` flag is set
//   a bare `runs.scope` is stopped          `note_stop_during`, so only if a handler is at work
//   the monitor's body panics               nobody, since that ends every run at once
//
// The sweep comes a turn after `register` has returned, so the stream is watching for that instant.
// A *late handler*, which is one that was at work at the stop, is spared that: its run is noted,
// and `register` starts nothing for it.
//
// One flag can't do all of this. `register` can't see a port that `monitor` provides, since its
// caller was written outside that `with`, and the registry doesn't know which scope a run is in.

part of breaker

// Whether the monitor's caller has been canceled, or is past its deadline.
shared port Cancel = CancelFlag { note, has_come }

type CancelFlag { is_set: Bool = false }

fn CancelFlag.note(edit self) { @is_set = true }
fn CancelFlag.has_come(self) -> Bool { @is_set }

fn run_until_stopped<E>(body: scope fn() fails E) fails E {
  // A cancel stops the runs without telling any code in the scope, so a task outside it listens.
  with Cancel = CancelFlag {} {
    tasks.cancel_when(
      () => runs.scope(() => run_body(body)),
      () => {
        _ = tasks.sleep(forever)
        Cancel.note()
      },
    )
  }
}

fn run_body<E>(body: fn() fails E) fails E {
  body() catch e {
    leave_sweep()
    runs.stop_all()  // Otherwise the failure would wait for every healthy stream, forever.
    fail e
  }

  // Only now is a cancel a stop.
  leave_sweep_for_cancel()
}

// A scope has one such hook, so each of these replaces any that's there.
fn leave_sweep() { runs.after_each_turn(_ => runs.stop_all()) }

fn leave_sweep_for_cancel() {
  runs.after_each_turn(_ => if Cancel.has_come() { runs.stop_all() })
}

// Returns false if the stream has been unregistered already, or the monitor has stopped.
fn wait_to_begin() -> Bool {
  // Until a run has waited, a panic in it would end the caller too. This also gives the `Cancel`
  // flag time to be set, if a cancel has only just come.
  if not pause(0s) { return false }

  // This sets off any sweep. It comes after the pause so that streams which were registered
  // together are stopped together, since each sweep visits every run.
  runs.note_change()
  runs.end_turn() catch runs.Stopped(_) { return false }
  true
}

// Waits for a handler from another run, since the handler's own can't hear of a stop. Nothing else
// ends this wait early.
fn note_stop_during(handler: runs.Run) {
  handler.wait() catch runs.Stopped(_) {
    atomic Registry { Registry.note_late(handler.number) }
    leave_sweep()
  }
}

fn is_in_late_handler() -> Bool {
  run = runs.current() else return false
  atomic Registry { Registry.is_late(run.number) }
}
