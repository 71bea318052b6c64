// The lines that the log gets.

part of breaker

// A stream with no reports can't be halted, so the operator has to hear of it. Only changes are
// logged, since an endpoint may be down for hours.
fn log_gap(name: Str, had_report: Bool, problem: LogLine?) {
  claim log.calls.size == if had_report == (problem is none) { 0 } else { 1 }

  match problem {
    some(reason) => if had_report { log("breaker: no reports for {name}: {reason}") }
    none => if not had_report { log("breaker: reports for {name} have resumed") }
  }
}

fn log_hold(name: Str, channel: Channel, verdict: Verdict) {
  claim log.calls.size == if verdict is :held(_) | :improved | :halted(true) { 1 } else { 0 }

  match verdict {
    :held(ready) =>
      log("breaker: holding {name}: {channel.name} has {ready} ready and needs {channel.needs}")
    :improved => log("breaker: no longer holding {name}: it has improved")
    :halted(was_held) => if was_held { log("breaker: no longer holding {name}: it's halted") }
    :unchanged | :too_soon | :too_late => {}
  }
}

// Unlike the polling's lines, this one lets a panic in the log reach the clear's caller.
fn log_clear(name: Str) {
  Log.line("breaker: no longer holding {name}: its counts were cleared")
}

// A panic in the importer's log costs just this line. Unlike `tasks.isolated`, this doesn't wait,
// so no other stream or stop can come between a halt and its handler.
fn log(line: LogLine) {
  // The line is tried once at most, and only a panic keeps it from the log.
  claim Log.line.calls.size <= 1
  claim runs.call called
  claim if runs.call returned _ { Log.line.calls.size == 1 }

  runs.call(() => Log.line(line), () => {}) catch runs.Panicked(_) {}
}
