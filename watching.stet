// A stream's life in the background, from its first poll to its handler.

part of breaker

// The stream gets a run of its own, which ends when it's halted or unregistered, or at a stop.
fn start_watching(take stream: Stream, channel: Channel?, key: tasks.Notify) {
  _ = runs.start(() => {
    _entry = enter(key, stream.name, channel?.key)
    _on_stop = runs.on_exit(() => stop(key))  // at once, even if a provider is slow to give up
    tasks.cancel_when(
      () => if wait_to_begin() { watch(stream, channel, key, start_handler) },
      () => { _ = key.wait_until(() => is_stopped(key)) },
    )
  })
}

// The prover can't count calls in a function that starts a run, so that step is handed in. The
// exceptions are for a stream that a handler registers, which has a `watch` of its own.
fn watch(stream: Stream, channel: Channel?, key: tasks.Notify, start: later fn(Stream)) {
  // A stream is watched until the registry halts it. With no channel, that's once it has degraded.
  // Its handler is started then, only then, and just once.
  claim halt called or (was_told_to_stop() and not is_due(stream, channel)) except [watch]
  claim before halt(_, _) { has_degraded(stream) and halt never called } except [watch]
  claim before halt(_, _) { is_halted() } except [watch]

  // Its endpoint isn't dialed afterward. A handler may dial what it likes.
  claim before Endpoints.fetch(_) { halt never called } except [watch, start]

  if poll_until_halted(stream, channel, key) { halt(stream, start) }
}

// This and `call_handler` are functions so that claims can name them.
fn halt(stream: Stream, start: later fn(Stream)) { start(stream) }

// A handler gets no second try. So it has a run of its own, which `unregister` can't interrupt, and
// it's given time to finish when the monitor stops.
fn start_handler(stream: Stream) {
  _ = runs.start(() => {
    handler = runs.start(() => {
      claim call_handler.calls.size == 1 except [start_handler]

      as_cleanup(() => call_handler(stream))
    })

    note_stop_during(handler)
  })
}

fn call_handler(stream: Stream) { stream.halt() }
