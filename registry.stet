// What the streams share, with each other and with whoever asks. It outlasts any monitor.

part of breaker

// A registration's key is its identity, and is woken when it's unregistered.
port Registry {
  add(key: tasks.Notify, name: Str, channel: tasks.Notify?)

  record(key: tasks.Notify, heard: Heard, window: Window, needs: Quorum) -> Verdict
    claim if result is :halted(_) { heard.fills(window) }
    claim if needs == 0 and heard.fills(window) { result is :halted(_) | :too_soon | :too_late }

  clear(key: tasks.Notify) -> Clearing
  stop(key: tasks.Notify)
  status(key: tasks.Notify) readonly -> Status
  ready_names(channel: tasks.Notify) readonly -> List<Text>

  // These keep the late handlers for stopping.stet, which says why they're here.
  note_late(run_number: Int)
  is_late(run_number: Int) readonly -> Bool
}

default Registry = InMemory.new()

// It's locked so that monitors can run on several cores.
pub locked type InMemory { members: Members, late_handlers: Set<Int> = Set() }

pub fn InMemory.new() -> InMemory { InMemory { members: Members.new() } }

pub InMemory is Registry {
  fn add(edit self, key: tasks.Notify, name: Str, channel: tasks.Notify?) {
    @members.add(key, name, channel)
  }

  fn record(edit self, key: tasks.Notify, heard: Heard, window: Window, needs: Quorum) -> Verdict {
    @members.record(key, heard, window, needs)
  }

  fn clear(edit self, key: tasks.Notify) -> Clearing { @members.clear(key) }
  fn stop(edit self, key: tasks.Notify) { @members.stop(key) }
  fn status(self, key: tasks.Notify) -> Status { @members.status(key) }
  fn ready_names(self, channel: tasks.Notify) -> List<Text> { @members.ready_names(channel) }
  fn note_late(edit self, run_number: Int) { @late_handlers.add(run_number) }
  fn is_late(self, run_number: Int) -> Bool { @late_handlers.has(run_number) }
}

// Each call of the port is in an `atomic` block, which can't be cut off. A simulation takes a bare
// call for one that can, and would end the stream's run there.

// A panic in the monitor's body ends its runs without their `on_exit`, but this cleanup still runs.
unique type Entry { key: tasks.Notify } cleanup stop(key)

fn enter(key: tasks.Notify, name: Str, channel: tasks.Notify?) -> Entry {
  atomic Registry { Registry.add(key, name, channel) }
  Entry { key }
}

fn record(key: tasks.Notify, heard: Heard, window: Window, needs: Quorum) -> Verdict {
  atomic Registry { Registry.record(key, heard, window, needs) }
}

fn clear(key: tasks.Notify) -> Clearing {
  atomic Registry { Registry.clear(key) }
}

fn stop(key: tasks.Notify) {
  atomic Registry { Registry.stop(key) }
}

fn status(key: tasks.Notify) -> Status {
  atomic Registry { Registry.status(key) }
}

fn is_stopped(key: tasks.Notify) -> Bool { status(key).state is :stopped }

fn ready_names(channel: tasks.Notify) -> List<Text> {
  atomic Registry { Registry.ready_names(channel) }
}
