// What's known of each registration. Nothing here waits or uses a port.

// All streams share this, so a panic in the middle of a change would end the whole program.
must only panic explicitly

import tasks { Notify }
import ./counts { Counts, Window }

pub type State = watching | halted | stopped
pub data Status { state: State, counts: Counts }

// What a finished poll brought: a new report, which left these counts, a repeat, or no report.
pub type Heard = counted(Counts) | repeat | nothing

// What that did to its stream. With `too_late`, the stream was halted or stopped already.
pub type Verdict = unchanged | halted | too_late

// Anyone may still have a copy of a registration that has ended, so its last status is kept for
// good. The commonest one is left out of `ended`, so that healthy streams come and go for free.
pub type Members { live: Map<Notify, Status> = Map(), ended: Map<Notify, Status> = Map() }

const stopped_while_healthy = Status { state: :stopped, counts: Counts {} }

pub fn Members.new() -> Members { Members {} }

pub fn Members.add(edit self, key: Notify) {
  @live[key] = Status { state: :watching, counts: Counts {} }
}

pub fn Members.status(self, key: Notify) -> Status {
  @live.get(key) else @ended.get(key) else stopped_while_healthy
}

pub fn Members.record(edit self, key: Notify, heard: Heard, window: Window) -> Verdict {
  edit status = @live.get(key) else return :too_late
  :counted(latest) = heard else return :unchanged
  status.counts = latest
  if not latest.have_reached(window) { return :unchanged }
  @end(key, :halted)
  :halted
}

pub fn Members.stop(edit self, key: Notify) { @end(key, :stopped) }

fn Members.end(edit self, key: Notify, state: State) {
  last = @live.swap_remove(key) else return
  status = Status { state, counts: last.counts }
  if status != stopped_while_healthy { @ended[key] = status }
}
