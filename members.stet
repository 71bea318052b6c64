// What's known of each registration, and which members of each channel are ready. Nothing here
// waits or uses a port.

// All streams share this, so a panic in the middle of a change would end the whole program.
must only panic explicitly

import tasks { Notify }
import ./counts { Counts, Window }

pub type State = watching | halted | stopped
pub data Status { state: State, counts: Counts }

// What a finished poll brought: a new report, which left these counts, a repeat, or no report.
pub type Heard = counted(Counts) | repeat | nothing

// What that did to its stream. With `too_late`, the stream was halted or stopped already.
pub type Verdict = unchanged | halted | too_late

// A registration that's still being polled.
data Member {
  name: Text,
  channel: Notify?,
  order: Int,
  counts: Counts = Counts {},
  has_report: Bool = false,  // whether its last finished poll brought one
}

fn Member.is_ready(self) -> Bool { @has_report and not @counts.have_reached(1) }

// Anyone may still have a copy of a registration that has ended, so its last status is kept for
// good. The commonest one is left out of `ended`, so that healthy streams come and go for free.
pub type Members {
  live: Map<Notify, Member> = Map(),
  ready: Map<Notify, Set<Notify>> = Map(),  // by channel, so that no poll has to visit the others
  ended: Map<Notify, Status> = Map(),
  added: Int = 0,
}

const stopped_while_healthy = Status { state: :stopped, counts: Counts {} }

pub fn Members.new() -> Members { Members {} }

pub fn Members.add(edit self, key: Notify, name: Str, channel: Notify?) {
  if @live.has(key) or @ended.has(key) { panic("each registration has a new key") }
  @live[key] = Member { name, channel, order: @added }
  @added += 1
}

pub fn Members.status(self, key: Notify) -> Status {
  member = @live.get(key) else return @ended.get(key) else stopped_while_healthy
  Status { state: :watching, counts: member.counts }
}

pub fn Members.ready_names(self, channel: Notify) -> List<Text> {
  keys = @ready.get(channel) else return []
  var found = keys.map(key => {
    member = @live.get(key) else panic("a ready member is live")
    (member.order, member.name)
  })

  found.sort_by_int(((order, _)) => order)
  found.map(((_, name)) => name)
}

pub fn Members.record(edit self, key: Notify, heard: Heard, window: Window) -> Verdict {
  edit member = @live.get(key) else return :too_late
  member.has_report = heard is not :nothing
  if heard is :counted(latest) { member.counts = latest }
  set_ready(edit @ready, member.channel, key, member.is_ready())

  if heard is not :counted(_) or not member.counts.have_reached(window) { return :unchanged }
  @end(key, :halted)
  :halted
}

pub fn Members.stop(edit self, key: Notify) { @end(key, :stopped) }

fn Members.end(edit self, key: Notify, state: State) {
  member = @live.swap_remove(key) else return
  set_ready(edit @ready, member.channel, key, false)
  status = Status { state, counts: member.counts }
  if status != stopped_while_healthy { @ended[key] = status }
}

fn set_ready(edit ready: Map<Notify, Set<Notify>>, channel: Notify?, key: Notify, is_ready: Bool) {
  some(channel_key) = channel else return
  if is_ready {
    ready.get_or_insert(channel_key, Set()).add(key)
  } else if edit ready.get(channel_key) is some(keys) {
    keys.swap_remove(key)
    if keys.is_empty() { ready.swap_remove(channel_key) }
  }
}
