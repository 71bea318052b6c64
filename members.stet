// What's known of each registration, and which members of each channel are ready. Nothing here
// waits or uses a port.

// All streams share this, so a panic in the middle of a change would end the whole program.
must only panic explicitly

import tasks { Notify }
import ./counts { Counts, Window }

pub type State = watching | held | halted | stopped
pub data Status { state: State, counts: Counts }

// What a finished poll brought: a new report, which left these counts, a repeat, or no report.
pub type Heard = counted(Counts) | repeat | nothing

// What that did to its stream's state.
pub type Verdict =
  | unchanged
  | held(ready: Size)  // A hold began, with only this many others ready.
  | improved           // A hold ended.
  | halted(was_held: Bool)
  | too_late  // The stream was halted or stopped already.

// A registration that's still being polled.
data Member {
  name: Text,
  channel: Notify?,
  order: Int,
  counts: Counts = Counts {},
  has_report: Bool = false,  // whether its last finished poll brought one
  is_held: Bool = false,
}

fn Member.is_ready(self) -> Bool { @has_report and not @counts.have_reached(1) }

// Anyone may still have a copy of a registration that has ended, so its last status is kept for
// good. The commonest one is left out of `ended`, so that healthy streams come and go for free.
pub type Members {
  live: Map<Notify, Member> = Map(),
  ready: Map<Notify, Set<Notify>> = Map(),  // by channel, so that no poll has to visit the others
  ended: Map<Notify, Status> = Map(),
  added: Int = 0,
}

const stopped_while_healthy = Status { state: :stopped, counts: Counts {} }

pub fn Members.new() -> Members { Members {} }

pub fn Members.add(edit self, key: Notify, name: Str, channel: Notify?) {
  if @live.has(key) or @ended.has(key) { panic("each registration has a new key") }
  @live[key] = Member { name, channel, order: @added }
  @added += 1
}

pub fn Members.status(self, key: Notify) -> Status {
  member = @live.get(key) else return @ended.get(key) else stopped_while_healthy
  Status { state: if member.is_held { :held } else { :watching }, counts: member.counts }
}

pub fn Members.ready_names(self, channel: Notify) -> List<Text> {
  keys = @ready.get(channel) else return []
  var found = keys.map(key => {
    member = @live.get(key) else panic("a ready member is live")
    (member.order, member.name)
  })

  found.sort_by_int(((order, _)) => order)
  found.map(((_, name)) => name)
}

fn Members.ready_count(self, channel: Notify?) -> Size {
  some(channel_key) = channel else return 0
  @ready.get(channel_key)?.size else 0
}

// Takes in a poll and decides in one step, so that two members can't each count on the other.
// `needs` is 0 for a stream with no channel.
pub fn Members.record(
  edit self,
  key: Notify,
  heard: Heard,
  window: Window,
  needs: Size,
) -> Verdict {
  edit member = @live.get(key) else return :too_late
  member.has_report = heard is not :nothing
  if heard is :counted(latest) { member.counts = latest }
  set_ready(edit @ready, member.channel, key, member.is_ready())
  if heard is not :counted(_) { return :unchanged }

  was_held = member.is_held
  member.is_held = member.counts.have_reached(window)
  if not member.is_held {
    return if was_held { :improved } else { :unchanged }
  }

  // Its own report was bad, so it isn't one of these.
  others = @ready_count(member.channel)
  if others < needs {
    return if was_held { :unchanged } else { :held(others) }
  }

  @end(key, :halted)
  :halted(was_held)
}

pub fn Members.stop(edit self, key: Notify) { @end(key, :stopped) }

fn Members.end(edit self, key: Notify, state: State) {
  member = @live.swap_remove(key) else return
  set_ready(edit @ready, member.channel, key, false)
  status = Status { state, counts: member.counts }
  if status != stopped_while_healthy { @ended[key] = status }
}

fn set_ready(edit ready: Map<Notify, Set<Notify>>, channel: Notify?, key: Notify, is_ready: Bool) {
  some(channel_key) = channel else return
  if is_ready {
    ready.get_or_insert(channel_key, Set()).add(key)
  } else if edit ready.get(channel_key) is some(keys) {
    keys.swap_remove(key)
    if keys.is_empty() { ready.swap_remove(channel_key) }
  }
}

internal spec fn Heard.fills(self, window: Int) -> Bool {
  self is :counted(latest) and latest.loss >= window and latest.round_trip >= window
}
