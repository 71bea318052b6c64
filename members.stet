// What's known of each registration, and which members of each channel are ready. Nothing here
// waits or uses a port.

// All streams share this, so a panic in the middle of a change would end the whole program.
must only panic explicitly

import tasks { Notify }
import ./counts { Counts, Window }

pub type State = watching | held | halted | stopped
pub data Status { state: State, counts: Counts }

// What a finished poll brought: a new report, a repeat, or no report. A new one comes with the
// stream's streaks, which are what its counts would be if it had never been cleared.
pub type Heard = counted(Counts) | repeat | nothing

// What that did to its stream's state. `:too_soon` changes nothing either, and is kept apart from
// `:unchanged` for the polling's proof, which knows nothing of clears. It lets that claim that a
// full bad window halts a stream with no channel unless the registry says that a clear was too
// recent.
pub type Verdict =
  | unchanged
  | held(ready: Size)  // A hold began, with only this many others ready.
  | improved           // A hold ended.
  | halted(was_held: Bool)
  | too_soon  // It has had less than a window of reports since it was cleared.
  | too_late  // The stream was halted or stopped already.

// What a clear did. The name is for the log.
pub type Clearing = cleared | ended_hold(name: Text) | too_late

// How many others have to be ready before a stream is halted. With no channel, it's 0.
pub type Quorum = Int where it >= 0

// A registration that's still being polled.
data Member {
  name: Text,
  channel: Notify?,
  order: Int,
  streaks: Counts = Counts {},
  since_clear: Size? = none,  // how many reports have been counted since it was last cleared
  has_report: Bool = false,   // whether its last finished poll brought one
  is_held: Bool = false,
}

fn Member.counts(self) -> Counts {
  if @since_clear is some(reports) { @streaks.of_latest(reports) } else { @streaks }
}

// This goes by the streaks, since a clear mustn't make a member ready.
fn Member.is_ready(self) -> Bool { @has_report and @streaks.loss == 0 }

fn Member.hear(edit self, heard: Heard) {
  @has_report = heard is not :nothing
  :counted(latest) = heard else return
  @streaks = latest
  if edit @since_clear is some(reports) { reports += 1 }
}

// Anyone may still have a copy of a registration that has ended, so its last status is kept for
// good. The commonest one is left out of `ended`, so that healthy streams come and go for free.
pub type Members {
  live: Map<Notify, Member> = Map(),
  ready: Map<Notify, Set<Notify>> = Map(),  // by channel, so that no poll has to visit the others
  ended: Map<Notify, Status> = Map(),
  added: Int = 0,
}
  // `ready` has just the ready members of each channel, and nothing is kept of a channel with none.
  claim every channel: Notify, key: Notify {
    is_listed(@ready, channel, key)
      == (@live.get(key) is some(member) and is_ready_in(member, channel))
  }

  claim every channel: Notify { listed_count(@ready, channel) == count_ready(@live, channel) }
  claim every _, keys in @ready { keys.size > 0 }

  // Whatever else it takes to be ready, viewers are never offered a member that's losing packets.
  claim every channel: Notify, key: Notify {
    if is_listed(@ready, channel, key) { @live.get(key)?.streaks.loss == 0 }
  }

  // A registration that has ended isn't live.
  claim every key, status in @ended { status.state is :halted | :stopped and not @live.has(key) }

const stopped_while_healthy = Status { state: :stopped, counts: Counts {} }

pub fn Members.new() -> Members { Members {} }

pub fn Members.add(edit self, key: Notify, name: Str, channel: Notify?) {
  // It's watched from zero, comes after all the others, and isn't ready yet.
  claim @live.get(key) == Member {
    name,
    channel,
    order: old @added,
    streaks: Counts { loss: 0, round_trip: 0 },
    since_clear: none,
    has_report: false,
    is_held: false,
  }

  claim @added > old @added
  claim are_others_unchanged(old self, self, key)

  if @live.has(key) or @ended.has(key) { panic("each registration has a new key") }
  @live[key] = Member { name, channel, order: @added }
  @added += 1
}

pub fn Members.status(self, key: Notify) -> Status {
  member = @live.get(key) else return @ended.get(key) else stopped_while_healthy
  Status { state: if member.is_held { :held } else { :watching }, counts: member.counts() }
}

pub fn Members.ready_names(self, channel: Notify) -> List<Text> {
  claim result.size == count_ready(@live, channel)
  claim every name in result {
    any _, member in @live { member.name == name and is_ready_in(member, channel) }
  }

  keys = @ready.get(channel) else return []
  var found = keys.map(key => (@live[key].order, @live[key].name))
  found.sort_by_int(((order, _)) => order)
  found.map(((_, name)) => name)
}

// Takes in a poll and decides in one step, so that two members can't each count on the other.
pub fn Members.record(
  edit self,
  key: Notify,
  heard: Heard,
  window: Window,
  needs: Quorum,
) -> Verdict {
  spec was = (old self).status(key)
  spec backups = others_ready(old @live, key)
  spec fresh = since_clear_with(heard, (old @live).get(key)?.since_clear)
  spec is_too_soon = fresh is some(reports) and reports < window

  // No stream is halted unless enough of the others are ready, and they're still ready afterward.
  claim if result is :halted(_) { backups >= needs }
  claim are_others_unchanged(old self, self, key)

  // It's halted, or else held, just when its own counted report leaves a full bad window. Until it
  // has had a window of reports since a clear, it stays as the clear left it.
  claim if was.state is :halted | :stopped {
    identical(self, old self)
  } else if heard is :counted(latest) {
    state: State = if is_too_soon {
      was.state
    } else if not heard.fills(window) {
      :watching
    } else if backups >= needs {
      :halted
    } else {
      :held
    }

    @status(key).state == state and are_counts_since_clear(@status(key).counts, latest, fresh)
  } else {
    @status(key) == was
  }

  claim result.is_true_to(was.state, @status(key).state, backups)
  claim (result is :too_soon)
    == (was.state is :watching | :held and heard is :counted(_) and is_too_soon)

  // It stays in its channel, where this poll decides whether it has a report. Only a counted report
  // moves its streaks, or adds to the reports since a clear.
  claim if @live.get(key) is some(member) {
    (old @live).get(key) is some(earlier)
      and (member.name, member.channel, member.order)
        == (earlier.name, earlier.channel, earlier.order)
      and member.has_report == (heard is :counted(_) | :repeat)
      and member.streaks == (if heard is :counted(latest) { latest } else { earlier.streaks })
      and member.since_clear == fresh
  }

  edit member = @live.get(key) else return :too_late
  member.hear(heard)
  set_ready(edit @ready, member.channel, key, member.is_ready())
  if heard is not :counted(_) { return :unchanged }
  if member.since_clear is some(reports) and reports < window { return :too_soon }

  was_held = member.is_held
  if not member.streaks.have_reached(window) {
    member.is_held = false
    return if was_held { :improved } else { :unchanged }
  }

  // Its own report was bad, so it isn't one of these.
  others = ready_count(@ready, member.channel)
  if others < needs {
    member.is_held = true
    return if was_held { :unchanged } else { :held(others) }
  }

  @end(key, :halted)
  :halted(was_held)
}

pub fn Members.clear(edit self, key: Notify) -> Clearing {
  spec was = (old self).status(key)

  // A live stream is watched from zero, and keeps its place. Any other is left as it is.
  claim if (old @live).get(key) is some(earlier) {
    @status(key) == Status { state: :watching, counts: Counts { loss: 0, round_trip: 0 } }
      and @live.get(key) == Member { ..earlier, since_clear: 0, is_held: false }
  } else {
    identical(self, old self)
  }

  claim match result {
    :cleared => was.state is :watching
    :ended_hold(name) => was.state is :held and (old @live).get(key)?.name == name
    :too_late => was.state is :halted | :stopped
  }

  // It makes no member ready or unready, and changes no other stream.
  claim identical(@ready, old @ready)
  claim are_others_unchanged(old self, self, key)

  edit member = @live.get(key) else return :too_late
  was_held = member.is_held
  member.since_clear = 0
  member.is_held = false
  if was_held { :ended_hold(member.name) } else { :cleared }
}

pub fn Members.stop(edit self, key: Notify) {
  // A halted stream stays halted, and either way it keeps its counts.
  spec was = (old self).status(key)

  claim @status(key).counts == was.counts
  claim if was.state is :halted {
    @status(key).state is :halted
  } else {
    @status(key).state is :stopped
  }

  claim are_others_unchanged(old self, self, key)

  @end(key, :stopped)
}

fn Members.end(edit self, key: Notify, state: State) {
  proved require state is :halted | :stopped

  member = @live.swap_remove(key) else return
  set_ready(edit @ready, member.channel, key, false)
  status = Status { state, counts: member.counts() }
  if status != stopped_while_healthy { @ended[key] = status }
}

fn ready_count(ready: Map<Notify, Set<Notify>>, channel: Notify?) -> Size {
  some(channel_key) = channel else return 0
  ready.get(channel_key)?.size else 0
}

fn set_ready(edit ready: Map<Notify, Set<Notify>>, channel: Notify?, key: Notify, is_ready: Bool) {
  some(channel_key) = channel else return
  if is_ready {
    ready.get_or_insert(channel_key, Set()).add(key)
  } else if edit ready.get(channel_key) is some(keys) {
    keys.swap_remove(key)
    if keys.is_empty() { ready.swap_remove(channel_key) }
  }
}

// The rest is the rules in their own words, for the claims.

// Only a live member can be ready. Its loss streak is above zero just if its last counted report
// had excessive loss.
spec fn is_ready_in(member: Member, channel: Notify) -> Bool {
  member.channel == channel and member.has_report and member.streaks.loss == 0
}

spec fn count_ready(live: Map<Notify, Member>, channel: Notify) -> Int {
  live.values().count(member => is_ready_in(member, channel))
}

// How many members of this one's channel are ready, not counting itself.
spec fn others_ready(live: Map<Notify, Member>, key: Notify) -> Int {
  member = live.get(key) else return 0
  channel = member.channel else return 0
  count_ready(live, channel) - if is_ready_in(member, channel) { 1 } else { 0 }
}

// How many reports have been counted since the latest clear, if any, once this poll is taken in.
spec fn since_clear_with(heard: Heard, earlier: Int?) -> Int? {
  reports = try earlier
  if heard is :counted(_) { reports + 1 } else { reports }
}

// Whether the counts are the streaks, cut back to the reports since any clear.
spec fn are_counts_since_clear(counts: Counts, streaks: Counts, since_clear: Int?) -> Bool {
  reports = since_clear else return counts == streaks
  counts.loss == min(streaks.loss, reports)
    and counts.round_trip == min(streaks.round_trip, reports)
}

spec fn is_listed(ready: Map<Notify, Set<Notify>>, channel: Notify, key: Notify) -> Bool {
  ready.get(channel) is some(keys) and keys.has(key)
}

spec fn listed_count(ready: Map<Notify, Set<Notify>>, channel: Notify) -> Int {
  ready.get(channel)?.size else 0
}

spec fn are_others_unchanged(earlier: Members, later: Members, key: Notify) -> Bool {
  every other: Notify {
    other == key
      or (later.live.get(other) == earlier.live.get(other)
        and later.ended.get(other) == earlier.ended.get(other))
  }
}

// The log and the handler go by the verdict, so it has to say how the state changed.
spec fn Verdict.is_true_to(self, was: State, now: State, backups: Int) -> Bool {
  match self {
    :unchanged | :too_soon => now == was and now is :watching | :held
    :held(ready) => was is :watching and now is :held and ready == backups
    :improved => was is :held and now is :watching
    :halted(false) => was is :watching and now is :halted
    :halted(true) => was is :held and now is :halted
    :too_late => was is :halted | :stopped
  }
}

internal spec fn Heard.fills(self, window: Int) -> Bool {
  self is :counted(latest) and latest.loss >= window and latest.round_trip >= window
}
