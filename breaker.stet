// Halts a media stream once its loss and its round-trip time have both stayed excessive for a full
// window of reports. Call `register` for each stream, inside `monitor`. A stream in a channel is
// held instead, for as long as its viewers would have nowhere to go.

pub module

part registry

import json
import runs
import tasks
import web { Http }
import ./counts
import ./members { Clearing, Heard, Members, Quorum, Verdict }
import ./report { Recent, Report }

pub type Fraction = report.Fraction
pub type RoundTrip = counts.RoundTrip
pub type Thresholds = counts.Thresholds
pub type Window = counts.Window
pub type Counts = counts.Counts
pub type State = members.State
pub type Status = members.Status
pub type Period = Duration where it > 0s

// How many other members of a channel have to be ready before one is halted.
pub type Needs = Int where it >= 1

// The most bytes that a report's body may have. Larger ones would hold up other streams' polls.
const max_body = 262_144

// The relays' report endpoints.
pub port Endpoints {
  // Gets the endpoint's latest report, or says why it couldn't. The caller limits the wait.
  fetch(endpoint: Url) dials endpoint within forever -> body(List<u8>) | unreachable(Text)
}

default Endpoints = OverHttp {}

// Fetches each report with a GET. The body of any response but a 2xx isn't a report.
pub data OverHttp {}

pub OverHttp is Endpoints {
  fn fetch(self, endpoint: Url) -> Endpoints.fetch uses tasks, Clock, Http.send {
    // It makes at most one request, and passes on the body of a 2xx and of nothing else.
    claim before Http.send(url, _, request) {
      url == endpoint and is_plain_get(request) and Http.send never called
    }

    claim every Http.send(_, _, _) returned sent { is_answer_to(result, sent) }
    claim if result is :body(_) { Http.send called }
    claim web.send called  // That sends nothing if the time has already run out.

    // The stream's own timeout applies, which may be longer than the client's default. A body may
    // end with a bare close, even over TLS, since a report that's cut short doesn't parse.
    match web.send(endpoint, web.Request {
      timeout: forever,
      max_body,
      allow_close_delimited: true,
    }) {
      :response(response) if response.ok() => :body(response.body)
      :response(response) => :unreachable("status {response.status}")
      :too_large(status, :body) =>
        :unreachable("status {status}, with a body that's too large: over {max_body} bytes")
      :timed_out | :canceled(_) => :canceled
      other => :unreachable(other.describe())
    }
  }
}

pub data Stream {
  name: Text,  // for the log, which leaves out the endpoint since that may hold a stream key
  endpoint: Url,
  thresholds: Thresholds,
  window: Window,
  halt: later fn(),
  interval: Period = 1s,  // from the end of one poll to the start of the next
  timeout: Period = 5s,  // how long a poll waits before it takes the endpoint to be unreachable
  stale_after: Period = 30s,  // how long it may go without a new report before repeats are logged
}

// A group of streams that stand in for one another. Its copies are all the same channel.
pub type Channel { key: tasks.Notify, pub readonly name: Text, pub readonly needs: Needs }

// Makes a channel that's separate from every other, whatever its name, which is for the log. It may
// be called outside `monitor`.
pub fn Channel.new(name: Str, needs: Needs = 1) -> Channel uses tasks {
  Channel { key: tasks.Notify.new(), name, needs }
}

// The names of its ready members, in the order of their registration.
pub fn Channel.ready(self) -> List<Text> uses Registry { ready_names(@key) }

// A stream that has been registered. Dropping this doesn't stop the polling.
pub type Registration { key: tasks.Notify }

// Runs `body`, which registers the streams. Returns once `body` has returned and every stream has
// been halted or unregistered. If `body` fails, all polling stops. So it does if the caller is
// canceled, once `body` has returned.
pub fn monitor<E>(body: scope fn() fails E) fails E uses tasks {
  // A cancel stops the runs without telling any code in the scope, so a task outside it listens.
  with Cancel = CancelFlag {} {
    tasks.cancel_when(
      () => runs.scope(() => run_body(body)),
      () => {
        _ = tasks.sleep(forever)
        Cancel.note()
      },
    )
  }
}

shared port Cancel = CancelFlag { note, has_come }

type CancelFlag { is_set: Bool = false }

fn CancelFlag.note(edit self) { @is_set = true }
fn CancelFlag.has_come(self) -> Bool { @is_set }

fn run_body<E>(body: fn() fails E) fails E {
  body() catch e {
    refuse_new_streams()
    runs.stop_all()  // Otherwise the failure would wait for every healthy stream, forever.
    fail e
  }

  // From now on a cancel is a stop, and new streams are refused after that too.
  runs.after_each_turn(_ => if Cancel.has_come() { runs.stop_all() })
}

// Starts to poll a stream's endpoint in the background. Call it at any time inside `monitor`, even
// from a halt handler. Once the monitor has stopped, the stream is never polled. In a channel, it's
// halted only while enough of the other members are ready.
pub fn register(take stream: Stream, channel: Channel? = none) -> Registration
    uses tasks, Log, Endpoints.fetch, Clock, Registry {
  key = tasks.Notify.new()
  if is_monitor_stopped() { return Registration { key } }

  _ = runs.start(() => {
    _entry = enter(key, stream.name, channel?.key)
    _on_stop = runs.on_exit(() => stop(key))  // at once, even if a provider is slow to give up
    tasks.cancel_when(
      () => if wait_to_begin() { watch(stream, channel, key, start_handler) },
      () => { _ = key.wait_until(() => is_stopped(key)) },
    )
  })

  Registration { key }
}

// Returns false if the stream has been unregistered already, or the monitor has stopped.
fn wait_to_begin() -> Bool {
  // Until a run has waited, a panic in it would end the caller too. This also lets `monitor` note
  // a cancel that has only just come.
  if not pause(0s) { return false }

  // After a stop, this sets off another sweep of the runs. It comes after the pause so that streams
  // which were registered together are stopped together, since each sweep visits every run.
  runs.note_change()
  runs.end_turn() catch runs.Stopped(_) { return false }
  true
}

// A stop only reaches the runs that there are, and any that's finishing may register more.
fn refuse_new_streams() { runs.after_each_turn(_ => runs.stop_all()) }

// Stops the polling without halting the stream, as when its broadcast has ended. It does nothing
// to a stream that's already halted or unregistered.
pub fn Registration.unregister(self) uses tasks, Registry {
  stop(@key)
  @key.wake_all()
}

// Sets both counts to zero and ends any hold, as after a repair. Returns false, and does nothing,
// if the stream is halted or stopped. It may be called at any time, even outside `monitor`.
pub fn Registration.clear(self) -> Bool uses Log, Registry {
  // It clears this stream once, says whether it could, and logs a line just if that ended a hold.
  claim before clear(cleared) { cleared == @key and clear never called }
  claim last clear returned answer and result == (answer is not :too_late)
  claim Log.line.calls.size == if clear returned :ended_hold(_) { 1 } else { 0 }

  clearing = clear(@key)
  if clearing is :ended_hold(name) {
    Log.line("breaker: no longer holding {name}: its counts were cleared")
  }

  clearing is not :too_late
}

// The stream's state and its two counts. It may be asked at any time, even outside `monitor`.
pub fn Registration.status(self) -> Status uses Registry { status(@key) }

// The prover can't count calls in a function that starts a run, so that step is handed in. The
// exceptions are for a stream that a handler registers, which has a `watch` of its own.
fn watch(stream: Stream, channel: Channel?, key: tasks.Notify, start: later fn(Stream)) {
  // A stream is watched until the registry halts it. With no channel, that's once it has degraded.
  // Its handler is started then, only then, and just once.
  claim halt called or (was_canceled() and not is_due(stream, channel)) except [watch]
  claim before halt(_, _) { has_degraded(stream) and halt never called } except [watch]
  claim before halt(_, _) { is_halted() } except [watch]

  // Its endpoint isn't dialed afterward. A handler may dial what it likes.
  claim before Endpoints.fetch(_) { halt never called } except [watch, start]

  if poll_until_halted(stream, channel, key) { halt(stream, start) }
}

// This and `call_handler` are functions so that claims can name them.
fn halt(stream: Stream, start: later fn(Stream)) { start(stream) }

// Returns true once the stream is halted, or false if it's unregistered first.
fn poll_until_halted(stream: Stream, channel: Channel?, key: tasks.Notify) -> Bool {
  // It takes a full window of bad reports, and there's no poll after the one that halts it.
  claim result == is_due(stream, channel)
  claim if result { has_degraded(stream) and is_halted() }
  claim before poll(_, _) { not is_due(stream, channel) }
  claim before Endpoints.fetch(dialed) { dialed == stream.endpoint and not is_due(stream, channel) }

  // Just those reports are counted, each once and in order, so a repeat changes neither count.
  claim before Counts.add(_, added, _) {
    identical(reports_so_far().get(Counts.add.calls.size), added)
  }

  // Every dial is a poll's, so no answer is left out of that.
  claim never uses Endpoints.fetch except [poll]

  // However long an endpoint is down or sends nonsense, that alone never halts its stream.
  claim if result { has_sent_bad_report(stream.thresholds) }

  // The stream's own timing applies, and only a cancel makes it give up.
  claim before poll(_, timeout) { timeout == stream.timeout }
  claim before pause(time) { time == stream.interval }
  claim result or was_canceled()

  // The log is told of every poll that isn't canceled: whether it brought a report, and whether the
  // one before it did. So a relay that keeps repeating itself is logged, once.
  claim before log_change(name, was_heard, problem) {
    polls = polls_so_far()
    name == stream.name
      and was_heard == is_heard(polls[..polls.size - 1], stream.stale_after)
      and (problem is none) == is_heard(polls, stream.stale_after)
  }

  // So is the registry, along with the streaks that a new report left, and this stream's own
  // settings.
  claim before record(recorded, heard, window, needs) {
    recorded == key
      and window == stream.window
      and needs == (channel?.needs else 0)
      and is_latest_poll(heard, stream)
  }

  claim before pause(_) { record.calls.size == poll.calls.size }

  // Each verdict on a member is logged, after any line that its reports have resumed.
  claim before log_hold(name, group, verdict) {
    name == stream.name
      and group == channel
      and last record returned recorded
      and recorded == verdict
      and log_change.calls.size == poll.calls.size
  }

  claim before pause(_) {
    log_hold.calls.size == if channel is none { 0 } else { poll.calls.size }
  }

  claim if result {
    log_hold.calls.size == if channel is none { 0 } else { poll.calls.size }
  }

  claim never uses Log except [log_change, log_hold, poll]
  claim never uses Log except [log, poll]  // which is where a panic is caught
  claim before pause(_) { log_change.calls.size == poll.calls.size }
  claim if result { log_change.calls.size == poll.calls.size }

  var counted = Counts {}, recent = Recent {}, was_usable = true
  var counted_at = MonotonicTime.distant_past()
  loop {
    invariant counted.describe(reports_so_far(), stream.thresholds)
    invariant channel is not none or not counted.have_reached(stream.window) or is_too_soon()
    invariant not is_halted() and not is_too_late()
    invariant Counts.add.calls.size == reports_so_far().size
    invariant identical(recent.reports, reports_so_far()[max(0, reports_so_far().size - 64)..])
    invariant log_change.calls.size == poll.calls.size and record.calls.size == poll.calls.size
    invariant log_hold.calls.size == if channel is none { 0 } else { poll.calls.size }
    invariant was_usable == is_heard(polls_so_far(), stream.stale_after)
    invariant counted_at == last_counted_at(polls_so_far())

    polled = poll(stream.endpoint, stream.timeout, key) else return false
    var heard: Heard = :repeat
    if polled is :report(latest, arrived) and not latest.repeats(recent) {
      counted.add(latest, stream.thresholds)
      recent.add(latest)
      counted_at = arrived
      heard = :counted(counted)
    }

    problem = polled.problem(counted_at, stream.stale_after)
    if problem is not none { heard = :nothing }
    verdict = record(key, heard, stream.window, channel?.needs else 0)
    if verdict is :too_late { return false }

    log_change(stream.name, was_usable, problem)
    was_usable = problem is none

    if channel is some(group) { log_hold(stream.name, group, verdict) }
    if verdict is :halted(_) { return true }
    if not pause(stream.interval) { return false }
  }
}

// Returns false if the run is canceled.
fn pause(time: Duration) -> Bool { tasks.sleep(time) is :woke }

// A handler gets no second try. So it has a run of its own, which `unregister` can't interrupt, and
// it's given time to finish when the monitor stops.
fn start_handler(stream: Stream) {
  _ = runs.start(() => {
    handler = runs.start(() => {
      claim call_handler.calls.size == 1 except [start_handler]

      as_cleanup(() => call_handler(stream))
    })

    // Only the monitor's stop ends this wait early. The handler's own run can't hear of that.
    handler.wait() catch runs.Stopped(_) {
      note_late(handler)
      refuse_new_streams()
    }
  })
}

fn call_handler(stream: Stream) { stream.halt() }

type Poll = report(Report, arrived: MonotonicTime) | unusable(LogLine) | stopped(LogLine)

// Returns none if the stream has been unregistered, or it's canceled even as a report arrives.
fn poll(endpoint: Url, timeout: Period, key: tasks.Notify) -> Poll? {
  // A poll is one dial. Unless it's cut off, it brings a report just if the answer was one.
  claim Endpoints.fetch.calls.size <= 1
  claim if result is some(polled) and polled is not :stopped(_) {
    any Endpoints.fetch(_) returned answer { polled.is_true_to(answer) }
  }

  // A panic in a provider costs one poll. Otherwise it would leave the stream unwatched.
  polled: Poll? = tasks.isolated(() => {
    // The cancel that follows `unregister` may still be on its way.
    if is_stopped(key) { none } else { fetch_report(endpoint, timeout) }
  }) catch tasks.StopReport(e) {
    :stopped("the poll was stopped: {e}")
  }

  if tasks.is_canceled() { none } else { polled }
}

fn fetch_report(endpoint: Url, timeout: Period) -> Poll {
  claim last Endpoints.fetch returned answer and result.is_true_to(answer)

  match tasks.limit_waits(timeout, () => Endpoints.fetch(endpoint)) {
    :body(body) if body.size > max_body => :unusable("the body is too large: over {max_body} bytes")
    :body(body) => {
      arrived = Clock.monotonic()
      found = Report.parse(body) catch json.Error(e) { return :unusable("malformed report: {e}") }
      :report(found, arrived)
    }
    :unreachable(reason) => :unusable("unreachable: {reason}")
    :timed_out | :canceled => :unusable("no answer within {timeout}")
    :malformed => :unusable("the call broke")
  }
}

// Why the log takes this for a poll that brought no report, if it does. `counted_at` is when the
// last counted report arrived, which may be this one, so only a repeat can be stale.
fn Poll.problem(self, counted_at: MonotonicTime, stale_after: Period) -> LogLine? {
  match self {
    :unusable(reason) | :stopped(reason) => reason
    :report(_, arrived) if arrived - counted_at >= stale_after => "only repeats for {stale_after}"
    :report(_, _) => none
  }
}

// A stream with no reports can't be halted, so the operator has to hear of it. Only changes are
// logged, since an endpoint may be down for hours.
fn log_change(name: Str, was_usable: Bool, problem: LogLine?) {
  claim log.calls.size == if was_usable == (problem is none) { 0 } else { 1 }

  match problem {
    some(reason) => if was_usable { log("breaker: no reports for {name}: {reason}") }
    none => if not was_usable { log("breaker: reports for {name} have resumed") }
  }
}

fn log_hold(name: Str, channel: Channel, verdict: Verdict) {
  claim log.calls.size == if verdict is :held(_) | :improved | :halted(true) { 1 } else { 0 }

  match verdict {
    :held(ready) =>
      log("breaker: holding {name}: {channel.name} has {ready} ready and needs {channel.needs}")
    :improved => log("breaker: no longer holding {name}: it has improved")
    :halted(was_held) => if was_held { log("breaker: no longer holding {name}: it's halted") }
    :unchanged | :too_soon | :too_late => {}
  }
}

// A panic in the importer's log costs just this line. Unlike `tasks.isolated`, this doesn't wait,
// so no other stream or stop can come between a halt and its handler.
fn log(line: LogLine) {
  // The line is tried once at most, and only a panic keeps it from the log.
  claim Log.line.calls.size <= 1
  claim runs.call called
  claim if runs.call returned _ { Log.line.calls.size == 1 }

  runs.call(() => Log.line(line), () => {}) catch runs.Panicked(_) {}
}

// Whether it follows no redirect, sets no time limit of its own, and reads a whole body up to the
// limit and no further, even if only a close marks its end.
spec fn is_plain_get(request: web.Request) -> Bool {
  request.method == "GET"
    and request.max_redirects == 0
    and request.timeout == forever
    and request.max_body == 262_144
    and request.allow_close_delimited
    and not (request.truncate_body or request.status_only)
}

spec fn is_answer_to(answer: Endpoints.fetch, sent: Http.send) -> Bool {
  if sent is :ok(:response(response)) and 200 <= response.status <= 299 {
    answer is :body(body) and body == response.body
  } else {
    answer is not :body(_)
  }
}

// An answer is a report only if it has a body, and that is within the limit and well formed.
spec fn report_in(answer: Endpoints.fetch) -> Report? {
  if answer is :body(body) and body.size <= 262_144 and Report.parse(body) returns found {
    found
  } else {
    none
  }
}

spec fn Poll.is_true_to(self, answer: Endpoints.fetch) -> Bool {
  if report_in(answer) is some(sent) {
    self is :report(found, _) and identical(found, sent)
  } else {
    self is :unusable(_)
  }
}

spec fn has_sent_bad_report(thresholds: Thresholds) -> Bool {
  any Endpoints.fetch(_) returned answer {
    report_in(answer) is some(sent) and counts.is_degraded([sent], thresholds, 1)
  }
}

// The reports that these polls brought, leaving out repeats.
spec fn distinct_reports(polls: [Poll?]) -> [Report] {
  // No numbered report comes again until 64 others have.
  claim every i in 0..result.size, j in i + 1..min(i + 65, result.size) {
    result[j].sequence is none or result[i] != result[j]
  }

  latest = polls.last() else return []
  earlier = distinct_reports(polls[..polls.size - 1])
  some(:report(found, _)) = latest else return earlier
  if is_repeat(found, earlier) { earlier } else { earlier + [found] }
}

spec fn is_repeat(found: Report, counted: [Report]) -> Bool {
  number = found.sequence else return false
  counted.last()?.sequence == number or any i in max(0, counted.size - 64)..counted.size {
    counted[i].sequence == number
      and counted[i].loss_fraction == found.loss_fraction
      and counted[i].round_trip_ms == found.round_trip_ms
  }
}

spec fn last_counted_at(polls: [Poll?]) -> MonotonicTime {
  latest = polls.last() else return MonotonicTime.distant_past()
  earlier = polls[..polls.size - 1]
  if latest is some(:report(found, arrived)) and not is_repeat(found, distinct_reports(earlier)) {
    arrived
  } else {
    last_counted_at(earlier)
  }
}

// Whether the latest poll, if there is one, brought a new report or a repeat that isn't stale yet.
spec fn is_heard(polls: [Poll?], stale_after: Duration) -> Bool {
  latest = polls.last() else return true
  earlier = polls[..polls.size - 1]
  some(:report(found, arrived)) = latest else return false
  not is_repeat(found, distinct_reports(earlier))
    or arrived - last_counted_at(earlier) < stale_after
}

// Whether this says what the latest poll brought. A repeat always follows a counted report.
spec fn is_latest_poll(heard: Heard, stream: Stream) -> Bool {
  polls = polls_so_far()
  is_new = reports_so_far().size > distinct_reports(polls[..polls.size - 1]).size
  match heard {
    :counted(latest) => is_new and latest.describe(reports_so_far(), stream.thresholds)
    :repeat => not is_new and is_heard(polls, stream.stale_after) and reports_so_far().size > 0
    :nothing => not is_new and not is_heard(polls, stream.stale_after)
  }
}

spec fn polls_so_far() -> [Poll?] { poll.calls.map(call => call.result else none) }

spec fn reports_so_far() -> [Report] { distinct_reports(polls_so_far()) }

spec fn has_degraded(stream: Stream) -> Bool {
  counts.is_degraded(reports_so_far(), stream.thresholds, stream.window)
}

spec fn is_halted() -> Bool { record returned :halted(_) }

// Whether its handler should be started. With no channel, that takes only a full bad window since
// any clear.
spec fn is_due(stream: Stream, channel: Channel?) -> Bool {
  is_halted()
    or (channel is none and has_degraded(stream) and not is_too_soon() and not is_too_late())
}

// Whether its last counted report left it with less than a window of them since a clear.
spec fn is_too_soon() -> Bool {
  was_last_too_soon(Registry.record.calls.map(call => (call.args.heard, call.result)))
}

spec fn was_last_too_soon(recorded: [(Heard, Verdict?)]) -> Bool {
  (heard, verdict) = recorded.last() else return false
  if heard is :counted(_) {
    verdict == :too_soon
  } else {
    was_last_too_soon(recorded[..recorded.size - 1])
  }
}

// Whether the stream was unregistered, or the monitor stopped, before a poll could be recorded.
spec fn is_too_late() -> Bool { record returned :too_late }

spec fn was_canceled() -> Bool { poll returned none or pause returned false or is_too_late() }
