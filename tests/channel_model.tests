// Compares channels with a plain reading of their rules, on generated scripts.

import breaker { Channel, Endpoints, Reply, State, Status, Stream }
import system { FakeLog }
import tasks
import ./helpers { FakePlayer, Player, monitor_for, numbered, status, stream }

with breaker
with Player = FakePlayer {}, Log = FakeLog.new()

// What happens to a member in one second. With `again`, its relay repeats its last report.
type Step = good | lossy | slow | bad | also_bad | again | down | leave
type Small = Int where 1 <= it <= 2
type Rounds = List<[Step; 4]> where it.size <= 12

// After a member's step, any one of the members may be cleared.
data Turn { step: Step, cleared: Index? = none }
type Index = Int where 0 <= it <= 3
type Turns = List<[Turn; 4]> where it.size <= 12

const stale_after = 3

// The model keeps no counts and no list of who's ready. It looks back over each member's reports.
data Modeled {
  reports: List<(Step, Int)> = [],  // those that were counted, each with its round
  fresh: List<Step> = [],           // those that were counted since its latest clear
  has_report: Bool = false,
  state: State = :watching,
}

fn Step.is_lossy(self) -> Bool { self is :lossy | :bad | :also_bad }
fn Step.is_slow(self) -> Bool { self is :slow | :bad | :also_bad }
fn Step.is_bad(self) -> Bool { @is_lossy() and @is_slow() }

fn Modeled.is_live(self) -> Bool { @state is :watching | :held }

fn Modeled.ends_badly(self, size: Size) -> Bool {
  @fresh.size >= size and @fresh.last_items(size).all(Step.is_bad)
}

fn Modeled.is_ready(self) -> Bool {
  @is_live() and @reports.last() is some(last) and not last.0.is_lossy() and @has_report
}

fn Modeled.streak(self, is_excessive: fn(Step) -> Bool) -> Size {
  @fresh.reversed().find_where(step => not is_excessive(step)) else @fresh.size
}

fn Modeled.status(self) -> Status {
  status(@state, @streak(Step.is_lossy), @streak(Step.is_slow))
}

fn Modeled.reply(self, step: Step, round: Int) -> Reply {
  if step is :down | :leave { return :unreachable }
  (sent, number) = if step is :again {
    @reports.last() else return :unreachable
  } else {
    (step, round)
  }

  numbered(
    number,
    if sent.is_lossy() { 0.2 } else { 0.0 },
    if sent.is_slow() { 800.0 } else { 20.0 },
  )
}

data Model {
  window: Small,
  needs: Small,
  members: List<Modeled> = List.filled(4, Modeled {}),
  lines: List<Text> = [],
  halted: List<Text> = [],
}

fn Model.ready(self) -> List<Text> {
  [0, 1, 2, 3].filter(i => @members[i].is_ready()).map(i => "m{i}")
}

fn Model.apply(edit self, index: Int, step: Step, round: Int) {
  name = "m{index}"
  others = @ready().count(other => other != name)
  edit member = @members[index]
  if not member.is_live() { return }
  match step {
    :leave => member.state = :stopped
    :down => member.has_report = false
    :again => member.has_report = member.reports.any(r => round - r.1 < stale_after)
    else => {
      member.has_report = true
      member.reports.push((step, round))
      member.fresh.push(step)
      was_held = member.state is :held
      if not member.ends_badly(@window) {
        member.state = :watching
        if was_held {
          @lines.push("breaker: no longer holding {name}: it has improved")
        }
      } else if others >= @needs {
        member.state = :halted
        @halted.push(name)
        if was_held {
          @lines.push("breaker: no longer holding {name}: it's halted")
        }
      } else if not was_held {
        member.state = :held
        @lines.push("breaker: holding {name}: news has {others} ready and needs {@needs}")
      }
    }
  }
}

fn Model.clear(edit self, index: Int) -> Bool {
  edit member = @members[index]
  if not member.is_live() { return false }
  if member.state is :held {
    @lines.push("breaker: no longer holding m{index}: its counts were cleared")
  }

  member.state = :watching
  member.fresh = []
  true
}

// The members take turns, a quarter of a second apart, and are looked at after each turn.
fn expect_as_modeled(rounds: [[Turn; 4]], window: Small, needs: Small) {
  news = Channel("news", needs)
  var model = Model { window, needs }, registrations = List<breaker.Registration>()
  expect monitor_for(1m, () => {
    for round, turns in rounds {
      for index, turn in turns {
        step = turn.step
        member = Stream { ..stream("m{index}", window), stale_after: stale_after * 1s }
        Endpoints.script(member.endpoint, [model.members[index].reply(step, round)])
        if round == 0 { registrations.push(breaker.register(member, news)) }
        if step is :leave { registrations[index].unregister() }
        _ = tasks.sleep(if round == 0 and index == 3 { 125ms } else { 250ms })

        model.apply(index, step, round)
        if turn.cleared is some(other) and other < registrations.size {
          expect registrations[other].clear() == model.clear(other)
        }

        expect news.ready() == model.ready() and Player.halted == model.halted
        expect Log.lines.filter(line => line.contains("holding")) == model.lines
        for i, registration in registrations {
          expect registration.status() == model.members[i].status()
        }
      }
    }

    for registration in registrations { registration.unregister() }
  })
}

test "a channel's members are ready, held and halted just when the model says" (
  rounds: Rounds,
  window: Small,
  needs: Small,
) {
  turns = rounds.map(steps => [
    Turn { step: steps[0] },
    Turn { step: steps[1] },
    Turn { step: steps[2] },
    Turn { step: steps[3] },
  ])
  expect_as_modeled(turns, window, needs)
}

test "members that are cleared at any time keep to the model too" (
  rounds: Turns,
  window: Small,
  needs: Small,
) {
  expect_as_modeled(rounds, window, needs)
}
