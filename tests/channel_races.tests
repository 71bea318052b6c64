// Members of one channel that degrade, leave, fail and are cleared at the same moment.

import breaker { Channel, Endpoints, Stream }
import system { FakeLog }
import tasks
import ./helpers { FakePlayer, Player, bad, endpoint, good, status, stream }

with breaker
with Player = FakePlayer {}, Log = FakeLog.new()

// Tells the player only if the viewers have nowhere to go.
fn check_backups(name: Str, channel: Channel) {
  if channel.ready().size < channel.needs { Player.halt(name) }
}

fn join_and_degrade(channel: Channel, name: Str) -> breaker.Registration {
  Endpoints.script(endpoint(name), [good, bad, bad])
  breaker.register(Stream { ..stream(name, 1), halt: () => check_backups(name, channel) }, channel)
}

test "in whatever order four members degrade, just as many are left as the channel needs" {
  news = Channel("news", needs: each(1, 2, 3))
  simulate(only: [], () => breaker.monitor(() => {
    members = ["a", "b", "c", "d"].map(name => join_and_degrade(news, name))
    _ = tasks.sleep(2.5s)
    expect members.count(member => member.status().state is :held) == news.needs
    expect members.count(member => member.status().state is :halted) == 4 - news.needs
    for member in members { member.unregister() }
  }))

  expect Player.halted.is_empty()
}

test "whichever polls are lost, late or panic as a member leaves, none is halted without a backup" {
  news = Channel("news")
  simulate(() => breaker.monitor(() => {
    members = ["a", "b", "c"].map(name => join_and_degrade(news, name))
    _ = tasks.sleep(1s)
    members[0].unregister()
    _ = tasks.sleep(2.5s)
    for member in members { member.unregister() }
    expect members.any(member => member.status().state is :stopped)
  }))

  expect Player.halt never called
}

test "members in two monitors stand in for one another" {
  news = Channel("news")
  states = simulate(only: [], () => tasks.map(["a", "b"], name => {
    var state = ""
    breaker.monitor(() => {
      member = join_and_degrade(news, name)
      _ = tasks.sleep(2.5s)
      state = member.status().state.name
      member.unregister()
    })

    state
  }))

  expect states.sorted() == ["halted", "held"] and Player.halted.is_empty()
}

test "a member that's cleared just as its window fills is either halted first, or starts afresh" {
  news = Channel("news")
  Endpoints.script(endpoint("a"), [bad, bad, bad])
  Endpoints.script(endpoint("b"), List.filled(3, each(good, bad)))
  simulate(only: [], () => breaker.monitor(() => {
    members = ["a", "b"].map(name => breaker.register(stream(name, 2), news))
    _ = tasks.sleep(1s)
    answers = tasks.map([0, 0, 1], index => members[index].clear())
    _ = tasks.sleep(500ms)
    found = members[0].status()
    if answers[0] or answers[1] {
      expect found == status(:watching, 0, 0) or found == status(:watching, 1, 1)
      expect answers[0] and answers[1] and Player.halted.is_empty()
    } else {
      expect found == status(:halted, 2, 2) and Player.halted == ["a"]
    }

    for member in members { member.unregister() }
  }))

  // Each hold was ended by just one of the clears.
  for name in ["a", "b"] {
    expect Log.lines.count(line => line.starts_with("breaker: holding {name}:"))
      == Log.lines.count(line => line.contains("{name}: its counts were cleared"))
  }
}
