// Members of one channel that degrade, leave and fail at the same moment.

import breaker { Channel, Endpoints, Stream }
import tasks
import ./helpers { FakePlayer, Player, bad, endpoint, good, stream }

with breaker
with Player = FakePlayer {}

// Tells the player only if the viewers have nowhere to go.
fn check_backups(name: Str, channel: Channel) {
  if channel.ready().size < channel.needs { Player.halt(name) }
}

fn join(channel: Channel, name: Str) -> breaker.Registration {
  Endpoints.script(endpoint(name), [good, bad, bad])
  breaker.register(Stream { ..stream(name, 1), halt: () => check_backups(name, channel) }, channel)
}

test "in whatever order four members degrade, just as many are left as the channel needs" {
  news = Channel("news", needs: each(1, 2, 3))
  simulate(only: [], () => breaker.monitor(() => {
    members = ["a", "b", "c", "d"].map(name => join(news, name))
    _ = tasks.sleep(2.5s)
    expect members.count(member => member.status().state is :held) == news.needs
    expect members.count(member => member.status().state is :halted) == 4 - news.needs
    for member in members { member.unregister() }
  }))

  expect Player.halted.is_empty()
}

test "whichever polls are lost, late or panic as a member leaves, none is halted without a backup" {
  news = Channel("news")
  simulate(() => breaker.monitor(() => {
    members = ["a", "b", "c"].map(name => join(news, name))
    _ = tasks.sleep(1s)
    members[0].unregister()
    _ = tasks.sleep(2.5s)
    for member in members { member.unregister() }
    expect members.any(member => member.status().state is :stopped)
  }))

  expect Player.halt never called
}

test "members in two monitors stand in for one another" {
  news = Channel("news")
  states = simulate(only: [], () => tasks.map(["a", "b"], name => {
    var state = ""
    breaker.monitor(() => {
      member = join(news, name)
      _ = tasks.sleep(2.5s)
      state = member.status().state.name
      member.unregister()
    })

    state
  }))

  expect states.sorted() == ["halted", "held"] and Player.halted.is_empty()
}
