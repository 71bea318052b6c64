// Compares the package with a plain reading of the spec, on generated scripts.

import breaker { Endpoints, Reply }
import ./helpers { FakePlayer, Player, dials, endpoint, monitor_for, script, stream }

with breaker
with Player = FakePlayer {}

type Level = under | at | over | far_over
type Number = Int where 0 <= it <= 2
data Reading { loss: Level, round_trip: Level, number: Number? }
type Step = reading(Reading) | bad | garbled | unreachable | silent
type Steps = List<Step> where it.size <= 24
type SmallWindow = Int where 1 <= it <= 4
data Script { window: SmallWindow, steps: Steps }
type Scripts = List<Script> where it.size <= 3

// Few generated readings are bad in both ways, so `:bad` makes that common.
fn Step.as_reading(self) -> Reading? {
  match self {
    :reading(reading) => reading
    :bad => Reading { loss: :over, round_trip: :over, number: none }
    :garbled | :unreachable | :silent => none
  }
}

fn Step.reply(self) -> Reply {
  if @as_reading() is some(reading) {
    loss = ["0", "0.05", "0.051", "1"][Int(reading.loss)]
    ms = ["0", "300", "300.5", "60000"][Int(reading.round_trip)]
    sequence = if reading.number is some(number) { "{number}" } else { "null" }
    return :body("\{\"loss_fraction\":{loss},\"round_trip_ms\":{ms},\"sequence\":{sequence}}")
  }

  if self is :garbled { :body("\{") } else if self is :silent { :silent } else { :unreachable }
}

// The model keeps no counts. It looks back over the reports after each one, and returns the number
// of the dial that should halt the stream.
fn modeled_halting_dial(script: Script) -> Int? {
  var readings = List<Reading>()
  for index, step in script.steps {
    reading = step.as_reading() else continue
    is_known = readings.last()?.number == reading.number or readings.last_items(64).has(reading)
    if reading.number is not none and is_known { continue }
    readings.push(reading)
    latest = readings.last_items(script.window)
    are_all_bad = latest.all(r => r.loss is :over | :far_over and r.round_trip is :over | :far_over)
    if latest.size == script.window and are_all_bad { return index + 1 }
  }

  none
}

fn register_all(scripts: [Script]) {
  for index, script in scripts {
    Endpoints.script(endpoint("{index}"), script.steps.map(step => step.reply()))
    _ = breaker.register(stream("{index}", script.window))
  }
}

fn expect_halts_as_modeled(scripts: [Script]) {
  _ = monitor_for(3m, () => register_all(scripts))
  for index, script in scripts {
    halts = Player.halted.count(name => name == "{index}")
    dialed = dials("{index}")
    if modeled_halting_dial(script) is some(dial) {
      expect halts == 1 and dialed == dial
    } else {
      expect halts == 0 and dialed > script.steps.size
    }
  }
}

test "streams that run side by side are each halted just when the model says" (scripts: Scripts) {
  expect_halts_as_modeled(scripts)
}

// There are only six of these, so old ones often come back.
data Cached { number: Number, is_bad: Bool }
type Replays = List<Cached> where it.size <= 24

fn Cached.step(self) -> Step {
  level: Level = if @is_bad { :over } else { :under }
  :reading(Reading { loss: level, round_trip: level, number: @number })
}

test "however caches replay reports, a stream is halted just when the model says" (
  replays: Replays,
) {
  steps = replays.map(cached => cached.step())
  expect_halts_as_modeled([2, 3, 4].map(window => Script { window, steps }))
}
