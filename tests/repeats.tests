// A numbered report that comes again is counted only once.

import breaker { Endpoints, Reply }
import ./helpers {
  Book, Entries, FakePlayer, Player, TimedLog, bad, bad_numbered, dials, endpoint, garbled,
  good_numbered, halting_dial, monitor_for, now, numbered, status, status_of, stream,
}

with breaker
with Player = FakePlayer {}, Book = Entries {}, Log = TimedLog { started: Clock.monotonic() }

test "one bad report that's fetched again and again counts once" {
  report = bad_numbered(7)
  expect halting_dial(2, [report, report, :unreachable, report]) is none
}

test "a report with a new number counts, even if that's lower" {
  expect halting_dial(3, [7, 7, 8, 8, 8, 0, 1].map(bad_numbered)) == 6
}

test "a report's number can be any 64-bit integer, and its neighbor is a new report" {
  number = each(Int.min_value(), -1, 1 << 32, 1 << 53, Int.max_value() - 1)
  expect halting_dial(2, [number, number, number + 1].map(bad_numbered)) == 3
}

test "two caches that take turns don't fill a window with two reports" {
  expect halting_dial(5, [7, 8, 7, 8, 7, 8, 9, 10, 11].map(bad_numbered)) == 9
}

test "a cache that's stuck on a good report doesn't keep a degraded stream on the air" {
  replies = [2, 3, 4].flat_map(number => [good_numbered(1), bad_numbered(number)])
  expect halting_dial(3, replies) == 6
}

test "a restarted relay is heard, though it uses the same numbers again" {
  expect halting_dial(3, [1, 2, 3].map(good_numbered) + [1, 2, 3].map(bad_numbered)) == 6
}

test "a restarted relay's exact copies reset no count, so one bad report then halts its stream" {
  opening = [1, 2].map(good_numbered)
  Endpoints.script(endpoint("a"), opening + [3, 4].map(bad_numbered))
  Endpoints.script(endpoint("a"), opening + [numbered(3, 0.3, 900.0)])
  expect monitor_for(1m, () => Book.put("a", breaker.register(stream("a", 3))))
  expect now() == 6s and dials("a") == 7 and status_of("a") == status(:halted, 3, 3)
  expect Player.halted == ["a"] and Log.lines.is_empty()
}

test "an earlier number is a new report if either reading differs" {
  changed = each(numbered(1, 0.21, 800.0), numbered(1, 0.2, 800.5))
  expect halting_dial(3, [bad_numbered(1), bad_numbered(2), changed]) == 3
}

test "the last counted number is a repeat whatever its readings" {
  expect halting_dial(2, [bad_numbered(1), good_numbered(1), bad_numbered(2)]) == 3
}

test "readings are compared as numbers, however they're written" {
  again: Reply = :body(`{"sequence": 1, "round_trip_ms": 2e1, "loss_fraction": -0.0, "via": "b"}`)
  expect halting_dial(2, [good_numbered(1), bad_numbered(2), again, bad_numbered(3)]) == 4
}

fn bad_reports_up_to(last: Int) -> List<Reply> { List.filled_by(last, i => bad_numbered(i + 1)) }

test "the 64th last counted report is still a repeat" {
  expect halting_dial(65, bad_reports_up_to(64) + [1, 65].map(bad_numbered)) == 66
}

test "the 65th last counted report is too far back, and counts again" {
  expect halting_dial(66, bad_reports_up_to(65) + [bad_numbered(1)]) == 66
}

test "reports with no number are among the last 64 too" {
  (between, window) = each((63, 65), (64, 66))
  replies = [bad_numbered(1)].list() + List.filled(between, bad) + [bad_numbered(1), bad, bad]
  expect halting_dial(window, replies) == 66
}

test "repeats and gaps don't push a report out of the last 64" {
  filler = List.filled(100, each(bad_numbered(2), garbled))
  expect halting_dial(3, bad_reports_up_to(2) + filler + [1, 3].map(bad_numbered)) == 104
}
