// These tests leave `Endpoints` to its default, and fake the HTTP below it.

import breaker
import web { Http }
import ./helpers { FakePlayer, Player, bad_report, good_report, monitor_for, stream }

with Http = web.FakeHttp {}, Player = FakePlayer {}

test "each poll is a GET of the stream's endpoint" {
  Http.by_url["http://relay.example/a"] = web.reply(200, bad_report)
  expect monitor_for(1m, () => { _ = breaker.register(stream("a", 2)) })
  expect Player.halted == ["a"]
  expect Http.sent.map(sent => "{sent.method} {sent.url}")
    == ["GET http://relay.example/a", "GET http://relay.example/a"]
}

test "a call that doesn't end in a 2xx changes neither count, whatever its body" {
  body = each(good_report, bad_report)
  gap: web.SendResult = each(
    web.reply(302, body),
    web.reply(404, body),
    web.reply(503, body),
    :timed_out,
    :invalid("no such scheme"),
  )
  Http.replies = [web.reply(200, bad_report), gap, web.reply(200, bad_report)]
  expect monitor_for(1m, () => { _ = breaker.register(stream("a", 2)) })
  expect Http.sent.size == 3
}

// A 204 has no body.
test "any 2xx can bring a report" {
  Http.replies = [web.reply(each(200, 201, 202, 203, 206, 299), bad_report)]
  expect monitor_for(1s, () => { _ = breaker.register(stream("a", 1)) })
  expect Player.halted == ["a"]
}

test "a report with other fields is read up to 262,144 bytes, and no further" {
  size = each(1000, 262_144, 262_145, 16 << 20, (16 << 20) + 1)
  start = bad_report.trim_suffix("}") + `, "padding": "`
  Http.replies = [web.reply(200, start + "x".repeat(size - start.size - 2) + `"}`)]
  _ = monitor_for(1s, () => { _ = breaker.register(stream("a", 1)) })
  expect Player.halted.size == if size <= 262_144 { 1 } else { 0 }
}
