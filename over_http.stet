// The default provider of `Endpoints`.

part of breaker

pub OverHttp is Endpoints {
  fn fetch(self, endpoint: Url) -> Endpoints.fetch uses tasks, Clock, Http.send {
    // It makes at most one request, and passes on the body of a 2xx and of nothing else.
    claim before Http.send(url, _, request) {
      url == endpoint and is_plain_get(request) and Http.send never called
    }

    claim every Http.send(_, _, _) returned sent { is_answer_to(result, sent) }
    claim if result is :body(_) { Http.send called }
    claim web.send called  // That sends nothing if the time has already run out.

    // The stream's own timeout applies, which may be longer than the client's default. A body may
    // end with a bare close, even over TLS, since a report that's cut short doesn't parse.
    match web.send(endpoint, web.Request {
      timeout: forever,
      max_body,
      allow_close_delimited: true,
    }) {
      :response(response) if response.ok() => :body(response.body)
      :response(response) => :unreachable("status {response.status}")
      :too_large(status, :body) =>
        :unreachable("status {status}, with a body that's too large: over {max_body} bytes")
      :timed_out | :canceled(_) => :canceled
      other => :unreachable(other.describe())
    }
  }
}

// Whether it follows no redirect, sets no time limit of its own, and reads a whole body up to the
// limit and no further, even if only a close marks its end.
spec fn is_plain_get(request: web.Request) -> Bool {
  request.method == "GET"
    and request.max_redirects == 0
    and request.timeout == forever
    and request.max_body == 262_144
    and request.allow_close_delimited
    and not (request.truncate_body or request.status_only)
}

spec fn is_answer_to(answer: Endpoints.fetch, sent: Http.send) -> Bool {
  if sent is :ok(:response(response)) and 200 <= response.status <= 299 {
    answer is :body(body) and body == response.body
  } else {
    answer is not :body(_)
  }
}
