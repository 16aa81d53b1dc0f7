import ./billing { Quote }
import ./charges { Charge }
import ./samples { on_day, premium }

const upgrade = Charge {
  customer: "ann",
  period: 2,
  attempt: 1,
  card: "visa",
  quote: Quote { plan: premium, credit_used: 600, to_charge: 1200, credit_left: 0 },
  replaces_from: on_day(10),
}

fn service() -> Service {
  Service { api: web.Client { site: web.site("https://pay.example") } }
}

fn Reply.parts(self) -> (CallEnd, Text, Duration) {
  (@ending, @problem.map(problem => problem.unquoted()) else "", @pause)
}

fn reply_to(status: u16, body: Str) -> (CallEnd, Text, Duration) {
  var http = web.FakeHttp { replies: [web.reply(status, body)] }
  with Http = edit http { service().send(:charge(upgrade)).parts() }
}

test reply_to {
  200, `{"status":"approved"}`                    => (:outcome(:approved), "", 0s)
  200, `{"status":"voided"}`                      => (:silence, "voided as it arrived", 0s)
  200, `{"status":"declined","reason":"closed"}`  => (:outcome(:declined(:closed)), "", 0s)
  200, `{"status":"declined","reason":"eclipse"}` => (:outcome(:declined(:do_not_honor)), "", 0s)
  200, `{"status":"declined"}`                    => (:outcome(:declined(:do_not_honor)), "", 0s)
  200, `{"status":"pending"}`                     => (:silence, "an unreadable answer", 0s)
  200, `{"status":"appro`                         => (:silence, "an unreadable answer", 0s)
  400, `{"status":"approved"}`                    => (:rejection, "rejected with status 400", 0s)
  402, ""                                         => (:rejection, "rejected with status 402", 0s)
  422, ""                                         => (:rejection, "rejected with status 422", 0s)
  401, ""                                         => (:silence, "status 401", 0s)
  404, ""                                         => (:silence, "status 404", 0s)
  500, `{"status":"voided"}`                      => (:silence, "status 500", 0s)
  429, ""                                         => (:silence, "status 429", 1s)
  503, ""                                         => (:silence, "status 503", 1s)
}

test "a resolution can void a charge" {
  var http = web.FakeHttp { replies: [web.reply(200, `{"status":"voided"}`)] }
  with Http = edit http {
    expect service().send(:resolve(upgrade)).parts() == (:outcome(:voided), "", 0s)
  }
}

test "no status of a resolution is a rejection" {
  status: u16 = each(400, 402, 422)
  var http = web.FakeHttp { replies: [web.reply(status, "")] }
  with Http = edit http {
    expect service().send(:resolve(upgrade)).parts() == (:silence, "status {status}", 0s)
  }
}

test "a charge is sent once, for what's left after credit, and then resolved by its key" {
  var http = web.FakeHttp { replies: [:timed_out, web.reply(429, "", [("retry-after", "30")])] }
  with Http = edit http {
    expect service().send(:charge(upgrade)).ending is :silence
    expect service().send(:resolve(upgrade)).parts() == (:silence, "status 429", 30s)
  }

  expect http.sent.map(sent => "{sent.url} {sent.body.utf8_lossy()}") == [
    `https://pay.example/charges {"key":"ann:2:1","customer":"ann","period":2,"card":"visa","cents":1200}`,
    `https://pay.example/resolutions {"key":"ann:2:1"}`,
  ]
}
