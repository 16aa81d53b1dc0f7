// The payment service's HTTP API, which README.md describes.
import json { Json }
import web
import ./cards { Decline }
import ./charges { Call, CallEnd, Outcome }

pub const call_timeout = 10s

const usual_pause = 1s
const longest_pause = 1h

pub type Service { api: web.Client }

// The client has no `retry`, since only the book may decide to call again.
pub fn configured() -> Service {
  api = web.from_env(url: "PAYMENTS_URL", bearer: "PAYMENTS_TOKEN")
  Service { api: web.Client { ..api, timeout: call_timeout } }
}

// Whatever isn't a clear outcome or a rejection is a silence, even an error that seems to say that
// nothing was done.
pub data Reply {
  ending: CallEnd,
  problem: LogLine? = none,  // why there's no outcome
  pause: Duration = 0s,  // how long to leave the service alone, if it's overloaded or unreachable
}

fn answered(outcome: Outcome) -> Reply { Reply { ending: :outcome(outcome) } }

fn rejected(status: u16) -> Reply {
  Reply { ending: :rejection, problem: some("rejected with status {status}") }
}

fn silent(problem: Str, pause: Duration) -> Reply {
  Reply { ending: :silence, problem: some("{problem}"), pause }
}

data ChargeBody is Json { key: Text, customer: Text, period: Int, card: Text, cents: Int }
data ResolutionBody is Json { key: Text }
data OutcomeBody is Json { status: Status, reason: Text? }
type Status = approved | declined | voided

pub fn Service.send(self, call: Call) -> Reply {
  // Only a resolution can void a charge, or a service that voided each one would get no rest.
  claim if call is :charge(_) and result.ending is :outcome(outcome) {
    outcome is :approved | :declined(_)
  }

  result = match call {
    :charge(charge) => {
      body = ChargeBody {
        key: charge.key(),
        customer: charge.customer,
        period: charge.period,
        card: charge.card,
        cents: charge.quote.to_charge,
      }

      @api.send("/charges", web.Request { method: "POST", body: :json(json.encode(body)) })
    }
    :resolve(charge) => {
      body = ResolutionBody { key: charge.key() }
      @api.send("/resolutions", web.Request { method: "POST", body: :json(json.encode(body)) })
    }
  }

  match result {
    :response(response) => reply_from(response, call, Clock.now())
    :not_sent(_) => silent(result.describe(), usual_pause)
    else => silent(result.describe(), 0s)
  }
}

fn reply_from(response: web.Response, call: Call, now: Moment) -> Reply {
  // No other status counts against a card, and nor does any status of a resolution.
  claim (result.ending is :rejection) == (call is :charge(_) and response.status is 400 | 402 | 422)

  if call is :charge(_) and response.status is 400 | 402 | 422 { return rejected(response.status) }

  if not response.ok() {
    is_overloaded = response.status is 429 | 503
    pause = if is_overloaded {
      response.retry_after(now, longest_pause) else usual_pause
    } else {
      0s
    }

    return silent("status {response.status}", pause)
  }

  body = json.try_decode<OutcomeBody>(response.lossy_text())
    else return silent("an unreadable answer", 0s)
  match body.status {
    :approved => answered(:approved)
    :declined => answered(:declined(Decline.from_name(body.reason else "") else :do_not_honor))
    :voided if call is :resolve(_) => answered(:voided)
    :voided => silent("voided as it arrived", 0s)
  }
}
