// The payment service's HTTP API, which README.md describes.
import json { Json }
import web
import ./cards { Decline }
import ./charges { Call, Outcome }

pub const call_timeout = 10s

const usual_pause = 1s
const longest_pause = 1h

pub type Service { api: web.Client }

// The client has no `retry`, since only the book may decide to call again.
pub fn configured() -> Service {
  api = web.from_env(url: "PAYMENTS_URL", bearer: "PAYMENTS_TOKEN")
  Service { api: web.Client { ..api, timeout: call_timeout } }
}

// Whatever isn't a clear outcome or a rejection is a silence, even an error that seems to say that
// nothing was done. `pause` is how long the service should be left alone, if it's overloaded or
// unreachable.
pub type Reply = ended(Outcome) | rejection(status: u16) | silence(problem: Text, pause: Duration)

data ChargeBody is Json { key: Text, customer: Text, period: Int, card: Text, cents: Int }
data ResolutionBody is Json { key: Text }
data OutcomeBody is Json { status: Status, reason: Text? }
type Status = approved | declined | voided

pub fn Service.send(self, call: Call) -> Reply {
  // Only a resolution can void a charge, or a service that voided each one would get no rest.
  claim if call is :charge(_) and result is :ended(outcome) { outcome is :approved | :declined(_) }

  result = match call {
    :charge(charge) => {
      body = ChargeBody {
        key: charge.key(),
        customer: charge.customer,
        period: charge.period,
        card: charge.card,
        cents: charge.quote.to_charge,
      }

      @api.send("/charges", web.Request { method: "POST", body: :json(json.encode(body)) })
    }
    :resolve(charge) => {
      body = ResolutionBody { key: charge.key() }
      @api.send("/resolutions", web.Request { method: "POST", body: :json(json.encode(body)) })
    }
  }

  match result {
    :response(response) => reply_from(response, call, Clock.now())
    :not_sent(_) => :silence(result.describe(), usual_pause)
    else => :silence(result.describe(), 0s)
  }
}

fn reply_from(response: web.Response, call: Call, now: Moment) -> Reply {
  // No other status counts against a card, and nor does any status of a resolution.
  claim (result is :rejection(_)) == (call is :charge(_) and response.status is 400 | 402 | 422)

  if call is :charge(_) and response.status is 400 | 402 | 422 {
    return :rejection(response.status)
  }

  if not response.ok() {
    is_overloaded = response.status is 429 | 503
    pause = if is_overloaded {
      response.retry_after(now, longest_pause) else usual_pause
    } else {
      0s
    }

    return :silence("status {response.status}", pause)
  }

  body = json.try_decode<OutcomeBody>(response.lossy_text())
    else return :silence("an unreadable answer", 0s)
  match body.status {
    :approved => :ended(:approved)
    :declined => :ended(:declined(Decline.from_name(body.reason else "") else :do_not_honor))
    :voided if call is :resolve(_) => :ended(:voided)
    :voided => :silence("voided as it arrived", 0s)
  }
}
