// Works out what a charge comes to, with credit for the unused days of the period that it replaces.
import ./plans { Cents, Plan }

pub const day = 24h
const seconds_per_day = 86_400

// A stretch of access to a plan. `cents` is what was paid for it, in money or in credit, and is 0
// for a trial.
pub data Term { plan: Plan, ends: Moment, cents: Cents }

// Whether all the days that it was paid for come at or after `time`.
pub spec fn Term.is_from(self, time: Moment) -> Bool { time + day * @plan.days <= @ends }

// A Moment stops at the year 20,237, so a period that begins close to that is cut short.
pub spec fn is_before_year_20_000(time: Moment) -> Bool { time < Moment.epoch() + day * 6_585_322 }

pub fn Term.paid_from(start: Moment, plan: Plan) -> Term {
  claim result.plan == plan and result.cents == plan.cents

  Term { plan, ends: start + day * plan.days, cents: plan.cents }
}

// Counts whole days, so a day that has begun is used. A clock that has been set back can't make it
// more than the term ever had.
fn Term.unused_days(self, now: Moment) -> Int {
  claim 0 <= result <= @plan.days
  claim if now >= @ends { result == 0 } else { day * result <= @ends - now }
  claim result == @plan.days or day * (result + 1) > @ends - now

  if now >= @ends { return 0 }
  min((@ends - now).seconds() / seconds_per_day, @plan.days)
}

pub fn Term.unused_credit(self, now: Moment) -> Cents {
  // The credit is the unused days' share of what was paid, rounded down to a whole cent.
  claim result * @plan.days <= @cents * @unused_days(now) < (result + 1) * @plan.days
  claim result <= @cents

  @cents * @unused_days(now) / @plan.days
}

// How a plan's price is met. `credit_left` is carried over to later periods.
pub data Quote { plan: Plan, credit_used: Cents, to_charge: Cents, credit_left: Cents }
  where credit_used + to_charge == plan.cents

// Prices a period of `plan` that replaces whatever is left of `current`.
pub fn quote(plan: Plan, current: Term, credit: Cents, now: Moment) -> Quote {
  require credit + current.cents <= plans.max_cents
  claim result.plan == plan

  // No credit is made up or lost, and a card is only charged once all of it is spent.
  claim result.credit_used + result.credit_left == credit + current.unused_credit(now)
  claim result.to_charge == 0 or result.credit_left == 0

  available = credit + current.unused_credit(now)
  credit_used = min(available, plan.cents)
  Quote {
    plan,
    credit_used,
    to_charge: plan.cents - credit_used,
    credit_left: available - credit_used,
  }
}
