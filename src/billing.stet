// Works out what a charge comes to, with credit for the unused days of the period that it replaces.
import time
import ./calendar { Days, Period, day }
import ./plans { Cents, Plan }

const seconds_per_day = 86_400

// How many days can be given at once.
pub type FreeDays = Int where 1 <= it <= 90

// A stretch of access to a plan. `cents` is what was paid for it, in money or in credit, and is 0
// for a trial. It has a `period` if it was paid for in months.
pub data Term {
  plan: Plan,
  ends: Moment,
  cents: Cents,
  period: Period? = none,
  free_from: Moment? = none,  // where it would end if no days had been given
} where (free_from else ends) <= ends

// A plan in months has no number of days until it has a period.
fn days_in(plan: Plan, period: Period?) -> Days? {
  if plan.days is some(days) { days } else { period?.days }
}

// The days that its cents paid for. A trial of a plan in months has none.
pub fn Term.days(self) -> Int { days_in(@plan, @period) else 0 }

// Where those days end. Any that were given come after them.
fn Term.paid_until(self) -> Moment { @free_from else @ends }

pub fn Term.starts(self) -> Moment { @paid_until() - day * @days() }

// Whether all the days that it was paid for come at or after `time`.
pub spec fn Term.is_from(self, time: Moment) -> Bool { time + day * @days() <= @paid_until() }

// Whether it was paid for in months, and ends on its billing day.
pub spec fn Term.is_on_its_day(self) -> Bool {
  @period is some(period) and calendar.falls_on(@ends, period.billing_day)
}

// Whether the calendar has dates for it, so that claims can speak of its months.
pub spec fn Term.has_dates(self) -> Bool {
  calendar.has_date(@starts()) and calendar.has_date(@ends)
}

// A Moment stops at the year 20,237, so a period that begins close to that is cut short.
pub spec fn is_before_year_20_000(time: Moment) -> Bool { time < Moment.epoch() + day * 6_585_322 }

// Returns a whole period. In months, its start sets the billing day.
pub fn Term.paid_from(start: Moment, plan: Plan) -> Term {
  claim result.plan == plan and result.cents == plan.cents and result.free_from is none
  claim if plan.days is some(days) { result.ends == start + day * days }
  claim if plan.months is some(months) and calendar.has_date(start) and result.has_dates() {
    result.period is some(period)
      and result.starts() == start
      and period.billing_day == time.date(start).day
      and period.fits(start, months)
      and not period.is_short()
      and result.is_on_its_day()
  }

  period = plan.months.map(months => calendar.whole_period(start, months))
  days = days_in(plan, period) else panic("a plan has days or months")
  Term { plan, ends: start + day * days, cents: plan.cents, period }
}

pub fn Term.with_free_days(self, days: FreeDays) -> Term {
  claim result.ends == @ends + day * days and result.ends >= @ends
  claim result.plan == @plan and result.cents == @cents and result.period == @period

  // The days that were paid for stay where they were, so the credit for them is the same.
  claim result.starts() == @starts()
  claim every time: Moment { result.unused_credit(time) == @unused_credit(time) }

  Term { ..self, ends: @ends + day * days, free_from: @paid_until() }
}

// Counts whole days that were paid for, so a day that has begun is used. A clock that has been set
// back can't make it more than the term ever had.
fn Term.unused_days(self, now: Moment) -> Int {
  claim 0 <= result <= @days()
  claim if now >= @paid_until() { result == 0 } else { day * result <= @paid_until() - now }
  claim result == @days() or day * (result + 1) > @paid_until() - now

  if now >= @paid_until() { return 0 }
  min((@paid_until() - now).seconds() / seconds_per_day, @days())
}

pub fn Term.unused_credit(self, now: Moment) -> Cents {
  // The credit is the unused days' share of what was paid, rounded down to a whole cent.
  claim if @days() > 0 {
    result * @days() <= @cents * @unused_days(now) < (result + 1) * @days()
  } else {
    result == 0
  }

  claim result <= @cents

  if @days() == 0 { return 0 }
  @cents * @unused_days(now) / @days()
}

// A short period costs its days' share of the plan's price, rounded down to a whole cent.
pub fn price(plan: Plan, period: Period?) -> Cents {
  claim if period is some(part) and part.is_short() {
    result * part.whole_days <= plan.cents * part.days < (result + 1) * part.whole_days
  } else {
    result == plan.cents
  }

  claim result <= plan.cents

  part = period else return plan.cents
  plan.cents * part.days / part.whole_days
}

// How a period's price is met. `credit_left` is carried over to later periods. In months, `period`
// is what it buys from the current term's end, and there's none for a whole one from the payment.
pub data Quote {
  plan: Plan,
  credit_used: Cents,
  to_charge: Cents,
  credit_left: Cents,
  period: Period? = none,
} where credit_used + to_charge == price(plan, period) and (period is none or plan.days is none)

// Prices a period of `plan` that replaces whatever is left of `current`.
pub fn quote(
  plan: Plan,
  current: Term,
  credit: Cents,
  now: Moment,
  period: Period? = none,
) -> Quote {
  require credit + current.cents <= plans.max_cents
  claim result.plan == plan and result.period == period

  // No credit is made up or lost, and a card is only charged once all of it is spent.
  claim result.credit_used + result.credit_left == credit + current.unused_credit(now)
  claim result.to_charge == 0 or result.credit_left == 0

  available = credit + current.unused_credit(now)
  cents = price(plan, period)
  credit_used = min(available, cents)
  Quote {
    plan,
    credit_used,
    to_charge: cents - credit_used,
    credit_left: available - credit_used,
    period,
  }
}

// Returns what it buys if it's paid for now. A renewal follows on from the last term. But nobody
// pays for days without the plan, or for a period that was over before it was collected.
pub fn Quote.term(self, replaces_from: Moment, keeps_plan: Bool, now: Moment) -> Term {
  claim result.plan == @plan and result.cents == @credit_used + @to_charge
  claim result.free_from is none

  // It's the period that was quoted, or else a whole one from the payment, at the whole price.
  claim if is_before_year_20_000(max(replaces_from, now)) {
    if keeps_plan and days_in(@plan, @period) is some(days) and now < replaces_from + day * days {
      result.starts() == replaces_from and result.period == @period
    } else if @period is some(period) and period.is_short() {
      result.starts() == max(replaces_from, now) and result.period == period
    } else {
      result == Term.paid_from(max(replaces_from, now), @plan)
    }
  }

  starts = max(replaces_from, now)
  if keeps_plan and days_in(@plan, @period) is some(days) and now < replaces_from + day * days {
    return @term_until(replaces_from + day * days)
  }

  // A short period's price only pays for that many days, however late they start.
  if @period is some(period) and period.is_short() {
    return @term_until(starts + day * period.days)
  }

  Term.paid_from(starts, @plan)
}

fn Quote.term_until(self, ends: Moment) -> Term {
  Term { plan: @plan, ends, cents: @credit_used + @to_charge, period: @period }
}
