// Plans, times and a slow calendar that the tests share.
import time
import ./plans { Catalog, Plan }

// These are in days.
pub const basic = Plan { name: "basic", cents: 900, days: 30 }
pub const premium = Plan { name: "premium", cents: 1800, days: 30, trial_days: 7 }
pub const yearly = Plan { name: "yearly", cents: 9000, days: 365 }
pub const weekly = Plan { name: "weekly", cents: 300, days: 7 }

// These are in months.
pub const monthly = Plan { name: "monthly", cents: 900, months: 1 }
pub const monthly_premium = Plan { name: "monthly_premium", cents: 1800, months: 1, trial_days: 7 }
pub const annual = Plan { name: "annual", cents: 9000, months: 12 }

pub const all_plans: List<Plan> = [basic, premium, yearly, weekly, monthly, monthly_premium, annual]
pub const catalog = Catalog { plans: [basic, premium, yearly] }

// That catalog's plans after a move to months, at the same prices, and one more.
pub const in_months = Catalog {
  plans: [
    Plan { ..basic, days: none, months: 1 },
    Plan { ..premium, days: none, months: 1 },
    Plan { ..yearly, days: none, months: 12 },
    Plan { name: "quarterly", cents: 2500, months: 3 },
  ],
}

// The same move with a rise in prices, which customers who have a plan already don't pay.
pub const dearer_in_months = Catalog {
  plans: in_months.plans.map(plan => Plan { ..plan, cents: plan.cents + 200 }),
}

pub fn on_day(number: Int) -> Moment { Moment.epoch() + 24h * number }

// Returns 09:00 on a date such as "2027-03-01".
pub fn on(date: Str) -> Moment { time.parse("{date}T09:00:00Z") else panic("that's no date") }

fn is_billing_day(moment: Moment, billing_day: Int) -> Bool {
  date = time.date(moment)
  date.day == billing_day or (date.day < billing_day and time.date(moment + 24h).day == 1)
}

// Returns when the whole period that began on the latest billing day begins and ends.
pub fn walk_period(start: Moment, months: Int, billing_day: Int) -> (Moment, Moment) {
  var began = start
  while not is_billing_day(began, billing_day) { began -= 24h }
  var ends = began
  for _ in 0..months {
    ends += 24h
    while not is_billing_day(ends, billing_day) { ends += 24h }
  }

  (began, ends)
}
