// The plans that customers can choose from.
import json { Json }

pub const max_cents = 100_000_000_000
const max_days = 36_500
const max_months = 1200

pub type Cents = Int where 0 <= it <= max_cents
pub type PeriodDays = u16 where 1 <= it <= max_days
pub type PeriodMonths = u16 where 1 <= it <= max_months
pub type TrialDays = u16 where 0 <= it <= max_days
pub type PlanName = Text where not it.is_empty(), "can't be blank"

// `cents` is the price of one whole billing period, which lasts for `days` or `months`.
pub data Plan {
  name: PlanName,
  cents: Cents,
  days: PeriodDays? = none,
  months: PeriodMonths? = none,
  trial_days: TrialDays = 0,
} where (days is none) != (months is none), "needs either days or months"

pub data Catalog { plans: List<Plan> } where has_distinct_names(plans)

// A Plan keeps its counts in 16 bits, since each account has several. The plans file's are read as
// Ints, or one that didn't fit would be told a u16's range.
type ListedDays = Int where 1 <= it <= max_days
type ListedMonths = Int where 1 <= it <= max_months
type ListedTrialDays = Int where 0 <= it <= max_days

data ListedPlan {
  name: PlanName,
  cents: Cents,
  days: ListedDays? = none,
  months: ListedMonths? = none,
  trial_days: ListedTrialDays = 0,
} where (days is none) != (months is none), "needs either days or months"

fn ListedPlan.plan(self) -> Plan {
  Plan {
    name: @name,
    cents: @cents,
    days: @days.map(days => PeriodDays(days)),
    months: @months.map(months => PeriodMonths(months)),
    trial_days: TrialDays(@trial_days),
  }
}

pub type PlansFile { plans: List<ListedPlan> }
  where has_distinct_names(plans.map(listed => listed.plan())), "two plans have the same name"

pub PlansFile is Json

pub fn PlansFile.catalog(self) -> Catalog { Catalog { plans: @plans.map(listed => listed.plan()) } }

fn has_distinct_names(plans: [Plan]) -> Bool {
  plans.all(plan => plans.count(other => other.name == plan.name) == 1)
}

pub fn Catalog.find(self, name: Str) -> Plan? {
  copy try @plans.first_where(plan => plan.name == name)
}

// Returns the plan for a customer's next period, given the one that they took. That's the same,
// unless it was for 30 days and is now offered for a month, or for 365 days and now for 12 months.
pub fn Catalog.next_plan(self, taken: Plan) -> Plan {
  claim result.name == taken.name and result.cents == taken.cents
  claim if (taken.days == 30 and @find(taken.name)?.months == 1)
      or (taken.days == 365 and @find(taken.name)?.months == 12) {
    result.months == @find(taken.name)?.months
  } else {
    result == taken
  }

  months: PeriodMonths = match taken.days {
    some(30) => 1
    some(365) => 12
    else => return taken
  }

  if @find(taken.name)?.months == months { Plan { ..taken, days: none, months } } else { taken }
}
