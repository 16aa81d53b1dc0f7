// The plans that customers can choose from.
import json { Json }

pub const max_cents = 100_000_000_000

pub type Cents = Int where 0 <= it <= max_cents
pub type PeriodDays = Int where 1 <= it <= 36_500
pub type PeriodMonths = Int where 1 <= it <= 1200
pub type TrialDays = Int where 0 <= it <= 36_500
pub type PlanName = Text where not it.is_empty(), "can't be blank"

// `cents` is the price of one whole billing period, which lasts for `days` or `months`.
pub data Plan {
  name: PlanName,
  cents: Cents,
  days: PeriodDays? = none,
  months: PeriodMonths? = none,
  trial_days: TrialDays = 0,
} where (days is none) != (months is none), "needs either days or months"

pub data Catalog { plans: List<Plan> }
  where has_distinct_names(plans), "two plans have the same name"

pub Catalog is Json

fn has_distinct_names(plans: [Plan]) -> Bool {
  plans.all(plan => plans.count(other => other.name == plan.name) == 1)
}

pub fn Catalog.find(self, name: Str) -> Plan? {
  copy try @plans.first_where(plan => plan.name == name)
}
