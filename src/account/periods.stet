// What the next period costs, and what paying for it does.
part of account

// Where the current term stops if the next is paid for now. Only a change of plan cuts it short, so
// a clock that has been set back doesn't sell its last days again.
fn Account.replaces_from(self, now: Moment) -> Moment {
  if @is_covered(now) { now } else { @term.ends }
}

fn Account.quote(self, catalog: Catalog, now: Moment) -> Quote {
  claim result.plan == catalog.next_plan(@plan)
  claim result.period == @following_period(result.plan, now)

  // Only a renewal in months that follows a paid period can be short, and only until it's over. A
  // move from days is whole unless a day has been chosen.
  claim if result.period is some(period) and period.is_short() {
    result.plan.months is not none
      and @standing is :paid
      and @plan.name == @term.plan.name
      and now < @term.ends + day * period.days
      and (@chosen_day is not none or @term.period is not none)
  }

  plan = catalog.next_plan(@plan)
  billing.quote(plan, @term, @credit, @replaces_from(now), @following_period(plan, now))
}

// Whether a period of this plan would carry on the access that the customer has. Its name says
// so, since a move from days to months is no change of plan.
fn Account.keeps_plan(self, plan: Plan) -> Bool { @has_access() and plan.name == @term.plan.name }

// Returns the period in months that would follow on from the current term, if any would. Only a
// renewal of a paid period has a billing day to keep or to move.
fn Account.following_period(self, plan: Plan, now: Moment) -> Period? {
  months = try plan.months
  if not @keeps_plan(plan) { return none }
  billing_day = if @standing is :paid { @chosen_day else @term.period?.billing_day } else { none }
  period = if billing_day is some(wanted) {
    calendar.rest_of_period(@term.ends, months, wanted)
  } else {
    calendar.whole_period(@term.ends, months)
  }

  // A short period that's over isn't charged for, so the next renewal makes the move.
  if period.is_short() and now >= @term.ends + day * period.days { none } else { period }
}

fn Account.begin_period(
  edit self,
  quote: Quote,
  replaces_from: Moment,
  charge: Charge?,
  now: Moment,
  edit notices: List<Notice>,
) {
  proved require @unanswered() is none and not @has_ended()
  proved require quote.credit_used + quote.credit_left <= @credit + @term.cents
  proved require quote.to_charge == 0 or quote.credit_left == 0

  keeps_plan = @keeps_plan(quote.plan)
  @total_paid += quote.to_charge
  @credit = quote.credit_left
  @term = quote.term(replaces_from, keeps_plan, now)
  @standing = :paid
  @debt = none
  @periods_paid += 1
  @attempts = 0
  @declines = 0

  // The plan may have moved to months, or been chosen again at a new price while its charge was
  // unanswered.
  if @plan.name == quote.plan.name { @plan = quote.plan }

  if not keeps_plan {
    notices.push(:access_granted(AboutPlan { plan: quote.plan.name }))
  }

  notices.push(:receipt(Receipt {
    period: @periods_paid,
    plan: quote.plan.name,
    starts: @term.starts(),
    ends: @term.ends,
    charged: quote.to_charge,
    credit_used: quote.credit_used,
    credit_left: quote.credit_left,
    card: charge?.card,
    key: charge.map(paid => paid.key()),
  }))
}
