// What the calendar's rules come to, from one period to the next.
part of account

// Whether `next` is what the next charge buys, if it starts and is approved at these times.
spec fn Account.buys(
  self,
  next: Term,
  catalog: Catalog,
  charged_at: Moment,
  paid_at: Moment,
) -> Bool {
  if not (@quote(catalog, charged_at) returns _) { return false }
  quote = @quote(catalog, charged_at)
  (from, keeps_plan) = (@replaces_from(charged_at), @keeps_plan(quote.plan))
  quote.term(from, keeps_plan, paid_at) returns _ and quote.term(from, keeps_plan, paid_at) == next
}

// Whether a paid period has ended, and the same plan is due again.
spec fn Account.is_renewing(self, now: Moment) -> Bool {
  @standing is :paid and @plan.name == @term.plan.name and now >= @term.ends
}

// Each whole period in months ends on its billing day, which is what the next rule starts from.
pub proof fn whole_periods_end_on_their_day(
  account: Account,
  next: Term,
  catalog: Catalog,
  charged_at: Moment,
  paid_at: Moment,
) {
  require account.is_due(charged_at)
  require account.buys(next, catalog, charged_at, paid_at)

  claim if next.plan.months is not none and next.has_dates() and calendar.has_date(paid_at) {
    next.period is some(period) and (period.is_short() or next.is_on_its_day())
  }

  quote = account.quote(catalog, charged_at)
  prove if quote.period is not none { account.replaces_from(charged_at) == account.term.ends }
}

// A renewal that's paid within four weeks starts where the last period ended, and ends on the same
// billing day, the plan's months later. It costs the whole price.
pub proof fn the_billing_day_never_drifts(
  account: Account,
  next: Term,
  catalog: Catalog,
  charged_at: Moment,
  paid_at: Moment,
) {
  spec last = account.term

  require account.is_renewing(charged_at) and paid_at < last.ends + day * 28
  require last.is_on_its_day() and calendar.has_date(last.ends)
  require account.chosen_day is none or account.chosen_day == last.period?.billing_day
  require account.buys(next, catalog, charged_at, paid_at)

  claim if account.plan.months is some(months) and next.has_dates() {
    next.starts() == last.ends
      and next.period?.billing_day == last.period?.billing_day
      and next.is_on_its_day()
      and calendar.month_number(next.ends) == calendar.month_number(last.ends) + months
      and next.cents == account.plan.cents
  }
}

// However late it's charged or approved, a renewal in months has none of the last period's days.
// It's either a whole period from the payment, or costs no more than its days' share of the whole
// period from the latest billing day. If it's paid before that day comes round, it makes the move.
// The day is the chosen one, or else the last period's, which free days may have run past.
pub proof fn moving_the_day_never_overcharges(
  account: Account,
  next: Term,
  catalog: Catalog,
  charged_at: Moment,
  paid_at: Moment,
) {
  spec last = account.term
  spec billing_day = account.chosen_day else last.period?.billing_day

  require account.is_renewing(charged_at) and charged_at <= paid_at
  require calendar.has_date(last.ends) and calendar.has_date(paid_at)
  require account.buys(next, catalog, charged_at, paid_at)

  claim if billing_day is some(wanted) and next.plan.months is some(months) {
    rest = calendar.rest_of_period(last.ends, months, wanted)
    is_its_share =
      next.days() == rest.days and next.cents * rest.whole_days <= account.plan.cents * rest.days
    next.starts() >= last.ends
      and if paid_at < last.ends + day * rest.days {
        is_its_share and next.starts() == last.ends and next.period == rest
      } else {
        is_its_share
          or (next == Term.paid_from(paid_at, next.plan) and next.cents == account.plan.cents)
      }
  }

  quote = account.quote(catalog, charged_at)
  prove next.plan == quote.plan and quote.plan.cents == account.plan.cents
  months = quote.plan.months else return
  wanted = billing_day else return

  // The charge is for the rest of the period, unless that's over by the time that it's paid.
  period = calendar.rest_of_period(last.ends, months, wanted)
  prove quote.period == period
    or (quote.period is none and paid_at >= last.ends + day * period.days)

  prove next.starts() >= last.ends
}
