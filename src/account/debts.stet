// A bill that goes unpaid.
part of account

// These count from when a bill became overdue, so an outage before that uses up nobody's grace.
const grace_warning = day * 5
const grace = day * 7
const write_off = day * 28

// Cards that are left to try put off a grace period's start, and its end, for this many declines.
const max_declines = 10

// A signup is back at the checkout from when it gives cards or changes plan until no card is left
// to try. Its bill is still overdue, but its calls go ahead of debts.
data Debt {
  since: Moment,
  was_warned: Bool = false,
  is_at_checkout: Bool = false,
  late_declines: Size = 0,  // since its grace period ran out
}

spec fn Account.late_declines(self) -> Int { @debt?.late_declines else 0 }

// Moves a bill on that has had too many declines, even if it has a card left to try.
fn Account.limit_declines(edit self, cents: Cents, now: Moment, edit notices: List<Notice>) {
  proved require @unanswered is none

  if not @has_access() { return }
  if @debt is none and @declines >= max_declines {
    @debt = Debt { since: now }
    notices.push(:payment_overdue(Overdue { cents, access_ends: now + grace }))
  } else if @debt is some(debt) and debt.late_declines >= max_declines {
    @standing = :suspended
    notices.push(:access_suspended)
  }
}

// Moves an unpaid bill through its grace period. Returns its next deadline, or none once it has
// been written off.
fn Account.chase_debt(edit self, cents: Cents, now: Moment, edit notices: List<Notice>) -> Moment? {
  proved require @unanswered is none and not @has_ended()

  var debt = @debt else Debt { since: now }
  debt.is_at_checkout = false
  overdue = Overdue { cents, access_ends: if @has_access() { debt.since + grace } else { none } }
  if @debt is none { notices.push(:payment_overdue(overdue)) }

  if now >= debt.since + write_off {
    @end(:unpaid, edit notices)
    return none
  }

  if @has_access() and now >= debt.since + grace {
    @standing = :suspended
    notices.push(:access_suspended)
  } else if @has_access() {
    debt.warn_if_due(cents, now, edit notices)
  }

  @debt = debt
  debt.since
    + if not @has_access() { write_off } else if debt.was_warned { grace } else { grace_warning }
}

fn Debt.warn_if_due(edit self, cents: Cents, now: Moment, edit notices: List<Notice>) {
  if @was_warned or not (@since + grace_warning <= now < @since + grace) { return }
  @was_warned = true
  notices.push(:grace_ending(Overdue { cents, access_ends: @since + grace }))
}

// `advance` leaves a debt alone while a charge is waiting or unanswered, since that may pay it. So
// its warning is also sent at the end of any call that hasn't.
pub fn Account.warn_after_call(
  edit self,
  catalog: Catalog,
  now: Moment,
  edit notices: List<Notice>,
) {
  // A warning that's due is sent, with the deadline that the customer was told, and never again.
  claim if old @debt is some(debt)
      and not debt.was_warned
      and debt.since + day * 5 <= now < debt.since + day * 7
      and @has_access()
      and not @is_canceled {
    self == Account { ..old self, debt: Debt { ..debt, was_warned: true } }
      and notices.size == (old notices).size + 1
      and notices.last() is some(:grace_ending(warning))
      and warning.access_ends == debt.since + day * 7
  } else {
    self == old self and notices == old notices
  }

  claim every notice in old notices { notices.has(notice) }

  if @debt is none or @is_canceled or not @has_access() { return }
  cents = @quote(catalog, now).to_charge
  if edit @debt is some(debt) { debt.warn_if_due(cents, now, edit notices) }
}
