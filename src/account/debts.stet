// A bill that goes unpaid. It takes these steps, but none while a charge is unanswered, since that
// may have paid it.
//
//                   if no card is left to try   if one is, and the customer has access
//     overdue       at once                     at the tenth decline
//     suspended     7 days after it's overdue   at the tenth decline after those 7 days
//     written off   28 days after it's overdue  never
part of account

// These count from when a bill became overdue, so an outage before that uses up nobody's grace.
const grace_warning = day * 5
const grace = day * 7
const write_off = day * 28

// Cards that are left to try put off a grace period's start, and its end, for this many declines.
const max_declines = 10

// A signup is back at the checkout from when it gives cards or changes plan until no card is left
// to try. Its bill is still overdue, but its calls go ahead of debts.
data Debt { since: Moment, was_warned: Bool = false, is_at_checkout: Bool = false }

// Counts a decline toward the bill's next step, if it's heard while access is unpaid. One in the
// grace period doesn't count, since the customer was promised those days.
fn Account.count_decline(edit self, now: Moment) {
  if not @has_access() or @is_covered(now) { return }
  if @debt is some(debt) and now < debt.since + grace { return }
  @declines += 1
}

fn Account.is_out_of_declines(self) -> Bool { @has_access() and @declines >= max_declines }

// Takes whichever of the steps are due.
fn Account.chase_bill(
  edit self,
  cents: Cents,
  is_out_of_cards: Bool,
  catalog: Catalog,
  now: Moment,
  edit notices: List<Notice>,
) {
  proved require @unanswered() is none and not @has_ended()

  if @debt is none and (is_out_of_cards or @is_out_of_declines()) {
    access_ends = if @has_access() { some(now + grace) } else { none }
    notices.push(:payment_overdue(Overdue { cents, access_ends }))
    @debt = Debt { since: now }
    @declines = 0
  }

  debt = copy @debt else return
  is_grace_over = is_out_of_cards and debt.since + grace <= now < debt.since + write_off
  if (@has_access() and is_grace_over) or @is_out_of_declines() {
    @standing = :suspended
    notices.push(:access_suspended)
  }

  if not is_out_of_cards { return }
  if now >= debt.since + write_off { return @end(:unpaid, edit notices) }
  @debt = Debt { ..debt, is_at_checkout: false }
  @warn_if_due(catalog, now, edit notices)
}

// Returns when a debt with no card to try has its next step or its warning.
fn Account.next_deadline(self) -> Moment? {
  debt = try @debt
  debt.since
    + if not @has_access() { write_off } else if debt.was_warned { grace } else { grace_warning }
}

// A bill that has a charge waiting or unanswered has no timer for this, so it's also done at the
// end of each call.
fn Account.warn_if_due(edit self, catalog: Catalog, now: Moment, edit notices: List<Notice>) {
  // A warning that's due is sent, with the deadline that the customer was told, and never again.
  claim if old @debt is some(debt)
      and not debt.was_warned
      and debt.since + day * 5 <= now < debt.since + day * 7
      and @has_access()
      and not @is_canceled {
    self == Account { ..old self, debt: Debt { ..debt, was_warned: true } }
      and notices.size == (old notices).size + 1
      and notices.last() is some(:grace_ending(warning))
      and warning.access_ends == debt.since + day * 7
  } else {
    self == old self and notices == old notices
  }

  claim every notice in old notices { notices.has(notice) }

  debt = copy @debt else return
  if debt.was_warned or @is_canceled or not @has_access() { return }
  if not (debt.since + grace_warning <= now < debt.since + grace) { return }

  cents = @quote(catalog, now).to_charge
  notices.push(:grace_ending(Overdue { cents, access_ends: debt.since + grace }))
  @debt = Debt { ..debt, was_warned: true }
}
