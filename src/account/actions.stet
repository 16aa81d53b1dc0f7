// What a customer can do to their account, and what support can.
part of account

// ## What a customer can do
// Each of these only notes what's wanted, even while a charge is unanswered. `advance` acts on it.

pub fn Account.set_cards(edit self, cards: [Card]) {
  claim @is_new_signup() == @is_signing_up() and not @is_stalled()

  @wallet = Wallet.of(cards)
  if edit @open_charge is some(open) { open.fresh_start = :new_cards }
  @calls.silences_on_old_cards = @calls.silences
  @return_to_checkout()
}

pub fn Account.change_plan(edit self, plan: Plan) {
  claim @is_new_signup()
    == if succeeds and plan.name != old @plan.name {
      @is_signing_up()
    } else {
      old @is_new_signup()
    }

  if @is_canceled or @standing is :ended { fail Refusal.not_subscribed }
  @choose(plan)
}

pub fn Account.set_billing_day(edit self, chosen: Day, catalog: Catalog) {
  claim succeeds == old (@is_subscribed() and catalog.next_plan(@plan).months is not none)

  // It changes nothing else, such as the term, the cards' rests or a debt.
  claim self == if succeeds { Account { ..old self, chosen_day: chosen } } else { old self }

  if @is_canceled or @standing is :ended { fail Refusal.not_subscribed }
  if catalog.next_plan(@plan).months is none { fail Refusal.plan_in_days }
  @chosen_day = chosen
}

pub fn Account.cancel(edit self) {
  claim if succeeds { @is_canceled }
  claim fails == (old @standing is :ended)

  if @standing is :ended { fail Refusal.not_subscribed }
  @is_canceled = true
}

// Takes back a cancellation, or starts over after the end. There's no second trial.
pub fn Account.sign_up_again(edit self, plan: Plan, cards: [Card], now: Moment) {
  // Whoever comes back is a new signup, even if their last bill was written off.
  claim if old @has_ended() { succeeds and @is_new_signup() and not @is_overdue() }
  claim if succeeds {
    @is_new_signup() == (old @is_signing_up() or old @has_ended())
  }

  if @standing is :ended {
    @standing = :joining
    @term = Term { plan, ends: max(@term.ends, now), cents: 0, period: none, free_from: none }
    @plan = plan
  } else if not @is_canceled {
    fail Refusal.already_subscribed
  }

  @is_canceled = false
  @set_cards(cards)
  @choose(plan)
}

// A customer keeps the price that their plan had when they took it.
fn Account.choose(edit self, plan: Plan) {
  if plan.name == @plan.name { return }
  @plan = if plan.name == @term.plan.name { @term.plan } else { plan }
  @wallet.forget_declines()
  if edit @open_charge is some(open) and open.fresh_start is none { open.fresh_start = :new_plan }
  @return_to_checkout()
}

fn Account.return_to_checkout(edit self) {
  if @standing is :joining and edit @debt is some(debt) { debt.is_at_checkout = true }
}

// ## What support can do

// An unanswered charge has been priced and dated from the term's end, so that can't move meanwhile.
pub fn Account.give_days(edit self, days: FreeDays, now: Moment, edit notices: List<Notice>) {
  claim if old @has_ended() {
    fails Refusal.not_subscribed
  } else if old (@has_access()
      and now < @term.ends
      and not @is_overdue()
      and @unanswered() is none) {
    succeeds
  } else {
    fails Refusal.payment_due
  }

  // It moves the end, makes a trial's reminder due again and says so. Nothing else changes.
  claim if succeeds {
    self == Account { ..old self, term: (old @term).with_free_days(days), standing: @standing }
      and @standing == (if old @standing is :paid { :paid } else { :trial(was_reminded: false) })
      and notices == old notices + [:days_given(DaysGiven { days, ends: @term.ends })]
  } else {
    self == old self and notices == old notices
  }

  // It never shortens access, and never makes a charge due at a time when none would have been.
  claim @has_access() == old @has_access() and @term.ends >= old @term.ends
  claim every time: Moment {
    if @is_due(time) { (old self).is_due(time) }
  }

  if @standing is :ended { fail Refusal.not_subscribed }
  if not @is_covered(now) or @unanswered() is not none { fail Refusal.payment_due }
  @term = @term.with_free_days(days)
  if @standing is :trial(_) { @standing = :trial(was_reminded: false) }
  notices.push(:days_given(DaysGiven { days, ends: @term.ends }))
}
