// One customer's subscription, from the signup to its end. It uses no ports: the time and the
// payment service's answers are passed in, and what should be announced is added to `notices`.
//
// This file has the account, its rules, and `advance`, which decides what it needs next.
part account/actions, account/periods, account/debts, account/calls, account/proofs
part account/saved

import json { Json }
import time { Day }
import ./billing { FreeDays, Quote, Term }
import ./calendar { Period, day }
import ./cards { Card, Decline, Wallet }
import ./charges { Call, CallEnd, Charge, Customer, Outcome, Priority }
import ./notices {
  AboutPlan, DaysGiven, Declined, EndReason, Ended, Notice, Overdue, Receipt, Refusal, TrialEnding,
}
import ./plans { Catalog, Cents, Plan }

const trial_warning = day * 3

// `joining` is a signup that has no access until its first payment.
type Standing = joining | trial(was_reminded: Bool) | paid | suspended | ended

pub type Account {
  pub readonly customer: Customer,
  standing: Standing,
  pub readonly term: Term,
  plan: Plan,  // what the next charge is for, as the customer took it
  wallet: Wallet,
  pub readonly is_canceled: Bool = false,
  debt: Debt? = none,
  declines: Size = 0,  // toward the ten that make a bill overdue, or end access if it already is
  pub readonly credit: Cents = 0,
  pub readonly total_paid: Int = 0,
  pub readonly periods_paid: Int = 0,
  attempts: Int = 0,  // at paying for the next period
  open_charge: OpenCharge? = none,
  calls: CallHistory = CallHistory {},
  chosen_day: Day? = none,  // the billing day that the customer wants
}
  // Credit, and the term that could still become credit, all came from the customer's own money.
  claim @credit <= @total_paid and @term.cents <= @total_paid - @credit
  claim @credit + @term.cents <= plans.max_cents

  // A charge is always for the first period that hasn't been paid for.
  claim if @open_charge is some(OpenCharge { charge, .. }) {
    charge.period > @periods_paid
      and charge.period - 1 == @periods_paid
      and charge.customer == @customer
      and charge.quote.credit_used + charge.quote.credit_left <= @credit + @term.cents
      and charge.quote.credit_left == 0
  }

  // A subscription that has ended leaves nothing behind to collect.
  claim if @standing is :ended { @open_charge is none and @debt is none }

  // A period that has been paid for stays so.
  claim every method { @periods_paid >= old @periods_paid }

  // So no two charges have the same period and attempt.
  claim every method {
    @attempts >= old @attempts or @periods_paid > old @periods_paid
  }

  // What a customer does leaves their term alone, until it has ended and they sign up again.
  claim every method except [advance, end_call, record_outcome, begin_period, give_days] {
    @term == old @term or (old @has_ended() and @term.ends >= old @term.ends)
  }

  // Nor does it change their plan's price, unless they go to another plan or start over.
  claim every method except [advance, end_call, record_outcome, begin_period] {
    if @plan.name == old @plan.name and not old @has_ended() { @plan == old @plan }
  }

  // Only an approved charge counts as money paid.
  claim every method except [end_call, record_outcome, begin_period] {
    @total_paid == old @total_paid
  }

  // A debt only arises as time passes, and never from what a customer does.
  claim every method except [advance, chase_bill, end_call] {
    (old @is_overdue() or not @is_overdue()) and (old @is_in_debt() or not @is_in_debt())
  }

  // Only the customer can become a new signup again, so a retry after a rest stays a debt.
  claim every method except [set_cards, change_plan, choose, sign_up_again, return_to_checkout] {
    if @is_new_signup() { old @is_new_signup() }
  }

  // Signing up lasts from the signup until there's access or the subscription ends.
  claim every method except [sign_up_again] {
    @is_signing_up() == (old @is_signing_up() and not @has_access() and not @has_ended())
  }

  // A bill's deadlines count from when it was first overdue, whatever is tried after that.
  claim every method {
    if old @debt is some(debt) and not @has_ended() and @periods_paid == old @periods_paid {
      @debt?.since == debt.since
    }
  }

  // Nothing that a customer does takes back a decline, short of paying. The count only starts again
  // as the bill becomes overdue.
  claim every method {
    if @periods_paid == old @periods_paid and not @has_ended() {
      if @is_overdue() and not old @is_overdue() {
        @declines == 0
      } else {
        @declines >= old @declines
      }
    }
  }

  // Only an unanswered call stalls a customer.
  claim every method except [end_call, record_silence, record_rejection] {
    old @is_stalled() or not @is_stalled()
  }

  // A rejection is remembered until its charge's outcome, and nothing else passes for one.
  claim every method except [end_call, record_rejection, record_outcome] {
    @was_rejected() == old @was_rejected()
  }

  // A chosen day stands until the customer chooses again or the subscription ends.
  claim every method except [set_billing_day] {
    @chosen_day == if @has_ended() and not old @has_ended() { none } else { old @chosen_day }
  }

  // Only the customer can take back a cancellation.
  claim every method except [sign_up_again] { @is_canceled or not old @is_canceled }
  claim every method except [sign_up_again] { @has_ended() or not old @has_ended() }

  // Only its outcome gets rid of an unanswered charge, and nothing else pays for its period or
  // changes the customer's access.
  claim every method except [end_call, record_outcome] {
    if old @unanswered() is not none {
      @unanswered() == old @unanswered()
        and @term == old @term
        and @periods_paid == old @periods_paid
        and @has_access() == old @has_access()
    }
  }

// What an account is waiting for: a turn at the payment service, or a time.
pub type Need = turn(Priority, Card) | wake(Moment) | nothing

// Whether an account that's up to date may have this need. A new signup asks for its turn at once,
// and only an account that has ended asks for nothing. New signups and debts ask for their turns as
// such, and nobody else does.
pub spec fn Account.is_waiting_for(self, need: Need, closed: Set<Card>, now: Moment) -> Bool {
  match need {
    :turn(priority, card) => not @has_ended()
      and @next_card(closed, now) == card
      and (priority is :signup) == @is_new_signup()
      and (priority is :debt) == @is_in_debt()
    :wake(_) => not @has_ended() and (not @is_new_signup() or @unanswered() is not none)
    :nothing => @has_ended()
  }
}

pub fn Account.sign_up(
  customer: Customer,
  plan: Plan,
  cards: [Card],
  now: Moment,
  edit notices: List<Notice>,
) -> Account {
  claim result.is_new_signup() == (plan.trial_days == 0) and not result.is_overdue()
  claim not result.is_stalled()

  has_trial = plan.trial_days > 0
  if has_trial { notices.push(:access_granted(AboutPlan { plan: plan.name })) }
  Account {
    customer,
    standing: if has_trial { :trial(was_reminded: false) } else { :joining },
    term: Term { plan, ends: now + day * plan.trial_days, cents: 0 },
    plan,
    wallet: Wallet.of(cards),
  }
}

pub fn Account.has_access(self) -> Bool { @standing is :trial(_) | :paid }

pub spec fn Account.has_ended(self) -> Bool { @standing is :ended }

pub spec fn Account.is_subscribed(self) -> Bool { not @is_canceled and not @has_ended() }

spec fn Account.is_overdue(self) -> Bool { @debt is not none }

// Whether its calls have a debt's priority.
pub spec fn Account.is_in_debt(self) -> Bool { @is_overdue() and not @is_new_signup() }

// Whether it has signed up, and has had no access since.
spec fn Account.is_signing_up(self) -> Bool { @standing is :joining }

// Whether it's signing up, and hasn't run out of cards since it last gave some or changed plan.
pub spec fn Account.is_new_signup(self) -> Bool {
  @is_signing_up() and (@debt?.is_at_checkout else true)
}

// Whether it has its plan at this time, and owes nothing.
spec fn Account.is_paid_up(self, now: Moment) -> Bool {
  @standing is :paid and now < @term.ends and @debt is none and @plan == @term.plan
}

// ## As time passes

// Does all that's due and takes no call to the payment service, and returns what's needed next.
pub fn Account.advance(
  edit self,
  catalog: Catalog,
  closed: Set<Card>,
  now: Moment,
  edit notices: List<Notice>,
) -> Need {
  // Nobody loses access while they may have paid. Nor do they while a card of theirs is waiting its
  // turn, short of ten late declines.
  claim if old @has_access() and not @has_access() {
    @unanswered() is none
      and (@is_canceled
        or @wallet.ready_card(closed, now) is none
        or old (@is_overdue() and @declines >= 10))
  }

  // Access is only suspended for a bill that was overdue already.
  claim if old @has_access() and not @has_access() { @has_ended() or old @is_overdue() }

  // Between charges, unpaid access is overdue after ten declines, and over after ten late ones.
  claim if @unanswered() is none and @has_access() and not @is_covered(now) { @declines < 10 }

  // Nor do they lose a term that's running, unless a clock was set back after its bill went unpaid.
  claim if old (@has_access() and now < @term.ends and @debt is none) { @has_access() }

  // An account that's paid up stays so, and asks for nothing until its term ends.
  claim if old (@is_paid_up(now) and @unanswered() is none) {
    @is_paid_up(now)
      and @term == old @term
      and @credit == old @credit
      and result == :wake(@term.ends)
  }

  // A period that credit pays for is the one that a charge would have bought.
  claim @term == old @term or (old self).buys(@term, catalog, now, now)

  // Credit never buys days that were paid for already, except on another plan.
  claim @term == old @term
    or @term.is_from(old @term.ends)
    or @term.plan.name != old @term.plan.name

  // A bill only becomes a debt when no card is left to try, or after ten declines with access.
  claim if (@is_overdue() and not old @is_overdue()) or (@is_in_debt() and not old @is_in_debt()) {
    @wallet.ready_card(closed, now) is none or (@has_access() and old @declines >= 10)
  }

  // The customer is only told once that it's overdue.
  claim every notice in notices {
    if notice is :payment_overdue(_) and old @is_overdue() { (old notices).has(notice) }
  }

  claim @is_waiting_for(result, closed, now)

  // Whatever the clock said earlier, an unanswered charge is asked about within five minutes.
  claim if @unanswered() is not none and result is :wake(time) { time <= now + 5m }

  claim every notice in old notices { notices.has(notice) }

  if @standing is :ended { return :nothing }
  if @open_charge is not none { return @await_outcome(now) }

  if @is_canceled {
    if @is_covered(now) { return :wake(@term.ends) }
    @end(:canceled, edit notices)
    return :nothing
  }

  if @is_due(now) {
    quote = @quote(catalog, now)
    card = if quote.to_charge > 0 { @wallet.ready_card(closed, now) } else { none }
    if quote.to_charge == 0 {
      @begin_period(quote, @replaces_from(now), none, now, edit notices)
    } else if card is none and @is_covered(now) {
      // The current plan is paid for, so a change that no card will pay for is no debt.
      notices.push(:plan_change_failed(AboutPlan { plan: @plan.name }))
      @plan = @term.plan
    } else {
      @chase_bill(quote.to_charge, is_out_of_cards: card is none, catalog, now, edit notices)
      if card is some(ready) { return :turn(@priority(now), ready) }
      deadline = @next_deadline() else return :nothing
      return :wake(min(deadline, @wallet.next_retry(closed) else deadline))
    }
  }

  @wallet.forget_declines()
  if @standing is :trial(false) {
    if now < @term.ends - trial_warning { return :wake(@term.ends - trial_warning) }
    notices.push(:trial_ending(TrialEnding {
      ends: @term.ends,
      plan: @plan.name,
      cents: @plan.cents,
    }))

    @standing = :trial(was_reminded: true)
  }

  :wake(@term.ends)
}

fn Account.end(edit self, reason: EndReason, edit notices: List<Notice>) {
  proved require @unanswered() is none and not @has_ended()

  @standing = :ended
  @debt = none
  @chosen_day = none
  notices.push(:subscription_ended(Ended { reason }))
}

// Whether a trial or a paid period is still running.
fn Account.is_covered(self, now: Moment) -> Bool {
  @has_access() and now < @term.ends and @debt is none
}

// A change of plan is due at once, except in a trial, which runs to its end.
fn Account.is_due(self, now: Moment) -> Bool {
  if @is_canceled or @standing is :ended { return false }
  not @is_covered(now) or (@standing is :paid and @plan.name != @term.plan.name)
}

fn Account.priority(self, now: Moment) -> Priority {
  if @standing is :joining and (@debt?.is_at_checkout else true) { return :signup }
  if @debt is not none { return :debt }
  if @is_covered(now) { :plan_change } else { :renewal }
}
