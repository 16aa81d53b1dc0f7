// One customer's subscription, from the signup to its end. It uses no ports: the time and the
// payment service's answers are passed in, and what should be announced is added to `notices`.
import json { Json }
import time { Day }
import ./billing { FreeDays, Quote, Term }
import ./calendar { Period, day }
import ./cards { Card, Decline, Wallet }
import ./charges { Call, Charge, Customer, Outcome, Priority }
import ./notices {
  AboutPlan, DaysGiven, Declined, EndReason, Ended, Notice, Overdue, Receipt, Refusal, TrialEnding,
}
import ./plans { Catalog, Cents, Plan }

const trial_warning = day * 3

// These count from when a bill became overdue, so an outage before that uses up nobody's grace.
const grace_warning = day * 5
const grace = day * 7
const write_off = day * 28

// Cards that are left to try put off a grace period's start, and its end, for this many declines.
const max_declines = 10

// How long to wait before asking about a charge, after each silence in a row. The last one repeats.
const waits_after_silence = [2s, 5s, 15s, 1m, longest_wait]
const longest_wait = 5m

const silences_to_stall = 2

// `joining` is a signup that has no access until its first payment.
type Standing = joining | trial(was_reminded: Bool) | paid | suspended | ended

// A signup is back at the checkout from when it gives cards or changes plan until no card is left
// to try. Its bill is still overdue, but its calls go ahead of debts.
data Debt {
  since: Moment,
  was_warned: Bool = false,
  is_at_checkout: Bool = false,
  late_declines: Size = 0,  // since its grace period ran out
}

// What a customer has done to give their cards another try. Giving cards does more than a change of
// plan, since it revives an expired one too.
type FreshStart = new_plan | new_cards

pub type Account {
  pub readonly customer: Customer,
  standing: Standing,
  pub readonly term: Term,
  plan: Plan,  // what the next charge is for, as the customer took it
  wallet: Wallet,
  pub readonly is_canceled: Bool = false,
  debt: Debt? = none,
  pub readonly credit: Cents = 0,
  pub readonly total_paid: Int = 0,
  pub readonly periods_paid: Int = 0,
  attempts: Int = 0,   // at paying for the next period
  declines: Size = 0,  // of those, while it had access that wasn't paid for
  pub readonly unanswered: Charge? = none,
  silences: Size = 0,               // since the last approval or decline
  silences_on_old_cards: Size = 0,  // those of them that came before the latest cards were given
  pub readonly last_call: Int = 0,  // the number of its latest, counting everyone's
  ask_at: Moment = Moment.epoch(),  // when to ask about `unanswered`
  fresh_start: FreshStart? = none,  // since the latest charge was started
  was_rejected: Bool = false,       // whether the service rejected the latest charge
  chosen_day: Day? = none,          // the billing day that the customer wants
}
  // Credit, and the term that could still become credit, all came from the customer's own money.
  claim @credit <= @total_paid and @term.cents <= @total_paid - @credit
  claim @credit + @term.cents <= plans.max_cents

  // A charge is always for the first period that hasn't been paid for.
  claim if @unanswered is some(charge) {
    charge.period > @periods_paid
      and charge.period - 1 == @periods_paid
      and charge.customer == @customer
      and charge.quote.credit_used + charge.quote.credit_left <= @credit + @term.cents
      and charge.quote.credit_left == 0
  }

  // A subscription that has ended leaves nothing behind to collect.
  claim if @standing is :ended { @unanswered is none and @debt is none }

  // A period that has been paid for stays so.
  claim every method { @periods_paid >= old @periods_paid }

  // So no two charges have the same period and attempt.
  claim every method {
    @attempts >= old @attempts or @periods_paid > old @periods_paid
  }

  // What a customer does leaves their term alone, until it has ended and they sign up again.
  claim every method except [advance, record_outcome, begin_period, give_days] {
    @term == old @term or (old @has_ended() and @term.ends >= old @term.ends)
  }

  // Nor does it change their plan's price, unless they go to another plan or start over.
  claim every method except [advance, record_outcome, begin_period] {
    if @plan.name == old @plan.name and not old @has_ended() { @plan == old @plan }
  }

  // Only an approved charge counts as money paid.
  claim every method except [record_outcome, begin_period] { @total_paid == old @total_paid }

  // A debt only arises as time passes, and never from what a customer does.
  claim every method except [advance, chase_debt, limit_declines] {
    (old @is_overdue() or not @is_overdue()) and (old @is_in_debt() or not @is_in_debt())
  }

  // Only the customer can become a new signup again, so a retry after a rest stays a debt.
  claim every method except [set_cards, change_plan, choose, sign_up_again, return_to_checkout] {
    if @is_new_signup() { old @is_new_signup() }
  }

  // Signing up lasts from the signup until there's access or the subscription ends.
  claim every method except [sign_up_again] {
    @is_signing_up() == (old @is_signing_up() and not @has_access() and not @has_ended())
  }

  // A bill's deadlines count from when it was first overdue, whatever is tried after that.
  claim every method {
    if old @debt is some(debt) and not @has_ended() and @periods_paid == old @periods_paid {
      @debt?.since == debt.since
    }
  }

  // Nothing that a customer does takes back a decline, short of paying.
  claim every method {
    if @periods_paid == old @periods_paid {
      @declines >= old @declines and (@has_ended() or @late_declines() >= old @late_declines())
    }
  }

  // Only an unanswered call stalls a customer.
  claim every method except [record_silence, record_rejection] {
    old @is_stalled() or not @is_stalled()
  }

  // A rejection is remembered until the next charge, and nothing else passes for one.
  claim every method except [start_call, record_rejection] { @was_rejected == old @was_rejected }

  // A chosen day stands until the customer chooses again or the subscription ends.
  claim every method except [set_billing_day] {
    @chosen_day == if @has_ended() and not old @has_ended() { none } else { old @chosen_day }
  }

  // Only the customer can take back a cancellation.
  claim every method except [sign_up_again] { @is_canceled or not old @is_canceled }
  claim every method except [sign_up_again] { @has_ended() or not old @has_ended() }

  // Only its outcome gets rid of an unanswered charge, and nothing else pays for its period or
  // changes the customer's access.
  claim every method except [record_outcome] {
    if old @unanswered is not none {
      @unanswered == old @unanswered
        and @term == old @term
        and @periods_paid == old @periods_paid
        and @has_access() == old @has_access()
    }
  }

pub Account is Json

// What an account is waiting for: a turn at the payment service, or a time.
pub type Need = turn(Priority, Card) | wake(Moment) | nothing

pub fn Account.sign_up(
  customer: Customer,
  plan: Plan,
  cards: [Card],
  now: Moment,
  edit notices: List<Notice>,
) -> Account {
  claim result.is_new_signup() == (plan.trial_days == 0) and not result.is_overdue()
  claim not result.is_stalled()

  has_trial = plan.trial_days > 0
  if has_trial { notices.push(:access_granted(AboutPlan { plan: plan.name })) }
  Account {
    customer,
    standing: if has_trial { :trial(was_reminded: false) } else { :joining },
    term: Term { plan, ends: now + day * plan.trial_days, cents: 0 },
    plan,
    wallet: Wallet.of(cards),
  }
}

pub fn Account.has_access(self) -> Bool { @standing is :trial(_) | :paid }

pub spec fn Account.has_ended(self) -> Bool { @standing is :ended }

pub spec fn Account.is_subscribed(self) -> Bool { not @is_canceled and not @has_ended() }

spec fn Account.is_overdue(self) -> Bool { @debt is not none }

spec fn Account.late_declines(self) -> Int { @debt?.late_declines else 0 }

// Whether its calls have a debt's priority.
pub spec fn Account.is_in_debt(self) -> Bool { @is_overdue() and not @is_new_signup() }

// Whether it has signed up, and has had no access since.
spec fn Account.is_signing_up(self) -> Bool { @standing is :joining }

// Whether it's signing up, and hasn't run out of cards since it last gave some or changed plan.
pub spec fn Account.is_new_signup(self) -> Bool {
  @is_signing_up() and (@debt?.is_at_checkout else true)
}

// Whether it has had two unanswered calls since its last approval, decline or new cards.
pub fn Account.is_stalled(self) -> Bool { @silences - @silences_on_old_cards >= silences_to_stall }

// The card that a call would be about.
pub spec fn Account.next_card(self, closed: Set<Card>, now: Moment) -> Card? {
  if @unanswered is some(charge) { some(charge.card) } else { @wallet.ready_card(closed, now) }
}

// Whether it has its plan at this time, and owes nothing.
spec fn Account.is_paid_up(self, now: Moment) -> Bool {
  @standing is :paid and now < @term.ends and @debt is none and @plan == @term.plan
}

// ## What a customer can do
// Each of these only notes what's wanted, even while a charge is unanswered. `advance` acts on it.

pub fn Account.set_cards(edit self, cards: [Card]) {
  claim @is_new_signup() == @is_signing_up() and not @is_stalled()

  @wallet = Wallet.of(cards)
  @fresh_start = :new_cards
  @silences_on_old_cards = @silences
  @return_to_checkout()
}

pub fn Account.change_plan(edit self, plan: Plan) {
  claim @is_new_signup()
    == if succeeds and plan.name != old @plan.name {
      @is_signing_up()
    } else {
      old @is_new_signup()
    }

  if @is_canceled or @standing is :ended { fail Refusal.not_subscribed }
  @choose(plan)
}

pub fn Account.set_billing_day(edit self, chosen: Day, catalog: Catalog) {
  claim succeeds == old (@is_subscribed() and catalog.next_plan(@plan).months is not none)

  // It changes nothing else, such as the term, the cards' rests or a debt.
  claim self == if succeeds { Account { ..old self, chosen_day: chosen } } else { old self }

  if @is_canceled or @standing is :ended { fail Refusal.not_subscribed }
  if catalog.next_plan(@plan).months is none { fail Refusal.plan_in_days }
  @chosen_day = chosen
}

pub fn Account.cancel(edit self) {
  claim if succeeds { @is_canceled }
  claim fails == (old @standing is :ended)

  if @standing is :ended { fail Refusal.not_subscribed }
  @is_canceled = true
}

// Takes back a cancellation, or starts over after the end. There's no second trial.
pub fn Account.sign_up_again(edit self, plan: Plan, cards: [Card], now: Moment) {
  // Whoever comes back is a new signup, even if their last bill was written off.
  claim if old @has_ended() { succeeds and @is_new_signup() and not @is_overdue() }
  claim if succeeds {
    @is_new_signup() == (old @is_signing_up() or old @has_ended())
  }

  if @standing is :ended {
    @standing = :joining
    @term = Term { plan, ends: max(@term.ends, now), cents: 0, period: none, free_from: none }
    @plan = plan
  } else if not @is_canceled {
    fail Refusal.already_subscribed
  }

  @is_canceled = false
  @set_cards(cards)
  @choose(plan)
}

// A customer keeps the price that their plan had when they took it.
fn Account.choose(edit self, plan: Plan) {
  if plan.name == @plan.name { return }
  @plan = if plan.name == @term.plan.name { @term.plan } else { plan }
  @wallet.forget_declines()
  if @fresh_start is none { @fresh_start = :new_plan }
  @return_to_checkout()
}

fn Account.return_to_checkout(edit self) {
  if @standing is :joining and edit @debt is some(debt) { debt.is_at_checkout = true }
}

// ## What support can do

// An unanswered charge has been priced and dated from the term's end, so that can't move meanwhile.
pub fn Account.give_days(edit self, days: FreeDays, now: Moment, edit notices: List<Notice>) {
  claim if old @has_ended() {
    fails Refusal.not_subscribed
  } else if old (@has_access() and now < @term.ends and not @is_overdue() and @unanswered is none) {
    succeeds
  } else {
    fails Refusal.payment_due
  }

  // It moves the end, makes a trial's reminder due again and says so. Nothing else changes.
  claim if succeeds {
    self == Account { ..old self, term: (old @term).with_free_days(days), standing: @standing }
      and @standing == (if old @standing is :paid { :paid } else { :trial(was_reminded: false) })
      and notices == old notices + [:days_given(DaysGiven { days, ends: @term.ends })]
  } else {
    self == old self and notices == old notices
  }

  // It never shortens access, and never makes a charge due at a time when none would have been.
  claim @has_access() == old @has_access() and @term.ends >= old @term.ends
  claim every time: Moment {
    if @is_due(time) { (old self).is_due(time) }
  }

  if @standing is :ended { fail Refusal.not_subscribed }
  if not @is_covered(now) or @unanswered is not none { fail Refusal.payment_due }
  @term = @term.with_free_days(days)
  if @standing is :trial(_) { @standing = :trial(was_reminded: false) }
  notices.push(:days_given(DaysGiven { days, ends: @term.ends }))
}

// ## As time passes

// Does all that's due and takes no call to the payment service, and returns what's needed next.
pub fn Account.advance(
  edit self,
  catalog: Catalog,
  closed: Set<Card>,
  now: Moment,
  edit notices: List<Notice>,
) -> Need {
  // Nobody loses access while they may have paid. Nor do they while a card of theirs is waiting its
  // turn, short of ten late declines.
  claim if old @has_access() and not @has_access() {
    @unanswered is none
      and (@is_canceled or @wallet.ready_card(closed, now) is none or old @late_declines() >= 10)
  }

  // Between charges, unpaid access is overdue after ten declines, and over after ten late ones.
  claim if @unanswered is none and @has_access() and not @is_covered(now) {
    if @is_overdue() { @late_declines() < 10 } else { @declines < 10 }
  }

  // Nor do they lose a term that's running, unless a clock was set back after its bill went unpaid.
  claim if old (@has_access() and now < @term.ends and @debt is none) { @has_access() }

  // An account that's paid up stays so, and asks for nothing until its term ends.
  claim if old (@is_paid_up(now) and @unanswered is none) {
    @is_paid_up(now)
      and @term == old @term
      and @credit == old @credit
      and result == :wake(@term.ends)
  }

  // A period that credit pays for is the one that a charge would have bought.
  claim @term == old @term or (old self).buys(@term, catalog, now, now)

  // Credit never buys days that were paid for already, except on another plan.
  claim @term == old @term
    or @term.is_from(old @term.ends)
    or @term.plan.name != old @term.plan.name

  // A bill only becomes a debt when no card is left to try, or after ten declines with access.
  claim if (@is_overdue() and not old @is_overdue()) or (@is_in_debt() and not old @is_in_debt()) {
    @wallet.ready_card(closed, now) is none or (@has_access() and @declines >= 10)
  }

  // The customer is only told once that it's overdue.
  claim every notice in notices {
    if notice is :payment_overdue(_) and old @is_overdue() { (old notices).has(notice) }
  }

  // A new signup asks for its turn at once, and only an account that has ended asks for nothing.
  claim if @is_new_signup() and @unanswered is none { result is :turn(_, _) }
  claim (result is :nothing) == @has_ended()

  // Whatever the clock said earlier, an unanswered charge is asked about within five minutes.
  claim if @unanswered is not none and result is :wake(time) { time <= now + 5m }

  claim every notice in old notices { notices.has(notice) }
  claim if result is :turn(_, card) { @next_card(closed, now) == card }

  // New signups and debts ask for their turns as such, and nobody else does.
  claim if result is :turn(priority, _) {
    (priority is :signup) == @is_new_signup() and (priority is :debt) == @is_in_debt()
  }

  if @standing is :ended { return :nothing }
  if @unanswered is some(charge) {
    if @ask_at > now + longest_wait { @ask_at = now }  // The clock has been set back.
    return if now >= @ask_at { :turn(@priority(now), charge.card) } else { :wake(@ask_at) }
  }

  if @is_canceled {
    if @is_covered(now) { return :wake(@term.ends) }
    @end(:canceled, edit notices)
    return :nothing
  }

  if @is_due(now) {
    quote = @quote(catalog, now)
    if quote.to_charge > 0 { @limit_declines(quote.to_charge, now, edit notices) }
    if quote.to_charge == 0 {
      @begin_period(quote, @replaces_from(now), none, now, edit notices)
    } else if @wallet.ready_card(closed, now) is some(card) {
      return :turn(@priority(now), card)
    } else if @is_covered(now) {
      // The current plan is paid for, so a change that no card will pay for is no debt.
      notices.push(:plan_change_failed(AboutPlan { plan: @plan.name }))
      @plan = @term.plan
    } else {
      deadline = @chase_debt(quote.to_charge, now, edit notices) else return :nothing
      return :wake(min(deadline, @wallet.next_retry(closed) else deadline))
    }
  }

  @wallet.forget_declines()
  if @standing is :trial(false) {
    if now < @term.ends - trial_warning { return :wake(@term.ends - trial_warning) }
    notices.push(:trial_ending(TrialEnding {
      ends: @term.ends,
      plan: @plan.name,
      cents: @plan.cents,
    }))

    @standing = :trial(was_reminded: true)
  }

  :wake(@term.ends)
}

// Moves a bill on that has had too many declines, even if it has a card left to try.
fn Account.limit_declines(edit self, cents: Cents, now: Moment, edit notices: List<Notice>) {
  proved require @unanswered is none

  if not @has_access() { return }
  if @debt is none and @declines >= max_declines {
    @debt = Debt { since: now }
    notices.push(:payment_overdue(Overdue { cents, access_ends: now + grace }))
  } else if @debt is some(debt) and debt.late_declines >= max_declines {
    @standing = :suspended
    notices.push(:access_suspended)
  }
}

// Moves an unpaid bill through its grace period. Returns its next deadline, or none once it has
// been written off.
fn Account.chase_debt(edit self, cents: Cents, now: Moment, edit notices: List<Notice>) -> Moment? {
  proved require @unanswered is none and not @has_ended()

  var debt = @debt else Debt { since: now }
  debt.is_at_checkout = false
  overdue = Overdue { cents, access_ends: if @has_access() { debt.since + grace } else { none } }
  if @debt is none { notices.push(:payment_overdue(overdue)) }

  if now >= debt.since + write_off {
    @end(:unpaid, edit notices)
    return none
  }

  if @has_access() and now >= debt.since + grace {
    @standing = :suspended
    notices.push(:access_suspended)
  } else if @has_access() {
    debt.warn_if_due(cents, now, edit notices)
  }

  @debt = debt
  debt.since
    + if not @has_access() { write_off } else if debt.was_warned { grace } else { grace_warning }
}

fn Debt.warn_if_due(edit self, cents: Cents, now: Moment, edit notices: List<Notice>) {
  if @was_warned or not (@since + grace_warning <= now < @since + grace) { return }
  @was_warned = true
  notices.push(:grace_ending(Overdue { cents, access_ends: @since + grace }))
}

fn Account.end(edit self, reason: EndReason, edit notices: List<Notice>) {
  proved require @unanswered is none and not @has_ended()

  @standing = :ended
  @debt = none
  @chosen_day = none
  notices.push(:subscription_ended(Ended { reason }))
}

// Whether a trial or a paid period is still running.
fn Account.is_covered(self, now: Moment) -> Bool {
  @has_access() and now < @term.ends and @debt is none
}

// A change of plan is due at once, except in a trial, which runs to its end.
fn Account.is_due(self, now: Moment) -> Bool {
  if @is_canceled or @standing is :ended { return false }
  not @is_covered(now) or (@standing is :paid and @plan.name != @term.plan.name)
}

fn Account.priority(self, now: Moment) -> Priority {
  if @standing is :joining and (@debt?.is_at_checkout else true) { return :signup }
  if @debt is not none { return :debt }
  if @is_covered(now) { :plan_change } else { :renewal }
}

// Where the current term stops if the next is paid for now. Only a change of plan cuts it short, so
// a clock that has been set back doesn't sell its last days again.
fn Account.replaces_from(self, now: Moment) -> Moment {
  if @is_covered(now) { now } else { @term.ends }
}

fn Account.quote(self, catalog: Catalog, now: Moment) -> Quote {
  claim result.plan == catalog.next_plan(@plan)
  claim result.period == @following_period(result.plan, now)

  // Only a renewal in months that follows a paid period can be short, and only until it's over. A
  // move from days is whole unless a day has been chosen.
  claim if result.period is some(period) and period.is_short() {
    result.plan.months is not none
      and @standing is :paid
      and @plan.name == @term.plan.name
      and now < @term.ends + day * period.days
      and (@chosen_day is not none or @term.period is not none)
  }

  plan = catalog.next_plan(@plan)
  billing.quote(plan, @term, @credit, @replaces_from(now), @following_period(plan, now))
}

// Whether a period of this plan would carry on the access that the customer has. Its name says
// so, since a move from days to months is no change of plan.
fn Account.keeps_plan(self, plan: Plan) -> Bool { @has_access() and plan.name == @term.plan.name }

// Returns the period in months that would follow on from the current term, if any would. Only a
// renewal of a paid period has a billing day to keep or to move.
fn Account.following_period(self, plan: Plan, now: Moment) -> Period? {
  months = try plan.months
  if not @keeps_plan(plan) { return none }
  billing_day = if @standing is :paid { @chosen_day else @term.period?.billing_day } else { none }
  period = if billing_day is some(wanted) {
    calendar.rest_of_period(@term.ends, months, wanted)
  } else {
    calendar.whole_period(@term.ends, months)
  }

  // A short period that's over isn't charged for, so the next renewal makes the move.
  if period.is_short() and now >= @term.ends + day * period.days { none } else { period }
}

// ## Calls to the payment service

// Takes the account's turn. A charge counts as unanswered from here on, before it has been sent.
pub fn Account.start_call(edit self, catalog: Catalog, closed: Set<Card>, now: Moment) -> Call? {
  claim if old @unanswered is some(earlier) { result == :resolve(earlier) }
  claim if result is some(:resolve(_)) { old @unanswered is not none }
  claim if result is some(call) {
    @unanswered == call.about() and (old self).next_card(closed, now) == call.about().card
  }

  claim if result is some(:charge(charge)) {
    old @unanswered is none
      and @unanswered == charge
      and charge.attempt > old @attempts
      and charge.attempt == @attempts
      and not closed.has(charge.card)
      and not @is_canceled
      and not @has_ended()
  }

  claim @was_rejected == (old @was_rejected and result is not some(:charge(_)))

  // A term that's running isn't charged for again. Only a change to another plan can replace it.
  claim if result is some(:charge(charge))
      and @has_access()
      and now < @term.ends
      and @debt is none {
    charge.quote.plan.name != @term.plan.name
  }

  claim if old (@is_paid_up(now) and @unanswered is none) { result is none }

  // A charge is for days after the current term, unless it's for another plan.
  claim if result is some(:charge(charge)) {
    charge.replaces_from == @term.ends or charge.quote.plan.name != @term.plan.name
  }

  // The card is charged the price, less the credit and the days that it takes off the current term.
  claim if result is some(:charge(charge)) {
    charge.quote.to_charge
        == billing.price(@plan, charge.quote.period)
          - @credit
          - @term.unused_credit(charge.replaces_from)
      and charge.replaces_from
        == if @has_access() and @debt is none { min(now, @term.ends) } else { @term.ends }
  }

  claim if result is some(:charge(charge)) { charge.quote == (old self).quote(catalog, now) }

  if @unanswered is some(charge) { return :resolve(charge) }
  quote = @quote(catalog, now)
  if not @is_due(now) or quote.to_charge == 0 { return none }
  card = try @wallet.ready_card(closed, now)

  @attempts += 1
  charge = Charge {
    customer: @customer,
    period: @periods_paid + 1,
    attempt: @attempts,
    card,
    quote,
    replaces_from: @replaces_from(now),
  }

  @unanswered = charge
  @ask_at = now
  @fresh_start = none
  @was_rejected = false
  :charge(charge)
}

pub fn Account.number_call(edit self, number: Int) { @last_call = number }

pub fn Account.record_silence(edit self, now: Moment) {
  @ask_at = now + waits_after_silence[min(@silences, waits_after_silence.size - 1)]
  @silences += 1
}

// The charge may have gone through all the same, so it still has to be resolved.
pub fn Account.record_rejection(edit self, now: Moment) {
  claim @was_rejected

  @was_rejected = true
  @record_silence(now)
}

pub fn Account.record_outcome(
  edit self,
  outcome: Outcome,
  now: Moment,
  edit notices: List<Notice>,
) {
  require @unanswered is not none
  claim @unanswered is none

  // Money that's taken buys that period, with access and a receipt. Nothing else costs anything.
  claim if old @unanswered is some(charge) and outcome is :approved {
    @periods_paid == charge.period
      and @total_paid == old @total_paid + charge.quote.to_charge
      and @has_access()
      and @term.plan == charge.quote.plan
      and @term == charge.quote.term(charge.replaces_from, old @keeps_plan(charge.quote.plan), now)
      and notices.last() is some(:receipt(receipt))
      and receipt.period == charge.period
      and receipt.charged == charge.quote.to_charge
  }

  // The period is from where the charge said, and the receipt has its dates. It isn't over yet, so
  // there's nothing more to pay unless the customer has chosen another plan since.
  claim if old @unanswered is some(charge)
      and outcome is :approved
      and billing.is_before_year_20_000(max(charge.replaces_from, now)) {
    @term.is_from(charge.replaces_from)
      and now < @term.ends
      and @debt is none
      and (@is_paid_up(now) or old @plan.name != charge.quote.plan.name)
      and notices.last() is some(:receipt(receipt))
      and charge.replaces_from <= receipt.starts <= max(charge.replaces_from, now)
      and receipt.ends == @term.ends
      and receipt.ends == receipt.starts + day * @term.days()
      and (charge.quote.plan.days is none or @term.days() == charge.quote.plan.days)
  }

  claim if outcome is not :approved {
    @periods_paid == old @periods_paid
      and @total_paid == old @total_paid
      and @credit == old @credit
      and @term == old @term
  }

  // A voided charge is a decline if it was rejected, and otherwise it's nothing against the card.
  claim if old @unanswered is some(charge) and outcome is :voided {
    if old @was_rejected {
      notices.last() is some(:declined(decline))
        and decline.card == charge.card
        and decline.reason is :do_not_honor
    } else {
      @wallet == old @wallet and notices == old notices
    }
  }

  // An approval or a decline ends a stall, and a charge that's just voided doesn't.
  claim @is_stalled() == (old @is_stalled() and outcome is :voided and not old @was_rejected)

  // Each decline counts while access is unpaid, whatever the customer has done, and nothing else
  // does.
  claim if outcome is not :approved {
    is_counted =
      (outcome is :declined(_) or old @was_rejected) and @has_access() and not @is_covered(now)
    is_late = old @debt is some(debt) and now >= debt.since + day * 7
    @declines == old @declines + (if is_counted { 1 } else { 0 })
      and @late_declines() == old @late_declines() + (if is_counted and is_late { 1 } else { 0 })
  }

  // A card that was declined or rejected makes way for the backups, unless the customer has acted.
  claim if old @unanswered is some(charge)
      and (outcome is :declined(_) or (outcome is :voided and old @was_rejected))
      and old @fresh_start is none
      and billing.is_before_year_20_000(now) {
    every closed: Set<Card> { @wallet.ready_card(closed, now) != charge.card }
  }

  charge = @unanswered.take() else panic("an outcome needs a charge")
  match outcome {
    :approved => @begin_period(charge.quote, charge.replaces_from, charge, now, edit notices)
    :declined(reason) => @note_decline(charge, reason, now, edit notices)
    :voided if @was_rejected => @note_decline(charge, :do_not_honor, now, edit notices)
    :voided => return  // That isn't the card's fault, and the service may still be in trouble.
  }

  @silences = 0
  @silences_on_old_cards = 0
}

// `advance` leaves a debt alone while a charge is waiting or unanswered, since that may pay it. So
// its warning is also sent at the end of any call that hasn't.
pub fn Account.warn_after_call(
  edit self,
  catalog: Catalog,
  now: Moment,
  edit notices: List<Notice>,
) {
  // A warning that's due is sent, with the deadline that the customer was told, and never again.
  claim if old @debt is some(debt)
      and not debt.was_warned
      and debt.since + day * 5 <= now < debt.since + day * 7
      and @has_access()
      and not @is_canceled {
    self == Account { ..old self, debt: Debt { ..debt, was_warned: true } }
      and notices.size == (old notices).size + 1
      and notices.last() is some(:grace_ending(warning))
      and warning.access_ends == debt.since + day * 7
  } else {
    self == old self and notices == old notices
  }

  claim every notice in old notices { notices.has(notice) }

  if @debt is none or @is_canceled or not @has_access() { return }
  cents = @quote(catalog, now).to_charge
  if edit @debt is some(debt) { debt.warn_if_due(cents, now, edit notices) }
}

// The decline counts as having come before whatever the customer has done since the charge.
fn Account.note_decline(
  edit self,
  charge: Charge,
  reason: Decline,
  now: Moment,
  edit notices: List<Notice>,
) {
  if @fresh_start != :new_cards { @wallet.note_decline(charge.card, reason, now) }
  if @fresh_start == :new_plan { @wallet.forget_declines() }
  notices.push(:declined(Declined { card: charge.card, reason, cents: charge.quote.to_charge }))

  if not @has_access() or @is_covered(now) { return }
  @declines += 1
  if edit @debt is some(debt) and now >= debt.since + grace { debt.late_declines += 1 }
}

fn Account.begin_period(
  edit self,
  quote: Quote,
  replaces_from: Moment,
  charge: Charge?,
  now: Moment,
  edit notices: List<Notice>,
) {
  proved require @unanswered is none and not @has_ended()
  proved require quote.credit_used + quote.credit_left <= @credit + @term.cents
  proved require quote.to_charge == 0 or quote.credit_left == 0

  keeps_plan = @keeps_plan(quote.plan)
  @total_paid += quote.to_charge
  @credit = quote.credit_left
  @term = quote.term(replaces_from, keeps_plan, now)
  @standing = :paid
  @debt = none
  @periods_paid += 1
  @attempts = 0
  @declines = 0

  // The plan may have moved to months, or been chosen again at a new price while its charge was
  // unanswered.
  if @plan.name == quote.plan.name { @plan = quote.plan }

  if not keeps_plan {
    notices.push(:access_granted(AboutPlan { plan: quote.plan.name }))
  }

  notices.push(:receipt(Receipt {
    period: @periods_paid,
    plan: quote.plan.name,
    starts: @term.starts(),
    ends: @term.ends,
    charged: quote.to_charge,
    credit_used: quote.credit_used,
    credit_left: quote.credit_left,
    card: charge?.card,
    key: charge.map(paid => paid.key()),
  }))
}

// ## From one period to the next

// Whether `next` is what the next charge buys, if it starts and is approved at these times.
spec fn Account.buys(
  self,
  next: Term,
  catalog: Catalog,
  charged_at: Moment,
  paid_at: Moment,
) -> Bool {
  if not (@quote(catalog, charged_at) returns _) { return false }
  quote = @quote(catalog, charged_at)
  (from, keeps_plan) = (@replaces_from(charged_at), @keeps_plan(quote.plan))
  quote.term(from, keeps_plan, paid_at) returns _ and quote.term(from, keeps_plan, paid_at) == next
}

// Whether a paid period has ended, and the same plan is due again.
spec fn Account.is_renewing(self, now: Moment) -> Bool {
  @standing is :paid and @plan.name == @term.plan.name and now >= @term.ends
}

// Each whole period in months ends on its billing day, which is what the next rule starts from.
pub proof fn whole_periods_end_on_their_day(
  account: Account,
  next: Term,
  catalog: Catalog,
  charged_at: Moment,
  paid_at: Moment,
) {
  require account.is_due(charged_at)
  require account.buys(next, catalog, charged_at, paid_at)

  claim if next.plan.months is not none and next.has_dates() and calendar.has_date(paid_at) {
    next.period is some(period) and (period.is_short() or next.is_on_its_day())
  }

  quote = account.quote(catalog, charged_at)
  prove if quote.period is not none { account.replaces_from(charged_at) == account.term.ends }
}

// A renewal that's paid within four weeks starts where the last period ended, and ends on the same
// billing day, the plan's months later. It costs the whole price.
pub proof fn the_billing_day_never_drifts(
  account: Account,
  next: Term,
  catalog: Catalog,
  charged_at: Moment,
  paid_at: Moment,
) {
  spec last = account.term

  require account.is_renewing(charged_at) and paid_at < last.ends + day * 28
  require last.is_on_its_day() and calendar.has_date(last.ends)
  require account.chosen_day is none or account.chosen_day == last.period?.billing_day
  require account.buys(next, catalog, charged_at, paid_at)

  claim if account.plan.months is some(months) and next.has_dates() {
    next.starts() == last.ends
      and next.period?.billing_day == last.period?.billing_day
      and next.is_on_its_day()
      and calendar.month_number(next.ends) == calendar.month_number(last.ends) + months
      and next.cents == account.plan.cents
  }
}

// However late it's charged or approved, a renewal in months has none of the last period's days.
// It's either a whole period from the payment, or costs no more than its days' share of the whole
// period from the latest billing day. If it's paid before that day comes round, it makes the move.
// The day is the chosen one, or else the last period's, which free days may have run past.
pub proof fn moving_the_day_never_overcharges(
  account: Account,
  next: Term,
  catalog: Catalog,
  charged_at: Moment,
  paid_at: Moment,
) {
  spec last = account.term
  spec billing_day = account.chosen_day else last.period?.billing_day

  require account.is_renewing(charged_at) and charged_at <= paid_at
  require calendar.has_date(last.ends) and calendar.has_date(paid_at)
  require account.buys(next, catalog, charged_at, paid_at)

  claim if billing_day is some(wanted) and next.plan.months is some(months) {
    rest = calendar.rest_of_period(last.ends, months, wanted)
    is_its_share =
      next.days() == rest.days and next.cents * rest.whole_days <= account.plan.cents * rest.days
    next.starts() >= last.ends
      and if paid_at < last.ends + day * rest.days {
        is_its_share and next.starts() == last.ends and next.period == rest
      } else {
        is_its_share
          or (next == Term.paid_from(paid_at, next.plan) and next.cents == account.plan.cents)
      }
  }

  quote = account.quote(catalog, charged_at)
  prove next.plan == quote.plan and quote.plan.cents == account.plan.cents
  months = quote.plan.months else return
  wanted = billing_day else return

  // The charge is for the rest of the period, unless that's over by the time that it's paid.
  period = calendar.rest_of_period(last.ends, months, wanted)
  prove quote.period == period
    or (quote.period is none and paid_at >= last.ends + day * period.days)

  prove next.starts() >= last.ends
}
