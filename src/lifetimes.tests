// Runs a few customers through years of random actions, declines, rejections, silences and crashes.
// The rules are checked from outside, by what the payment service sees and what's announced.
import random
import time { Day }
import ./actions { ChangePlan, GiveDays, Request, SetBillingDay, SetCards, SignUp }
import ./book { Book, Entry, ask, restored, snapshot_of }
import ./cards { Card, Decline }
import ./charges { Call, Charge, Customer, Outcome }
import ./notices { DaysGiven, Overdue, Receipt, Refusal }
import ./plans { Catalog, Plan }
import ./samples { catalog, in_months, on_day, walk_period }

const customers: List<Customer> = ["ann", "bo", "cy"]
const pauses = [1s, 1m, 5h, 24h, 72h, 240h, 720h]

// What stood when a period was billed, by a charge or by credit.
data Billing { at: Moment, catalog: Catalog, chosen_day: Day? }

data SeenCharge {
  charge: Charge,
  billing: Billing,
  outcome: Outcome? = none,
  was_rejected: Bool = false,
}

// What a customer has been told of their subscription.
data Subscription {
  plan: Text? = none,          // the one that they have access to
  granted_at: Moment? = none,  // when they got it, until their first receipt for it
  ends: Moment? = none,        // of their latest trial or period, with any days that were given
  billing_day: Day? = none,
  chosen_day: Day? = none,
  unwarned_end: Moment? = none,  // of their grace period, until they're warned of it or pay
}

// What a receipt should be for.
data Sale { starts: Moment, ends: Moment, cents: Int, billing_day: Day? }

type World {
  rng: random.Rng,
  now: Moment = on_day(0),
  catalog: Catalog = catalog,
  book: Book = Book.new(catalog),
  saved: List<Entry> = [],
  calls: List<Call> = [],  // that are under way
  charges: Map<Text, SeenCharge> = Map(),
  unanswered: Set<Customer> = Set(),
  gift: GiveDays? = none,         // that has been sent, until it's given or refused
  just_called: Customer? = none,  // whose call has ended in this step
  // By what has been announced:
  notices_seen: Int = 0,
  receipts: Map<Customer, List<Receipt>> = Map(),
  signed_up: Set<Customer> = Set(),  // until their subscription ends
  canceled: Set<Customer> = Set(),
  subscriptions: Map<Customer, Subscription> = Map.of(customers, name => (name, Subscription {})),
}

fn World.pick<T: Copy + Owned>(edit self, choices: [T]) -> T { choices[@rng.below(choices.size)] }

fn World.act(edit self) {
  customer = @pick(customers)
  plan = @pick(@catalog.plans).name
  cards = List<Card>.filled_by(@rng.below(4), _ => "card{@rng.below(12)}")
  request: Request = match @rng.below(13) {
    0..=2 => :sign_up(SignUp { plan, cards })
    3..=4 => :change_plan(ChangePlan { plan })
    5..=6 => :set_cards(SetCards { cards })
    7..=8 => :set_billing_day(SetBillingDay { day: 1 + @rng.below(31) })
    9..=11 => :give_days(GiveDays { days: 1 + @rng.below(@pick([3, 30, 90])) })
    else => :cancel
  }

  if request is :give_days(form) { @gift = form }
  ask(edit @book, customer, request, @now)
  if @book.outbox.any(news => news.notice.value is :action_accepted(_)) {
    if request is :cancel { @canceled.add(customer) }
    if request is :sign_up(_) { @canceled.swap_remove(customer) }
    if request is :sign_up(_) { @signed_up.add(customer) }
    if request is :set_billing_day(form) { @subscriptions[customer].chosen_day = form.day }
  }
}

fn World.start_calls(edit self) {
  while @book.waiting() is some(priority) {
    call = @book.start_call(priority, @now) else continue
    @calls.push(call)
    :charge(charge) = call else continue
    expect not @charges.has(charge.key()) and not @canceled.has(charge.customer)
    expect not @is_running(charge.customer)
      or charge.quote.plan.name != @subscriptions[charge.customer].plan
    for _, earlier in @charges {
      if earlier.charge.customer == charge.customer {
        expect earlier.outcome is not none
        expect earlier.outcome != :approved or earlier.charge.period < charge.period
      }

      if earlier.charge.card == charge.card {
        expect earlier.outcome is not none and earlier.outcome != :declined(:closed)
      }
    }

    @charges[charge.key()] = SeenCharge { charge, billing: @billing(charge.customer) }
    @unanswered.add(charge.customer)
  }
}

// Whether a trial or a paid period is running.
fn World.is_running(self, customer: Customer) -> Bool {
  @subscriptions[customer].ends is some(ends) and @now < ends
}

fn World.billing(self, customer: Customer) -> Billing {
  Billing { at: @now, catalog: @catalog, chosen_day: @subscriptions[customer].chosen_day }
}

// Ends one call. Its request may be lost, or its reply. A charge may be rejected, whether or not it
// was carried out.
fn World.end_call(edit self, loses_one_in: Int) {
  if @calls.is_empty() { return }
  call = @calls.remove(@rng.below(@calls.size))
  customer = call.about().customer
  @just_called = customer
  if @rng.below(loses_one_in) == 0 { return @end_unanswered(call) }

  decision: Outcome = if @rng.below(5) < 3 { :approved } else { :declined(@pick(Decline.all)) }
  edit seen = @charges[call.about().key()]
  if seen.outcome is none {
    seen.outcome = if call is :charge(_) { decision } else { :voided }
  }

  outcome = seen.outcome else panic("it has just been decided")
  is_declined = outcome is :declined(_) or (outcome is :voided and seen.was_rejected)
  if @rng.below(loses_one_in) == 0 { return @end_unanswered(call) }
  @book.end_call(customer, :outcome(outcome), @now)
  @unanswered.swap_remove(customer)
  expect @book.outbox.any(news => news.notice.value is :declined(_)) == is_declined
}

fn World.end_unanswered(edit self, call: Call) {
  is_rejected = call is :charge(_) and @rng.below(2) == 0
  if is_rejected { @charges[call.about().key()].was_rejected = true }
  @book.end_call(call.about().customer, if is_rejected { :rejection } else { :silence }, @now)
}

fn World.crash(edit self) {
  @calls.clear()
  @book = restored(@saved, @now, @catalog)
}

fn World.save_and_announce(edit self) {
  for news in copy @book.outbox {
    @notices_seen += 1
    expect news.number == @notices_seen
    customer = news.customer else panic("each of these notices has a customer")
    match news.notice.value {
      :receipt(receipt) => @check_receipt(customer, receipt)
      :access_granted(about) => {
        edit subscription = @subscriptions[customer]
        expect subscription.plan != about.plan
        subscription = Subscription { ..subscription, plan: about.plan, granted_at: @now }

        // If it's no trial, a receipt follows with the real end.
        plan = @catalog.find(about.plan) else panic("access is to a plan")
        subscription.ends = @now + 24h * plan.trial_days
      }
      :access_suspended => {
        expect not @is_running(customer)
        @subscriptions[customer].plan = none
      }
      :subscription_ended(_) => {
        expect not @is_running(customer)
        @subscriptions[customer] = Subscription {}
        @signed_up.swap_remove(customer)
      }
      :trial_ending(reminder) => {
        expect reminder.ends == @subscriptions[customer].ends and @now >= reminder.ends - 72h
      }
      :payment_overdue(overdue) => @subscriptions[customer].unwarned_end = overdue.access_ends
      :grace_ending(warning) => @check_warning(customer, warning)
      :days_given(given) => @check_gift(customer, given)
      :action_refused(refused) => if @gift.take() is not none {
        expect refused.reason == @reason_against_gift(customer)
      }
      else => {}
    }
  }

  // A warning that's due has come by the end of a call, unless nothing is owed any more.
  if @just_called.take() is some(customer) and not @canceled.has(customer) {
    expect not @is_warning_due(customer)
  }

  expect @gift is none
  @book.clear_outbox()
  if @saved.size < 20 { return @saved.push(@book.take_changes()) }
  @saved = snapshot_of(edit @book)
}

fn World.is_warning_due(self, customer: Customer) -> Bool {
  @subscriptions[customer].unwarned_end is some(ends) and ends - 48h <= @now < ends
}

fn World.check_warning(edit self, customer: Customer, warning: Overdue) {
  expect @is_warning_due(customer) and not @canceled.has(customer)
  expect warning.access_ends == @subscriptions[customer].unwarned_end.take()
}

fn World.reason_against_gift(self, customer: Customer) -> Refusal? {
  if not @signed_up.has(customer) { return :not_subscribed }
  if not @is_running(customer) or @unanswered.has(customer) { :payment_due } else { none }
}

fn World.check_gift(edit self, customer: Customer, given: DaysGiven) {
  sent = @gift.take() else panic("each gift is given once")
  expect @reason_against_gift(customer) is none and given.days == sent.days
  edit subscription = @subscriptions[customer]
  subscription.ends = subscription.ends.map(ends => ends + 24h * sent.days)
  expect given.ends == subscription.ends
}

fn whole_sale(plan: Plan, starts: Moment) -> Sale {
  if plan.days is some(days) {
    return Sale { starts, ends: starts + 24h * days, cents: plan.cents, billing_day: none }
  }

  sale_to(time.date(starts).day, plan, starts)
}

fn sale_to(billing_day: Day, plan: Plan, starts: Moment) -> Sale {
  (began, ends) = walk_period(starts, plan.months else panic("it's in months"), billing_day)
  cents = plan.cents * ((ends - starts) / 24h) / ((ends - began) / 24h)
  Sale { starts, ends, cents, billing_day }
}

// Works out what a payment that comes now should buy.
fn World.expected_sale(self, customer: Customer, plan: Plan, billing: Billing) -> Sale {
  subscription = @subscriptions[customer]
  from_payment = whole_sale(plan, @now)
  if subscription.granted_at == @now { return from_payment }
  last_end = subscription.ends else panic("it follows a trial or a period")
  if subscription.granted_at is not none {
    after_trial = whole_sale(plan, last_end)
    return if @now < after_trial.ends { after_trial } else { from_payment }
  }

  billing_day = billing.chosen_day else subscription.billing_day
  renewal = if plan.months is not none and billing_day is some(wanted) {
    sale_to(wanted, plan, last_end)
  } else {
    whole_sale(plan, last_end)
  }

  if @now < renewal.ends { return renewal }
  if renewal.cents == plan.cents or billing.at >= renewal.ends { return from_payment }
  Sale { ..renewal, starts: @now, ends: @now + (renewal.ends - renewal.starts) }
}

fn World.check_receipt(edit self, customer: Customer, receipt: Receipt) {
  billing = if receipt.key is some(key) { @charges[key].billing } else { @billing(customer) }
  plan = billing.catalog.find(receipt.plan) else panic("a receipt names a plan")
  sale = @expected_sale(customer, plan, billing)
  expect receipt.charged + receipt.credit_used == sale.cents
  expect receipt.starts == sale.starts and receipt.ends == sale.ends and receipt.ends > @now

  edit subscription = @subscriptions[customer]
  expect subscription.plan == receipt.plan
  subscription = Subscription {
    ..subscription,
    granted_at: none,
    unwarned_end: none,
    ends: sale.ends,
    billing_day: sale.billing_day,
  }

  edit earlier = @receipts.get_or_insert(customer, [])
  expect receipt.period == earlier.size + 1
  var credit = 0
  if earlier.last() is some(last) {
    var unused_days = 0
    while billing.at + 24h * (unused_days + 1) <= last.ends { unused_days += 1 }
    last_cost = last.charged + last.credit_used
    credit = last.credit_left + last_cost * unused_days / ((last.ends - last.starts) / 24h)

    // Periods overlap only for a change of plan, and then only on days that earn credit.
    expect receipt.starts >= last.ends
      or (receipt.plan != last.plan and receipt.starts >= billing.at)
  }

  expect receipt.credit_used + receipt.credit_left == credit
  earlier.push(receipt)
}

test "the rules hold through whole lifetimes" (seed: u32) { live(seed, months_from_step: none) }

test "the rules hold through lifetimes in which the plans move to months" (seed: u32, step: u8) {
  live(seed, months_from_step: Int(step))
}

fn live(seed: u32, months_from_step: Int?) {
  var world = World { rng: random.new(seed) }
  for step in 0..400 {
    if step == months_from_step {
      world.catalog = in_months
      world.crash()
      world.save_and_announce()
    }

    match world.rng.below(20) {
      0..=3 => world.act()
      4..=8 => world.start_calls()
      9..=14 => world.end_call(loses_one_in: 5)
      15 => world.crash()
      else => {
        world.now += world.pick(pauses)
        world.book.run_timers(world.now)
      }
    }

    world.save_and_announce()
  }

  // Once the service is well again, every charge is resolved, and every payment has its receipt.
  for _ in 0..50 {
    world.now += 5m
    world.book.run_timers(world.now)
    world.start_calls()
    world.end_call(loses_one_in: 1 << 60)
    world.save_and_announce()
  }

  expect world.charges.all((_, seen) => seen.outcome is not none)
  for customer in customers {
    paid = world.charges.values()
      .filter(seen => seen.charge.customer == customer and seen.outcome == :approved)
    receipts = (world.receipts.get(customer) else []).filter(receipt => receipt.charged > 0)
    expect receipts.map(receipt => (receipt.key, receipt.charged))
      == paid.map(seen => (some(seen.charge.key()), seen.charge.quote.to_charge))
  }
}
