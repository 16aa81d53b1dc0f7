// Runs a few customers through years of random actions, declines, rejections, silences and crashes.
// The rules are checked from outside, by what the payment service sees and what's announced.
import format
import json
import random
import ./actions { Action, ChangePlan, Request, SetCards, SignUp }
import ./book { Book, Entry }
import ./cards { Card, Decline }
import ./charges { Call, Charge, Customer, Outcome }
import ./notices { Announcement, Receipt }
import ./plans { Plan }
import ./samples { catalog, on_day }

const customers: List<Customer> = ["ann", "bo", "cy"]
const pauses = [1s, 1m, 5h, 24h, 72h, 240h, 720h]

data SeenCharge { charge: Charge, at: Moment, outcome: Outcome? = none, was_rejected: Bool = false }

type World {
  rng: random.Rng,
  now: Moment = on_day(0),
  book: Book = Book.new(catalog),
  saved: List<Text> = [],
  actions_sent: Int = 0,
  calls: List<Call> = [],  // that are under way
  charges: Map<Text, SeenCharge> = Map(),
  // By what has been announced:
  notices_seen: Int = 0,
  receipts: Map<Customer, List<Receipt>> = Map(),
  canceled: Set<Customer> = Set(),
}

fn World.pick<T: Copy + Owned>(edit self, choices: [T]) -> T { choices[@rng.below(choices.size)] }

fn World.act(edit self) {
  customer = @pick(customers)
  plan = @pick(catalog.plans).name
  cards = List<Card>.filled_by(@rng.below(4), _ => "card{@rng.below(12)}")
  request: Request = match @rng.below(8) {
    0..=2 => :sign_up(SignUp { plan, cards })
    3..=4 => :change_plan(ChangePlan { plan })
    5..=6 => :set_cards(SetCards { cards })
    else => :cancel
  }

  @actions_sent += 1
  @book.act(Action { seq: @actions_sent, customer, request: format.Flat(request) }, @now)
  if @book.outbox.any(news => news.notice.value is :action_accepted(_)) {
    if request is :cancel { @canceled.add(customer) }
    if request is :sign_up(_) { @canceled.swap_remove(customer) }
  }
}

fn World.start_calls(edit self) {
  while @book.waiting() is some(priority) {
    call = @book.start_call(priority, @now) else continue
    @calls.push(call)
    :charge(charge) = call else continue
    expect not @charges.has(charge.key()) and not @canceled.has(charge.customer)
    for _, earlier in @charges {
      if earlier.charge.customer == charge.customer {
        expect earlier.outcome is not none
        expect earlier.outcome != :approved or earlier.charge.period < charge.period
      }

      if earlier.charge.card == charge.card {
        expect earlier.outcome is not none and earlier.outcome != :declined(:closed)
      }
    }

    @charges[charge.key()] = SeenCharge { charge, at: @now }
  }
}

// Ends one call. Its request may be lost, or its reply. A charge may be rejected, whether or not it
// was carried out.
fn World.end_call(edit self, loses_one_in: Int) {
  if @calls.is_empty() { return }
  call = @calls.remove(@rng.below(@calls.size))
  customer = call.about().customer
  if @rng.below(loses_one_in) == 0 { return @end_unanswered(call) }

  decision: Outcome = if @rng.below(5) < 3 { :approved } else { :declined(@pick(Decline.all)) }
  edit seen = @charges[call.about().key()]
  if seen.outcome is none {
    seen.outcome = if call is :charge(_) { decision } else { :voided }
  }

  outcome = seen.outcome else panic("it has just been decided")
  is_declined = outcome is :declined(_) or (outcome is :voided and seen.was_rejected)
  if @rng.below(loses_one_in) == 0 { return @end_unanswered(call) }
  @book.end_call(customer, :outcome(outcome), @now)
  expect @book.outbox.any(news => news.notice.value is :declined(_)) == is_declined
}

fn World.end_unanswered(edit self, call: Call) {
  is_rejected = call is :charge(_) and @rng.below(2) == 0
  if is_rejected { @charges[call.about().key()].was_rejected = true }
  @book.end_call(call.about().customer, if is_rejected { :rejection } else { :silence }, @now)
}

fn World.crash(edit self) {
  @calls.clear()
  @book = Book.restore(
    catalog,
    @now,
    replay => for line in @saved { replay(json.decode_saved<Entry>(line)) },
  )
}

fn World.save_and_announce(edit self) {
  for news in copy @book.outbox {
    @notices_seen += 1
    expect news.number == @notices_seen
    if news.notice.value is :receipt(receipt) { @check_receipt(news, receipt) }
  }

  @book.clear_outbox()
  if @saved.size < 20 { return @saved.push(json.encode(@book.take_changes())) }
  @saved.clear()
  @book.take_snapshot(entry => @saved.push(json.encode(entry)))
}

fn days_of(plan: Plan) -> Int { plan.days else panic("these plans are in days") }

fn World.check_receipt(edit self, news: Announcement, receipt: Receipt) {
  plan = catalog.find(receipt.plan) else panic("a receipt names a plan")
  expect receipt.charged + receipt.credit_used == plan.cents
  expect receipt.ends - receipt.starts == 24h * days_of(plan) and receipt.ends > news.at

  edit earlier = @receipts.get_or_insert(news.customer else panic("a receipt has a customer"), [])
  expect receipt.period == earlier.size + 1
  var credit = 0
  if earlier.last() is some(last) {
    billed_at = if receipt.key is some(key) { @charges[key].at } else { news.at }
    last_plan = catalog.find(last.plan) else panic("a receipt names a plan")
    var unused_days = 0
    while billed_at + 24h * (unused_days + 1) <= last.ends { unused_days += 1 }
    credit = last.credit_left + last_plan.cents * unused_days / days_of(last_plan)

    // Periods overlap only for a change of plan, and then only on days that earn credit.
    expect receipt.starts >= last.ends
      or (receipt.plan != last.plan and receipt.starts >= billed_at)
  }

  expect receipt.credit_used + receipt.credit_left == credit
  earlier.push(receipt)
}

test "the rules hold through whole lifetimes" (seed: u32) {
  var world = World { rng: random.new(seed) }
  for _ in 0..400 {
    match world.rng.below(20) {
      0..=3 => world.act()
      4..=8 => world.start_calls()
      9..=14 => world.end_call(loses_one_in: 5)
      15 => world.crash()
      else => {
        world.now += world.pick(pauses)
        world.book.run_timers(world.now)
      }
    }

    world.save_and_announce()
  }

  // Once the service is well again, every charge is resolved, and every payment has its receipt.
  for _ in 0..50 {
    world.now += 5m
    world.book.run_timers(world.now)
    world.start_calls()
    world.end_call(loses_one_in: 1 << 60)
    world.save_and_announce()
  }

  expect world.charges.all((_, seen) => seen.outcome is not none)
  for customer in customers {
    paid = world.charges.values()
      .filter(seen => seen.charge.customer == customer and seen.outcome == :approved)
    receipts = (world.receipts.get(customer) else []).filter(receipt => receipt.charged > 0)
    expect receipts.map(receipt => (receipt.key, receipt.charged))
      == paid.map(seen => (some(seen.charge.key()), seen.charge.quote.to_charge))
  }
}
