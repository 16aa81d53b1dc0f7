// Runs crowds through the book and the pacer as the worker does, on a clock that jumps to whatever
// happens next. So these tests can be large and long enough to use up the limits.
import json
import ./actions { SetCards, SignUp }
import ./book { Book, ask, restored, snapshot_of }
import ./cards { Card }
import ./charges { Call, CallEnd, Customer }
import ./pacer { InFlight, Pacer, Rate }
import ./plans { Catalog }
import ./samples { monthly, on }

const monthly_only = Catalog { plans: [monthly] }
const answer_time = 1ms

// What's wrong with a customer's calls. A `refused` charge gets a 403 and a `hanging` one no answer
// in 10 s, and both are then voided. If they're `lost`, the resolutions hang too.
type Trouble = refused | hanging | lost

data CallUnderWay { ends: MonotonicTime, customer: Customer, ending: CallEnd }

type Collector {
  book: Book = Book.new(monthly_only),
  pacer: Pacer,
  now: Moment,
  instant: MonotonicTime,
  under_way: List<CallUnderWay> = [],
  troubles: Map<Customer, Trouble> = Map(),
  is_down: Bool = false,  // whether every call gets a 500

  // Since the latest `go_to`:
  calls: Map<Customer, List<MonotonicTime>> = Map(),
  news: Map<Customer, List<Text>> = Map(),
}

fn Collector.new(now: Moment, rate: Rate = 25, in_flight: InFlight = 16) -> Collector {
  instant = Clock.monotonic()
  Collector { pacer: Pacer.new(rate, in_flight, instant), now, instant }
}

fn Collector.sign_up(edit self, customer: Customer, cards: List<Card>) {
  ask(edit @book, customer, :sign_up(SignUp { plan: "monthly", cards }), @now)
}

fn Collector.set_cards(edit self, customer: Customer, cards: List<Card>) {
  ask(edit @book, customer, :set_cards(SetCards { cards }), @now)
}

// Signs a customer up and has them pay, in no time.
fn Collector.enroll(edit self, customer: Customer, card: Card) {
  @sign_up(customer, [card])
  expect @book.waiting() == :signup and @book.start_call(:signup, @now) is some(:charge(_))
  @book.end_call(customer, :outcome(:approved), @now)
  @book.clear_outbox()
}

// Moves the date on, as if the collector had been stopped until then.
fn Collector.go_to(edit self, time: Moment) {
  @now = time
  @book.run_timers(time)
  @book.clear_outbox()
  @calls = Map()
  @news = Map()
}

fn Collector.restart(edit self) {
  for call in replace(edit @under_way, []) { @pacer.end_call(call.customer, 0s, @instant) }
  @book = restored(snapshot_of(edit @book), @now, monthly_only)
}

// Returns how a call ends, and how long that takes.
fn Collector.answer(self, call: Call) -> (CallEnd, Duration) {
  if @is_down { return (:silence, answer_time) }
  match (call, @troubles.get(call.about().customer)) {
    (_, some(:lost)) | (:charge(_), some(:hanging)) => (:silence, 10s)
    (:charge(_), some(:refused)) => (:silence, answer_time)
    (:charge(_), none) => (:outcome(:approved), answer_time)
    (:resolve(_), _) => (:outcome(:voided), answer_time)
  }
}

fn Collector.run_round(edit self) {
  for call in @under_way {
    if call.ends > @instant { continue }
    @pacer.end_call(call.customer, 0s, @instant)
    @book.end_call(call.customer, call.ending, @now)
  }

  @under_way.retain(call => call.ends > @instant)
  @book.run_timers(@now)
  while @book.waiting() is some(priority) and @pacer.has_room(priority, @instant) {
    call = @book.start_call(priority, @now) else continue
    customer = call.about().customer
    @pacer.start_call(customer, priority, @instant)
    @pacer.send_call(@instant)
    @calls.get_or_insert(customer, []).push(@instant)
    (ending, duration) = @answer(call)
    @under_way.push(CallUnderWay { ends: @instant + duration, customer, ending })
  }

  for news in @book.outbox {
    kind = json.parse(json.encode(news.notice.value)).at("type").text()
    if kind.starts_with("action_") { continue }
    @news.get_or_insert(news.customer else panic("it's about a customer"), []).push(kind)
  }

  @book.clear_outbox()
}

fn Collector.run_for(edit self, duration: Duration) {
  end = @instant + duration
  loop {
    @run_round()
    if @instant >= end { return }
    var wait = end - @instant
    for call in @under_way { wait = min(wait, call.ends - @instant) }
    if @book.next_timer() is some(time) { wait = min(wait, time - @now) }
    if @book.waiting() is some(priority) {
      wait = min(wait, @pacer.time_until_room(priority, @instant))
    }

    @now += max(wait, 1us)
    @instant += max(wait, 1us)
  }
}

fn Collector.has_receipt(self, customer: Customer) -> Bool {
  @news.get(customer) is some(kinds) and kinds.has("receipt")
}

// The longest that a customer has gone without a call, from this time until now.
fn Collector.longest_gap(self, customer: Customer, since: MonotonicTime) -> Duration {
  times = [since] + (@calls.get(customer) else []).filter(time => time > since) + [@instant]
  List<Duration>.filled_by(times.size - 1, at => times[at + 1] - times[at]).max() else 0s
}

fn names(count: Int) -> List<Customer> { List<Customer>.filled_by(count, at => "c{at}") }

// ## At the default limits

test "4,000 renewals that get 403 leave room for good ones, and all keep getting calls" {
  var collector = Collector.new(on("2027-02-01"))
  for customer in names(4000) {
    collector.enroll(customer, customer)
    collector.troubles[customer] = :refused
  }

  for (customer, delay) in [("gus", 2m), ("hal", 1h)] {
    collector.go_to(on("2027-02-01") + delay)
    collector.enroll(customer, customer)
  }

  collector.go_to(on("2027-03-01") + 3m)
  collector.run_for(20m)
  expect collector.has_receipt("gus")

  since = collector.instant
  collector.run_for(37m + 5s)
  expect collector.has_receipt("hal") and collector.news.size == 2
  for customer in names(4000) { expect collector.longest_gap(customer, since) < 15m }
}

test "600 signups that hang leave room for a good one, a renewal and a debt" {
  var collector = Collector.new(on("2027-01-15"))
  collector.enroll("di", "old")
  collector.set_cards("di", [])
  collector.go_to(on("2027-02-01") + 1m)
  collector.enroll("gus", "gus")
  collector.go_to(on("2027-02-15"))
  collector.go_to(on("2027-03-01"))
  for customer in names(600) {
    collector.sign_up(customer, [customer])
    collector.troubles[customer] = :hanging
  }

  collector.run_for(30s)
  collector.sign_up("ann", ["ann"])
  collector.run_for(14m + 30s)
  expect collector.has_receipt("ann") and collector.has_receipt("gus")

  collector.run_for(15m)
  collector.sign_up("cy", ["cy"])
  collector.set_cards("di", ["new"])
  collector.run_for(11s)
  expect collector.has_receipt("cy")
  collector.run_for(49s)
  expect collector.news["di"] == ["access_granted", "receipt"]
}

test "a signup that an outage has stalled doesn't wait for 20,000 renewals" {
  var collector = Collector.new(on("2027-02-01"))
  for customer in names(20_000) { collector.enroll(customer, customer) }
  collector.go_to(on("2027-03-01"))
  collector.sign_up("ann", ["ann"])
  collector.is_down = true
  collector.run_for(30s)
  collector.is_down = false
  collector.run_for(150s)
  expect collector.news["ann"] == ["access_granted", "receipt"] and collector.news.size < 5000
}

// ## Sharing the calls

test "the stalled get half the calls and take turns, however many signups go first" {
  var collector = Collector.new(on("2027-02-01"), rate: 2)
  for customer in names(300) {
    collector.enroll(customer, customer)
    collector.troubles[customer] = :refused
  }

  collector.go_to(on("2027-02-02"))
  for at in 0..300 { collector.enroll("good{at}", "good{at}") }
  collector.go_to(on("2027-03-01"))
  collector.run_for(30m)
  collector.go_to(on("2027-03-02"))
  for at in 0..200 {
    collector.sign_up("new{at}", ["new{at}"])
    collector.run_for(1s)
  }

  calls_to = ["c", "good"].map(kind => collector.calls.count((name, _) => name.starts_with(kind)))
  expect calls_to.all(count => 99 <= count <= 101)
  expect collector.calls.all((_, times) => times.size == 1)
}

test "a stalled customer doesn't take a shared card back from someone who's waiting for it" {
  var collector = Collector.new(on("2027-02-01"))
  collector.enroll("bo", "family")
  collector.go_to(on("2027-03-01") - 10m)
  collector.sign_up("ann", ["family"])
  collector.troubles["ann"] = :refused
  collector.run_for(15m)
  expect collector.has_receipt("bo")
}

test "the stalled keep taking turns, however often the clock is set back" {
  crowd = names(90)
  var collector = with_bills(crowd.map(name => (name, name, Bill.signup)), 1, 1)
  for customer in crowd { collector.troubles[customer] = :lost }
  collector.run_for(40m)
  since = collector.instant
  is_restarted = each(false, true)
  for _ in 0..6 {
    collector.now -= 24h
    if is_restarted { collector.restart() }
    collector.run_for(10m)
  }

  for customer in crowd { expect collector.longest_gap(customer, since) <= 15m }
}

// ## Any crowd

type Bill = signup | renewal | debt
type Limit = Int where 1 <= it <= 3
type Upset = restart | clock_set_back

// Has these customers' bills come due, and be so still if the clock is set back two weeks.
fn with_bills(bills: [(Customer, Card, Bill)], rate: Rate, in_flight: InFlight) -> Collector {
  var collector = Collector.new(on("2027-02-01"), rate, in_flight)
  for (customer, card, bill) in bills {
    if bill is not :signup { collector.enroll(customer, card) }
    if bill is :debt { collector.set_cards(customer, []) }
  }

  collector.go_to(on("2027-03-15"))
  for (customer, card, bill) in bills {
    if bill is :signup { collector.sign_up(customer, [card]) }
    if bill is :debt { collector.set_cards(customer, [card]) }
  }

  collector
}

test "whoever never gets an answer, the others are charged, and everyone goes on getting calls" (
  kinds: [(Bill, Trouble); 3],
  rate: Limit,
  in_flight: Limit,
  do_some_share_cards: Bool,
  upset: Upset?,
) {
  // The crowd's names come before the good customers', so it's ahead of them in line.
  crowd = names(90)
  var bills = List<(Customer, Card, Bill)>()
  for at, customer in crowd { bills.push((customer, "card{at}", kinds[at % 3].0)) }
  for at, bill in Bill.all {
    // A card that's never resolved is never free for anyone else.
    is_shared = do_some_share_cards and kinds[at].1 is not :lost
    bills.push(("good {bill}", if is_shared { "card{at}" } else { "own{at}" }, bill))
  }

  var collector = with_bills(bills, rate, in_flight)
  for at, customer in crowd { collector.troubles[customer] = kinds[at % 3].1 }
  start = collector.instant
  for _ in 0..12 {
    collector.run_for(10m)
    if upset == :restart { collector.restart() }
    if upset == :clock_set_back { collector.now -= 24h }
  }

  // One call each takes the crowd 15 minutes at worst, and its first two may go ahead of others.
  expect Bill.all.filter(bill => not collector.has_receipt("good {bill}")) == []
  for customer in crowd {
    expect collector.longest_gap(customer, since: start + 80m) < 25m
    expect not collector.news.has(customer)
  }
}
