// Runs crowds through the book and the pacer as the worker does, on a clock that jumps to whatever
// happens next. So these tests can be large and long enough to use up the limits.
import format
import json
import ./actions { Action, Request, SetCards, SignUp }
import ./book { Book, Entry }
import ./cards { Card }
import ./charges { Call, CallEnd, Customer }
import ./pacer { InFlight, Pacer, Rate }
import ./plans { Catalog, Plan }
import ./samples { on }

const catalog = Catalog { plans: [Plan { name: "basic", cents: 900, months: 1 }] }
const answer_time = 1ms

// What's wrong with a customer's calls. A `refused` charge gets a 403 and a `hanging` one no answer
// in 10 s, and both are then voided. If they're `lost`, the resolutions hang too.
type Trouble = refused | hanging | lost

data CallUnderWay { ends: MonotonicTime, customer: Customer, ending: CallEnd }

type Collector {
  book: Book = Book.new(catalog),
  pacer: Pacer,
  now: Moment,
  instant: MonotonicTime,
  actions_sent: Int = 0,
  under_way: List<CallUnderWay> = [],
  troubles: Map<Customer, Trouble> = Map(),

  // Since the latest `go_to`:
  calls: Map<Customer, List<MonotonicTime>> = Map(),
  news: Map<Customer, List<Text>> = Map(),
}

fn Collector.new(now: Moment, rate: Rate = 25, in_flight: InFlight = 16) -> Collector {
  instant = Clock.monotonic()
  Collector { pacer: Pacer.new(rate, in_flight, instant), now, instant }
}

fn Collector.ask(edit self, customer: Customer, request: Request) {
  @actions_sent += 1
  @book.act(Action { seq: @actions_sent, customer, request: format.Flat(request) }, @now)
}

fn Collector.sign_up(edit self, customer: Customer, cards: List<Card>) {
  @ask(customer, :sign_up(SignUp { plan: "basic", cards }))
}

fn Collector.give_card(edit self, customer: Customer, card: Card) {
  @ask(customer, :set_cards(SetCards { cards: [card] }))
}

// Signs a customer up and has them pay, in no time.
fn Collector.enroll(edit self, customer: Customer, card: Card) {
  @sign_up(customer, [card])
  expect @book.waiting() == :signup and @book.start_call(:signup, @now) is some(:charge(_))
  @book.end_call(customer, :outcome(:approved), @now)
  @book.clear_outbox()
}

// Moves the date on, as if the collector had been stopped until then.
fn Collector.go_to(edit self, time: Moment) {
  @now = time
  @book.run_timers(time)
  @book.clear_outbox()
  @calls = Map()
  @news = Map()
}

fn Collector.restart(edit self) {
  for call in replace(edit @under_way, []) { @pacer.end_call(call.customer, 0s, @instant) }
  var saved = List<Text>()
  @book.take_snapshot(entry => saved.push(json.encode(entry)))
  @book = Book.restore(
    catalog,
    @now,
    replay => for line in saved { replay(json.decode_saved<Entry>(line)) },
  )
}

// Returns how a call ends, and how long that takes.
fn Collector.answer(self, call: Call) -> (CallEnd, Duration) {
  match (call, @troubles.get(call.about().customer)) {
    (_, some(:lost)) | (:charge(_), some(:hanging)) => (:silence, 10s)
    (:charge(_), some(:refused)) => (:silence, answer_time)
    (:charge(_), none) => (:outcome(:approved), answer_time)
    (:resolve(_), _) => (:outcome(:voided), answer_time)
  }
}

fn Collector.run_round(edit self) {
  for call in @under_way {
    if call.ends > @instant { continue }
    @pacer.end_call(call.customer, 0s, @instant)
    @book.end_call(call.customer, call.ending, @now)
  }

  @under_way.retain(call => call.ends > @instant)
  @book.run_timers(@now)
  while @book.waiting() is some(priority) and @pacer.has_room(priority, @instant) {
    call = @book.start_call(priority, @now) else continue
    customer = call.about().customer
    @pacer.start_call(customer, priority, @instant)
    @pacer.send_call(@instant)
    @calls.get_or_insert(customer, []).push(@instant)
    (ending, duration) = @answer(call)
    @under_way.push(CallUnderWay { ends: @instant + duration, customer, ending })
  }

  for news in @book.outbox {
    kind = json.parse(json.encode(news.notice.value)).at("type").text()
    if kind.starts_with("action_") { continue }
    @news.get_or_insert(news.customer else panic("it's about a customer"), []).push(kind)
  }

  @book.clear_outbox()
}

fn Collector.run_for(edit self, duration: Duration) {
  end = @instant + duration
  loop {
    @run_round()
    if @instant >= end { return }
    var wait = end - @instant
    for call in @under_way { wait = min(wait, call.ends - @instant) }
    if @book.next_timer() is some(time) { wait = min(wait, time - @now) }
    if @book.waiting() is some(priority) {
      wait = min(wait, @pacer.time_until_room(priority, @instant))
    }

    @now += max(wait, 1us)
    @instant += max(wait, 1us)
  }
}

fn Collector.has_receipt(self, customer: Customer) -> Bool {
  @news.get(customer) is some(kinds) and kinds.has("receipt")
}

// The longest that a customer has gone without a call, from this time until now.
fn Collector.longest_gap(self, customer: Customer, since: MonotonicTime) -> Duration {
  times = [since] + (@calls.get(customer) else []).filter(time => time > since) + [@instant]
  List<Duration>.filled_by(times.size - 1, at => times[at + 1] - times[at]).max() else 0s
}

// ## Any crowd

type Bill = signup | renewal | debt
type Limit = Int where 1 <= it <= 3
type Upset = restart | clock_set_back

// Has these customers' bills come due by 09:00 on March 1.
fn with_bills(bills: [(Customer, Card, Bill)], rate: Rate, in_flight: InFlight) -> Collector {
  var collector = Collector.new(on("2027-02-01"), rate, in_flight)
  for (customer, card, bill) in bills {
    if bill is not :signup { collector.enroll(customer, card) }
    if bill is :debt { collector.ask(customer, :set_cards(SetCards { cards: [] })) }
  }

  collector.go_to(on("2027-03-01"))
  for (customer, card, bill) in bills {
    if bill is :signup { collector.sign_up(customer, [card]) }
    if bill is :debt { collector.give_card(customer, card) }
  }

  collector
}

test "whoever never gets an answer, the others are charged, and everyone goes on getting calls" (
  kinds: [(Bill, Trouble); 3],
  rate: Limit,
  in_flight: Limit,
  do_some_share_cards: Bool,
  upset: Upset?,
) {
  // The crowd's names come before the good customers', so it's ahead of them in line.
  crowd = List<Customer>.filled_by(90, at => "c{at}")
  var bills = List<(Customer, Card, Bill)>()
  for at, customer in crowd { bills.push((customer, "card{at}", kinds[at % 3].0)) }
  for at, bill in Bill.all {
    // A card that's never resolved is never free for anyone else.
    is_shared = do_some_share_cards and kinds[at].1 is not :lost
    bills.push(("good {bill}", if is_shared { "card{at}" } else { "own{at}" }, bill))
  }

  var collector = with_bills(bills, rate, in_flight)
  for at, customer in crowd { collector.troubles[customer] = kinds[at % 3].1 }
  start = collector.instant
  for _ in 0..12 {
    collector.run_for(10m)
    if upset == :restart { collector.restart() }
    if upset == :clock_set_back { collector.now -= 24h }
  }

  // One call each takes the crowd 15 minutes at worst, and its first two may go ahead of others.
  for bill in Bill.all { expect collector.has_receipt("good {bill}") }
  for customer in crowd {
    expect collector.longest_gap(customer, since: start + 80m) < 25m
    expect not collector.news.has(customer)
  }
}
