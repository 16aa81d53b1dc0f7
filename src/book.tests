import json
import ./actions { ChangePlan, SetCards, SignUp }
import ./charges { Charge, Outcome }
import ./samples { catalog, on_day }

// ## Helpers for any test that drives a book

// Sends an action with the next `seq`.
pub fn ask(edit book: Book, customer: Customer, request: Request, now: Moment) {
  book.act(Action { seq: book.last_action + 1, customer, request: format.Flat(request) }, now)
}

// Restores a book from these entries, by way of their JSON.
pub fn restored(entries: [Entry], now: Moment, offered: Catalog = catalog) -> Book {
  Book.restore(
    offered,
    now,
    replay => for entry in entries { replay(json.decode_saved<Entry>(json.encode(entry))) },
  )
}

pub fn snapshot_of(edit book: Book) -> List<Entry> {
  var entries = List<Entry>()
  book.take_snapshot(entry => entries.push(entry))
  entries
}

// ## Actions and calls

fn Book.sign_up(edit self, customer: Customer, cards: List<Card>, now: Moment) {
  ask(edit self, customer, :sign_up(SignUp { plan: "basic", cards }), now)
}

// Starts the most urgent call, as a worker does when there's room for any.
fn Book.next_call(edit self, now: Moment) -> Call? {
  while @waiting() is some(priority) {
    if @start_call(priority, now) is some(call) { return call }
  }

  none
}

fn Book.next_charge(edit self, now: Moment) -> Charge {
  @run_timers(now)
  some(:charge(charge)) = @next_call(now) else panic("expected a charge")
  charge
}

fn Book.settle(edit self, outcome: Outcome, now: Moment) -> Charge {
  charge = @next_charge(now)
  @end_call(charge.customer, :outcome(outcome), now)
  charge
}

fn Book.last_news(self) -> Notice {
  copy (@outbox.last() else panic("expected a notice")).notice.value
}

test "an action is read from JSON, and its answer is written as JSON" {
  var book = Book.new(catalog)
  line = `{"seq":4,"customer":"ann","type":"sign_up","plan":"premium","cards":["visa"]}`
  book.act(json.decode<Action>(line), on_day(0))
  expect book.outbox.map(announcement => json.encode(announcement)) == [
    `{"type":"action_accepted","number":1,"at":"1970-01-01T00:00:00.000Z","customer":"ann","seq":4}`,
    `{"type":"access_granted","number":2,"at":"1970-01-01T00:00:00.000Z","customer":"ann","plan":"premium"}`,
  ]
}

test "an action that's sent again is skipped" {
  var book = Book.new(catalog)
  book.sign_up("ann", ["visa"], on_day(0))
  book.act(Action { seq: 1, customer: "ann", request: format.Flat(Request.cancel) }, on_day(0))
  expect book.last_news() == :action_skipped(AboutAction { seq: 1 })
  expect not book.accounts["ann"].is_canceled
}

test "an action that can't be done is refused with its reason" {
  var book = Book.new(catalog)
  ask(edit book, "ann", :cancel, on_day(0))
  expect book.last_news() == :action_refused(Refused { seq: 1, reason: :not_subscribed })
  book.sign_up("ann", ["visa"], on_day(0))
  book.sign_up("ann", ["visa"], on_day(0))
  expect book.last_news() == :action_refused(Refused { seq: 3, reason: :already_subscribed })
  ask(edit book, "ann", :change_plan(ChangePlan { plan: "gold" }), on_day(0))
  expect book.last_news() == :action_refused(Refused { seq: 4, reason: :unknown_plan })
  ask(edit book, "bo", :sign_up(SignUp { plan: "gold", cards: [] }), on_day(0))
  expect book.last_news() == :action_refused(Refused { seq: 5, reason: :unknown_plan })
}

test "a new signup goes before a renewal, and that before an old debt" {
  var book = Book.new(catalog)
  book.sign_up("debtor", ["a"], on_day(0))
  _ = book.settle(:declined(:insufficient_funds), on_day(0))
  book.sign_up("regular", ["b"], on_day(0))
  _ = book.settle(:approved, on_day(0))

  book.run_timers(on_day(30))
  book.sign_up("newcomer", ["c"], on_day(31))
  for customer in ["newcomer", "regular", "debtor"] {
    expect book.next_charge(on_day(31)).customer == customer
  }
}

test "renewals go in the order that they came due, however late they're noticed" {
  var book = Book.new(catalog)
  for day, customer in ["zed", "ann"] {
    book.sign_up(customer, [customer], on_day(day))
    _ = book.settle(:approved, on_day(day))
  }

  for customer in ["zed", "ann"] { expect book.next_charge(on_day(40)).customer == customer }
}

test "a signup that comes before its debt's write-off has been noticed is a new one" {
  var book = Book.new(catalog)
  book.sign_up("ann", [], on_day(0))
  book.sign_up("ann", ["visa"], on_day(28))
  expect book.last_news() == :action_accepted(AboutAction { seq: 2 }) and book.waiting() == :signup
}

test "a signup whose only card closed as it waited doesn't pass its priority to a debt" {
  var book = Book.new(catalog)
  book.sign_up("debtor", ["a"], on_day(0))
  _ = book.settle(:declined(:try_later), on_day(0))
  for customer in ["ann", "bo"] { book.sign_up(customer, ["family"], on_day(1)) }
  _ = book.settle(:declined(:closed), on_day(1))
  expect book.waiting() == :signup and book.start_call(:signup, on_day(1)) is none
  expect book.waiting() == :debt
}

test "a closed card isn't tried when it's given again, or by someone else" {
  var book = Book.new(catalog)
  book.sign_up("ann", ["family"], on_day(0))
  book.sign_up("bo", ["family", "own"], on_day(0))
  expect book.next_charge(on_day(0)).customer == "ann"

  // Ann's charge may be the one that finds the card closed, so Bo waits even through a silence.
  book.end_call("ann", :silence, on_day(0))
  expect book.next_call(on_day(0)) is none
  book.run_timers(on_day(1))
  expect book.next_call(on_day(1)) is some(:resolve(_))
  book.end_call("ann", :outcome(:declined(:closed)), on_day(1))

  ask(edit book, "ann", :set_cards(SetCards { cards: ["family"] }), on_day(1))
  expect book.next_charge(on_day(1)).card == "own" and book.next_call(on_day(1)) is none
}

test "a customer who cancels while waiting in line isn't charged" {
  var book = Book.new(catalog)
  book.sign_up("ann", ["visa"], on_day(0))
  ask(edit book, "ann", :cancel, on_day(0))
  expect book.next_call(on_day(0)) is none and book.next_timer() is none
}

test "a cancellation during a call stops the backup card from being tried" {
  var book = Book.new(catalog)
  book.sign_up("ann", ["visa", "backup"], on_day(0))
  _ = book.next_charge(on_day(0))
  ask(edit book, "ann", :cancel, on_day(0))
  book.end_call("ann", :outcome(each(Outcome.voided, :declined(:closed))), on_day(0))
  expect book.next_call(on_day(0)) is none and book.last_news() is :subscription_ended(_)
}

test "a warning that's due comes at the end of a call, unless that pays or it's too late" {
  var book = Book.new(catalog)
  book.sign_up("ann", ["visa"], on_day(0))
  _ = book.settle(:approved, on_day(0))
  ask(edit book, "ann", :set_cards(SetCards { cards: [] }), on_day(30))
  ask(edit book, "ann", :set_cards(SetCards { cards: ["main", "backup"] }), on_day(31))
  _ = book.next_charge(on_day(36))

  ending =
    each(CallEnd.silence, :rejection, :outcome(each(:voided, :declined(:expired), :approved)))
  day = each(36, 37)
  book.end_call("ann", ending, on_day(day))
  expect book.outbox.count(news => news.notice.value is :grace_ending(_))
    == if day == 36 and ending != :outcome(:approved) { 1 } else { 0 }
}
