// Every account, and what they have in common: the closed cards, the line for the payment service
// and the notices that are still to be announced. It uses no ports.
import format
import json { Json }
import ./account { Account }
import ./actions { Action, Request }
import ./agenda { Agenda }
import ./cards { Card }
import ./charges { Call, Customer, Outcome, Priority }
import ./notices { AboutAction, Announcement, Notice, Refusal, Refused, Unreadable }
import ./plans { Catalog }

pub type Book {
  accounts: Map<Customer, Account> = Map(),  // None is ever removed.
  closed_cards: Set<Card> = Set(),
  last_action: Int = 0,
  last_notice: Int = 0,
  pub readonly outbox: List<Announcement> = [],
  agenda: Agenda = Agenda.new(),
  on_a_call: Set<Customer> = Set(),

  // What has changed since the last entry was taken.
  touched: Set<Customer> = Set(),
  newly_closed: List<Card> = [],
  has_outbox_changed: Bool = false,
}
  // A card that's closed stays so.
  claim every method {
    every card in old @closed_cards { @closed_cards.has(card) }
  }

pub fn Book.new() -> Book { Book {} }

// ## Customers' actions

pub fn Book.act(edit self, action: Action, catalog: Catalog, now: Moment) {
  Action { seq, customer, request } = action
  if seq <= @last_action {
    return @announce(customer, :action_skipped(AboutAction { seq }), now)
  }

  @last_action = seq

  // A subscription that should have ended by now has to do so before it's acted on.
  if @accounts.has(customer) { @tend(customer, now) }

  var notices: List<Notice> = [:action_accepted(AboutAction { seq })]
  @apply(customer, request.value, catalog, now, edit notices) catch reason {
    return @announce(customer, :action_refused(Refused { seq, reason }), now)
  }

  @announce_all(customer, notices, now)
  @tend(customer, now)
}

fn Book.apply(
  edit self,
  customer: Customer,
  request: Request,
  catalog: Catalog,
  now: Moment,
  edit notices: List<Notice>,
) {
  if request is not :sign_up(_) and not @accounts.has(customer) { fail Refusal.not_subscribed }
  match request {
    :sign_up(form) => {
      plan = catalog.find(form.plan) else fail Refusal.unknown_plan
      if @accounts.has(customer) {
        return @accounts[customer].sign_up_again(plan, form.cards, now)
      }

      @accounts[customer] = Account.sign_up(customer, plan, form.cards, now, edit notices)
    }
    :change_plan(form) =>
      @accounts[customer].change_plan(catalog.find(form.plan) else fail Refusal.unknown_plan)
    :set_cards(form) => @accounts[customer].set_cards(form.cards)
    :cancel => @accounts[customer].cancel()
  }
}

pub fn Book.report_unreadable(edit self, line: Unreadable, now: Moment) {
  @announce(none, :unreadable_line(line), now)
}

// ## As time passes

pub fn Book.run_timers(edit self, now: Moment) {
  while @agenda.first_timer() is some((time, customer)) and time <= now { @tend(customer, now) }
}

pub fn Book.next_timer(self) -> Moment? { @agenda.first_timer().map(timer => timer.0) }

// Brings an account up to date, and gives it its place in the agenda.
fn Book.tend(edit self, customer: Customer, now: Moment) {
  @touched.add(customer)
  if @on_a_call.has(customer) { return }  // It's tended when the call ends.

  var notices = List<Notice>()
  edit account = @accounts[customer]
  match account.advance(@closed_cards, now, edit notices) {
    :turn(priority, card) => @agenda.line_up(customer, priority, account.term.ends, card)
    :wake(time) => @agenda.wake_at(customer, time)
    :nothing => @agenda.remove(customer)
  }

  @announce_all(customer, notices, now)
}

// ## Calls to the payment service

// The priority of the most urgent call that's waiting.
pub fn Book.waiting(self) -> Priority? { @agenda.first_priority() }

pub fn Book.has_unanswered(self) -> Bool { @agenda.holds_any_card() }

// Returns the most urgent call if it has this priority, which should be the one that's `waiting`.
// There may still be none, and then a less urgent call may be waiting. How the call ends has to be
// passed to `end_call`.
pub fn Book.start_call(edit self, priority: Priority, now: Moment) -> Call? {
  claim if result is some(:charge(charge)) { not @closed_cards.has(charge.card) }

  // Its card may have been closed while it waited, and then its place changes.
  customer = try @agenda.first_in_line()
  @tend(customer, now)
  if @agenda.first_in_line() != customer or @waiting() != priority { return none }

  edit account = @accounts[customer]
  call = account.start_call(@closed_cards, now) else panic("it has just asked for a turn")
  @agenda.hold(call.about().card, customer)
  @on_a_call.add(customer)
  call
}

// There's no `outcome` if the service didn't say how the charge ended.
pub fn Book.end_call(edit self, customer: Customer, outcome: Outcome?, now: Moment) {
  require @on_a_call.has(customer)
  claim if outcome == :declined(:closed)
      and (old @accounts).get(customer) is some(was)
      and was.unanswered is some(charge) {
    @closed_cards.has(charge.card)
  }

  @on_a_call.swap_remove(customer)
  if outcome is some(ending) {
    charge = copy @accounts[customer].unanswered else panic("a call is about an unanswered charge")
    if ending is :declined(:closed) and @closed_cards.add(charge.card) {
      @newly_closed.push(charge.card)
    }

    @agenda.release(charge.card)

    var notices = List<Notice>()
    @accounts[customer].record_outcome(ending, now, edit notices)
    @announce_all(customer, notices, now)
  } else {
    @accounts[customer].record_silence(now)
  }

  @tend(customer, now)
}

// ## Notices

fn Book.announce(edit self, customer: Customer?, take notice: Notice, now: Moment) {
  @last_notice += 1
  @has_outbox_changed = true
  @outbox.push(Announcement {
    number: @last_notice,
    at: now,
    customer,
    notice: format.Flat(notice),
  })
}

fn Book.announce_all(edit self, customer: Customer, take notices: List<Notice>, now: Moment) {
  for notice in take notices { @announce(customer, notice, now) }
}

pub fn Book.clear_outbox(edit self) {
  @outbox.clear()
  @has_outbox_changed = true
}

// ## Saving and restoring

// Part of a book, to be laid over the entries before it. Its accounts replace theirs, its cards add
// to theirs, and the rest is the whole book's.
pub data Entry {
  accounts: List<Account>,
  closed_cards: List<Card>,
  last_action: Int,
  last_notice: Int,
  outbox: List<Announcement>,
}

pub Entry is Json { is_saved = true }

const accounts_per_entry = 1000

// Every new action changes the outbox, so `last_action` needs no test of its own.
pub fn Book.has_changes(self) -> Bool { @has_outbox_changed or not @touched.is_empty() }

// Returns what has changed since the last call.
pub fn Book.take_changes(edit self) -> Entry {
  entry = Entry {
    accounts: @touched.map(customer => @accounts[customer]),
    closed_cards: @newly_closed,
    last_action: @last_action,
    last_notice: @last_notice,
    outbox: @outbox,
  }

  @forget_changes()
  entry
}

// Passes on the whole book, in entries of a modest size.
pub fn Book.take_snapshot<E>(edit self, write: fn(Entry) fails E) {
  var entry = Entry {
    accounts: [],
    closed_cards: [],
    last_action: @last_action,
    last_notice: @last_notice,
    outbox: [],
  }

  for _, account in @accounts {
    entry.accounts.push(account)
    if entry.accounts.size == accounts_per_entry {
      write(entry)
      entry.accounts.clear()
    }
  }

  write(Entry { ..entry, closed_cards: @closed_cards.keys(), outbox: @outbox })
  @forget_changes()
}

fn Book.forget_changes(edit self) {
  @touched = Set()
  @newly_closed = []
  @has_outbox_changed = false
}

// Builds a book from the entries that `read_entries` passes on, oldest first. The calls that were
// under way are lost, so their charges are lined up to be resolved.
pub fn Book.restore<E>(now: Moment, read_entries: fn(fn(take Entry)) fails E) -> Book {
  var book = Book.new()
  read_entries(entry => book.replay(entry))
  for customer in book.accounts.keys() {
    if book.accounts[customer].unanswered is some(charge) {
      book.agenda.hold(charge.card, customer)
    }

    book.tend(customer, now)
  }

  book
}

fn Book.replay(edit self, take entry: Entry) {
  for account in take entry.accounts { @accounts[copy account.customer] = account }
  @closed_cards.extend(entry.closed_cards)
  @last_action = entry.last_action
  @last_notice = entry.last_notice
  @outbox = entry.outbox
}
