// Every account, and what they have in common: the closed cards, the line for the payment service
// and the notices that are still to be announced. It uses no ports.
part book/saving

import format
import json { Json }
import ./account { Account, Need, SavedAccount }
import ./actions { Action, Request }
import ./agenda { Agenda }
import ./cards { Card }
import ./charges { Call, CallEnd, Charge, Customer, Priority }
import ./lines { Lane, Ticket }
import ./notices { AboutAction, Announcement, Notice, Refusal, Refused, Unreadable }
import ./plans { Catalog }

pub type Book {
  catalog: Catalog,
  accounts: Map<Customer, Account> = Map(),
  closed_cards: Set<Card> = Set(),
  last_action: Int = 0,
  last_notice: Int = 0,
  pub readonly outbox: List<Announcement> = [],
  pub readonly has_leftovers: Bool = false,  // whether an earlier run left notices in `outbox`
  agenda: Agenda = Agenda.new(),
  on_a_call: Set<Customer> = Set(),
  last_call: Int = 0,  // the highest of the accounts'
  timers_ran_at: Moment? = none,

  // What has changed since the last entry was taken.
  touched: Set<Customer> = Set(),
  newly_closed: List<Card> = [],
  has_outbox_changed: Bool = false,
}
  claim every customer, account in @accounts { account.customer == customer }

  // An unanswered charge has its card to itself, so no other charge can find that card closed.
  claim every _, account in @accounts { holds_its_card(account, @agenda, @closed_cards) }

  // A card is held for no other reason.
  claim every card, holder in @agenda.holders { @unanswered_of(holder)?.card == card }

  // A customer has one call at a time, which is about their unanswered charge.
  claim every customer in @on_a_call {
    @unanswered_of(customer) is not none and not @agenda.has_place(customer)
  }

  // Nobody is forgotten, and everyone in line has the priority that they have now.
  claim every customer, account in @accounts {
    @on_a_call.has(customer) or has_its_place(account, @agenda)
  }

  claim every customer: Customer {
    if @agenda.has_place(customer) { @accounts.has(customer) }
  }

  // No account is lost or replaced, so a period that has been paid for stays so.
  claim every method {
    every customer, was in old @accounts {
      @accounts.get(customer) is some(account) and account.periods_paid >= was.periods_paid
    }
  }

  // Only the end of its own call gets rid of an unanswered charge.
  claim every method except [end_call] {
    every customer, account in old @accounts {
      account.unanswered() is none or @unanswered_of(customer) == account.unanswered()
    }
  }

  // Someone who has canceled stays so until they act again.
  claim every method except [act] {
    every customer: Customer {
      if @is_subscribed(customer) { (old self).is_subscribed(customer) }
    }
  }

  // Each account that changes and each card that's found closed is noted, until it's handed over to
  // be saved.
  claim every method except [take_changes, take_snapshot, forget_changes] {
    every customer: Customer {
      @touched.has(customer)
        or (not (old @touched).has(customer)
          and @accounts.get(customer) == (old @accounts).get(customer))
    }
  }

  claim every method except [take_changes, take_snapshot, forget_changes] {
    every card: Card {
      @newly_closed.has(card)
        or (not (old @newly_closed).has(card)
          and @closed_cards.has(card) == (old @closed_cards).has(card))
    }
  }

  // A card that's closed stays so.
  claim every method {
    every card in old @closed_cards { @closed_cards.has(card) }
  }

spec fn holds_its_card(account: Account, agenda: Agenda, closed: Set<Card>) -> Bool {
  charge = account.unanswered() else return true
  agenda.holders.get(charge.card) == account.customer and not closed.has(charge.card)
}

// Whether it's in line for the right card at the right priority, or else has a reason not to be.
spec fn has_its_place(account: Account, agenda: Agenda) -> Bool {
  customer = account.customer
  if agenda.card_of(customer) is some(card) {
    return agenda.is_in_line(customer, :signup) == account.is_new_signup()
      and agenda.is_in_line(customer, :debt) == account.is_in_debt()
      and agenda.is_stalled(customer) == account.is_stalled()
      and (account.unanswered() is none or account.unanswered()?.card == card)
  }

  may_sleep = account.unanswered() is not none or not account.is_new_signup()
  account.has_ended() or (may_sleep and agenda.has_place(customer))
}

// Whether a customer's card has an unanswered charge, their own or another's, that's being asked
// about or isn't due to be yet.
spec fn Book.is_held_up(self, account: Account) -> Bool {
  card = account.unanswered()?.card else @agenda.card_of(account.customer)
  card is some(wanted) and @agenda.is_tied_up(wanted)
}

spec fn Book.has_signup_ready(self) -> Bool {
  any _, account in @accounts {
    account.is_new_signup() and not account.is_stalled() and not @is_held_up(account)
  }
}

// Whether someone with no debt is in line for this card. For a signup's priority, it's a signup.
spec fn Book.is_wanted(self, card: Card, priority: Priority) -> Bool {
  any customer, account in @accounts {
    @agenda.card_of(customer) == card
      and not account.is_in_debt()
      and account.is_new_signup() == (priority is :signup)
  }
}

spec fn Book.is_subscribed(self, customer: Customer) -> Bool {
  @accounts.get(customer) is some(account) and account.is_subscribed()
}

spec fn Book.unanswered_of(self, customer: Customer) -> Charge? {
  (try @accounts.get(customer)).unanswered()
}

pub fn Book.new(catalog: Catalog) -> Book { Book { catalog } }

// ## Customers' actions

// After the first action, a `seq` may be this much more than twice the last one.
const seq_leeway = 1_000_000

pub fn Book.act(edit self, action: Action, now: Moment) {
  spec is_over_limit = (old @last_action) > 0 and action.seq > 2 * (old @last_action) + 1_000_000

  // A cancellation always counts, unless its number has been used or is over the limit.
  claim if action.request.value is :cancel and action.seq > old @last_action and not is_over_limit {
    not @is_subscribed(action.customer)
  }

  // A number that's over the limit changes nothing, so it can't use up the ones below it.
  claim if is_over_limit {
    @last_action == old @last_action and identical(@accounts, old @accounts)
  } else {
    @last_action == max(old @last_action, action.seq)
  }

  // An action that's sent again changes no account, so a gift counts once.
  claim if action.seq <= old @last_action { identical(@accounts, old @accounts) }

  // Only the customer's own signup takes it back, and not an old one that's sent again.
  claim if @is_subscribed(action.customer) and not (old self).is_subscribed(action.customer) {
    action.request.value is :sign_up(_) and action.seq > old @last_action
  }

  claim every other: Customer {
    other == action.customer or @accounts.get(other) == (old @accounts).get(other)
  }

  Action { seq, customer, request } = action
  if seq <= @last_action {
    return @announce(customer, :action_skipped(AboutAction { seq }), now)
  }

  // That's `seq > 2 * @last_action + seq_leeway`, turned round because the sum could overflow.
  if @last_action > 0 and seq - @last_action - seq_leeway > @last_action {
    return @announce(customer, :action_refused(Refused { seq, reason: :seq_too_high }), now)
  }

  @last_action = seq

  // A subscription that should have ended by now has to do so before it's acted on.
  if @accounts.has(customer) { @tend(customer, now) }

  var notices: List<Notice> = [:action_accepted(AboutAction { seq })]
  apply(edit @accounts, customer, request.value, @catalog, now, edit notices) catch reason {
    return @announce(customer, :action_refused(Refused { seq, reason }), now)
  }

  prove every _, account in @accounts { holds_its_card(account, @agenda, @closed_cards) }
  prove every other, account in @accounts {
    other == customer or @on_a_call.has(other) or has_its_place(account, @agenda)
  }

  @touched.add(customer)
  if not @on_a_call.has(customer) {
    schedule(edit @accounts[customer], edit @agenda, @catalog, @closed_cards, now, edit notices)
  }

  @announce_all(customer, notices, now)
}

// It takes just the accounts, since one that it changes has lost its place until it's scheduled.
fn apply(
  edit accounts: Map<Customer, Account>,
  customer: Customer,
  request: Request,
  catalog: Catalog,
  now: Moment,
  edit notices: List<Notice>,
) {
  proved require every key, account in accounts { account.customer == key }
  claim every other: Customer {
    if fails or other != customer { accounts.get(other) == (old accounts).get(other) }
  }

  claim if succeeds {
    accounts.get(customer) is some(account)
      and account.customer == customer
      and account.unanswered() == (old accounts).get(customer)?.unanswered()
      and account.periods_paid == ((old accounts).get(customer)?.periods_paid else 0)
  }

  claim if accounts.get(customer) is some(account) and account.is_subscribed() {
    request is :sign_up(_)
      or (request is not :cancel
        and (old accounts).get(customer) is some(was)
        and was.is_subscribed())
  }

  if request is not :sign_up(_) and not accounts.has(customer) { fail Refusal.not_subscribed }
  match request {
    :sign_up(form) => {
      plan = catalog.find(form.plan) else fail Refusal.unknown_plan
      if accounts.has(customer) {
        return accounts[customer].sign_up_again(plan, form.cards, now)
      }

      accounts[customer] = Account.sign_up(customer, plan, form.cards, now, edit notices)
    }
    :change_plan(form) =>
      accounts[customer].change_plan(catalog.find(form.plan) else fail Refusal.unknown_plan)
    :set_cards(form) => accounts[customer].set_cards(form.cards)
    :set_billing_day(form) => accounts[customer].set_billing_day(form.day, catalog)
    :give_days(form) => accounts[customer].give_days(form.days, now, edit notices)
    :cancel => accounts[customer].cancel()
  }
}

pub fn Book.report_unreadable(edit self, line: Unreadable, now: Moment) {
  @announce(none, :unreadable_line(line), now)
}

// ## As time passes

pub fn Book.run_timers(edit self, now: Moment) {
  // Setting the clock back mustn't put off asking about the unanswered charges.
  if @timers_ran_at is some(last) and now < last {
    for holder in @agenda.holders.values() { @tend(holder, now) }
  }

  @timers_ran_at = now
  while @agenda.first_timer() is some((time, customer)) and time <= now { @tend(customer, now) }
}

pub fn Book.next_timer(self) -> Moment? { @agenda.first_timer().map(timer => timer.0) }

fn Book.tend(edit self, customer: Customer, now: Moment) {
  claim if @agenda.card_of(customer) is some(card) {
    @accounts.get(customer) is some(account) and account.next_card(@closed_cards, now) == card
  }

  claim @unanswered_of(customer) == (old self).unanswered_of(customer)
  claim every other: Customer {
    other == customer or @accounts.get(other) == (old @accounts).get(other)
  }

  @touched.add(customer)
  if @on_a_call.has(customer) { return }  // It's tended when the call ends.

  var notices = List<Notice>()
  schedule(edit @accounts[customer], edit @agenda, @catalog, @closed_cards, now, edit notices)
  @announce_all(customer, notices, now)
}

// Brings an account up to date, and gives it its place in the agenda.
fn schedule(
  edit account: Account,
  edit agenda: Agenda,
  catalog: Catalog,
  closed: Set<Card>,
  now: Moment,
  edit notices: List<Notice>,
) {
  claim account.customer == old account.customer
    and account.unanswered() == old account.unanswered()
  claim account.is_canceled == old account.is_canceled
    and account.periods_paid >= old account.periods_paid
  claim every notice in old notices { notices.has(notice) }
  claim account.has_ended() or not old account.has_ended()
  claim has_its_place(account, agenda)
  claim every other: Account {
    if other.customer != account.customer and has_its_place(other, old agenda) {
      has_its_place(other, agenda)
    }
  }

  claim identical(agenda.holders, old agenda.holders)
    and agenda.only_moved(account.customer, old agenda)
  claim if agenda.card_of(account.customer) is some(card) { account.next_card(closed, now) == card }

  need = account.advance(catalog, closed, now, edit notices)
  give_place(account, need, edit agenda)
}

// Puts an account in line or on a timer, by what it has just said that it needs.
fn give_place(account: Account, need: Need, edit agenda: Agenda) {
  claim identical(agenda.holders, old agenda.holders)
    and agenda.only_moved(account.customer, old agenda)
  claim agenda.card_of(account.customer) == if need is :turn(_, card) { some(card) } else { none }
  claim every closed: Set<Card>, now: Moment {
    if account.is_waiting_for(need, closed, now) { has_its_place(account, agenda) }
  }

  claim every other: Account {
    if other.customer != account.customer and has_its_place(other, old agenda) {
      has_its_place(other, agenda)
    }
  }

  match need {
    :turn(priority, card) => {
      lane: Lane = if account.is_stalled() {
        :stalled(last_call: account.last_call())
      } else {
        :main(due: account.term.ends)
      }

      agenda.line_up(account.customer, Ticket { card, priority, lane })
    }
    :wake(time) => agenda.wake_at(account.customer, time)
    :nothing => agenda.remove(account.customer)
  }
}

// ## Calls to the payment service

// The priority of the call that's next. No other may start while there's no room for it, or calls
// that may have the last place would take each one that came free.
pub fn Book.waiting(self) -> Priority? {
  claim if @has_signup_ready() { result == :signup and not @agenda.is_next_stalled() }

  @agenda.first_priority()
}

pub fn Book.has_unanswered(self) -> Bool { @agenda.holds_any_card() }

// Returns the next call. There's none if it's no longer needed at this priority, and then another
// may be waiting. How the call ends has to be passed to `end_call`.
pub fn Book.start_call(edit self, priority: Priority, now: Moment) -> Call? {
  proved require @waiting() == priority

  // A debt only gets more than its own priority to free a card for someone more urgent.
  claim if result is some(call)
      and priority is not :debt
      and @accounts[call.about().customer].is_in_debt() {
    call is :resolve(charge) and @is_wanted(charge.card, priority)
  }

  // No charge is started on a closed card, or while its customer or its card has an unanswered one.
  claim if result is some(:charge(charge)) {
    not @closed_cards.has(charge.card)
      and @unanswered_of(charge.customer) == charge
      and every customer, account in old @accounts {
        if account.unanswered() is some(earlier) {
          customer != charge.customer and earlier.card != charge.card
        }
      }
  }

  claim if result is some(:charge(charge)) { (old self).is_subscribed(charge.customer) }

  // Its card may have been closed while it waited, and then its place changes.
  customer = try @agenda.first_in_line()
  @tend(customer, now)
  if @agenda.first_in_line() != customer or @waiting() != priority { return none }

  proof debts_only_borrow_turns(self, customer, priority)
  @agenda.count_turn()
  @take_turn(customer, now)
}

proof fn debts_only_borrow_turns(book: Book, first: Customer, priority: Priority) {
  require book.agenda.first_in_line() == first and book.agenda.first_priority() == priority
  claim if priority is not :debt
      and book.accounts.get(first) is some(debtor)
      and debtor.is_in_debt() {
    debtor.unanswered() is some(charge) and book.is_wanted(charge.card, priority)
  }

  prove every other: Customer {
    if priority is not :debt and book.agenda.is_in_line(other, priority) {
      book.accounts.get(other) is some(account)
        and not account.is_in_debt()
        and account.is_new_signup() == (priority is :signup)
    }
  }
}

// Starts this customer's call, and holds its card until the charge has an outcome.
fn Book.take_turn(edit self, customer: Customer, now: Moment) -> Call {
  proved require @accounts.get(customer) is some(account)
    and account.next_card(@closed_cards, now) is some(card)
    and (not @agenda.holders.has(card) or @agenda.holders.get(card) == customer)

  claim result.about().customer == customer and @unanswered_of(customer) == result.about()
  claim if (old self).unanswered_of(customer) is some(earlier) {
    result == :resolve(earlier)
  } else {
    result is :charge(charge)
      and not @closed_cards.has(charge.card)
      and not (old @agenda).holders.has(charge.card)
      and (old self).is_subscribed(customer)
  }

  claim @accounts[customer].is_in_debt() == (old @accounts)[customer].is_in_debt()
  claim every card: Card, priority: Priority {
    if @accounts[customer].is_in_debt() and (old self).is_wanted(card, priority) {
      @is_wanted(card, priority)
    }
  }

  claim every other: Customer {
    other == customer or @accounts.get(other) == (old @accounts).get(other)
  }

  @touched.add(customer)
  @last_call += 1
  edit account = @accounts[customer]
  account.number_call(@last_call)
  call = account.start_call(@catalog, @closed_cards, now) else panic("it has just asked for a turn")
  @agenda.hold(call.about().card, customer)
  @on_a_call.add(customer)
  prove every other, was in old @accounts {
    other == customer
      or (@accounts.get(other) == was and @agenda.card_of(other) == (old @agenda).card_of(other))
  }

  call
}

pub fn Book.end_call(edit self, customer: Customer, ending: CallEnd, now: Moment) {
  require @on_a_call.has(customer)
  claim if ending == :outcome(:declined(:closed))
      and (old @accounts).get(customer) is some(was)
      and was.unanswered() is some(charge) {
    @closed_cards.has(charge.card)
  }

  // Money that's taken buys its period, and the customer's receipt is in the outbox.
  claim if ending == :outcome(:approved) and (old self).unanswered_of(customer) is some(charge) {
    @accounts[customer].periods_paid >= charge.period and any news in @outbox {
      news.customer == customer
        and news.notice.value is :receipt(receipt)
        and receipt.period == charge.period
        and receipt.charged == charge.quote.to_charge
    }
  }

  claim every other, account in old @accounts {
    if other != customer or ending is not :outcome(_) {
      @unanswered_of(other) == account.unanswered()
    }
  }

  @on_a_call.swap_remove(customer)
  @touched.add(customer)

  var notices = List<Notice>()
  edit account = @accounts[customer]
  if ending is :outcome(outcome) {
    charge = account.unanswered() else panic("a call is about an unanswered charge")
    if outcome is :declined(:closed) and @closed_cards.add(charge.card) {
      @newly_closed.push(charge.card)
    }

    @agenda.release(charge.card)
  }

  need = account.end_call(ending, @catalog, @closed_cards, now, edit notices)
  prove every card, holder in @agenda.holders { @unanswered_of(holder)?.card == card }
  give_place(account, need, edit @agenda)
  @announce_all(customer, notices, now)
}

// ## Notices

fn Book.announce(edit self, customer: Customer?, take notice: Notice, now: Moment) {
  @last_notice += 1
  @has_outbox_changed = true
  @outbox.push(Announcement {
    number: @last_notice,
    at: now,
    customer,
    notice: format.Flat(notice),
  })
}

fn Book.announce_all(edit self, customer: Customer, take notices: List<Notice>, now: Moment) {
  claim every notice in old notices {
    any news in @outbox { news.customer == customer and news.notice.value == notice }
  }

  for at, notice in take notices {
    invariant every done in (old notices)[..at] {
      any news in @outbox { news.customer == customer and news.notice.value == done }
    }

    @announce(customer, notice, now)
  }
}

pub fn Book.clear_outbox(edit self) {
  @outbox.clear()
  @has_leftovers = false
  @has_outbox_changed = true
}
