// Who is waiting for what: a time, or a turn at the payment service. Each customer has at most one
// place in it. None of it is saved, since it can be worked out again from the accounts.
//
// Customers may share a card, and any unanswered charge may be the one that finds it closed. So a
// card is held while it has such a charge, and the others who want it wait without holding anyone
// else up.
import sorted { SortedSet }
import ./cards { Card }
import ./charges { Customer, Priority }

// Turns are taken in the order of these fields.
data Turn { rank: Int, due: Moment, customer: Text }

Turn is Ordered

type Place = timer(Moment) | in_line(Turn, Card?)

pub type Agenda {
  places: Map<Customer, Place> = Map(),
  timers: SortedSet<(Moment, Customer)> = SortedSet.new(),
  by_card: SortedSet<(Card, Turn)> = SortedSet.new(),
  held_cards: Set<Card> = Set(),
  // The turns that need no card, and the first one for each card that isn't held.
  ready: SortedSet<Turn> = SortedSet.new(),
}

pub fn Agenda.new() -> Agenda { Agenda {} }

pub fn Agenda.wake_at(edit self, customer: Customer, time: Moment) {
  @remove(customer)
  @places[customer] = :timer(time)
  _ = @timers.add((time, customer))
}

// `card` is the one that has to be free for this turn, if there is one.
pub fn Agenda.line_up(edit self, customer: Customer, priority: Priority, due: Moment, card: Card?) {
  @remove(customer)
  turn = Turn { rank: Int(priority), due, customer }
  @places[customer] = :in_line(turn, card)
  wanted = card else {
    _ = @ready.add(turn)
    return
  }

  @withdraw_first(wanted)
  _ = @by_card.add((wanted, turn))
  @offer_first(wanted)
}

pub fn Agenda.remove(edit self, customer: Customer) {
  match @places.swap_remove(customer) else return {
    :timer(time) => { _ = @timers.remove((time, customer)) }
    :in_line(turn, none) => { _ = @ready.remove(turn) }
    :in_line(turn, some(card)) => {
      @withdraw_first(card)
      _ = @by_card.remove((card, turn))
      @offer_first(card)
    }
  }
}

pub fn Agenda.hold(edit self, card: Card) {
  @withdraw_first(card)
  @held_cards.add(card)
}

pub fn Agenda.release(edit self, card: Card) {
  @held_cards.swap_remove(card)
  @offer_first(card)
}

pub fn Agenda.holds_any_card(self) -> Bool { not @held_cards.is_empty() }

pub fn Agenda.first_timer(self) -> (Moment, Customer)? { copy @timers.first() }

pub fn Agenda.first_in_line(self) -> Customer? { Customer(copy (try @ready.first()).customer) }

fn Agenda.first_for(self, card: Card) -> Turn? {
  before_all = Turn { rank: -1, due: Moment.epoch(), customer: "" }
  (found, turn) = try @by_card.iter().at_least((card, before_all)).first()
  if found == card { copy turn } else { none }
}

fn Agenda.withdraw_first(edit self, card: Card) {
  if @first_for(card) is some(turn) { _ = @ready.remove(turn) }
}

fn Agenda.offer_first(edit self, card: Card) {
  if not @held_cards.has(card) and @first_for(card) is some(turn) { _ = @ready.add(turn) }
}
