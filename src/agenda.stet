// Who is waiting for what: a time, or a turn at the payment service. Each customer has at most one
// place in it. None of it is saved, since it can be worked out again from the accounts.
//
// Customers may share a card, and any unanswered charge may be the one that finds it closed. So the
// customer who has such a charge holds its card, and the others who want it wait. When the holder
// is in line to resolve the charge, it's given the best turn of any of them, or else a signup could
// wait for every debt that's ahead of the holder.
import sorted { SortedSet }
import ./cards { Card }
import ./charges { Customer, Priority }
import ./line { Line, Turn }

type Place = timer(Moment) | in_line(Card, Turn)

pub type Agenda {
  places: Map<Customer, Place> = Map(),
  timers: SortedSet<(Moment, Customer)> = SortedSet.new(),
  holders: Map<Card, Customer> = Map(),
  line: Line = Line.new(),  // A card is blocked while its holder isn't in line for it.
}

pub fn Agenda.new() -> Agenda { Agenda {} }

pub fn Agenda.wake_at(edit self, customer: Customer, time: Moment) {
  @remove(customer)
  @places[customer] = :timer(time)
  _ = @timers.add((time, customer))
}

// `card` is the one that the call will be about.
pub fn Agenda.line_up(edit self, customer: Customer, priority: Priority, due: Moment, card: Card) {
  @remove(customer)
  turn = Turn { rank: Int(priority), due, customer }
  @places[customer] = :in_line(card, turn)
  @line.add(card, turn)
  if @holders.get(card) == customer { @line.unblock(card) }
}

pub fn Agenda.remove(edit self, customer: Customer) {
  match @places.swap_remove(customer) else return {
    :timer(time) => { _ = @timers.remove((time, customer)) }
    :in_line(card, turn) => {
      if @holders.get(card) == customer { @line.block(card) }
      @line.remove(card, turn)
    }
  }
}

// Takes the customer out of the agenda while a call is made about the card.
pub fn Agenda.hold(edit self, card: Card, customer: Customer) {
  @remove(customer)
  @holders[card] = customer
  @line.block(card)
}

pub fn Agenda.release(edit self, card: Card) {
  @holders.swap_remove(card)
  @line.unblock(card)
}

pub fn Agenda.holds_any_card(self) -> Bool { not @holders.is_empty() }

pub fn Agenda.first_timer(self) -> (Moment, Customer)? { copy @timers.first() }

// The priority of the turn that `first_in_line` gets, which may not be their own.
pub fn Agenda.first_priority(self) -> Priority? { Priority.all[(try @line.first()).0.rank] }

pub fn Agenda.first_in_line(self) -> Customer? {
  (turn, card) = try @line.first()
  copy @holders.get(card) else Customer(copy turn.customer)
}
