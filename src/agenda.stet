// Who is waiting for what: a time, or a turn at the payment service. Each customer has at most one
// place in it. None of it is saved, since it can be worked out again from the accounts.
//
// Customers may share a card, and any unanswered charge may be the one that finds it closed. So the
// customer who has such a charge holds its card, and the others who want it wait. When the holder
// is in line to resolve the charge, it's given the best turn of any of them, or else a signup could
// wait for every debt that's ahead of the holder.
import sorted { SortedSet }
import ./cards { Card }
import ./charges { Customer, Priority }
import ./lines { Lines, Ticket, Turn }

type Place = timer(Moment) | in_line(Ticket)

pub type Agenda {
  places: Map<Customer, Place> = Map(),
  timers: SortedSet<(Moment, Customer)> = SortedSet.new(),
  pub readonly holders: Map<Card, Customer> = Map(),
  lines: Lines = Lines.new(),
}
  // The lines have the turns of those whose place is in line, and no others.
  claim every customer, place in @places {
    if place is :in_line(ticket) { @lines.has(ticket.card, ticket.turn_of(customer)) }
  }

  claim every card: Card, turn: Turn {
    if @lines.has(card, turn) {
      @places.get(turn.customer()) is some(:in_line(ticket))
        and ticket.card == card
        and ticket.turn_of(turn.customer()) == turn
    }
  }

  claim every card: Card { @lines.is_blocked(card) == @is_tied_up(card) }

pub spec fn Agenda.has_place(self, customer: Customer) -> Bool { @places.has(customer) }

// The card that a customer is in line for.
pub spec fn Agenda.card_of(self, customer: Customer) -> Card? {
  if @places.get(customer) is some(:in_line(ticket)) { some(ticket.card) } else { none }
}

// Whether a customer is in line with this priority.
pub spec fn Agenda.is_in_line(self, customer: Customer, priority: Priority) -> Bool {
  @places.get(customer) is some(:in_line(ticket)) and ticket.priority == priority
}

// Whether a customer is in the stalled line.
pub spec fn Agenda.is_stalled(self, customer: Customer) -> Bool {
  @places.get(customer) is some(:in_line(ticket)) and ticket.lane is :stalled(_)
}

pub spec fn Agenda.is_next_stalled(self) -> Bool { @lines.is_next_stalled() }

// Whether no call can be made about a card, since its holder isn't in line to resolve its charge.
pub spec fn Agenda.is_tied_up(self, card: Card) -> Bool {
  @holders.get(card) is some(holder) and @card_of(holder) != card
}

// Whether everyone but this customer has the place that they had earlier.
pub spec fn Agenda.only_moved(self, customer: Customer, earlier: Agenda) -> Bool {
  every other: Customer {
    other == customer or @places.get(other) == earlier.places.get(other)
  }
}

pub fn Agenda.new() -> Agenda { Agenda {} }

pub fn Agenda.wake_at(edit self, customer: Customer, time: Moment) {
  claim @has_place(customer) and @card_of(customer) is none and @only_moved(customer, old self)

  @remove(customer)
  @places[customer] = :timer(time)
  _ = @timers.add((time, customer))
}

pub fn Agenda.line_up(edit self, customer: Customer, ticket: Ticket) {
  claim @is_in_line(customer, ticket.priority) and @card_of(customer) == ticket.card
  claim @is_stalled(customer) == (ticket.lane is :stalled(_)) and @only_moved(customer, old self)

  @remove(customer)
  @places[customer] = :in_line(ticket)
  @lines.add(ticket.card, ticket.turn_of(customer))
  if @holders.get(ticket.card) == customer { @lines.unblock(ticket.card) }
}

pub fn Agenda.remove(edit self, customer: Customer) {
  claim not @has_place(customer) and @only_moved(customer, old self)

  match @places.swap_remove(customer) else return {
    :timer(time) => { _ = @timers.remove((time, customer)) }
    :in_line(ticket) => {
      if @holders.get(ticket.card) == customer { @lines.block(ticket.card) }
      @lines.remove(ticket.card, ticket.turn_of(customer))
    }
  }
}

// Takes the customer out of the agenda while a call is made about the card.
pub fn Agenda.hold(edit self, card: Card, customer: Customer) {
  claim not @has_place(customer) and @only_moved(customer, old self)

  @remove(customer)
  @holders[card] = customer
  @lines.block(card)
}

pub fn Agenda.release(edit self, card: Card) {
  @holders.swap_remove(card)
  @lines.unblock(card)
}

pub fn Agenda.holds_any_card(self) -> Bool { not @holders.is_empty() }

pub fn Agenda.first_timer(self) -> (Moment, Customer)? { copy @timers.first() }

// Notes that the first turn is being taken.
pub fn Agenda.count_turn(edit self) { @lines.count_turn() }

// The priority of the turn that `first_in_line` gets, which may not be their own.
pub fn Agenda.first_priority(self) -> Priority? {
  // Nobody more urgent is in the main line, unless their card is tied up. Only a stalled customer's
  // turn can come before theirs, and not before a signup's.
  claim every customer: Customer, priority: Priority {
    if @is_in_line(customer, priority)
        and not @is_stalled(customer)
        and @card_of(customer) is some(card)
        and not @is_tied_up(card) {
      result is some(first)
        and if @is_next_stalled() {
          @lines.are_stalled_owed and priority is not :signup
        } else {
          Int(first) <= Int(priority)
        }
    }
  }

  next = try @lines.next()
  :in_line(ticket) = @places[next.customer] else panic("a turn has a place in line")
  ticket.priority
}

pub fn Agenda.first_in_line(self) -> Customer? {
  claim (result is none) == (@first_priority() is none)

  // Nobody gets a turn for a card that someone else holds.
  claim if result is some(first) {
    @card_of(first) is some(card) and (not @holders.has(card) or @holders.get(card) == first)
  }

  // The turn is their own, or else it's that of someone who needs the card that they hold.
  claim if result is some(first) and @first_priority() is some(priority) {
    @is_in_line(first, priority)
      or (@card_of(first) is some(card)
        and @holders.get(card) == first
        and any other: Customer { @is_in_line(other, priority) and @card_of(other) == card })
  }

  next = try @lines.next()
  copy @holders.get(next.card) else Customer(copy next.customer)
}
