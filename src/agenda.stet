// Who is waiting for what: a time, or a turn at the payment service. Each customer has at most one
// place in it. None of it is saved, since it can be worked out again from the accounts.
//
// Customers may share a card, and any unanswered charge may be the one that finds it closed. So the
// customer who has such a charge holds its card, and the others who want it wait. When the holder
// is in line to resolve the charge, it's given the best turn of any of them, or else a signup could
// wait for every debt that's ahead of the holder.
//
// Stalled customers come back for call after call, so they have a line of their own, where they
// take turns whatever their priority. The two lines get alternate calls, after any signup in the
// main one.
import sorted { SortedSet }
import ./cards { Card }
import ./charges { Customer, Priority }
import ./line { Line, Offer, Turn }

type Place = timer(Moment) | in_line(Card, Turn, Priority)

// A turn in the main line has its priority's rank, and any in the stalled line has this one.
const stalled_rank = Priority.all.size

pub type Agenda {
  places: Map<Customer, Place> = Map(),
  timers: SortedSet<(Moment, Customer)> = SortedSet.new(),
  pub readonly holders: Map<Card, Customer> = Map(),
  line: Line = Line.new(),
  stalled_line: Line = Line.new(),
  pub readonly are_stalled_owed: Bool = false,  // whether the main line had the last shared call
}
  // Each line has the turns of those whose place is in it, and no others.
  claim every customer, place in @places {
    if place is :in_line(card, turn, priority) {
      turn.customer == customer
        and if turn.rank == stalled_rank {
          @stalled_line.has(card, turn)
        } else {
          turn.rank == Int(priority) and @line.has(card, turn)
        }
    }
  }

  claim every card: Card, turn: Turn {
    if @line.has(card, turn) { turn.rank != stalled_rank and @has_turn(card, turn) }
  }

  claim every card: Card, turn: Turn {
    if @stalled_line.has(card, turn) { turn.rank == stalled_rank and @has_turn(card, turn) }
  }

  claim every card: Card { @line.blocked.has(card) == @is_tied_up(card) }
  claim every card: Card { @stalled_line.blocked.has(card) == @is_tied_up(card) }

spec fn Agenda.has_turn(self, card: Card, turn: Turn) -> Bool {
  @places.get(turn.customer) is some(:in_line(wanted, held, _)) and wanted == card and held == turn
}

pub spec fn Agenda.has_place(self, customer: Customer) -> Bool { @places.has(customer) }

// The card that a customer is in line for.
pub spec fn Agenda.card_of(self, customer: Customer) -> Card? {
  if @places.get(customer) is some(:in_line(card, _, _)) { some(card) } else { none }
}

// Whether a customer is in line with this priority.
pub spec fn Agenda.is_in_line(self, customer: Customer, priority: Priority) -> Bool {
  @places.get(customer) is some(:in_line(_, _, given)) and given == priority
}

// Whether a customer is in the stalled line.
pub spec fn Agenda.is_stalled(self, customer: Customer) -> Bool {
  @places.get(customer) is some(:in_line(_, turn, _)) and turn.rank == stalled_rank
}

pub spec fn Agenda.is_next_stalled(self) -> Bool {
  @first_offer() is some((turn, _)) and turn.rank == stalled_rank
}

// Whether no call can be made about a card, since its holder isn't in line to resolve its charge.
pub spec fn Agenda.is_tied_up(self, card: Card) -> Bool {
  @holders.get(card) is some(holder) and @card_of(holder) != card
}

// Whether everyone but this customer has the place that they had earlier.
pub spec fn Agenda.only_moved(self, customer: Customer, earlier: Agenda) -> Bool {
  every other: Customer {
    other == customer or @places.get(other) == earlier.places.get(other)
  }
}

pub fn Agenda.new() -> Agenda { Agenda {} }

pub fn Agenda.wake_at(edit self, customer: Customer, time: Moment) {
  claim @has_place(customer) and @card_of(customer) is none and @only_moved(customer, old self)

  @remove(customer)
  @places[customer] = :timer(time)
  _ = @timers.add((time, customer))
}

// `card` is the one that the call will be about. Among turns of one rank, the lowest `order` is
// first.
pub fn Agenda.line_up(
  edit self,
  customer: Customer,
  priority: Priority,
  order: Int,
  card: Card,
  is_stalled: Bool = false,
) {
  claim @is_in_line(customer, priority) and @card_of(customer) == card
  claim @is_stalled(customer) == is_stalled and @only_moved(customer, old self)

  @remove(customer)
  turn = Turn { rank: if is_stalled { stalled_rank } else { Int(priority) }, order, customer }
  @places[customer] = :in_line(card, turn, priority)
  if is_stalled { @stalled_line.add(card, turn) } else { @line.add(card, turn) }
  if @holders.get(card) == customer {
    @line.unblock(card)
    @stalled_line.unblock(card)
  }
}

pub fn Agenda.remove(edit self, customer: Customer) {
  claim not @has_place(customer) and @only_moved(customer, old self)

  match @places.swap_remove(customer) else return {
    :timer(time) => { _ = @timers.remove((time, customer)) }
    :in_line(card, turn, _) => {
      if @holders.get(card) == customer {
        @line.block(card)
        @stalled_line.block(card)
      }

      if turn.rank == stalled_rank {
        @stalled_line.remove(card, turn)
      } else {
        @line.remove(card, turn)
      }
    }
  }
}

// Takes the customer out of the agenda while a call is made about the card.
pub fn Agenda.hold(edit self, card: Card, customer: Customer) {
  claim not @has_place(customer) and @only_moved(customer, old self)

  @remove(customer)
  @holders[card] = customer
  @line.block(card)
  @stalled_line.block(card)
}

pub fn Agenda.release(edit self, card: Card) {
  @holders.swap_remove(card)
  @line.unblock(card)
  @stalled_line.unblock(card)
}

pub fn Agenda.holds_any_card(self) -> Bool { not @holders.is_empty() }

pub fn Agenda.first_timer(self) -> (Moment, Customer)? { copy @timers.first() }

// If both lines want one card next, the main one has it. Otherwise a stalled customer could take it
// back each time that their charge was voided, and hold it until the next.
fn Agenda.first_offer(self) -> read Offer? {
  main = @line.first() else return @stalled_line.first()
  stalled = @stalled_line.first() else return main
  is_signup = main.0.rank == Int(Priority.signup)
  if @are_stalled_owed and not is_signup and stalled.1 != main.1 { stalled } else { main }
}

// Notes that the first turn is being taken. A signup's is no part of the main line's half.
pub fn Agenda.count_turn(edit self) {
  rank = (@first_offer() else return).0.rank
  if rank != Int(Priority.signup) { @are_stalled_owed = rank != stalled_rank }
}

// The priority of the turn that `first_in_line` gets, which may not be their own.
pub fn Agenda.first_priority(self) -> Priority? {
  // Nobody more urgent is in the main line, unless their card is tied up. Only a stalled customer's
  // turn can come before theirs, and not before a signup's.
  claim every customer: Customer, priority: Priority {
    if @is_in_line(customer, priority)
        and not @is_stalled(customer)
        and @card_of(customer) is some(card)
        and not @is_tied_up(card) {
      result is some(first)
        and if @is_next_stalled() {
          @are_stalled_owed and priority is not :signup
        } else {
          Int(first) <= Int(priority)
        }
    }
  }

  (turn, _) = try @first_offer()
  :in_line(_, _, priority) = @places[turn.customer] else panic("a turn has a place in line")
  priority
}

pub fn Agenda.first_in_line(self) -> Customer? {
  claim (result is none) == (@first_priority() is none)

  // Nobody gets a turn for a card that someone else holds.
  claim if result is some(first) {
    @card_of(first) is some(card) and (not @holders.has(card) or @holders.get(card) == first)
  }

  // The turn is their own, or else it's that of someone who needs the card that they hold.
  claim if result is some(first) and @first_priority() is some(priority) {
    @is_in_line(first, priority)
      or (@card_of(first) is some(card)
        and @holders.get(card) == first
        and any other: Customer { @is_in_line(other, priority) and @card_of(other) == card })
  }

  (turn, card) = try @first_offer()
  copy @holders.get(card) else Customer(copy turn.customer)
}
