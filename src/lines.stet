// The two lines for the payment service, and which of them has the next call.
//
// The main line goes by priority, and then by when each bill came due. Stalled customers come back
// for call after call, so they have a line of their own, where whoever's last call was longest ago
// is first, whatever their priority. The lines get alternate calls, after any signup in the main
// one.
import ./cards { Card }
import ./charges { Customer, Priority }
import ./line { Line }

// What a customer is in line for. `card` is the one that the call will be about.
pub data Ticket { card: Card, priority: Priority, lane: Lane }

// Which line that is, with what sets their place in it.
pub type Lane = main(due: Moment) | stalled(last_call: Int)

// Each line's turns are taken in the order of their fields.
pub data MainTurn { rank: Size, due_micros: Int, customer: Text }
pub data StalledTurn { last_call: Int, customer: Text }

pub MainTurn is Ordered
pub StalledTurn is Ordered

pub type Turn = main(MainTurn) | stalled(StalledTurn)

pub fn Ticket.turn_of(self, customer: Customer) -> Turn {
  match @lane {
    :main(due) => :main(MainTurn { rank: Int(@priority), due_micros: due.micros(), customer })
    :stalled(last_call) => :stalled(StalledTurn { last_call, customer })
  }
}

pub spec fn Turn.customer(self) -> Text {
  match self {
    :main(turn) => turn.customer
    :stalled(turn) => turn.customer
  }
}

fn MainTurn.is_signup(self) -> Bool { @rank == Int(Priority.signup) }

pub type Lines {
  main: Line<MainTurn>,
  stalled: Line<StalledTurn>,
  pub readonly are_stalled_owed: Bool = false,  // whether the main line had the last shared call
}
  claim every card: Card { @main.blocked.has(card) == @stalled.blocked.has(card) }

pub spec fn Lines.has(self, card: Card, turn: Turn) -> Bool {
  match turn {
    :main(held) => @main.has(card, held)
    :stalled(held) => @stalled.has(card, held)
  }
}

pub spec fn Lines.is_blocked(self, card: Card) -> Bool { @main.blocked.has(card) }

pub fn Lines.new() -> Lines {
  Lines {
    main: Line.new(earliest: MainTurn { rank: 0, due_micros: Int.min_value(), customer: "" }),
    stalled: Line.new(earliest: StalledTurn { last_call: Int.min_value(), customer: "" }),
  }
}

pub fn Lines.add(edit self, card: Card, turn: Turn) {
  match turn {
    :main(added) => @main.add(card, added)
    :stalled(added) => @stalled.add(card, added)
  }
}

pub fn Lines.remove(edit self, card: Card, turn: Turn) {
  match turn {
    :main(removed) => @main.remove(card, removed)
    :stalled(removed) => @stalled.remove(card, removed)
  }
}

pub fn Lines.block(edit self, card: Card) {
  @main.block(card)
  @stalled.block(card)
}

pub fn Lines.unblock(edit self, card: Card) {
  @main.unblock(card)
  @stalled.unblock(card)
}

// If both lines want one card next, the main one has it. Otherwise a stalled customer could take it
// back each time that their charge was voided, and hold it until the next.
pub fn Lines.is_next_stalled(self) -> Bool {
  stalled = @stalled.first() else return false
  main = @main.first() else return true
  @are_stalled_owed and not main.turn.is_signup() and stalled.card != main.card
}

// Whose turn is next, and the card that it's about.
pub data Next { customer: read Text, card: read Card }

pub spec fn Lines.next_turn(self) -> Turn? {
  if @is_next_stalled() {
    :stalled((try @stalled.first()).turn)
  } else {
    :main((try @main.first()).turn)
  }
}

pub fn Lines.next(self) -> Next? {
  claim if result is some(next) {
    @next_turn() is some(turn)
      and turn.customer() == next.customer
      and @has(next.card, turn)
      and not @is_blocked(next.card)
  }

  if @is_next_stalled() {
    stalled = try @stalled.first()
    return Next { customer: stalled.turn.customer, card: stalled.card }
  }

  main = try @main.first()
  Next { customer: main.turn.customer, card: main.card }
}

// Notes that the next turn is being taken. A signup's is no part of the main line's half.
pub fn Lines.count_turn(edit self) {
  if @is_next_stalled() {
    @are_stalled_owed = false
  } else if @main.first() is some(main) and not main.turn.is_signup() {
    @are_stalled_owed = true
  }
}
