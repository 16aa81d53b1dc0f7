// The line for the payment service. Each turn is about a card, and the turns for a card that's
// blocked wait without holding anyone else up.
import sorted { SortedMap }
import ./cards { Card }

// Turns are taken in the order of these fields.
pub data Turn { rank: Size, order: Int, customer: Text }

pub Turn is Ordered

const earliest = Turn { rank: 0, order: Int.min_value(), customer: "" }

pub type Offer = (Turn, Card)

// These are maps because a SortedSet has no claims.
type ByCard = SortedMap<(Card, Turn), ()>
type Ready = SortedMap<Offer, ()>

pub type Line {
  by_card: ByCard = SortedMap.new(),
  pub readonly blocked: Set<Card> = Set(),
  ready: Ready = SortedMap.new(),
}
  claim @by_card.is_valid() and @ready.is_valid()

  // `ready` has the first turn for each card that isn't blocked, and nothing else.
  claim every card: Card, turn: Turn {
    @ready.has((turn, card)) == (not @blocked.has(card) and first_for(@by_card, card) == turn)
  }

pub spec fn Line.has(self, card: Card, turn: Turn) -> Bool { @by_card.has((card, turn)) }

pub fn Line.new() -> Line {
  claim result.blocked.is_empty() and every card: Card, turn: Turn { not result.has(card, turn) }

  Line {}
}

pub fn Line.add(edit self, card: Card, turn: Turn) {
  claim every other_card: Card, other: Turn {
    @has(other_card, other)
      == ((old self).has(other_card, other) or (other_card == card and other == turn))
  }

  withdraw_first(edit @ready, @by_card, card)
  _ = @by_card.put((card, turn), ())
  if not @blocked.has(card) { offer_first(edit @ready, @by_card, card) }
}

pub fn Line.remove(edit self, card: Card, turn: Turn) {
  claim every other_card: Card, other: Turn {
    @has(other_card, other)
      == ((old self).has(other_card, other) and not (other_card == card and other == turn))
  }

  withdraw_first(edit @ready, @by_card, card)
  _ = @by_card.remove((card, turn))
  if not @blocked.has(card) { offer_first(edit @ready, @by_card, card) }
}

pub fn Line.block(edit self, card: Card) {
  withdraw_first(edit @ready, @by_card, card)
  @blocked.add(card)
}

pub fn Line.unblock(edit self, card: Card) {
  @blocked.swap_remove(card)
  offer_first(edit @ready, @by_card, card)
}

// Returns the first turn whose card isn't blocked.
pub fn Line.first(self) -> read Offer? {
  claim if result is some((turn, card)) { @has(card, turn) and not @blocked.has(card) }
  claim every card: Card, turn: Turn {
    if @has(card, turn) and not @blocked.has(card) {
      result is some((first, _)) and first.rank <= turn.rank
    }
  }

  (try @ready.first()).key
}

fn first_for(by_card: ByCard, card: Card) -> Turn? {
  claim if by_card.is_valid() and result is some(first) { by_card.has((card, first)) }
  claim every turn: Turn {
    if by_card.is_valid() and by_card.has((card, turn)) {
      result is some(first) and not turn < first
    }
  }

  (found, turn) = (try by_card.iter().at_least((card, earliest)).first()).key
  if found == card { copy turn } else { none }
}

fn withdraw_first(edit ready: Ready, by_card: ByCard, card: Card) {
  if first_for(by_card, card) is some(turn) { _ = ready.remove((turn, card)) }
}

fn offer_first(edit ready: Ready, by_card: ByCard, card: Card) {
  if first_for(by_card, card) is some(turn) { _ = ready.put((turn, card), ()) }
}
