// A line for the payment service, whose turns go in their own order. Each is about a card, and the
// turns for a card that's blocked wait without holding anyone else up.
import sorted { SortedMap }
import ./cards { Card }

pub data Offer<Turn> { turn: Turn, card: Card }

Offer is Ordered

// These are maps because a SortedSet has no claims.
type ByCard<Turn> = SortedMap<(Card, Turn), ()>
type Ready<Turn> = SortedMap<Offer<Turn>, ()>

pub type Line<Turn: Key + Ordered + Copy + Owned> {
  earliest: Turn,  // where to start looking for a card's turns
  by_card: ByCard<Turn> = SortedMap.new(),
  pub readonly blocked: Set<Card> = Set(),
  ready: Ready<Turn> = SortedMap.new(),
}
  claim every turn: Turn { not turn < @earliest }
  claim @by_card.is_valid() and @ready.is_valid()

  // `ready` has the first turn for each card that isn't blocked, and nothing else.
  claim every card: Card, turn: Turn {
    @ready.has(Offer { turn, card })
      == (not @blocked.has(card) and first_for(@by_card, card, @earliest) == turn)
  }

pub spec fn Line.has(self, card: Card, turn: Turn) -> Bool { @by_card.has((card, turn)) }

pub fn Line.new<Turn: Key + Ordered + Copy + Owned>(earliest: Turn) -> Line<Turn> {
  proved require every turn: Turn { not turn < earliest }
  claim result.blocked.is_empty() and every card: Card, turn: Turn { not result.has(card, turn) }

  Line { earliest }
}

pub fn Line.add(edit self, card: Card, turn: Turn) {
  claim every other_card: Card, other: Turn {
    @has(other_card, other)
      == ((old self).has(other_card, other) or (other_card == card and other == turn))
  }

  withdraw_first(edit @ready, @by_card, card, @earliest)
  _ = @by_card.put((card, turn), ())
  if not @blocked.has(card) { offer_first(edit @ready, @by_card, card, @earliest) }
}

pub fn Line.remove(edit self, card: Card, turn: Turn) {
  claim every other_card: Card, other: Turn {
    @has(other_card, other)
      == ((old self).has(other_card, other) and not (other_card == card and other == turn))
  }

  withdraw_first(edit @ready, @by_card, card, @earliest)
  _ = @by_card.remove((card, turn))
  if not @blocked.has(card) { offer_first(edit @ready, @by_card, card, @earliest) }
}

pub fn Line.block(edit self, card: Card) {
  withdraw_first(edit @ready, @by_card, card, @earliest)
  @blocked.add(card)
}

pub fn Line.unblock(edit self, card: Card) {
  @blocked.swap_remove(card)
  offer_first(edit @ready, @by_card, card, @earliest)
}

// Returns the first turn whose card isn't blocked.
pub fn Line.first(self) -> read Offer<Turn>? {
  claim if result is some(first) {
    @has(first.card, first.turn) and not @blocked.has(first.card)
  }

  claim every card: Card, turn: Turn {
    if @has(card, turn) and not @blocked.has(card) {
      result is some(first) and not turn < first.turn
    }
  }

  (try @ready.first()).key
}

fn first_for<Turn: Key + Ordered + Copy + Owned>(
  by_card: ByCard<Turn>,
  card: Card,
  earliest: Turn,
) -> Turn? {
  claim if by_card.is_valid() and result is some(first) { by_card.has((card, first)) }
  claim every turn: Turn {
    if by_card.is_valid() and by_card.has((card, turn)) and not turn < earliest {
      result is some(first) and not turn < first
    }
  }

  (found, turn) = (try by_card.iter().at_least((card, earliest)).first()).key
  if found == card { copy turn } else { none }
}

fn withdraw_first<Turn: Key + Ordered + Copy + Owned>(
  edit ready: Ready<Turn>,
  by_card: ByCard<Turn>,
  card: Card,
  earliest: Turn,
) {
  if first_for(by_card, card, earliest) is some(turn) { _ = ready.remove(Offer { turn, card }) }
}

fn offer_first<Turn: Key + Ordered + Copy + Owned>(
  edit ready: Ready<Turn>,
  by_card: ByCard<Turn>,
  card: Card,
  earliest: Turn,
) {
  if first_for(by_card, card, earliest) is some(turn) { _ = ready.put(Offer { turn, card }, ()) }
}
