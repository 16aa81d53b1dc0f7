// A line for the payment service, whose turns go in their own order. Each is about a card, and the
// turns for a card that's blocked wait without holding anyone else up.
import sorted { SortedMap }
import ./cards { Card }

pub data Offer<Turn> { turn: Turn, card: Card }

Offer is Ordered

// These are maps because a SortedSet has no claims.
type Ready<Turn> = SortedMap<Offer<Turn>, ()>

// Every turn in a line. No turn can come before `earliest`, so a search for a card's starts there.
type ByCard<Turn: Key + Ordered + Copy + Owned> {
  turns: SortedMap<(Card, Turn), ()>,
  earliest: Turn,
}
  claim @turns.is_valid() and every turn: Turn { not turn < @earliest }

pub type Line<Turn: Key + Ordered + Copy + Owned> {
  by_card: ByCard<Turn>,
  pub readonly blocked: Set<Card> = Set(),
  ready: Ready<Turn> = SortedMap.new(),
}
  claim @ready.is_valid()

  // `ready` has the first turn for each card that isn't blocked, and nothing else.
  claim every card: Card, turn: Turn {
    @ready.has(Offer { turn, card })
      == (not @blocked.has(card) and @by_card.first_for(card) == turn)
  }

pub spec fn Line.has(self, card: Card, turn: Turn) -> Bool { @by_card.turns.has((card, turn)) }

pub fn Line.new<Turn: Key + Ordered + Copy + Owned>(earliest: Turn) -> Line<Turn> {
  proved require every turn: Turn { not turn < earliest }
  claim result.blocked.is_empty() and every card: Card, turn: Turn { not result.has(card, turn) }

  Line { by_card: ByCard { turns: SortedMap.new(), earliest } }
}

pub fn Line.add(edit self, card: Card, turn: Turn) {
  claim every other_card: Card, other: Turn {
    @has(other_card, other)
      == ((old self).has(other_card, other) or (other_card == card and other == turn))
  }

  @by_card.withdraw_first(card, edit @ready)
  _ = @by_card.turns.put((card, turn), ())
  if not @blocked.has(card) { @by_card.offer_first(card, edit @ready) }
}

pub fn Line.remove(edit self, card: Card, turn: Turn) {
  claim every other_card: Card, other: Turn {
    @has(other_card, other)
      == ((old self).has(other_card, other) and not (other_card == card and other == turn))
  }

  @by_card.withdraw_first(card, edit @ready)
  _ = @by_card.turns.remove((card, turn))
  if not @blocked.has(card) { @by_card.offer_first(card, edit @ready) }
}

pub fn Line.block(edit self, card: Card) {
  @by_card.withdraw_first(card, edit @ready)
  @blocked.add(card)
}

pub fn Line.unblock(edit self, card: Card) {
  @blocked.swap_remove(card)
  @by_card.offer_first(card, edit @ready)
}

// Returns the first turn whose card isn't blocked.
pub fn Line.first(self) -> read Offer<Turn>? {
  claim if result is some(first) {
    @has(first.card, first.turn) and not @blocked.has(first.card)
  }

  claim every card: Card, turn: Turn {
    if @has(card, turn) and not @blocked.has(card) {
      result is some(first) and not turn < first.turn
    }
  }

  (try @ready.first()).key
}

fn ByCard.first_for(self, card: Card) -> Turn? {
  claim if result is some(first) { @turns.has((card, first)) }
  claim every turn: Turn {
    if @turns.has((card, turn)) { result is some(first) and not turn < first }
  }

  (found, turn) = (try @turns.iter().at_least((card, @earliest)).first()).key
  if found == card { copy turn } else { none }
}

fn ByCard.withdraw_first(self, card: Card, edit ready: Ready<Turn>) {
  if @first_for(card) is some(turn) { _ = ready.remove(Offer { turn, card }) }
}

fn ByCard.offer_first(self, card: Card, edit ready: Ready<Turn>) {
  if @first_for(card) is some(turn) { _ = ready.put(Offer { turn, card }, ()) }
}
