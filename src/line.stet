// The line for the payment service. Each turn is about a card, and the turns for a card that's
// blocked wait without holding anyone else up.
import sorted { SortedSet }
import ./cards { Card }

// Turns are taken in the order of these fields.
pub data Turn { rank: Int, due: Moment, customer: Text }

pub Turn is Ordered

pub type Offer = (Turn, Card)

pub type Line {
  by_card: SortedSet<(Card, Turn)> = SortedSet.new(),
  blocked: Set<Card> = Set(),
  ready: SortedSet<Offer> = SortedSet.new(),  // the first turn for each card that isn't blocked
}

pub fn Line.new() -> Line { Line {} }

pub fn Line.add(edit self, card: Card, turn: Turn) {
  @withdraw_first(card)
  _ = @by_card.add((card, turn))
  @offer_first(card)
}

pub fn Line.remove(edit self, card: Card, turn: Turn) {
  @withdraw_first(card)
  _ = @by_card.remove((card, turn))
  @offer_first(card)
}

pub fn Line.block(edit self, card: Card) {
  @withdraw_first(card)
  @blocked.add(card)
}

pub fn Line.unblock(edit self, card: Card) {
  @blocked.swap_remove(card)
  @offer_first(card)
}

// Returns the first turn whose card isn't blocked.
pub fn Line.first(self) -> read Offer? { @ready.first() }

fn Line.first_for(self, card: Card) -> Turn? {
  before_all = Turn { rank: -1, due: Moment.epoch(), customer: "" }
  (found, turn) = try @by_card.iter().at_least((card, before_all)).first()
  if found == card { copy turn } else { none }
}

fn Line.withdraw_first(edit self, card: Card) {
  if @first_for(card) is some(turn) { _ = @ready.remove((turn, card)) }
}

fn Line.offer_first(edit self, card: Card) {
  if not @blocked.has(card) and @first_for(card) is some(turn) { _ = @ready.add((turn, card)) }
}
