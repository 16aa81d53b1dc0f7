// A customer's cards, and when each may be tried after a decline.
import json { Json }

// The payment service's token for a card.
pub type Card = Text where not it.is_empty(), "can't be blank"

pub type Decline = try_later | insufficient_funds | do_not_honor | expired | closed

pub Decline is Json

// How long a card rests after each decline for this reason, on one bill. Once the list has run out,
// the card isn't tried again for that bill.
fn Decline.rests(self) -> List<Duration> {
  match self {
    :try_later => [15m, 1h, 4h, 12h, 24h, 48h, 96h]
    :insufficient_funds => [48h, 96h, 168h, 168h]
    :do_not_honor => [24h, 120h]
    :expired | :closed => []
  }
}

type Readiness = ready | resting(until: Moment) | given_up

data CardOnFile { card: Card, declines: List<Decline> = [], readiness: Readiness = :ready }

fn CardOnFile.is_ready(self, now: Moment) -> Bool {
  match @readiness {
    :ready => true
    :resting(until) => now >= until
    :given_up => false
  }
}

// The first card is the main one, and the rest are its backups, in order.
pub type Wallet { cards: List<CardOnFile> }

pub Wallet is Json

pub fn Wallet.of(cards: [Card]) -> Wallet {
  Wallet { cards: cards.map(card => CardOnFile { card }) }
}

// Returns the first card that may be tried now. `closed` has every card that was ever declined as
// closed. It's kept outside the wallet, since a card can be given again, or by another customer.
pub fn Wallet.ready_card(self, closed: Set<Card>, now: Moment) -> Card? {
  claim if result is some(card) { not closed.has(card) }
  claim (result is none) == @cards.all(held => closed.has(held.card) or not held.is_ready(now))

  first = try @cards.first_where(held => held.is_ready(now) and not closed.has(held.card))
  copy first.card
}

// Returns when the first of the resting cards may be tried again.
pub fn Wallet.next_retry(self, closed: Set<Card>) -> Moment? {
  @cards
    .filter_map(held => if held.readiness is :resting(until) and not closed.has(held.card) {
      some(until)
    } else {
      none
    })
    .min()
}

// A card that's listed twice rests in both places.
pub fn Wallet.note_decline(edit self, card: Card, reason: Decline, now: Moment) {
  for edit held in @cards {
    if held.card != card { continue }
    rest = copy reason.rests().get(held.declines.count(earlier => earlier == reason))
    held.readiness = if rest is some(wait) { :resting(now + wait) } else { :given_up }
    held.declines.push(reason)
  }
}

// Starts a new bill. An expired card stays out of use until the customer gives it again.
pub fn Wallet.forget_declines(edit self) {
  for edit held in @cards {
    if not held.declines.has(:expired) { held = CardOnFile { card: held.card } }
  }
}
