// What's asked of the payment service, and what it can answer.
import ./billing { Quote }
import ./cards { Card, Decline }

pub type Customer = Text where not it.is_empty(), "can't be blank"

// One try at paying for a customer's billing period. Periods and attempts count from 1.
// `replaces_from` is where the customer's current term stops if it's approved.
pub data Charge {
  customer: Customer,
  period: Int,
  attempt: Int,
  card: Card,
  quote: Quote,
  replaces_from: Moment,
}

// Names the charge to the payment service. No two charges have the same key.
pub fn Charge.key(self) -> Text { "{@customer}:{@period}:{@attempt}" }

// A charge is sent only once. If no answer comes, the service is asked to resolve it, which means
// to say how it ended, or to void it if it hasn't arrived.
pub type Call = charge(Charge) | resolve(Charge)

pub fn Call.about(self) -> read Charge {
  match self {
    :charge(charge) | :resolve(charge) => charge
  }
}

// How a charge ended. One that's voided took no money, and never will.
pub type Outcome = approved | declined(Decline) | voided

// How a call ended. Only an outcome says what became of its charge. A rejection, where the service
// turned the charge away as a bad request, leaves it as unanswered as a silence does.
pub type CallEnd = outcome(Outcome) | rejection | silence

// How urgent a customer's call is, from most to least. It sets the order of the main line, though
// not of the stalled one, and says who may have the call that the pacer keeps for signups.
pub type Priority = signup | plan_change | renewal | debt
