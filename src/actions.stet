// What customers and support do, as it arrives: one JSON object on each line.
import format
import json { Json }
import time { Day }
import ./billing { FreeDays }
import ./cards { Card }
import ./charges { Customer }
import ./plans { PlanName }

// The sender numbers its actions in rising order, so that it's safe to send them again.
pub type Sequence = Int where it >= 1

pub data Action { seq: Sequence, customer: Customer, request: format.Flat<Request> }

pub Action is Json

pub type Request =
  | sign_up(SignUp)
  | change_plan(ChangePlan)
  | set_cards(SetCards)
  | set_billing_day(SetBillingDay)
  | give_days(GiveDays)
  | cancel

pub Request is Json { tag = :member("type") }

pub data SignUp { plan: PlanName, cards: List<Card> }
pub data ChangePlan { plan: PlanName }
pub data SetCards { cards: List<Card> }
pub data SetBillingDay { day: Day }
pub data GiveDays { days: FreeDays }
