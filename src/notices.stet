// What the collector tells the rest of the business: receipts, reminders and changes of access.
import format
import json { Json }
import ./billing { FreeDays }
import ./cards { Card, Decline }
import ./charges { Customer }
import ./plans { Cents, PlanName }

// Notices are numbered from 1 with no gaps. One that's printed again after a crash has the same
// number, so that its reader can drop it.
pub data Announcement { number: Int, at: Moment, customer: Customer?, notice: format.Flat<Notice> }

pub Announcement is Json

pub type Notice =
  | receipt(Receipt)
  | declined(Declined)
  | trial_ending(TrialEnding)
  | payment_overdue(Overdue)
  | grace_ending(Overdue)
  | plan_change_failed(AboutPlan)
  | access_granted(AboutPlan)
  | days_given(DaysGiven)
  | access_suspended
  | subscription_ended(Ended)
  | action_accepted(AboutAction)
  | action_refused(Refused)
  | action_skipped(AboutAction)
  | unreadable_line(Unreadable)

pub Notice is Json { tag = :member("type") }

// There's no `card` or `key` if credit covered the whole price.
pub data Receipt {
  period: Int,
  plan: PlanName,
  starts: Moment,
  ends: Moment,
  charged: Cents,
  credit_used: Cents,
  credit_left: Cents,
  card: Card? = none,
  key: Text? = none,
}

pub data Declined { card: Card, reason: Decline, cents: Cents }
pub data TrialEnding { ends: Moment, plan: PlanName, cents: Cents }
pub data AboutPlan { plan: PlanName }
pub data DaysGiven { days: FreeDays, ends: Moment }

// There's no `access_ends` for a signup that never had access.
pub data Overdue { cents: Cents, access_ends: Moment? }

pub data Ended { reason: EndReason }
pub type EndReason = canceled | unpaid

pub data AboutAction { seq: Int }
pub data Refused { seq: Int, reason: Refusal }
pub data Unreadable { line: Int, problem: Text }

// Why a customer's action changed nothing.
pub type Refusal =
  | unknown_plan
  | already_subscribed
  | not_subscribed
  | plan_in_days
  | payment_due
  | seq_too_high
