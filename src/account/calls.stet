// An account's calls to the payment service.
part of account

// How long to wait before asking about a charge, after each silence in a row. The last one repeats.
const waits_after_silence = [2s, 5s, 15s, 1m, longest_wait]
const longest_wait = 5m

const silences_to_stall = 2

// What a customer has done to give their cards another try. Giving cards does more than a change of
// plan, since it revives an expired one too.
type FreshStart = new_plan | new_cards

// A charge that has been started, until its outcome is heard.
data OpenCharge {
  charge: Charge,
  ask_at: Moment,                   // when to ask the service to resolve it
  was_rejected: Bool = false,       // whether it got a 400, 402 or 422
  fresh_start: FreshStart? = none,  // what the customer has done since it was started
}

// What's remembered from one charge to the next.
data CallHistory {
  // The book numbers all customers' calls in one sequence, and this is the number of this
  // customer's latest. Of the stalled, whoever has the lowest has waited longest, and goes next.
  latest_number: Int = 0,

  // The unanswered calls since the last approval or decline. They all lengthen the wait before the
  // next, but those that came before the latest cards were given don't count toward a stall.
  silences: Size = 0,
  silences_on_old_cards: Size = 0,
}

pub fn Account.unanswered(self) -> read Charge? { (try @open_charge).charge }

spec fn Account.was_rejected(self) -> Bool { @open_charge?.was_rejected else false }

pub fn Account.last_call(self) -> Int { @calls.latest_number }

// Whether it has had two unanswered calls since its last approval, decline or new cards.
pub fn Account.is_stalled(self) -> Bool {
  @calls.silences - @calls.silences_on_old_cards >= silences_to_stall
}

// The card that a call would be about.
pub spec fn Account.next_card(self, closed: Set<Card>, now: Moment) -> Card? {
  if @unanswered() is some(charge) { some(charge.card) } else { @wallet.ready_card(closed, now) }
}

// Takes the account's turn. A charge counts as unanswered from here on, before it has been sent.
pub fn Account.start_call(edit self, catalog: Catalog, closed: Set<Card>, now: Moment) -> Call? {
  claim if old @unanswered() is some(earlier) { result == :resolve(earlier) }
  claim if result is some(:resolve(_)) { old @unanswered() is not none }
  claim if result is some(call) {
    @unanswered() == call.about() and (old self).next_card(closed, now) == call.about().card
  }

  claim if result is some(:charge(charge)) {
    old @unanswered() is none
      and @unanswered() == charge
      and charge.attempt > old @attempts
      and charge.attempt == @attempts
      and not closed.has(charge.card)
      and not @is_canceled
      and not @has_ended()
  }

  claim @was_rejected() == (old @was_rejected() and result is not some(:charge(_)))

  // A term that's running isn't charged for again. Only a change to another plan can replace it.
  claim if result is some(:charge(charge))
      and @has_access()
      and now < @term.ends
      and @debt is none {
    charge.quote.plan.name != @term.plan.name
  }

  claim if old (@is_paid_up(now) and @unanswered() is none) { result is none }

  // A charge is for days after the current term, unless it's for another plan.
  claim if result is some(:charge(charge)) {
    charge.replaces_from == @term.ends or charge.quote.plan.name != @term.plan.name
  }

  // The card is charged the price, less the credit and the days that it takes off the current term.
  claim if result is some(:charge(charge)) {
    charge.quote.to_charge
        == billing.price(@plan, charge.quote.period)
          - @credit
          - @term.unused_credit(charge.replaces_from)
      and charge.replaces_from
        == if @has_access() and @debt is none { min(now, @term.ends) } else { @term.ends }
  }

  claim if result is some(:charge(charge)) { charge.quote == (old self).quote(catalog, now) }

  if @unanswered() is some(charge) { return :resolve(charge) }
  quote = @quote(catalog, now)
  if not @is_due(now) or quote.to_charge == 0 { return none }
  card = try @wallet.ready_card(closed, now)

  @attempts += 1
  charge = Charge {
    customer: @customer,
    period: @periods_paid + 1,
    attempt: @attempts,
    card,
    quote,
    replaces_from: @replaces_from(now),
  }

  @open_charge = OpenCharge { charge, ask_at: now }
  :charge(charge)
}

pub fn Account.number_call(edit self, number: Int) { @calls.latest_number = number }

// Returns what it needs while a charge is unanswered: a turn to ask about that, once it's time.
fn Account.await_outcome(edit self, now: Moment) -> Need {
  priority = @priority(now)
  edit open = @open_charge else panic("it's only awaited for a charge")
  if open.ask_at > now + longest_wait { open.ask_at = now }  // The clock has been set back.
  if now >= open.ask_at { :turn(priority, open.charge.card) } else { :wake(open.ask_at) }
}

// Records how the call about its unanswered charge ended, and then does as `advance` does.
pub fn Account.end_call(
  edit self,
  ending: CallEnd,
  catalog: Catalog,
  closed: Set<Card>,
  now: Moment,
  edit notices: List<Notice>,
) -> Need {
  require @unanswered() is not none
  claim @unanswered() == if ending is :outcome(_) { none } else { old @unanswered() }
  claim @is_waiting_for(result, closed, now)

  // Only an approval counts as money paid, and only an outcome changes the term or the access.
  claim ending == :outcome(:approved) or @total_paid == old @total_paid
  claim if ending is not :outcome(_) {
    @term == old @term and @periods_paid == old @periods_paid and @has_access() == old @has_access()
  }

  // Only an unanswered call stalls a customer, and nothing else passes for a rejection.
  claim if ending is :outcome(_) { old @is_stalled() or not @is_stalled() }
  claim @was_rejected() == (ending is :rejection or (ending is :silence and old @was_rejected()))

  // Money that's taken buys its period, and brings a receipt.
  claim if ending == :outcome(:approved) and old @unanswered() is some(charge) {
    @periods_paid >= charge.period and any notice in notices {
      notice is :receipt(receipt)
        and receipt.period == charge.period
        and receipt.charged == charge.quote.to_charge
    }
  }

  match ending {
    :outcome(outcome) => @record_outcome(outcome, now, edit notices)
    :rejection => @record_rejection(now)
    :silence => @record_silence(now)
  }

  // The warning comes last, since `advance` may yet pay the bill from credit.
  need = @advance(catalog, closed, now, edit notices)
  @warn_if_due(catalog, now, edit notices)
  need
}

fn Account.record_silence(edit self, now: Moment) {
  edit open = @open_charge else panic("a silence needs a charge")
  open.ask_at = now + waits_after_silence[min(@calls.silences, waits_after_silence.size - 1)]
  @calls.silences += 1
}

// The charge may have gone through all the same, so it still has to be resolved.
fn Account.record_rejection(edit self, now: Moment) {
  claim @was_rejected()

  edit open = @open_charge else panic("a rejection needs a charge")
  open.was_rejected = true
  @record_silence(now)
}

fn Account.record_outcome(edit self, outcome: Outcome, now: Moment, edit notices: List<Notice>) {
  require @unanswered() is not none
  claim @unanswered() is none

  // Money that's taken buys that period, with access and a receipt. Nothing else costs anything.
  claim if old @unanswered() is some(charge) and outcome is :approved {
    @periods_paid == charge.period
      and @total_paid == old @total_paid + charge.quote.to_charge
      and @has_access()
      and not @is_overdue()
      and @term.plan == charge.quote.plan
      and @term == charge.quote.term(charge.replaces_from, old @keeps_plan(charge.quote.plan), now)
      and notices.last() is some(:receipt(receipt))
      and receipt.period == charge.period
      and receipt.charged == charge.quote.to_charge
  }

  // The period is from where the charge said, and the receipt has its dates. It isn't over yet, so
  // there's nothing more to pay unless the customer has chosen another plan since.
  claim if old @unanswered() is some(charge)
      and outcome is :approved
      and billing.is_before_year_20_000(max(charge.replaces_from, now)) {
    @term.is_from(charge.replaces_from)
      and now < @term.ends
      and @debt is none
      and (@is_paid_up(now) or old @plan.name != charge.quote.plan.name)
      and notices.last() is some(:receipt(receipt))
      and charge.replaces_from <= receipt.starts <= max(charge.replaces_from, now)
      and receipt.ends == @term.ends
      and receipt.ends == receipt.starts + day * @term.days()
      and (charge.quote.plan.days is none or @term.days() == charge.quote.plan.days)
  }

  claim if outcome is not :approved {
    @periods_paid == old @periods_paid
      and @total_paid == old @total_paid
      and @credit == old @credit
      and @term == old @term
  }

  // A voided charge is a decline if it was rejected, and otherwise it's nothing against the card.
  claim if old @unanswered() is some(charge) and outcome is :voided {
    if old @was_rejected() {
      notices.last() is some(:declined(decline))
        and decline.card == charge.card
        and decline.reason is :do_not_honor
    } else {
      @wallet == old @wallet and notices == old notices
    }
  }

  // An approval or a decline ends a stall, and a charge that's just voided doesn't.
  claim @is_stalled() == (old @is_stalled() and outcome is :voided and not old @was_rejected())

  // Each decline counts while access is unpaid and no grace period is running, whatever the
  // customer has done, and nothing else does.
  claim if outcome is not :approved {
    is_declined = outcome is :declined(_) or old @was_rejected()
    is_unpaid = @has_access() and not @is_covered(now)
    is_in_grace = old @debt is some(debt) and now < debt.since + day * 7
    @declines == old @declines + (if is_declined and is_unpaid and not is_in_grace { 1 } else { 0 })
  }

  // A card that was declined or rejected makes way for the backups, unless the customer has acted.
  claim if old @unanswered() is some(charge)
      and (outcome is :declined(_) or (outcome is :voided and old @was_rejected()))
      and old @open_charge?.fresh_start is none
      and billing.is_before_year_20_000(now) {
    every closed: Set<Card> { @wallet.ready_card(closed, now) != charge.card }
  }

  open = @open_charge.take() else panic("an outcome needs a charge")
  charge = open.charge
  match outcome {
    :approved => @begin_period(charge.quote, charge.replaces_from, charge, now, edit notices)
    :declined(reason) => @note_decline(open, reason, now, edit notices)
    :voided if open.was_rejected => @note_decline(open, :do_not_honor, now, edit notices)
    :voided => return  // That isn't the card's fault, and the service may still be in trouble.
  }

  @calls.silences = 0
  @calls.silences_on_old_cards = 0
}

// The decline counts as having come before whatever the customer has done since the charge.
fn Account.note_decline(
  edit self,
  open: OpenCharge,
  reason: Decline,
  now: Moment,
  edit notices: List<Notice>,
) {
  charge = open.charge
  if open.fresh_start != :new_cards { @wallet.note_decline(charge.card, reason, now) }
  if open.fresh_start == :new_plan { @wallet.forget_declines() }
  notices.push(:declined(Declined { card: charge.card, reason, cents: charge.quote.to_charge }))
  @count_decline(now)
}
