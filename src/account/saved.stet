// An account as the journal has it. Every version has to read this layout, so it's kept apart from
// Account, which can then be reshaped. A new field needs a default.
part of account

pub type SavedAccount {
  customer: Customer,
  standing: Standing,
  term: Term,
  plan: Plan,
  wallet: Wallet,
  is_canceled: Bool = false,
  debt: SavedDebt? = none,
  credit: Cents = 0,
  total_paid: Int = 0,
  periods_paid: Int = 0,
  attempts: Int = 0,
  declines: Size = 0,  // It's only read if there's no debt, which has the count otherwise.
  unanswered: Charge? = none,
  silences: Size = 0,
  silences_on_old_cards: Size = 0,
  last_call: Int = 0,
  ask_at: Moment = Moment.epoch(),
  fresh_start: FreshStart? = none,
  was_rejected: Bool = false,
  chosen_day: Day? = none,
}
  where credit <= total_paid
    and term.cents <= total_paid - credit
    and credit + term.cents <= plans.max_cents
    and (standing is not :ended or (unanswered is none and debt is none))
    and if unanswered is some(charge) {
      charge.period > periods_paid
        and charge.period - 1 == periods_paid
        and charge.customer == customer
        and charge.quote.credit_used + charge.quote.credit_left <= credit + term.cents
        and charge.quote.credit_left == 0
    }

pub SavedAccount is Json

data SavedDebt {
  since: Moment,
  was_warned: Bool = false,
  is_at_checkout: Bool = false,
  late_declines: Size = 0,
}

pub fn Account.to_saved(self) -> SavedAccount {
  // No field is left out, in either direction.
  claim Account.from_saved(result) == self

  SavedAccount {
    customer: @customer,
    standing: @standing,
    term: @term,
    plan: @plan,
    wallet: @wallet,
    is_canceled: @is_canceled,
    debt: @debt.map(debt => SavedDebt {
      since: debt.since,
      was_warned: debt.was_warned,
      is_at_checkout: debt.is_at_checkout,
      late_declines: @declines,
    }),
    credit: @credit,
    total_paid: @total_paid,
    periods_paid: @periods_paid,
    attempts: @attempts,
    declines: @declines,
    unanswered: @open_charge?.charge,
    silences: @calls.silences,
    silences_on_old_cards: @calls.silences_on_old_cards,
    last_call: @calls.latest_number,
    ask_at: @open_charge?.ask_at else Moment.epoch(),
    fresh_start: @open_charge?.fresh_start,
    was_rejected: @open_charge?.was_rejected else false,
    chosen_day: @chosen_day,
  }
}

pub fn Account.from_saved(take saved: SavedAccount) -> Account {
  open_charge = match take saved.unanswered {
    some(charge) => some(OpenCharge {
      charge,
      ask_at: saved.ask_at,
      was_rejected: saved.was_rejected,
      fresh_start: saved.fresh_start,
    })
    none => none
  }

  Account {
    customer: saved.customer,
    standing: saved.standing,
    term: saved.term,
    plan: saved.plan,
    wallet: saved.wallet,
    is_canceled: saved.is_canceled,
    debt: saved.debt.map(debt => Debt {
      since: debt.since,
      was_warned: debt.was_warned,
      is_at_checkout: debt.is_at_checkout,
    }),
    declines: saved.debt?.late_declines else saved.declines,
    credit: saved.credit,
    total_paid: saved.total_paid,
    periods_paid: saved.periods_paid,
    attempts: saved.attempts,
    open_charge,
    calls: CallHistory {
      latest_number: saved.last_call,
      silences: saved.silences,
      silences_on_old_cards: saved.silences_on_old_cards,
    },
    chosen_day: saved.chosen_day,
  }
}
