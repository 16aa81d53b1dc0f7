import ./plans { TrialDays }
import ./samples { basic, catalog, dearer_in_months, monthly, on_day, premium, yearly }

// An account and all that it has announced, on a clock that the test moves.
type Story {
  account: Account,
  notices: List<Notice>,
  now: Moment,
  closed: Set<Card> = Set(),
  catalog: Catalog = catalog,
}

fn signed_up(plan: Plan, cards: [Card] = ["visa"]) -> Story {
  var notices = List<Notice>()
  account = Account.sign_up("ann", plan, cards, on_day(0), edit notices)
  Story { account, notices, now: on_day(0) }
}

// Starts after the first period, from day 0, has been paid for.
fn subscribed(plan: Plan, cards: [Card] = ["visa"]) -> Story {
  var story = signed_up(Plan { ..plan, trial_days: 0 }, cards)
  _ = story.charge(:approved)
  story.notices.clear()
  story
}

fn Story.at(edit self, now: Moment) -> Need {
  @now = now
  @account.advance(@catalog, @closed, now, edit @notices)
}

fn Story.send(edit self) -> Charge {
  expect @at(@now) is :turn(_, _)
  some(:charge(charge)) =
    @account.start_call(@catalog, @closed, @now) else panic("expected a charge")
  charge
}

fn Story.hear(edit self, outcome: Outcome) -> Need {
  @account.record_outcome(outcome, @now, edit @notices)
  @at(@now)
}

fn Story.charge(edit self, outcome: Outcome) -> Charge {
  charge = @send()
  _ = @hear(outcome)
  charge
}

// Returns the types of the notices since the last call.
fn Story.news(edit self) -> Text {
  types = @notices.map(notice => copy json.parse(json.encode(notice)).at("type").text())
  @notices.clear()
  types.join(" ")
}

fn Account.restored(self) -> Account {
  Account.from_saved(json.decode<SavedAccount>(json.encode(@to_saved())))
}

fn Story.receipt(self) -> Receipt {
  some(:receipt(receipt)) = @notices.last() else panic("expected a receipt")
  receipt
}

test "a signup gets access once it has paid" {
  var story = signed_up(basic)
  expect story.at(on_day(0)) == :turn(:signup, "visa") and not story.account.has_access()
  _ = story.charge(:approved)
  expect story.receipt() == Receipt {
    period: 1,
    plan: "basic",
    starts: on_day(0),
    ends: on_day(30),
    charged: 900,
    credit_used: 0,
    credit_left: 0,
    card: "visa",
    key: "ann:1:1",
  }

  expect story.news() == "access_granted receipt"
  expect story.at(on_day(1)) == :wake(on_day(30))
}

test "a trial gets one reminder, and is charged when it ends" {
  var story = signed_up(premium)
  expect story.at(on_day(0)) == :wake(on_day(4)) and story.news() == "access_granted"
  expect story.at(on_day(4)) == :wake(on_day(7)) and story.news() == "trial_ending"
  expect story.at(on_day(5)) == :wake(on_day(7)) and story.news() == ""
  expect story.account.start_call(story.catalog, story.closed, on_day(5)) is none
  expect story.at(on_day(7)) == :turn(:renewal, "visa")
  expect story.charge(:approved).quote.to_charge == 1800 and story.news() == "receipt"
}

test "a late renewal keeps its billing day" {
  var story = subscribed(basic)
  story.now = on_day(33)
  _ = story.charge(:approved)
  expect story.receipt().starts == on_day(30) and story.receipt().period == 2
}

test "periods that went by while nobody was collecting aren't charged for" {
  var story = subscribed(basic)
  story.now = on_day(200)
  _ = story.charge(:approved)
  expect story.receipt().starts == on_day(200) and story.at(on_day(200)) == :wake(on_day(230))
}

test "a signup doesn't pay for the days that its approval took" {
  var story = signed_up(basic)
  _ = story.send()
  story.now = on_day(2)
  expect story.hear(:approved) == :wake(on_day(32))
}

test "a free plan needs no charge" {
  var story = signed_up(Plan { name: "free", cents: 0, days: 30 }, [])
  expect story.at(on_day(0)) == :wake(on_day(30)) and story.receipt().card is none
}

test "the backup card is tried straight after a decline" {
  var story = signed_up(basic, ["main", "backup"])
  expect story.charge(:declined(:insufficient_funds)).card == "main"
  expect story.charge(:approved).key() == "ann:1:2" and story.receipt().card == "backup"
  expect story.at(on_day(30)) == :turn(:renewal, "main")
}

test "an unanswered charge is asked about ever more slowly, even after a new card" {
  var story = signed_up(basic)
  charge = story.send()
  story.account.set_cards(["new"])
  for wait in [2s, 5s, 15s, 1m, 5m, 5m] {
    story.account.record_silence(story.now)
    expect story.at(story.now) == :wake(story.now + wait)
    expect story.at(story.now + wait) == :turn(:signup, "visa")
    expect story.account.start_call(story.catalog, story.closed, story.now) == :resolve(charge)
  }

  expect story.hear(:voided) == :turn(:signup, "new") and story.news() == ""
}

test "an answer makes the next silence a short one again" {
  var story = signed_up(basic, ["main", "backup"])
  _ = story.send()
  for _ in 0..5 { story.account.record_silence(story.now) }
  _ = story.hear(:declined(:try_later))
  _ = story.send()
  story.account.record_silence(story.now)
  expect story.at(story.now) == :wake(story.now + 2s)
}

test "a customer is stalled from a second silence until an approval, a decline or new cards" {
  var story = signed_up(basic, ["main", "backup"])
  for is_stalled in [false, true] {
    _ = story.send()
    story.account.record_silence(story.now)
    _ = story.hear(:voided)
    story.account.change_plan(if is_stalled { yearly } else { premium })
    expect story.account.is_stalled() == is_stalled
  }

  outcome = each<Outcome?>(:approved, :declined(:try_later), none)
  if outcome is some(answer) { _ = story.charge(answer) } else { story.account.set_cards(["new"]) }
  story.now = story.account.term.ends
  _ = story.send()
  for is_stalled in [false, false, true] {
    expect story.account.is_stalled() == is_stalled
    story.account.record_silence(story.now)
  }
}

test "an account that was saved before there were stalls is stalled by its silences" {
  var story = signed_up(basic)
  _ = story.send()
  for _ in 0..2 { story.account.record_silence(story.now) }
  saved = json.encode(story.account.to_saved())
  older = saved.replace(`"silences_on_old_cards":0,"last_call":0,`, "")
  expect older != saved and Account.from_saved(json.decode<SavedAccount>(older)).is_stalled()
}

test "a voided charge is tried again on the same card, under a new key" {
  var story = signed_up(basic, ["main", "backup"])
  _ = story.charge(:voided)
  again = story.send()
  expect again.card == "main" and again.key() == "ann:1:2"
}

test "a rejection counts against its own charge, and not against the next" {
  var story = signed_up(basic, ["junk", "backup"])
  _ = story.send()
  story.account.record_rejection(story.now)
  story.account.record_silence(story.now)
  expect story.hear(:voided) == :turn(:signup, "backup") and story.news() == "declined"
  _ = story.send()
  expect story.hear(:voided) == :turn(:signup, "backup") and story.news() == ""
}

test "a card that's given again while its rejection is being resolved is tried again" {
  var story = signed_up(basic, ["junk"])
  _ = story.send()
  story.account.record_rejection(story.now)
  story.account.set_cards(["junk"])
  expect story.hear(:voided) == :turn(:signup, "junk") and story.news() == "declined"
}

// ## Grace periods

// Follows the account until it needs nothing more, and declines each charge for this reason.
// Returns a line for each day on which something was announced.
fn Story.decline_to_the_end(edit self, reason: Decline) -> List<Text> {
  var diary = List<Text>()
  loop {
    need = @at(@now)
    if need is :turn(_, _) { _ = @charge(:declined(reason)) }
    news = @news()
    if news != "" {
      diary.push("{(@now - on_day(0)).seconds() / 86_400}: {news}")
    }

    match need {
      :wake(time) => @now = time
      :turn(_, _) => {}
      :nothing => return diary
    }
  }
}

test "an empty account is retried through the grace period and after it" {
  var story = subscribed(basic)
  expect story.decline_to_the_end(:insufficient_funds) == [
    "30: declined payment_overdue",
    "32: declined",
    "35: grace_ending",
    "36: declined",
    "37: access_suspended",
    "43: declined",
    "50: declined",
    "58: subscription_ended",
  ]
}

test "a signup that can't pay has no grace period" {
  var story = signed_up(basic)
  expect story.decline_to_the_end(:expired)
    == ["0: declined payment_overdue", "28: subscription_ended"]
}

fn overdue_since_day_30() -> Story {
  var story = subscribed(basic)
  story.now = on_day(30)
  _ = story.charge(:declined(:expired))
  expect story.notices.last() == :payment_overdue(Overdue { cents: 900, access_ends: on_day(37) })
  story.notices.clear()
  story
}

test "a new card within the grace period is charged at once, and access never stops" {
  var story = overdue_since_day_30()
  story.account.set_cards(["new"])
  expect story.at(on_day(33)) == :turn(:debt, "new")
  _ = story.charge(:approved)
  expect story.receipt().starts == on_day(30) and story.news() == "receipt"
  expect story.at(on_day(60)) == :turn(:renewal, "new")
}

test "days without access aren't charged for" {
  var story = overdue_since_day_30()
  expect story.at(on_day(37) - 1ms) == :wake(on_day(37)) and story.account.has_access()
  expect story.at(on_day(37)) == :wake(on_day(58)) and not story.account.has_access()
  story.account.set_cards(["new"])
  story.now = on_day(40)
  _ = story.charge(:approved)
  expect story.receipt().starts == on_day(40)
  expect story.news() == "grace_ending access_suspended access_granted receipt"
}

test "access outlasts the grace period while a charge is unanswered" {
  var story = overdue_since_day_30()
  story.account.set_cards(["new"])
  _ = story.send()
  expect story.at(on_day(45)) == :turn(:debt, "new") and story.account.has_access()
  _ = story.hear(:declined(:expired))
  expect story.news() == "declined access_suspended"
}

test "the grace period starts at the decline, however late that is" {
  var story = subscribed(basic)
  story.now = on_day(50)
  _ = story.charge(:declined(:expired))
  expect story.notices.last() == :payment_overdue(Overdue { cents: 900, access_ends: on_day(57) })
}

// ## A signup's second try

test "a signup's retry is a debt, but its new card isn't, and its deadline stands" {
  var story = signed_up(basic)
  _ = story.charge(:declined(:insufficient_funds))
  expect story.news() == "declined payment_overdue"
  expect story.at(on_day(2)) == :turn(:debt, "visa")
  _ = story.charge(:declined(:insufficient_funds))

  story.account.set_cards(["new"])
  expect story.at(on_day(19)) == :turn(:signup, "new")
  _ = story.send()
  expect story.hear(:declined(:expired)) == :wake(on_day(28))
    and story.news() == "declined declined"
  expect story.at(on_day(28)) == :nothing
  expect story.notices == [:subscription_ended(Ended { reason: :unpaid })]
}

// ## Changes of plan

test "an upgrade starts a new period once it's paid for, with credit for the unused days" {
  var story = subscribed(basic)
  story.account.change_plan(premium)
  expect story.at(on_day(10)) == :turn(:plan_change, "visa") and story.account.term.plan == basic
  expect story.charge(:approved).quote.to_charge == 1200
  expect story.receipt().starts == on_day(10) and story.receipt().credit_used == 600
  expect story.news() == "access_granted receipt" and story.at(on_day(10)) == :wake(on_day(40))
}

test "a downgrade's credit pays for the next periods" {
  var story = subscribed(yearly)
  story.account.change_plan(basic)
  expect story.at(on_day(292)) == :wake(on_day(322)) and story.account.credit == 900
  expect story.at(on_day(322)) == :wake(on_day(352)) and story.receipt().charged == 0
  story.now = on_day(352)
  expect story.send().quote.to_charge == 900
}

test "an upgrade that every card declines leaves the old plan as it was" {
  var story = subscribed(basic, ["main", "backup"])
  story.account.change_plan(premium)
  story.now = on_day(29)
  for _ in 0..2 { _ = story.charge(:declined(:insufficient_funds)) }
  expect story.news() == "declined declined plan_change_failed"
  expect story.at(on_day(30)) == :turn(:renewal, "main") and story.send().quote.to_charge == 900
}

test "a change during an unanswered renewal is credited with that renewal" {
  var story = subscribed(basic)
  story.now = on_day(30)
  renewal = story.send()
  story.account.change_plan(premium)
  expect story.account.start_call(story.catalog, story.closed, story.now) == :resolve(renewal)
  expect story.hear(:approved) == :turn(:plan_change, "visa")
  expect story.send().quote.to_charge == 900
}

test "a change in a trial waits for the trial's end, and earns no credit" {
  var story = signed_up(premium)
  story.account.change_plan(basic)
  expect story.at(on_day(5)) == :wake(on_day(7))
  story.now = on_day(7)
  expect story.charge(:approved).quote.to_charge == 900
}

test "a cheaper plan is tried at once for a debt" {
  var story = subscribed(premium)
  story.now = on_day(30)
  _ = story.charge(:declined(:insufficient_funds))
  story.account.change_plan(basic)
  story.now = on_day(31)
  expect story.charge(:approved).quote.to_charge == 900 and story.receipt().starts == on_day(31)
}

test "choosing the same plan again changes nothing, even if its price has risen" {
  var story = subscribed(basic)
  story.account.change_plan(Plan { ..basic, cents: 1100 })
  expect story.at(on_day(3)) == :wake(on_day(30))
  story.now = on_day(30)
  expect story.send().quote.to_charge == 900
}

test "a plan that was chosen in a trial keeps its price when it's chosen again" {
  var story = signed_up(premium)
  story.account.change_plan(basic)
  story.account.cancel()
  story.account.sign_up_again(Plan { ..basic, cents: 1100 }, ["visa"], on_day(5))
  story.now = on_day(7)
  expect story.send().quote.to_charge == 900
}

// ## Acting while a decline is on its way

test "a card that's given again before its expiry has been heard of is tried again" {
  var story = subscribed(basic)
  story.now = on_day(30)
  _ = story.send()
  story.account.set_cards(["visa"])
  expect story.hear(:declined(:expired)) == :turn(:renewal, "visa")
}

test "a change of plan doesn't fail because an earlier one was declined" {
  var story = subscribed(basic)
  story.account.change_plan(yearly)
  story.now = on_day(10)
  _ = story.send()
  story.account.change_plan(premium)
  expect story.hear(:declined(:insufficient_funds)) == :turn(:plan_change, "visa")
  expect story.send().quote.to_charge == 1200
}

type Choice = same_cards | swapped_cards | new_card | basic | premium | yearly | cancel | sign_up

fn Story.choose(edit self, choice: Choice) {
  match choice {
    :same_cards => @account.set_cards(["main", "backup"])
    :swapped_cards => @account.set_cards(["backup", "main"])
    :new_card => @account.set_cards(["new"])
    :basic => @account.change_plan(basic)
    :premium => @account.change_plan(premium)
    :yearly => @account.change_plan(yearly)
    :cancel => @account.cancel()
    :sign_up => @account.sign_up_again(basic, ["main"], @now)
  } catch _ {}  // One that's refused changes nothing.
}

test "it makes no difference whether a customer acts before or after a decline is heard" (
  choices: List<Choice>,
  reason: Decline,
  is_upgrade: Bool,
  is_on_backup: Bool,
) {
  var early = subscribed(basic, ["main", "backup"])
  if is_upgrade { early.account.change_plan(yearly) }
  early.now = on_day(if is_upgrade { 10 } else { 30 })
  if is_on_backup { _ = early.charge(:declined(:do_not_honor)) }
  _ = early.send()
  var late = copy early

  for choice in choices { early.choose(choice) }
  early.account.record_outcome(:declined(reason), early.now, edit early.notices)

  late.account.record_outcome(:declined(reason), late.now, edit late.notices)
  for choice in choices { late.choose(choice) }

  expect early.decline_to_the_end(:insufficient_funds)
    == late.decline_to_the_end(:insufficient_funds)
  expect early.account.wallet == late.account.wallet
}

// ## Who counts as a new signup

type Days = Int where 0 <= it <= 30
type Event = choose(Choice) | send | hear(Outcome) | wait(Days) | restart

test "a customer with no access yet is a new signup from each try of theirs until no card is left" (
  has_trial: Bool,
  events: List<Event>,
) {
  var story = signed_up(if has_trial { premium } else { basic }, ["main"])
  var is_signing_up = not has_trial, is_trying = true, overdue_since: Moment? = none
  for event in events {
    was = copy story.account
    match event {
      :choose(choice) => {
        story.choose(choice)
        is_giving_cards = choice is :same_cards | :swapped_cards | :new_card
          or (choice is :sign_up and (was.is_canceled or was.standing is :ended))
        if is_giving_cards or story.account.plan.name != was.plan.name { is_trying = true }
        if choice is :sign_up and was.standing is :ended { is_signing_up = true }
      }
      :send => _ = story.account.start_call(story.catalog, story.closed, story.now)
      :hear(outcome) => if was.unanswered() is some(charge) {
        if outcome is :declined(:closed) { story.closed.add(charge.card) }
        story.account.record_outcome(outcome, story.now, edit story.notices)
      }
      :wait(days) => story.now += day * days
      :restart => story.account = was.restored()
    }

    need = story.at(story.now)
    for notice in story.notices {
      if notice is :access_granted(_) | :subscription_ended(_) { is_signing_up = false }
      if notice is :receipt(_) | :subscription_ended(_) { overdue_since = none }
      if notice is :payment_overdue(_) {
        expect overdue_since is none
        overdue_since = story.now
      }
    }

    story.notices.clear()
    if need is :turn(priority, _) {
      expect (priority is :signup) == (is_signing_up and is_trying)
      expect (priority is :debt) == (overdue_since is not none and priority is not :signup)
    } else {
      is_trying = false
      if overdue_since is some(since) { expect story.now < since + day * 28 }
    }
  }
}

// ## Access that isn't paid for

fn many_cards() -> List<Card> { List<Card>.filled_by(30, at => "card{at}") }

fn Story.decline_times(edit self, count: Int) {
  for _ in 0..count { _ = @charge(:declined(:expired)) }
}

test "declines of a signup, of a change of plan or of an earlier bill don't count toward ten" {
  var story = signed_up(basic, many_cards())
  for _ in 0..12 { _ = story.charge(:declined(:try_later)) }
  expect story.at(on_day(0)) == :turn(:signup, "card12")
  _ = story.charge(:approved)
  story.account.change_plan(yearly)
  story.now = on_day(29)
  story.decline_times(12)
  for renewal in [30, 395] {
    story.account.set_cards(many_cards())
    story.now = on_day(renewal)
    story.decline_times(9)
    expect story.at(story.now) == :turn(:renewal, "card9")
    _ = story.charge(:approved)
  }

  expect not story.news().contains("payment_overdue")
}

test "a customer who's suspended at a tenth late decline still has their other cards tried" {
  var story = overdue_since_day_30()
  story.account.set_cards(many_cards())
  story.now = on_day(each(37, 60))  // The second is after the write-off.
  story.decline_times(9)
  expect story.account.has_access() and story.news() == ["declined"; 9].join(" ")
  story.decline_times(2)
  expect story.news() == "declined access_suspended declined"
  expect story.at(story.now) == :turn(:debt, "card11")
  _ = story.charge(:approved)
  expect story.receipt().starts == story.now and story.news() == "access_granted receipt"
}

type Failure = declined(Decline) | rejected | voided | silence
type Hours = Int where 0 <= it <= 12
type CardCount = Int where 0 <= it <= 40

// One call, with what the customer does while it's under way, and how it fails.
data Round { choices: List<Choice>, failure: Failure, hours: Hours, is_restarted: Bool }

fn Story.fail_call(edit self, round: Round) {
  _ = @account.start_call(@catalog, @closed, @now)
  for choice in round.choices { @choose(choice) }
  @now += 1h * round.hours
  if round.is_restarted { @account = @account.restored() }
  match round.failure {
    :declined(reason) => @account.record_outcome(:declined(reason), @now, edit @notices)
    :rejected => {
      @account.record_rejection(@now)
      @account.record_outcome(:voided, @now, edit @notices)
    }
    :voided => @account.record_outcome(:voided, @now, edit @notices)
    :silence => @account.record_silence(@now)
  }
}

test "whatever a customer does, ten declines make a bill overdue, and ten late ones end access" (
  has_trial: Bool,
  card_count: CardCount,
  first: Round,
  others: List<Round>,
) {
  cards = List<Card>.filled_by(1 + card_count, at => "card{at}")
  var story = if has_trial { signed_up(premium, cards) } else { subscribed(basic, cards) }
  story.now = story.account.term.ends
  rounds = [first] + others

  // These go by the notices, and count the declines toward the next deadline.
  var access_ends: Moment? = none, declines = 0
  for at in 0..200 {
    need = story.at(story.now)
    for notice in replace(edit story.notices, []) {
      match notice {
        :declined(_) => if story.now >= (access_ends else story.now) { declines += 1 }
        :payment_overdue(overdue) => {
          expect access_ends is none and (declines == 10 or need is not :turn(_, _))
          expect overdue.access_ends == story.now + day * 7
          access_ends = overdue.access_ends
          declines = 0
        }
        :access_suspended => {
          expect access_ends is some(promised) and story.now >= promised
          expect declines == 10 or need is not :turn(_, _)
          return
        }
        :subscription_ended(_) => return
        else => {}
      }
    }

    expect declines < 10
    match need {
      :turn(_, _) => story.fail_call(rounds[at % rounds.size])
      :wake(time) if story.account.unanswered() is not none => story.now = time
      else => {
        story.now += 24h
        story.account.set_cards(cards)
      }
    }
  }
}

// ## Cancellations

test "a canceled subscription runs to the end of its period" {
  var story = subscribed(basic)
  story.account.cancel()
  expect story.account.change_plan(premium) fails Refusal.not_subscribed
  expect story.at(on_day(29)) == :wake(on_day(30)) and story.account.has_access()
  expect story.at(on_day(30)) == :nothing and not story.account.has_access()
  expect story.notices == [:subscription_ended(Ended { reason: :canceled })]
  expect story.account.cancel() fails Refusal.not_subscribed
}

test "canceling forgives a debt, and ends its grace period" {
  var story = overdue_since_day_30()
  story.account.cancel()
  expect story.at(on_day(31)) == :nothing and story.news() == "subscription_ended"
}

test "a cancellation waits for an unanswered charge, and keeps the period if it was paid" {
  var story = subscribed(basic, ["main", "backup"])
  story.now = on_day(30)
  _ = story.send()
  story.account.cancel()
  expect story.at(on_day(31)) is :turn(_, _) and story.account.has_access()

  outcome: Outcome = each(:approved, :voided, :declined(:try_later))
  expect story.hear(outcome) == if outcome is :approved { :wake(on_day(60)) } else { :nothing }
}

test "signing up again takes back a cancellation, with no new charge" {
  var story = subscribed(basic)
  expect story.account.sign_up_again(basic, ["visa"], on_day(1)) fails Refusal.already_subscribed
  story.account.cancel()
  story.account.sign_up_again(basic, ["new"], on_day(2))
  expect story.at(on_day(2)) == :wake(on_day(30))
  expect story.at(on_day(30)) == :turn(:renewal, "new")
}

test "a customer who comes back keeps their credit, and gets no second trial" {
  var story = subscribed(yearly)
  story.account.change_plan(basic)
  _ = story.at(on_day(292))
  story.account.cancel()
  expect story.at(on_day(400)) == :nothing
  story.account.sign_up_again(premium, ["visa"], on_day(400))
  expect story.at(on_day(400)) == :turn(:signup, "visa")
  charge = story.send()
  expect charge.quote.to_charge == 900 and charge.period == 3
}

test "a customer who comes back after the end pays today's price" {
  var story = subscribed(basic)
  story.account.cancel()
  expect story.at(on_day(40)) == :nothing
  story.account.sign_up_again(Plan { ..basic, cents: 1100 }, ["visa"], on_day(40))
  expect story.send().quote.to_charge == 1100
}

test "a customer whose debt has ended comes back as a new signup, with a new deadline" {
  var story = overdue_since_day_30()
  is_written_off = each(true, false)
  if not is_written_off { story.account.cancel() }
  expect story.at(on_day(58)) == :nothing
  expect story.account.change_plan(premium) fails Refusal.not_subscribed

  story.account.sign_up_again(basic, ["new"], on_day(100))
  expect story.at(on_day(100)) == :turn(:signup, "new")
  story.notices.clear()
  expect story.decline_to_the_end(:expired)
    == ["100: declined payment_overdue", "128: subscription_ended"]
}

// ## Days that are paid for

test "a debt that's paid on a clock that was set back doesn't buy the last day again" {
  var story = overdue_since_day_30()
  story.account.set_cards(["new"])
  story.now = on_day(29) + 1h
  expect story.charge(:approved).quote.to_charge == 900 and story.receipt().starts == on_day(30)
}

test "nor does a customer who comes back on such a clock" {
  var story = subscribed(basic)
  story.account.cancel()
  expect story.at(on_day(30)) == :nothing
  story.account.sign_up_again(basic, ["visa"], on_day(10))
  story.now = on_day(10)
  expect story.charge(:approved).quote.to_charge == 900 and story.receipt().starts == on_day(30)
}

test "a plan that's chosen again at a new price, while its charge is unanswered, is paid for once" {
  var story = subscribed(basic)
  story.account.change_plan(premium)
  story.now = on_day(10)
  _ = story.send()
  if each(false, true) { story.account.change_plan(yearly) }
  story.account.change_plan(Plan { ..premium, cents: 2000 })
  expect story.hear(:approved) == :wake(on_day(40))
  story.now = on_day(40)
  expect story.send().quote.to_charge == 1800
}

// ## Choosing the billing day
// Day 0 is January 1, so a monthly plan renews on day 31, and February 25 is day 55.

fn Story.choose_day(edit self, chosen: Day) { @account.set_billing_day(chosen, @catalog) }

test "a day can only be chosen if the next charge is for a plan in months" {
  var story = subscribed(basic)
  expect story.choose_day(25) fails Refusal.plan_in_days
  story.account.change_plan(monthly)
  story.choose_day(25)

  story = subscribed(monthly)
  story.account.change_plan(basic)
  expect story.choose_day(25) fails Refusal.plan_in_days
}

test "the first paid period is whole, whatever day was chosen before it" {
  trial_days: TrialDays = each(0, 7)
  var story = signed_up(Plan { ..monthly, trial_days })
  story.choose_day(25)
  story.now = on_day(trial_days)
  expect story.charge(:approved).quote.to_charge == 900
  story.now = on_day(trial_days + 31)
  _ = story.charge(:approved)
  expect story.receipt().ends == on_day(55)
}

test "a change of plan is whole, even at the very end of a period" {
  var story = subscribed(monthly)
  story.choose_day(25)
  story.account.change_plan(Plan { ..monthly, name: "other" })
  story.now = on_day(31)
  expect story.charge(:approved).quote.to_charge == 900 and story.receipt().ends == on_day(59)
}

test "a choice leaves a debt's rests, deadlines and priority alone, and changes its amount" {
  var story = subscribed(monthly)
  story.now = on_day(31)
  _ = story.charge(:declined(:insufficient_funds))
  story.notices.clear()
  story.choose_day(25)
  expect story.at(on_day(32)) == :wake(on_day(33)) and story.news() == ""
  expect story.at(on_day(33)) == :turn(:debt, "visa")
  expect story.charge(:declined(:expired)).quote.to_charge == 696
  expect story.at(on_day(36)) == :wake(on_day(38))
  expect story.notices.last() == :grace_ending(Overdue { cents: 696, access_ends: on_day(38) })
}

test "a period after a suspension is whole, even if the short one isn't over" {
  var story = subscribed(monthly)
  story.choose_day(25)
  story.now = on_day(31)
  _ = story.charge(:declined(:expired))
  _ = story.at(on_day(40))
  story.account.set_cards(["new"])
  expect story.charge(:approved).quote.to_charge == 900 and story.receipt().ends == on_day(68)
}

test "credit pays for a short period first, even one that's overdue" {
  var story = subscribed(Plan { ..monthly, name: "dear", cents: 1000 })
  story.account.change_plan(monthly)
  expect story.at(on_day(0)) == :wake(on_day(31)) and story.account.credit == 100
  story.now = on_day(31)
  expect story.charge(:declined(:expired)).quote.to_charge == 800
  story.choose_day(4)
  expect story.at(on_day(32)) == :wake(on_day(34))
  expect story.receipt().credit_used == 87 and story.account.credit == 13
}

test "a short period's charge keeps its days when another day is chosen" {
  var story = subscribed(monthly)
  story.choose_day(25)
  story.now = on_day(31)
  _ = story.send()
  story.choose_day(1)
  expect story.hear(:approved) == :wake(on_day(55)) and story.receipt().charged == 696
}

test "a whole period that's approved after its end is a whole one from the approval" {
  var story = subscribed(monthly)
  story.choose_day(1)
  story.now = on_day(31)
  _ = story.send()
  story.now = on_day(60)
  expect story.hear(:approved) == :wake(on_day(91))
}

test "a choice outlasts a cancellation that's taken back, but not the subscription's end" {
  var story = subscribed(monthly)
  story.choose_day(25)
  story.account.cancel()
  has_ended = each(false, true)
  if has_ended { expect story.at(on_day(31)) == :nothing }
  story.account.sign_up_again(monthly, ["visa"], story.now)
  if has_ended { _ = story.charge(:approved) }
  story.now = story.account.term.ends
  expect story.charge(:approved).quote.to_charge == if has_ended { 900 } else { 696 }
}

test "whenever it's taken, a monthly plan that's renewed on time bills 12 times a year" (
  first_day: u16,
) {
  var story = signed_up(monthly)
  story.now = on_day(first_day)
  first = time.date(story.now)
  for months in 1..=48 {
    expect story.charge(:approved).quote.to_charge == 900 and story.receipt().starts == story.now
    story.now = story.receipt().ends
    expect time.date(story.now) == first.plus_months(months)
  }
}

// ## From days to months

test "a move to months goes straight to a chosen day, and is for good" {
  var story = subscribed(basic)
  story.catalog = dearer_in_months
  story.choose_day(25)
  story.now = on_day(30)
  expect story.charge(:approved).quote.to_charge == 725 and story.receipt().ends == on_day(55)
  story.catalog = catalog
  story.now = on_day(55)
  expect story.charge(:approved).quote.to_charge == 900 and story.receipt().ends == on_day(83)
  expect story.news() == "receipt receipt"
}

test "a move to months that hasn't happened yet is undone with the plans file" {
  var story = subscribed(basic)
  story.catalog = dearer_in_months
  story.choose_day(25)
  _ = story.at(on_day(10))
  story.catalog = catalog
  story.now = on_day(30)
  expect story.charge(:approved).quote.to_charge == 900 and story.receipt().ends == on_day(60)
}

test "a charge that's under way buys what it would have, however the plans file changes" {
  var story = subscribed(basic)
  was_in_months = each(false, true)
  if was_in_months { story.catalog = dearer_in_months }
  story.now = on_day(30)
  _ = story.send()
  story.catalog = if was_in_months { catalog } else { dearer_in_months }
  expect story.hear(:approved) == :wake(on_day(if was_in_months { 58 } else { 60 }))
  story.now = story.account.term.ends
  expect story.charge(:approved).quote.plan == Plan { name: "basic", cents: 900, months: 1 }
  expect story.news() == "receipt receipt"
}

test "a trial that was taken in days is followed by months, at its own price" {
  var story = signed_up(premium)
  story.catalog = dearer_in_months
  story.notices.clear()
  story.now = on_day(8)
  expect story.charge(:approved).quote.to_charge == 1800 and story.receipt().ends == on_day(38)
  expect story.news() == "receipt"
}

test "the last period in days is credited by its days, and a failed change still ends in months" {
  var story = subscribed(basic)
  story.catalog = dearer_in_months
  story.account.change_plan(dearer_in_months.plans[1])
  story.now = on_day(10)
  expect story.charge(:declined(:try_later)).quote.credit_used == 600
  story.now = on_day(30)
  expect story.charge(:approved).quote.to_charge == 900 and story.receipt().ends == on_day(58)
}

// ## Free days

fn Story.give(edit self, days: FreeDays) { @account.give_days(days, @now, edit @notices) }

test "days can be given until the very end of a period" {
  var story = subscribed(basic)
  story.now = on_day(30)
  expect story.give(3) fails Refusal.payment_due
  story.now = on_day(30) - 1ms
  story.give(3)
  expect story.at(on_day(30)) == :wake(on_day(33)) and story.news() == "days_given"
}

test "an overdue bill stops a gift, even on a clock that was set back" {
  var story = overdue_since_day_30()
  story.now = on_day(29)
  expect story.give(3) fails Refusal.payment_due
}

test "an unanswered change of plan stops a gift, though the old period is running" {
  var story = subscribed(basic)
  story.account.change_plan(premium)
  story.now = on_day(10)
  _ = story.send()
  expect story.give(3) fails Refusal.payment_due
  _ = story.hear(:approved)
  story.give(3)
  expect story.at(on_day(10)) == :wake(on_day(43))
}

test "a change of plan is credited with the paid days alone, and starts a new period" {
  var story = subscribed(basic)
  story.give(20)
  story.account.change_plan(premium)
  (changed_on, credit) = each((10, 600), (30, 0), (40, 0))
  story.now = on_day(changed_on)
  expect story.charge(:approved).quote.to_charge == 1800 - credit
  expect story.receipt().starts == story.now and story.receipt().ends == story.now + day * 30
}

test "a change of plan that's declined in the free days leaves them, and is no debt" {
  var story = subscribed(basic)
  story.account.change_plan(premium)
  story.give(20)
  story.now = on_day(40)
  _ = story.send()
  expect story.hear(:declined(:insufficient_funds)) == :wake(on_day(50))
  expect story.news() == "days_given declined plan_change_failed"
}

test "a trial that's made longer before its reminder gets just the later one" {
  var story = signed_up(premium)
  story.give(2)
  expect story.at(on_day(4)) == :wake(on_day(6)) and story.news() == "access_granted days_given"
  expect story.at(on_day(6)) == :wake(on_day(9)) and story.news() == "trial_ending"
}

test "a canceled trial that's made longer is only reminded if the cancellation is taken back" {
  var story = signed_up(premium)
  _ = story.at(on_day(5))
  story.notices.clear()
  story.account.cancel()
  story.give(2)
  expect story.at(on_day(8)) == :wake(on_day(9)) and story.news() == "days_given"
  story.account.sign_up_again(premium, ["visa"], story.now)
  expect story.at(on_day(8)) == :wake(on_day(9)) and story.news() == "trial_ending"
}

test "a change of plan in a trial waits for its free days too" {
  var story = signed_up(premium)
  story.account.change_plan(basic)
  story.give(5)
  expect story.at(on_day(11)) == :wake(on_day(12))
  story.now = on_day(12)
  expect story.charge(:approved).quote.to_charge == 900 and story.receipt().starts == on_day(12)
}

test "a whole period in place of the short one sets the billing day, unless one was chosen" {
  var story = subscribed(monthly)
  has_chosen = each(false, true)
  if has_chosen { story.choose_day(1) }

  // The free days end on February 27, and the short period would end on March 1.
  story.give(26)
  story.now = on_day(57)
  expect story.charge(:declined(:insufficient_funds)).quote.to_charge == 64
  story.now = on_day(61)
  expect story.charge(:approved).quote.to_charge == 900 and story.receipt().ends == on_day(92)
  story.now = on_day(92)
  expect story.charge(:approved).quote.to_charge == if has_chosen { 840 } else { 900 }
  expect story.receipt().ends == on_day(if has_chosen { 120 } else { 122 })
}

test "free days after a period in days leave no billing day to get back to" {
  var story = subscribed(basic)
  story.catalog = dearer_in_months
  story.give(5)
  story.now = on_day(35)
  expect story.charge(:approved).quote.to_charge == 900 and story.receipt().ends == on_day(63)
}

test "gifts that add up past the last time that there is are saved, and leave the credit alone" {
  var story = subscribed(basic)
  for _ in 0..each(40_000, 80_000) { story.give(90) }
  expect story.account.restored() == story.account
  story.account.change_plan(premium)
  story.now = on_day(10)
  expect story.charge(:approved).quote.credit_used == 600
}
