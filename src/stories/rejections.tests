// Charges that the service answers with 400, 402 or 422.
import server/scenarios { Peers, move_clock, run_command, set_peer, start_command, wait }
import /src/main { with_bank }
import /src/samples { basic }
import ./helpers/bank { Bank }
import ./helpers/input { action, sign_up }
import ./helpers/output { diary, printed, summary }
import ./helpers/runs { collector, wait_days }

with scenarios
with Peers = Bank.new()

test "a rejected charge is resolved and then declined, and the backup pays" {
  with_bank(() => {
    Peers.set_status("junk", each(400, 402, 422))
    var process = start_command("{collector} --once"), output = ""
    process.type_text(sign_up(1, "ann", ["junk", "good"]))
    process.close_input()
    is_restarted = each(false, true)
    if is_restarted {
      wait(1s)
      process.signal(:term)
      expect process.wait_for_exit(1s) == 0 and Peers.calls == ["charge ann:1:1 junk"]
      output = process.stdout()
      process = start_command("{collector} --once")
      process.close_input()
    }

    expect process.wait_for_exit(10s) == 0
    expect Peers.calls == ["charge ann:1:1 junk", "resolve ann:1:1", "charge ann:1:2 good"]
    expect summary(output + process.stdout())
      == ["action_accepted", "declined junk do_not_honor 900", "access_granted", "receipt 900"]
  })
}

test "a trial whose only card is rejected runs out" {
  with_bank(() => {
    process = start_command(collector)
    process.type_text(action(1, "bo", "sign_up", "premium", ["junk"]))
    wait(1m)
    wait_days(7)
    wait(1m)
    expect Peers.calls.size == 2
    wait_days(30)
    expect diary(process.stdout(), "bo") == [
      "0 access_granted",
      "4 trial_ending",
      "7 declined",
      "7 payment_overdue",
      "8 declined",
      "12 grace_ending",
      "13 declined",
      "14 access_suspended",
      "35 subscription_ended",
    ]
    expect summary(process.stdout()).last() == "subscription_ended unpaid"
    expect Peers.calls.count(call => call.starts_with("charge")) == 3
  })
}

test "a rejected charge that turns out to be approved or declined stands" {
  with_bank(() => {
    input = sign_up(1, "cy", ["good", "backup"])
    expect run_command("{collector} --once", input: input).exit_code == 0
    Peers.set_status("good", 400)
    renewal = run_command("{collector} --once --now 2027-04-01T00:00:00Z")
    expect renewal.stderr == "a charge for cy is unanswered: rejected with status 400\n"
    expect summary(renewal.stdout) == ["receipt 900"]
    expect Peers.calls[1..] == ["charge cy:2:1 good", "resolve cy:2:1"]

    Peers.set_status("expired", 400)
    signup = run_command("{collector} --once", input: sign_up(2, "di", ["expired"]))
    expect summary(signup.stdout)
      == ["action_accepted", "declined expired expired 900", "payment_overdue"]
  })
}

// Has Di's renewal come due in an outage that lasts from day 31 to day 41, in which every call gets
// this status. Returns what's announced by soon after it.
fn renew_in_an_outage(status: Int) -> Text {
  expect run_command("{collector} --once", input: sign_up(1, "di", ["good"])).exit_code == 0
  set_peer("bank", :status(status))
  process = start_command("{collector} --now 2027-04-01T00:00:00Z")
  wait(1m)
  wait_days(10)
  expect process.stdout() == ""
  set_peer("bank", :ok)
  wait(6m)
  process.stdout()
}

test "an outage's other statuses don't count against a card" {
  with_bank(() => {
    output = renew_in_an_outage(401)
    expect summary(output) == ["receipt 900"] and output.contains(`"starts":"2027-03-31T09:00`)
    expect Peers.calls[1..] == ["resolve di:2:1", "charge di:2:2 good"]
  })
}

test "a charge that's rejected in an outage is only declined once that's over" {
  with_bank(() => {
    output = renew_in_an_outage(400)
    expect summary(output) == ["declined good do_not_honor 900", "payment_overdue"]
    expect output.contains(`"access_ends":"2027-04-18T00:0`)
  })
}

type Rejection = Int where it is 400 | 402 | 422
type CardKind = bad | good | expired | insufficient_funds
type PlanChoice = basic | premium
type Deed = sign_up(PlanChoice) | change_plan(PlanChoice) | set_cards | cancel | nothing
type Days = Int where 0 <= it <= 31
type Visits = List<Visit> where it.size <= 6

data Visit { deed: Deed, backups: (CardKind?, CardKind?), card: CardKind, days_away: Days }

fn Visit.action(self, seq: Int, customer: Str, bad_card: Str) -> Text {
  kinds = [some(@card), @backups.0, @backups.1].filter_map(kind => kind)
  cards = kinds.map(kind => if kind is :bad { bad_card } else { kind.name })
  match @deed {
    :sign_up(plan) => action(seq, customer, "sign_up", plan.name, cards)
    :change_plan(plan) => action(seq, customer, "change_plan", plan.name)
    :set_cards => action(seq, customer, "set_cards", cards: cards)
    :cancel => action(seq, customer, "cancel")
    :nothing => ""
  }
}

// A warning comes at the end of a rejected call, which is before its decline. So this lists one
// after any such declines that follow it.
fn notices_to(output: Str, customer: Str) -> List<Text> {
  var notices =
    printed(output).filter(notice => notice.is_for(customer)).map(notice => notice.summary())
  for at in 1..notices.size {
    if notices[at - 1] == "grace_ending" and notices[at].starts_with("declined do_not_honor") {
      notices.swap(at - 1, at)
    }
  }

  notices
}

// Ann and Bo do all the same things, but where her card is rejected, his is declined.
test "whatever a customer does, a rejected card serves them just as a declined one does" (
  status: Rejection,
  first_plan: PlanChoice,
  first: Visit,
  later: Visits,
) {
  with_bank(() => {
    Peers.set_status("junk", status)
    for at, visit in [Visit { ..first, deed: :sign_up(first_plan) }] + later {
      input =
        visit.action(2 * at + 1, "ann", "junk") + visit.action(2 * at + 2, "bo", "do_not_honor")
      process = start_command("{collector} --once", piped_input: input.bytes)
      process.close_input()
      expect process.wait_for_exit(1m) == 0
      expect notices_to(process.stdout().replace("junk", "do_not_honor"), "ann")
        == notices_to(process.stdout(), "bo")

      // The extra hour keeps a deadline from falling in the seconds that a resolution takes.
      move_clock(24h * visit.days_away + 1h)
    }
  })
}
