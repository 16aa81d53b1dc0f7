// Customers who sign up, renew, change plans and cancel, while the service is well.
import server/scenarios { CommandResult, Peers, move_clock, run_command, start_command, wait }
import /src/main { with_bank }
import /src/samples { on, weekly }
import ./helpers/bank { Bank }
import ./helpers/input { action, sign_up }
import ./helpers/output { diary, receipts, summary }
import ./helpers/runs { collector, offer_only, start_with, wait_days }

with scenarios
with Peers = Bank.new()

test "one run collects from three customers while they come and go" {
  with_bank(() => {
    process = start_command(collector)
    process.type_text(action(1, "ann", "sign_up", "premium", ["visa"]))
    process.type_text(sign_up(2, "bo", ["closed", "amex"]) + sign_up(3, "cy", ["discover"]))
    wait(1m)
    wait_days(10)
    process.type_text(action(4, "bo", "change_plan", "premium") + action(5, "ann", "cancel"))
    process.type_text(action(6, "cy", "set_cards", cards: ["expired"]))
    wait(1m)
    wait_days(29)
    process.type_text(action(7, "cy", "set_cards", cards: ["diners"]))
    process.close_input()
    wait_days(3)

    expect diary(process.stdout(), "ann")
      == ["0 access_granted", "4 trial_ending", "7 receipt", "37 subscription_ended"]
    expect diary(process.stdout(), "bo") == [
      "0 declined", "0 access_granted", "0 receipt", "10 access_granted", "10 receipt",
      "40 receipt",
    ]
    expect diary(process.stdout(), "cy") == [
      "0 access_granted",
      "0 receipt",
      "30 declined",
      "30 payment_overdue",
      "35 grace_ending",
      "37 access_suspended",
      "39 access_granted",
      "39 receipt",
    ]
    expect Peers.payments.filter(paid => paid.customer == "bo").map(paid => paid.cents)
      == [900, 1230, 1800]
    expect process.stderr() == "" and process.exit_code() is none
  })
}

test "each single run carries on from the last" {
  with_bank(() => {
    first = run_command("{collector} --once", input: sign_up(1, "ann", ["visa"]))
    expect first.exit_code == 0 and diary(first.stdout, "ann") == ["0 access_granted", "0 receipt"]
    expect run_command("{collector} --once") == CommandResult {}

    april = run_command("{collector} --once --now 2027-04-01T00:00:00Z")
    expect diary(april.stdout, "ann") == ["31 receipt"] and april.stdout.contains(`"number":4`)

    may = run_command(
      "{collector} --once --now 2027-05-01T00:00:00Z",
      input: action(2, "ann", "cancel"),
    )
    expect diary(may.stdout, "ann") == ["61 subscription_ended"] and Peers.payments.size == 2
  })
}

test "a plan that has left the plans file renews, but nobody can sign up for it" {
  with_bank(() => {
    var run = start_with("ann", "monthly", "2027-03-01")
    offer_only([weekly])
    run.restart()
    run.go_to("2027-04-01")
    expect run.periods()[1..] == ["900 2027-04-01 2027-05-01"]
    expect run.answers_to(action(2, "bo", "sign_up", "monthly", ["amex"]))
      == ["action_refused unknown_plan"]

    run.go_to("2027-04-10")
    expect run.answers_to(action(3, "ann", "cancel")) == ["action_accepted"]
    expect run.answers_to(action(4, "ann", "sign_up", "monthly", ["visa"]))
      == ["action_refused unknown_plan"]
    for date in ["2027-04-30", "2027-05-01"] { run.go_to(date) }
    expect diary(run.output(), "ann")[3..] == ["61 subscription_ended"]
    expect summary(run.output()).last() == "subscription_ended canceled"
  })
}

test "credit that's left at a subscription's end pays for the next signup" {
  with_bank(() => {
    run = start_with("cy", "annual", "2027-03-01")
    move_clock(36h)
    run.send(action(2, "cy", "change_plan", "weekly") + action(3, "cy", "cancel"))
    run.go_to("2027-03-09")
    move_clock(12h)
    wait(2m)
    expect summary(run.output()).last() == "subscription_ended canceled"
    expect run.time_in("subscription_ended", "at") is some(at)
      and 12h <= at - on("2027-03-09") < 12h + 5m

    run.go_to("2027-06-01")
    expect run.answers_to(action(4, "cy", "sign_up", "monthly"))
      == ["action_accepted", "access_granted", "receipt 0"]
    expect run.periods()[1..] == ["0 2027-03-02 2027-03-09", "0 2027-06-01 2027-07-01"]
    expect receipts(run.output()).map(paid => (paid.int("credit_used"), paid.int("credit_left")))
      == [(0, 0), (300, 8650), (900, 7750)]
    expect Peers.calls.size == 1
  })
}
