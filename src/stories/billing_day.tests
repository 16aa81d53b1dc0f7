// Choosing the billing day, and the short period that moves to it.
import server/scenarios { Peers, move_clock, run_command, set_peer }
import /src/main { with_bank }
import ./helpers/bank { Bank, withhold_answers }
import ./helpers/input { action }
import ./helpers/output { summary }
import ./helpers/runs { collector, start_with }

with scenarios
with Peers = Bank.new()

test "a chosen day costs nothing until the next renewal, which is a short one" {
  with_bank(() => {
    var run = start_with("di", "monthly", "2027-02-10")
    run.go_to("2027-02-20")
    run.send(action(2, "di", "set_billing_day", day: 25))
    expect summary(run.output())[3..] == ["action_accepted"] and Peers.calls.size == 1
    for date in ["2027-03-10", "2027-03-25"] {
      if each(false, true) { run.restart() }
      run.go_to(date)
    }

    expect run.periods()[1..] == ["482 2027-03-10 2027-03-25", "900 2027-03-25 2027-04-25"]
  })
}

test "a short period's credit is a share of what it cost, and the choice outlasts the plan" {
  with_bank(() => {
    run = start_with("di", "monthly", "2027-02-10")
    run.send(action(2, "di", "set_billing_day", day: 25))
    for date in ["2027-03-10", "2027-03-15"] { run.go_to(date) }
    move_clock(12h)
    run.send(action(3, "di", "change_plan", "monthly_premium"))
    expect run.output().contains(`"credit_used":289`)
      and run.output().contains(`"ends":"2027-04-15T21:0`)
    for date in ["2027-04-16", "2027-04-26"] { run.go_to(date) }
    expect run.periods()[2..]
      == ["1511 2027-03-15 2027-04-15", "580 2027-04-15 2027-04-25", "1800 2027-04-25 2027-05-25"]
  })
}

test "an annual plan moves by the rest of a whole year" {
  with_bank(() => {
    run = start_with("di", "annual", "2027-03-10")
    run.send(action(2, "di", "set_billing_day", day: 25))
    run.go_to("2028-03-10")
    expect run.periods()[1..] == ["8655 2028-03-10 2029-02-25"]
  })
}

test "a short month's last day counts as the chosen day" {
  with_bank(() => {
    run = start_with("di", "monthly", "2027-01-28")
    run.send(action(2, "di", "set_billing_day", day: 31))
    run.go_to("2027-02-28")
    expect run.periods()[1..] == ["900 2027-02-28 2027-03-31"]
  })
}

test "a day that's chosen while a renewal is unanswered waits for the next one" {
  with_bank(() => {
    run = start_with("ivy", "monthly", "2027-02-10")
    withhold_answers()
    run.go_to("2027-03-10")
    run.send(action(2, "ivy", "set_billing_day", day: 25))
    expect Peers.payments.size == 2 and run.periods().size == 1
    set_peer("bank", :ok)
    for date in ["2027-03-11", "2027-04-10"] { run.go_to(date) }
    expect run.periods()[1..] == ["900 2027-03-10 2027-04-10", "435 2027-04-10 2027-04-25"]
  })
}

test "a short period that's over before it's charged for gives way to a whole one" {
  with_bank(() => {
    run = start_with("di", "monthly", "2027-02-22")
    run.send(action(2, "di", "set_billing_day", day: 25))
    Peers.set_shortfalls(2)
    for date in ["03-22", "03-24", "03-27", "03-28", "04-28"] { run.go_to("2027-{date}") }
    expect summary(run.output())[4..] == [
      "declined visa insufficient_funds 96",
      "payment_overdue",
      "declined visa insufficient_funds 96",
      "grace_ending",
      "receipt 900",
      "receipt 810",
    ]
    expect run.output().lines()[5].contains(`"cents":96,`)
      and run.output().lines()[7].contains(`"cents":900,`)
    expect run.periods()[1..] == ["900 2027-03-28 2027-04-28", "810 2027-04-28 2027-05-25"]
  })
}

test "a short period that's over before it's approved is as many days from the approval" {
  with_bank(() => {
    var run = start_with("di", "monthly", "2027-02-22")
    run.send(action(2, "di", "set_billing_day", day: 25))
    withhold_answers()
    run.go_to("2027-03-22")
    if each(false, true) { run.restart() }
    set_peer("bank", :ok)
    for date in ["2027-03-26", "2027-03-29"] { run.go_to(date) }
    expect run.periods()[1..] == ["96 2027-03-26 2027-03-29", "783 2027-03-29 2027-04-25"]
  })
}

test "a billing day has to be from 1 to 31" {
  with_bank(() => {
    line = each(
      action(1, "di", "set_billing_day", day: 0),
      action(1, "di", "set_billing_day", day: 32),
      action(1, "di", "set_billing_day"),
    )
    expect summary(run_command("{collector} --once", input: line).stdout) == ["unreadable_line"]
  })
}

test "a stranger, or someone who has canceled, can't choose a day" {
  with_bank(() => {
    run = start_with("di", each("monthly", "basic"), "2027-02-10")
    run.send(
      action(2, "di", "cancel") + action(3, each("di", "stranger"), "set_billing_day", day: 25)
    )
    expect run.output().contains(`"seq":3,"reason":"not_subscribed"`)
  })
}
