// The days that support gives.
import server/scenarios { Peers, move_clock, set_peer, wait, write_file }
import /src/main { with_bank }
import ./helpers/bank { Bank, Payment, withhold_answers }
import ./helpers/input { action }
import ./helpers/output { diary, summary }
import ./helpers/runs { Run, start_on, start_with }

with scenarios
with Peers = Bank.new()

test "free days put off the next renewal, and add up" {
  with_bank(() => {
    run = start_with("ann", "weekly", "2027-03-01")
    run.go_to("2027-03-05")
    expect run.answers_to(action(2, "ann", "give_days", days: 3))
      == ["action_accepted", "days_given 3 2027-03-11T09:00"]
    for date in ["2027-03-08", "2027-03-10"] { run.go_to(date) }
    expect summary(run.output()).last() == "days_given 3 2027-03-11T09:00" and Peers.calls.size == 1

    is_given_more = each(false, true)
    if is_given_more {
      expect run.answers_to(action(3, "ann", "give_days", days: 2))
        == ["action_accepted", "days_given 2 2027-03-13T09:00"]
    }

    run.go_to("2027-03-11")
    expect Peers.payments.size == if is_given_more { 1 } else { 2 }
    run.go_to("2027-03-13")
    expect run.periods()[1..]
      == [if is_given_more { "300 2027-03-13 2027-03-20" } else { "300 2027-03-11 2027-03-18" }]
    expect Peers.payments[1..] == [Payment { customer: "ann", period: 2, cents: 300 }]
  })
}

test "after free days, a short period gets back to the billing day, or to a chosen one" {
  with_bank(() => {
    run = start_with("bo", "monthly", "2027-02-10")
    (days, chosen, renewals) = each<(Int, Int?, List<Text>)>(
      (5, none, ["754 2027-03-15 2027-04-10", "900 2027-04-10 2027-05-10"]),
      (31, none, ["900 2027-04-10 2027-05-10"]),
      (5, 25, ["321 2027-03-15 2027-03-25", "900 2027-03-25 2027-04-25"]),
    )

    if chosen is some(day) { run.send(action(2, "bo", "set_billing_day", day: day)) }
    run.go_to("2027-03-01")
    run.send(action(3, "bo", "give_days", days: days))
    for date in ["03-10", "03-15", "03-25", "04-10"] { run.go_to("2027-{date}") }
    expect run.periods()[1..] == renewals
  })
}

test "a free day at the end of a short month keeps the 31st" {
  with_bank(() => {
    run = start_with("cy", "monthly", "2027-01-31")
    run.go_to("2027-02-20")
    expect run.answers_to(action(2, "cy", "give_days", days: 1))[1]
      == "days_given 1 2027-03-01T09:00"
    for date in ["02-28", "03-01", "03-31"] { run.go_to("2027-{date}") }
    expect run.periods()[1..] == ["870 2027-03-01 2027-03-31", "900 2027-03-31 2027-04-30"]
  })
}

// Di's trial would end on March 8, and she has been reminded. It's 21:00 on March 6.
fn start_late_in_trial() -> Run {
  run = start_with("di", "monthly_premium", "2027-03-01")
  for date in ["2027-03-05", "2027-03-06"] { run.go_to(date) }
  move_clock(12h)
  expect diary(run.output(), "di") == ["0 access_granted", "4 trial_ending"]
  run
}

test "a longer trial gets another reminder, and its new end sets the billing day" {
  with_bank(() => {
    run = start_late_in_trial()
    expect run.answers_to(action(2, "di", "give_days", days: 10))
      == ["action_accepted", "days_given 10 2027-03-18T09:00"]
    for date in ["03-08", "03-14", "03-15", "03-17", "03-18"] { run.go_to("2027-{date}") }
    expect diary(run.output(), "di")[2..] == ["5 days_given", "14 trial_ending", "17 receipt"]
    expect run.output().lines()[5].contains(`"ends":"2027-03-18T09:00`)
    expect run.periods() == ["1800 2027-03-18 2027-04-18"]
  })
}

test "a trial that still ends within three days gets its reminder at once" {
  with_bank(() => {
    expect start_late_in_trial().answers_to(action(2, "di", "give_days", days: 1))
      == ["action_accepted", "days_given 1 2027-03-09T09:00", "trial_ending 2027-03-09T09:00"]
  })
}

test "a customer who has canceled gets their free days, and stays canceled" {
  with_bank(() => {
    run = start_with("ed", "monthly", "2027-03-01")
    run.go_to("2027-03-10")
    run.send(action(2, "ed", "cancel"))
    run.go_to("2027-03-20")
    run.send(action(3, "ed", "give_days", days: 4))
    for date in ["04-01", "04-04", "04-05", "04-06"] { run.go_to("2027-{date}") }
    expect run.answers_to(action(4, "ed", "give_days", days: 4))
      == ["action_refused not_subscribed"]
    run.go_to("2027-06-01")
    expect diary(run.output(), "ed")[2..] == ["19 days_given", "35 subscription_ended"]
    expect Peers.calls.size == 1
  })
}

test "no days are given in a grace period, which runs on" {
  with_bank(() => {
    run = start_with("fay", "monthly", "2027-03-01")
    Peers.set_shortfalls(9)
    for date in ["04-01", "04-02"] { run.go_to("2027-{date}") }
    expect run.answers_to(action(2, "fay", "give_days", days: 5)) == ["action_refused payment_due"]
    for date in ["04-03", "04-06", "04-07", "04-08", "04-09"] { run.go_to("2027-{date}") }
    expect diary(run.output(), "fay").last() == "38 access_suspended"
    expect run.answers_to(action(3, "fay", "give_days", days: 5)) == ["action_refused payment_due"]
  })
}

test "no days are given while a renewal is unanswered" {
  with_bank(() => {
    run = start_with("fay", "monthly", "2027-03-01")
    withhold_answers()
    run.go_to("2027-04-01")
    expect run.answers_to(action(2, "fay", "give_days", days: 5)) == ["action_refused payment_due"]
    set_peer("bank", :ok)
    run.go_to("2027-04-02")
    expect run.periods()[1..] == ["900 2027-04-01 2027-05-01"]
  })
}

test "no days are given to a stranger, or to a signup that hasn't paid" {
  with_bank(() => {
    Peers.set_shortfalls(1)
    run = start_with("fay", "monthly", "2027-03-01")
    expect run.answers_to(action(2, "fay", "give_days", days: 5)) == ["action_refused payment_due"]
    expect run.answers_to(action(3, "stranger", "give_days", days: 5))
      == ["action_refused not_subscribed"]
  })
}

test "a gift has to be from 1 to 90 days" {
  with_bank(() => {
    run = start_with("ann", "weekly", "2027-03-01")
    for line in [
      action(2, "ann", "give_days", days: 0),
      action(2, "ann", "give_days", days: 91),
      action(2, "ann", "give_days"),
    ] {
      expect run.answers_to(line) == ["unreadable_line"]
    }

    expect run.answers_to(action(2, "ann", "give_days", days: 1))[1]
      == "days_given 1 2027-03-09T09:00"
    expect run.answers_to(action(3, "ann", "give_days", days: 90))[1]
      == "days_given 90 2027-06-07T09:00"
  })
}

// The last version without free days wrote this. It has Ann's signup for `weekly` of March 1.
const journal_before_gifts: [u8] = embed "journals/before_gifts.txt"

test "a gift survives a kill, and counts once when its line is sent again" {
  with_bank(() => {
    is_old_account = each(false, true)
    if is_old_account { write_file("data/journal", journal_before_gifts) }
    first = start_on("2027-03-01")
    if not is_old_account { first.send(action(1, "ann", "sign_up", "weekly", ["visa"])) }
    first.go_to("2027-03-05")
    gift = action(2, "ann", "give_days", days: 3)
    expect first.answers_to(gift) == ["action_accepted", "days_given 3 2027-03-11T09:00"]
    first.process.signal(:kill)
    wait(1s)

    second = start_on("2027-03-06")
    wait(1s)
    expect second.answers_to(gift) == ["action_skipped"]
    for date in ["2027-03-08", "2027-03-11"] { second.go_to(date) }
    expect second.periods() == ["300 2027-03-11 2027-03-18"]
  })
}
