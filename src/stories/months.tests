// Periods in calendar months, and plans that move there from days.
import server/scenarios { Peers, move_clock, wait, write_file }
import /src/main { with_bank }
import /src/plans { PeriodMonths, Plan }
import /src/samples { basic }
import ./helpers/bank { Bank }
import ./helpers/input { action }
import ./helpers/output { summary }
import ./helpers/runs { offer_only, start_on, start_with }

with scenarios
with Peers = Bank.new()

test "a monthly plan that's taken on the 31st renews on each month's last day" {
  with_bank(() => {
    var run = start_with("ann", "monthly", "2027-01-31")
    dates: [Str] = [
      "2027-01-31", "2027-02-28", "2027-03-31", "2027-04-30", "2027-05-31", "2027-06-30",
      "2027-07-31", "2027-08-31", "2027-09-30", "2027-10-31", "2027-11-30", "2027-12-31",
      "2028-01-31", "2028-02-29",
    ]

    is_restarted = each(false, true)
    for date in dates[1..13] {
      if is_restarted { run.restart() }
      run.go_to(date)
    }

    expect run.periods() == List<Text>.filled_by(13, at => "900 {dates[at]} {dates[at + 1]}")
  })
}

test "an annual plan that's taken on a leap day gets back to it" {
  with_bank(() => {
    run = start_with("al", "annual", "2028-02-29")
    for year in 2029..=2031 { run.go_to("{year}-02-28") }
    expect run.periods() == [
      "9000 2028-02-29 2029-02-28",
      "9000 2029-02-28 2030-02-28",
      "9000 2030-02-28 2031-02-28",
      "9000 2031-02-28 2032-02-29",
    ]
  })
}

test "a trial's end sets the billing day, even if it's paid for late" {
  with_bank(() => {
    run = start_with("bo", "monthly_premium", "2027-01-24")
    Peers.set_shortfalls(1)
    for date in ["2027-01-31", "2027-02-02", "2027-02-28"] { run.go_to(date) }
    expect run.periods() == ["1800 2027-01-31 2027-02-28", "1800 2027-02-28 2027-03-31"]
  })
}

test "a payment after a suspension sets the billing day" {
  with_bank(() => {
    run = start_with("bo", "monthly_premium", "2027-01-24")
    Peers.set_shortfalls(3)
    for date in ["01-31", "02-02", "02-06", "02-07"] { run.go_to("2027-{date}") }
    expect summary(run.output()).last() == "access_suspended"
    for date in ["02-13", "03-13"] { run.go_to("2027-{date}") }
    expect run.periods() == ["1800 2027-02-13 2027-03-13", "1800 2027-03-13 2027-04-13"]
  })
}

test "a change of plan is credited by the month's real days, and sets the billing day" {
  with_bank(() => {
    run = start_with("cy", "monthly", "2027-02-01")
    run.go_to("2027-02-10")
    move_clock(12h)
    run.send(action(2, "cy", "change_plan", "monthly_premium"))
    expect run.periods() == ["900 2027-02-01 2027-03-01", "1222 2027-02-10 2027-03-10"]
    expect run.output().contains(`"credit_used":578`)
      and run.output().contains(`"ends":"2027-03-10T21:0`)
  })
}

// ## From days to months

fn move_basic_to(months: PeriodMonths) {
  offer_only([Plan { ..basic, cents: 1100, days: none, months }])
}

test "a customer on 30 days moves to a month at their own price, but not to a year" {
  with_bank(() => {
    var run = start_with("hal", "basic", "2027-03-01")
    run.send(action(2, "hal", "set_billing_day", day: 25))
    expect run.output().contains(`"seq":2,"reason":"plan_in_days"`)

    (months, last_end) = each<(PeriodMonths, Str)>((1, "2027-05-31"), (12, "2027-05-30"))
    run.go_to("2027-03-15")
    move_basic_to(months)
    run.restart()
    wait(2m)
    expect run.process.stdout() == "" and Peers.calls.size == 1
    for date in ["2027-03-31", "2027-04-30"] { run.go_to(date) }
    expect run.periods()[1..] == ["900 2027-03-31 2027-04-30", "900 2027-04-30 {last_end}"]
    expect summary(run.process.stdout()) == ["receipt 900", "receipt 900"]
  })
}

// The last version without months wrote this. Its snapshot has Hal's signup of March 1, and its
// last line has his unanswered renewal of March 31.
const journal_in_days: [u8] = embed "journals/in_days.txt"

test "an account that was saved before there were months moves to them too" {
  with_bank(() => {
    is_renewing = each(false, true)
    lines =
      journal_in_days.utf8_lossy().lines().first_items(if is_renewing { 4 } else { 3 }).join("\n")
    write_file("data/journal", "{lines}\n")
    if is_renewing { Peers.approve("hal:2:1") }

    move_basic_to(1)
    run = start_on(if is_renewing { "2027-04-01" } else { "2027-03-15" })
    wait(1s)
    for date in ["2027-04-02", "2027-05-01"] { run.go_to(date) }
    expect summary(run.output()) == ["receipt 900", "receipt 900"]

    // A charge that was under way buys 30 days, so it's April 30 that sets the billing day.
    last_end = if is_renewing { "2027-05-30" } else { "2027-05-31" }
    expect run.periods() == ["900 2027-03-31 2027-04-30", "900 2027-04-30 {last_end}"]
  })
}
