// These tests run the real main against a fake payment service, on a simulated disk, network and
// clock. Each begins on 2027-03-01 at 09:00 UTC.
import server/scenarios {
  Behavior, CommandResult, FakeResponse, HostProcess, PeerRequest, Peers, move_clock, peer_address,
  run_command, set_disk_fault, set_peer, set_peer_behavior, start_command, wait, write_file,
}
import ./samples { all_plans, basic, on }
import ./stories/helpers/bank { Bank, Payment, has_paid, withhold_answers }
import ./stories/helpers/input { action, backlog, crowd, sign_up }
import ./stories/helpers/output { diary, printed, receipts, summary }
import ./stories/helpers/runs {
  Run, collector, offer_only, plans_file, start_on, start_with, wait_days,
}

with scenarios
with Peers = Bank.new()

pub fn with_bank(story: fn()) {
  variables: [Str] = ["PAYMENTS_URL={peer_address("bank")}", "PAYMENTS_TOKEN=placeholder-token"]
  scenarios.run(
    main,
    autostart: false,
    settings: variables,
    files: [("plans.json", plans_file(all_plans))],
    story,
  )
}

// ## Good days

test "one run collects from three customers while they come and go" {
  with_bank(() => {
    process = start_command(collector)
    process.type_text(action(1, "ann", "sign_up", "premium", ["visa"]))
    process.type_text(sign_up(2, "bo", ["closed", "amex"]) + sign_up(3, "cy", ["discover"]))
    wait(1m)
    wait_days(10)
    process.type_text(action(4, "bo", "change_plan", "premium") + action(5, "ann", "cancel"))
    process.type_text(action(6, "cy", "set_cards", cards: ["expired"]))
    wait(1m)
    wait_days(29)
    process.type_text(action(7, "cy", "set_cards", cards: ["diners"]))
    process.close_input()
    wait_days(3)

    expect diary(process.stdout(), "ann")
      == ["0 access_granted", "4 trial_ending", "7 receipt", "37 subscription_ended"]
    expect diary(process.stdout(), "bo") == [
      "0 declined", "0 access_granted", "0 receipt", "10 access_granted", "10 receipt",
      "40 receipt",
    ]
    expect diary(process.stdout(), "cy") == [
      "0 access_granted",
      "0 receipt",
      "30 declined",
      "30 payment_overdue",
      "35 grace_ending",
      "37 access_suspended",
      "39 access_granted",
      "39 receipt",
    ]
    expect Peers.payments.filter(paid => paid.customer == "bo").map(paid => paid.cents)
      == [900, 1230, 1800]
    expect process.stderr() == "" and process.exit_code() is none
  })
}

test "each single run carries on from the last" {
  with_bank(() => {
    first = run_command("{collector} --once", input: sign_up(1, "ann", ["visa"]))
    expect first.exit_code == 0 and diary(first.stdout, "ann") == ["0 access_granted", "0 receipt"]
    expect run_command("{collector} --once") == CommandResult {}

    april = run_command("{collector} --once --now 2027-04-01T00:00:00Z")
    expect diary(april.stdout, "ann") == ["31 receipt"] and april.stdout.contains(`"number":4`)

    may = run_command(
      "{collector} --once --now 2027-05-01T00:00:00Z",
      input: action(2, "ann", "cancel"),
    )
    expect diary(may.stdout, "ann") == ["61 subscription_ended"] and Peers.payments.size == 2
  })
}

test "a line that can't be read is reported, and the rest are acted on" {
  with_bank(() => {
    run = run_command("{collector} --once", input: "\n\{\"seq\":1}\n" + sign_up(2, "ann", ["visa"]))
    report = printed(run.stdout)[0]
    expect report.kind() == "unreadable_line" and report.int("line") == 2
    expect run.exit_code == 0 and Peers.payments.size == 1
  })
}

// ## A busy or troubled service

test "a rush of renewals is paced, and a new signup goes to the front" {
  with_bank(() => {
    expect run_command("{collector} --once", input: crowd(20)).exit_code == 0
    process = start_command("{collector} --rate 2 --now 2027-04-01T00:00:00Z")
    wait(2500ms)
    process.type_text(sign_up(21, "newcomer", ["visa"]))
    wait(20s)

    // Two calls start in each second, so six renewals were made before the signup.
    expect Peers.payments.size == 41
      and Peers.payments[26..28].any(paid => paid.customer == "newcomer")
    expect Peers.call_times[40] - Peers.call_times[20] > 9s
  })
}

test "customers are served while a charge hangs, and it's resolved before their change" {
  with_bank(() => {
    set_peer_behavior("bank", Behavior { path: "/charges", delay: 1m })
    process = start_command(collector)
    process.type_text(sign_up(1, "ann", ["visa"]))
    wait(1s)
    set_peer("bank", :ok)
    process.type_text(action(2, "ann", "change_plan", "premium") + sign_up(3, "bo", ["amex"]))
    wait(1s)
    expect diary(process.stdout(), "ann").is_empty()
    expect diary(process.stdout(), "bo") == ["0 access_granted", "0 receipt"]

    wait(2m)
    expect Peers.payments.filter(paid => paid.customer == "ann").map(paid => paid.cents)
      == [900, 900]  // The upgrade is credited with all 30 days.
    expect receipts(process.stdout()).size == 3 and process.stderr().contains("unanswered")
  })
}

test "an outage that's longer than the grace period costs nobody their access" {
  with_bank(() => {
    expect run_command("{collector} --once", input: sign_up(1, "ann", ["visa"])).exit_code == 0
    set_peer("bank", each(:down, :stall, :status(500), :status(401)))
    process = start_command("{collector} --now 2027-04-01T00:00:00Z")
    wait(1m)
    move_clock(24h * 10)
    wait(5m)
    set_peer("bank", :ok)
    wait(6m)
    expect diary(process.stdout(), "ann") == ["41 receipt"] and Peers.payments.size == 2
  })
}

test "an outage in a grace period doesn't lose its warning" {
  with_bank(() => {
    var run = start_with("fay", "monthly", "2027-03-01")
    Peers.set_shortfalls(2)
    run.go_to("2027-04-01")
    promised = run.time_in("payment_overdue", "access_ends") else panic("she's overdue")
    set_peer("bank", :status(500))
    for date in ["04-03", "04-04", "04-05", "04-06"] { run.go_to("2027-{date}") }
    wait(5m)
    expect diary(run.output(), "fay")[2..]
      == ["31 declined", "31 payment_overdue", "36 grace_ending"]
    expect run.time_in("grace_ending", "access_ends") == promised
      and run.output().lines().last() is some(warning)
      and warning.contains(`"cents":900,`)

    run.restart()
    for date in ["04-07", "04-08"] { run.go_to("2027-{date}") }
    move_clock(1h)
    wait(2m)
    expect diary(run.output(), "fay")[5..].is_empty()
    set_peer("bank", :ok)
    wait(6m)
    expect diary(run.output(), "fay")[5..] == ["38 declined", "38 access_suspended"]
  })
}

test "an unanswered charge is still asked about after the clock is set back" {
  with_bank(() => {
    set_peer_behavior("bank", Behavior { path: "/charges", delay: 1m })
    process = start_command(collector)
    process.type_text(sign_up(1, "ann", ["visa"]))
    wait(11s)
    set_peer("bank", :ok)
    move_clock(24h * -1)
    wait(7m)
    expect Peers.payments.size == 1 and receipts(process.stdout()).size == 1
  })
}

test "a service that voids each charge as it arrives is called ever more slowly" {
  with_bank(() => {
    process = start_command(collector)
    process.type_text(sign_up(1, "ann", ["voided"]))
    wait(30s)

    // After the first charge, there's a question and a new charge at 2 s, 7 s and 22 s.
    expect Peers.call_times.size == 7 and process.stderr().contains("unanswered")
  })
}

test "a service that asks for a pause gets one" {
  with_bank(() => {
    set_peer_behavior("bank", Behavior { response: :status(429), headers: [("retry-after", "60")] })
    process = start_command("{collector} --in-flight 1")
    process.type_text(crowd(3))
    wait(1s)
    set_peer("bank", :ok)
    wait(58s)
    expect Peers.payments.is_empty()
    wait(5s)
    expect Peers.payments.size == 3
  })
}

test "a service that can't be reached is left alone for a second" {
  with_bank(() => {
    set_peer("bank", :down)
    process = start_command("{collector} --in-flight 1")
    process.type_text(crowd(3))
    wait(300ms)
    set_peer("bank", :ok)
    wait(500ms)
    expect Peers.payments.is_empty()
    wait(700ms)
    expect Peers.payments.size == 2
  })
}

// ## Cards that never get an answer
// These crowds are just large enough to use up a limit of one.

// One long wait would move the clock in jumps, with no calls between them.
fn wait_minutes(minutes: Int) {
  for _ in 0..minutes { wait(1m) }
}

test "a renewal is charged, though earlier ones never get an answer" {
  with_bank(() => {
    input = crowd(160) + sign_up(161, "gus", ["visa"])
    expect run_command("{collector} --once", input: input).exit_code == 0
    Peers.fail_crowd(FakeResponse { status: 403 })
    process = start_command("{collector} --rate 1 --now 2027-04-01T00:00:00Z")
    wait_minutes(20)
    expect summary(process.stdout()) == ["receipt 900"]
    expect diary(process.stdout(), "gus") == ["31 receipt"]
  })
}

test "a signup is charged, though earlier ones' charges hang" {
  with_bank(() => {
    Peers.fail_crowd(FakeResponse { delay_ms: 11_000 })
    process = start_command("{collector} --in-flight 1")
    process.type_text(crowd(36))
    wait(30s)
    process.type_text(sign_up(37, "ann", ["visa"]))
    wait_minutes(15)
    expect diary(process.stdout(), "ann") == ["0 access_granted", "0 receipt"]
  })
}

// ## Rejected charges

test "a rejected charge is resolved and then declined, and the backup pays" {
  with_bank(() => {
    Peers.set_status("junk", each(400, 402, 422))
    var process = start_command("{collector} --once"), output = ""
    process.type_text(sign_up(1, "ann", ["junk", "good"]))
    process.close_input()
    is_restarted = each(false, true)
    if is_restarted {
      wait(1s)
      process.signal(:term)
      expect process.wait_for_exit(1s) == 0 and Peers.calls == ["charge ann:1:1 junk"]
      output = process.stdout()
      process = start_command("{collector} --once")
      process.close_input()
    }

    expect process.wait_for_exit(10s) == 0
    expect Peers.calls == ["charge ann:1:1 junk", "resolve ann:1:1", "charge ann:1:2 good"]
    expect summary(output + process.stdout())
      == ["action_accepted", "declined junk do_not_honor 900", "access_granted", "receipt 900"]
  })
}

test "a trial whose only card is rejected runs out" {
  with_bank(() => {
    process = start_command(collector)
    process.type_text(action(1, "bo", "sign_up", "premium", ["junk"]))
    wait(1m)
    wait_days(7)
    wait(1m)
    expect Peers.calls.size == 2
    wait_days(30)
    expect diary(process.stdout(), "bo") == [
      "0 access_granted",
      "4 trial_ending",
      "7 declined",
      "7 payment_overdue",
      "8 declined",
      "12 grace_ending",
      "13 declined",
      "14 access_suspended",
      "35 subscription_ended",
    ]
    expect summary(process.stdout()).last() == "subscription_ended unpaid"
    expect Peers.calls.count(call => call.starts_with("charge")) == 3
  })
}

test "a rejected charge that turns out to be approved or declined stands" {
  with_bank(() => {
    input = sign_up(1, "cy", ["good", "backup"])
    expect run_command("{collector} --once", input: input).exit_code == 0
    Peers.set_status("good", 400)
    renewal = run_command("{collector} --once --now 2027-04-01T00:00:00Z")
    expect summary(renewal.stdout) == ["receipt 900"]
    expect Peers.calls[1..] == ["charge cy:2:1 good", "resolve cy:2:1"]

    Peers.set_status("expired", 400)
    signup = run_command("{collector} --once", input: sign_up(2, "di", ["expired"]))
    expect summary(signup.stdout)
      == ["action_accepted", "declined expired expired 900", "payment_overdue"]
  })
}

// Has Di's renewal come due in an outage that lasts from day 31 to day 41, in which every call gets
// this status. Returns what's announced by soon after it.
fn renew_in_an_outage(status: Int) -> Text {
  expect run_command("{collector} --once", input: sign_up(1, "di", ["good"])).exit_code == 0
  set_peer("bank", :status(status))
  process = start_command("{collector} --now 2027-04-01T00:00:00Z")
  wait(1m)
  wait_days(10)
  expect process.stdout() == ""
  set_peer("bank", :ok)
  wait(6m)
  process.stdout()
}

test "an outage's other statuses don't count against a card" {
  with_bank(() => {
    output = renew_in_an_outage(401)
    expect summary(output) == ["receipt 900"] and output.contains(`"starts":"2027-03-31T09:00`)
    expect Peers.calls[1..] == ["resolve di:2:1", "charge di:2:2 good"]
  })
}

test "a charge that's rejected in an outage is only declined once that's over" {
  with_bank(() => {
    output = renew_in_an_outage(400)
    expect summary(output) == ["declined good do_not_honor 900", "payment_overdue"]
    expect output.contains(`"access_ends":"2027-04-18T00:0`)
  })
}

type Rejection = Int where it is 400 | 402 | 422
type CardKind = bad | good | expired | insufficient_funds
type PlanChoice = basic | premium
type Deed = sign_up(PlanChoice) | change_plan(PlanChoice) | set_cards | cancel | nothing
type Days = Int where 0 <= it <= 31
type Visits = List<Visit> where it.size <= 6

data Visit { deed: Deed, backups: (CardKind?, CardKind?), card: CardKind, days_away: Days }

fn Visit.action(self, seq: Int, customer: Str, bad_card: Str) -> Text {
  kinds = [some(@card), @backups.0, @backups.1].filter_map(kind => kind)
  cards = kinds.map(kind => if kind is :bad { bad_card } else { kind.name })
  match @deed {
    :sign_up(plan) => action(seq, customer, "sign_up", plan.name, cards)
    :change_plan(plan) => action(seq, customer, "change_plan", plan.name)
    :set_cards => action(seq, customer, "set_cards", cards: cards)
    :cancel => action(seq, customer, "cancel")
    :nothing => ""
  }
}

// A warning comes at the end of a rejected call, which is before its decline. So this lists one
// after any such declines that follow it.
fn notices_to(output: Str, customer: Str) -> List<Text> {
  var notices =
    printed(output).filter(notice => notice.is_for(customer)).map(notice => notice.summary())
  for at in 1..notices.size {
    if notices[at - 1] == "grace_ending" and notices[at].starts_with("declined do_not_honor") {
      notices.swap(at - 1, at)
    }
  }

  notices
}

// Ann and Bo do all the same things, but where her card is rejected, his is declined.
test "whatever a customer does, a rejected card serves them just as a declined one does" (
  status: Rejection,
  first_plan: PlanChoice,
  first: Visit,
  later: Visits,
) {
  with_bank(() => {
    Peers.set_status("junk", status)
    for at, visit in [Visit { ..first, deed: :sign_up(first_plan) }] + later {
      input =
        visit.action(2 * at + 1, "ann", "junk") + visit.action(2 * at + 2, "bo", "do_not_honor")
      process = start_command("{collector} --once", piped_input: input.bytes)
      process.close_input()
      expect process.wait_for_exit(1m) == 0
      expect notices_to(process.stdout().replace("junk", "do_not_honor"), "ann")
        == notices_to(process.stdout(), "bo")

      // The extra hour keeps a deadline from falling in the seconds that a resolution takes.
      move_clock(24h * visit.days_away + 1h)
    }
  })
}

// ## Cards that don't run out

fn junk_cards(count: Int) -> List<Str> { junk_names.first_items(count).map(name => name[..]) }

const junk_names = List<Text>.filled_by(150, at => "junk{at}")

// From five seconds before a deadline, Bo gives one or two cards each second, or 150 just once.
fn Run.keep_giving_cards(self, deadline: Moment) {
  (cards, times) = each((1, 40), (2, 40), (150, 1))
  move_clock(deadline - 5s - @now())
  for at in 0..times {
    @send(action(2 + at, "bo", "set_cards", cards: junk_cards(cards)))
  }

  wait(1m)
}

test "rejected cards that keep coming don't put off a suspension" {
  with_bank(() => {
    run = start_with("bo", "monthly_premium", "2027-03-01", junk_cards(1))
    run.go_to("2027-03-05")
    for date in ["03-08", "03-09", "03-13", "03-14"] { run.go_to("2027-{date}") }
    promised = run.time_in("payment_overdue", "access_ends") else panic("he's overdue")
    run.keep_giving_cards(promised)
    expect run.time_in("access_suspended", "at") is some(at) and promised <= at < promised + 30s
  })
}

test "rejected cards that keep coming don't put off the start of a grace period" {
  with_bank(() => {
    run = start_with("bo", "monthly_premium", "2027-03-01", junk_cards(1))
    run.go_to("2027-03-05")
    ends = run.time_in("trial_ending", "ends") else panic("he has been reminded")
    run.keep_giving_cards(ends)
    expect run.time_in("payment_overdue", "at") is some(at) and ends <= at < ends + 30s
  })
}

test "a bill is overdue at its tenth decline, and the remaining cards are still tried" {
  with_bank(() => {
    bad_cards = each(9, 10, 12)
    var run = start_with("bo", "monthly_premium", "2027-03-01", junk_cards(bad_cards) + ["good"])
    run.go_to("2027-03-05")
    move_clock(on("2027-03-08") - run.now())
    run.send(action(2, "stranger", "cancel"))
    wait(10s)
    if each(false, true) { run.restart() }
    wait(1m)

    var expected = List<Text>.filled(bad_cards, "7 declined")
    if bad_cards >= 10 { expected.insert(10, "7 payment_overdue") }
    expect diary(run.output(), "bo")[2..] == expected + ["7 receipt"]
    expect run.periods() == ["1800 2027-03-08 2027-04-08"]
  })
}

// ## Signups and old debts

// Gives these customers trials and no cards, and moves on to when each has a debt.
fn run_out_trials(first_seq: Int, customers: [Text]) {
  signups = List<Text>.filled_by(
    customers.size,
    at => action(first_seq + at, customers[at], "sign_up", "premium"),
  )
  expect run_command("{collector} --once", input: signups.join("")).exit_code == 0
  move_clock(24h * 7)
  expect run_command("{collector} --once").stdout.count("payment_overdue") == customers.size
}

// Gives this many customers a debt, in actions numbered from 101. Returns the actions that give
// them cards, which are numbered from 701.
fn run_up_debts(count: Int) -> Text {
  run_out_trials(101, List<Text>.filled_by(count, at => "debtor{at}"))
  List<Text>
    .filled_by(count, at => {
      action(701 + at, "debtor{at}", "set_cards", cards: ["card{at}"])
    })
    .join("")
}

test "a debt's unanswered charge is resolved ahead of other debts once a signup needs its card" {
  with_bank(() => {
    new_cards = run_up_debts(60)
    run_out_trials(201, ["zed"])  // This is the newest debt, so it's the last of them in line.
    process = start_command("{collector} --rate 5")
    wait(1s)
    set_peer("bank", :drop)
    process.type_text(action(202, "zed", "set_cards", cards: ["family"]))
    wait(100ms)
    set_peer("bank", :ok)
    process.type_text(new_cards)
    wait(3s)

    process.type_text(sign_up(999, "newcomer", ["family"]))
    wait(1500ms)
    expect has_paid("newcomer") and Peers.payments.size < 30
    wait(1m)
    expect Peers.payments.size == 62
  })
}

test "a signup is charged at once while debts' calls hang, even with a renewal's among them" {
  with_bank(() => {
    expect run_command("{collector} --once", input: sign_up(1, "regular", ["amex"])).exit_code == 0
    new_cards = run_up_debts(20)
    set_peer("bank", :stall)
    process = start_command(collector)
    process.type_text(new_cards)
    wait(500ms)
    move_clock(24h * 31)
    process.type_text(action(998, "regular", "set_cards", cards: ["diners"]))
    wait(1s)

    set_peer("bank", :ok)
    process.type_text(sign_up(999, "newcomer", ["visa"]))
    wait(200ms)
    expect has_paid("newcomer") and Peers.payments.size == 2
    wait(1m)
    expect Peers.payments.size == 23
  })
}

test "a signup carries on as soon as a pause is over, while debts' calls hang" {
  with_bank(() => {
    new_cards = run_up_debts(3)
    set_peer("bank", :stall)
    process = start_command("{collector} --in-flight 3")
    process.type_text(new_cards)
    wait(500ms)
    set_peer_behavior("bank", Behavior { response: :status(429), headers: [("retry-after", "3")] })
    process.type_text(sign_up(999, "newcomer", ["visa"]))
    wait(500ms)
    set_peer("bank", :ok)
    wait(3s)
    expect has_paid("newcomer") and Peers.payments.size == 1
  })
}

test "a signup is charged at once while debts use up the rate" {
  with_bank(() => {
    new_cards = run_up_debts(20)
    process = start_command("{collector} --rate 5")
    process.type_text(new_cards)
    wait(1300ms)
    process.type_text(sign_up(999, "newcomer", ["visa"]))
    wait(200ms)
    expect has_paid("newcomer") and Peers.payments.size == 9
    wait(4s)
    expect Peers.payments.size == 21
    for at in 5..21 {
      expect Peers.call_times[at] - Peers.call_times[at - 5] > 950ms
    }
  })
}

test "a signup's second card goes ahead of 500 debts, and an overdue renewal's doesn't" {
  with_bank(() => {
    expect run_command("{collector} --once", input: sign_up(1, "fay", ["visa"])).exit_code == 0
    new_cards = run_up_debts(500)
    move_clock(24h * 24)
    process = start_command(collector)
    process.type_text(action(700, "fay", "set_cards") + new_cards)
    wait(1500ms)
    process.type_text(sign_up(2001, "ed", ["insufficient_funds"]))
    wait(1s)
    expect diary(process.stdout(), "ed") == ["31 declined", "31 payment_overdue"]
    expect diary(process.stdout(), "fay") == ["31 payment_overdue"]

    calls_before = Peers.calls.size
    process.type_text(
      action(2002, "fay", "set_cards", cards: ["amex"])
        + action(2003, "ed", "set_cards", cards: ["good"])
    )
    wait(1s)
    expect Peers.calls[calls_before] == "charge ed:1:2 good"

    // Fay's is the newest debt.
    wait(30s)
    expect Peers.payments.size == 503 and Peers.calls.last() == "charge fay:2:1 amex"
  })
}

// ## A mistaken `seq`

test "a seq that's far too high is refused, and the next cancellation counts" {
  with_bank(() => {
    var run = start_with("ann", "monthly", "2027-03-01")
    expect run.answers_to(action(1_803_891_600_000, each("stranger", "ann"), "cancel"))
      == ["action_refused seq_too_high"]
    run.restart()
    expect run.answers_to(action(2, "ann", "cancel")) == ["action_accepted"]
    expect run.answers_to(action(1_000_005, "ann", "set_cards")) == ["action_refused seq_too_high"]
    expect run.answers_to(action(1_000_004, "ann", "set_cards")) == ["action_accepted"]
    run.go_to("2027-04-01")
    expect diary(run.output(), "ann").last() == "31 subscription_ended" and Peers.calls.size == 1
  })
}

test "a new data folder's first seq can be as high as it likes" {
  with_bank(() => {
    (first, second) =
      each((1_803_891_600_000, 1_803_978_000_000), (Int.max_value() - 1, Int.max_value()))
    run = start_on("2027-03-01")
    expect run.answers_to(action(first, "ann", "sign_up", "monthly", ["visa"]))[0]
      == "action_accepted"
    expect run.answers_to(action(second, "ann", "cancel")) == ["action_accepted"]
  })
}

// ## Actions that are waiting to be read

test "a cancellation that's waiting when the collector starts is read before the renewal" {
  with_bank(() => {
    expect run_command("{collector} --once", input: sign_up(1, "ann", ["visa"])).exit_code == 0
    move_clock(24h * 31)
    process = start_command(collector, piped_input: action(2, "ann", "cancel").bytes)
    wait(1m)
    expect Peers.payments.size == 1 and diary(process.stdout(), "ann") == ["31 subscription_ended"]
  })
}

test "however many actions are waiting, they're all carried out before a charge is chosen" {
  with_bank(() => {
    expect run_command("{collector} --once", input: sign_up(1, "ann", ["visa"])).exit_code == 0
    input = sign_up(3, "bo", ["amex"])
      + backlog(each(0, 1020, 1021, 1022, 2500))
      + action(9001, "ann", "set_cards", cards: ["diners"])
      + action(9002, "bo", "cancel")

    // They pile up before it starts, or else while it's busy with a slow save.
    is_running = each(false, true)
    if not is_running { move_clock(24h * 31) }
    process = start_command(collector)
    if is_running {
      wait(1s)
      set_disk_fault(:slow(2s))
      process.type_text(action(2, "stranger", "cancel"))
      wait(1s)
      set_disk_fault(:ok)
      move_clock(24h * 31)
    }

    process.type_text(input)
    wait(5s)
    expect Peers.payments.map(paid => paid.customer) == ["ann", "ann"]
    expect process.stdout().contains(`"card":"diners"`)
  })
}

test "a signup is charged as soon as the waiting actions have been read" {
  with_bank(() => {
    process = start_command(collector)
    process.type_text(backlog(each(0, 5000)) + sign_up(9001, "hal", ["good"]))

    // If the lull comes during a save, another round follows anyway. Blank lines put it off until
    // the worker is asleep, as it would be with a fast disk.
    for _ in 0..each(0, 40) {
      wait(5ms)
      process.type_text("\n")
    }

    wait(800ms)
    expect has_paid("hal")
  })
}

test "a cancellation that comes during a slow save stops the next charge" {
  with_bank(() => {
    process = start_command("{collector} --rate 1")
    wait(1s)
    set_disk_fault(:slow(2s))
    process.type_text(sign_up(1, "ann", ["visa"]) + sign_up(2, "bo", ["amex"]))
    wait(1s)
    process.type_text(action(3, "bo", "cancel"))
    wait(2m)
    expect has_paid("ann") and not has_paid("bo")
  })
}

test "input that never has a lull only holds calls back for ten seconds" {
  with_bank(() => {
    process = start_command(collector)
    process.type_text(sign_up(1, "ann", ["visa"]))
    for at in 0..1300 {
      expect at > 1200 or not has_paid("ann")
      process.type_text(action(2 + at, "stranger", "cancel"))
      wait(8ms)
    }

    expect has_paid("ann")
  })
}

// ## Crashes and lost calls

// Runs the collector under faults, and then again with the same input, as its sender would.
// Returns all that the two runs announced.
fn run_despite_faults(arguments: Str, input: Str) -> Text {
  first = simulate(() => run_command(arguments, input: input))
  wait(1m)
  second = run_command(arguments, input: input)
  expect second.exit_code == 0

  // A kill may cut the last line short.
  output = "{first.stdout}\n{second.stdout}".lines().filter(line => line.ends_with("}")).join("\n")

  // A notice may be repeated, but it's the same each time, and none is missing.
  var by_number = Map<Int, Text>()
  for notice in printed(output) {
    expect by_number.get_or_insert(notice.int("number"), notice.line) == notice.line
  }

  numbers = by_number.keys()
  expect (numbers.max() else 0) - (numbers.min() else 1) + 1 == numbers.size
  output
}

test "whatever fails, each signup pays once and gets its receipt" {
  with_bank(() => {
    input = sign_up(1, "ann", ["closed", "visa"]) + sign_up(2, "bo", ["closed", "amex"])
    output = run_despite_faults("{collector} --once", input)
    expect Peers.payments.size == 2 and receipts(output).size == 2
  })
}

test "whatever fails, a rejected card gives way to its backup" {
  with_bank(() => {
    output = run_despite_faults("{collector} --once", sign_up(1, "ann", ["junk", "good"]))
    expect Peers.payments.size == 1 and receipts(output).size == 1
  })
}

test "whatever fails, a renewal and an upgrade are each paid for once" {
  with_bank(() => {
    expect run_command("{collector} --once", input: sign_up(1, "ann", ["visa"])).exit_code == 0
    move_clock(24h * 15 + 12h)
    expect run_command("{collector} --once", input: sign_up(2, "bo", ["amex"])).exit_code == 0
    move_clock(24h * 15 + 12h)

    output = run_despite_faults("{collector} --once", action(3, "bo", "change_plan", "premium"))
    expect Peers.payments.size == 4 and receipts(output).size == 2
  })
}

test "whatever fails, each gift counts once" {
  with_bank(() => {
    expect run_command("{collector} --once", input: sign_up(1, "ann", ["visa"])).exit_code == 0
    output = run_despite_faults(
      "{collector} --once",
      action(2, "ann", "give_days", days: 3) + action(3, "ann", "give_days", days: 2),
    )
    expect Set.of(output.lines().filter(line => line.contains("days_given"))).size == 2

    april = run_command("{collector} --once --now 2027-04-06T00:00:00Z")
    expect april.stdout.contains(`"starts":"2027-04-05T09:00`) and Peers.payments.size == 2
  })
}

test "through a flaky service, a crowd that shares cards pays once each" (_run: u8) {
  with_bank(() => {
    set_peer("bank", :flaky(40))
    input = List<Text>.filled_by(12, at => sign_up(at + 1, "c{at}", ["closed", "card{at % 4}"]))
    process = start_command(collector)
    process.type_text(input.join(""))
    wait(2m)
    set_peer("bank", :ok)
    wait(6m)
    expect Peers.payments.size == 12 and receipts(process.stdout()).size == 12
  })
}

// ## Stopping

test "at a signal, the calls under way are finished and no more are started" {
  with_bank(() => {
    set_peer("bank", :slow(8s))
    process = start_command("{collector} --in-flight 2")
    process.type_text(crowd(5))
    wait(1s)
    process.signal(each(:term, :int))
    expect process.wait_for_exit(10s) == 0
    expect Peers.call_times.size == 2 and receipts(process.stdout()).size == 2

    // Nothing is left to resolve, or to announce again.
    expect receipts(run_command("{collector} --once").stdout).size == 3
      and Peers.call_times.size == 5
  })
}

test "an idle collector exits at a signal" {
  with_bank(() => {
    process = start_command(collector)
    process.type_text(sign_up(1, "ann", ["good"]))
    wait(1s)
    expect receipts(process.stdout()).size == 1
    wait(1s)
    process.signal(each(:term, :int))
    expect process.wait_for_exit(1s) == 0
  })
}

test "a signal isn't lost while the collector is stuck with a full inbox" {
  with_bank(() => {
    process = start_command("{collector} --rate 1")
    wait(1s)
    set_disk_fault(:slow(8s))
    process.type_text(crowd(50))
    wait(1s)
    set_disk_fault(:ok)
    process.type_text(backlog(2500))
    wait(1s)
    process.signal(:term)
    expect process.wait_for_exit(30s) == 0 and Peers.call_times.size == 1
  })
}

test "whatever the collector is stuck on at a signal, it chooses no more calls and exits with 0" {
  with_bank(() => {
    expect run_command("{collector} --once", input: crowd(3)).exit_code == 0
    stall = each(2s, 8s)
    is_running = each(false, true)
    if not is_running {
      move_clock(24h * 31)
      set_disk_fault(:slow(stall))
    }

    process = start_command(collector)
    if is_running {
      wait(1s)
      set_disk_fault(:slow(stall))
      process.type_text(action(4, "stranger", "cancel"))
    }

    wait(500ms)
    set_disk_fault(:ok)
    move_clock(24h * 31)
    process.type_text(backlog(each(0, 1024, 2500)))
    if each(false, true) { process.close_input() }
    wait(500ms)
    process.signal(:term)
    expect process.wait_for_exit(10s) == 0 and Peers.call_times.size == 3
  })
}

test "notices that couldn't be printed come out in the next run" {
  with_bank(() => {
    set_peer("bank", :slow(2s))
    process = start_command(collector)
    process.type_text(sign_up(1, "ann", ["visa"]))
    wait(1s)
    process.close_output()
    expect process.wait_for_exit(10s) == 1
    expect diary(run_command("{collector} --once").stdout, "ann")
      == ["0 access_granted", "0 access_granted", "0 receipt"]  // The first has a spare copy.
  })
}
