// The order and the pace of calls, and the room that's kept for signups.
import server/scenarios {
  Behavior, Peers, move_clock, run_command, set_peer, set_peer_behavior, start_command, wait,
}
import /src/main { with_bank }
import ./helpers/bank { Bank, has_paid }
import ./helpers/input { action, crowd, sign_up }
import ./helpers/output { diary }
import ./helpers/runs { collector }

with scenarios
with Peers = Bank.new()

test "a rush of renewals is paced, and a new signup goes to the front" {
  with_bank(() => {
    expect run_command("{collector} --once", input: crowd(20)).exit_code == 0
    process = start_command("{collector} --rate 2 --now 2027-04-01T00:00:00Z")
    wait(2500ms)
    process.type_text(sign_up(21, "newcomer", ["visa"]))
    wait(20s)

    // Two calls start in each second, so six renewals were made before the signup.
    expect Peers.payments.size == 41
      and Peers.payments[26..28].any(paid => paid.customer == "newcomer")
    expect Peers.call_times[40] - Peers.call_times[20] > 9s
  })
}

// ## Signups and old debts

// Gives these customers trials and no cards, and moves on to when each has a debt.
fn run_out_trials(first_seq: Int, customers: [Text]) {
  signups = List<Text>.filled_by(
    customers.size,
    at => action(first_seq + at, customers[at], "sign_up", "premium"),
  )
  expect run_command("{collector} --once", input: signups.join("")).exit_code == 0
  move_clock(24h * 7)
  expect run_command("{collector} --once").stdout.count("payment_overdue") == customers.size
}

// Gives this many customers a debt, in actions numbered from 101. Returns the actions that give
// them cards, which are numbered from 701.
fn run_up_debts(count: Int) -> Text {
  run_out_trials(101, List<Text>.filled_by(count, at => "debtor{at}"))
  List<Text>
    .filled_by(count, at => {
      action(701 + at, "debtor{at}", "set_cards", cards: ["card{at}"])
    })
    .join("")
}

test "a debt's unanswered charge is resolved ahead of other debts once a signup needs its card" {
  with_bank(() => {
    new_cards = run_up_debts(60)
    run_out_trials(201, ["zed"])  // This is the newest debt, so it's the last of them in line.
    process = start_command("{collector} --rate 5")
    wait(1s)
    set_peer("bank", :drop)
    process.type_text(action(202, "zed", "set_cards", cards: ["family"]))
    wait(100ms)
    set_peer("bank", :ok)
    process.type_text(new_cards)
    wait(3s)

    process.type_text(sign_up(999, "newcomer", ["family"]))
    wait(1500ms)
    expect has_paid("newcomer") and Peers.payments.size < 30
    wait(1m)
    expect Peers.payments.size == 62
  })
}

test "a signup is charged at once while debts' calls hang, even with a renewal's among them" {
  with_bank(() => {
    expect run_command("{collector} --once", input: sign_up(1, "regular", ["amex"])).exit_code == 0
    new_cards = run_up_debts(20)
    set_peer("bank", :stall)
    process = start_command(collector)
    process.type_text(new_cards)
    wait(500ms)
    move_clock(24h * 31)
    process.type_text(action(998, "regular", "set_cards", cards: ["diners"]))
    wait(1s)

    set_peer("bank", :ok)
    process.type_text(sign_up(999, "newcomer", ["visa"]))
    wait(200ms)
    expect has_paid("newcomer") and Peers.payments.size == 2
    wait(1m)
    expect Peers.payments.size == 23
  })
}

test "a signup carries on as soon as a pause is over, while debts' calls hang" {
  with_bank(() => {
    new_cards = run_up_debts(3)
    set_peer("bank", :stall)
    process = start_command("{collector} --in-flight 3")
    process.type_text(new_cards)
    wait(500ms)
    set_peer_behavior("bank", Behavior { response: :status(429), headers: [("retry-after", "3")] })
    process.type_text(sign_up(999, "newcomer", ["visa"]))
    wait(500ms)
    set_peer("bank", :ok)
    wait(3s)
    expect has_paid("newcomer") and Peers.payments.size == 1
  })
}

test "a signup is charged at once while debts use up the rate" {
  with_bank(() => {
    new_cards = run_up_debts(20)
    process = start_command("{collector} --rate 5")
    process.type_text(new_cards)
    wait(1300ms)
    process.type_text(sign_up(999, "newcomer", ["visa"]))
    wait(200ms)
    expect has_paid("newcomer") and Peers.payments.size == 9
    wait(4s)
    expect Peers.payments.size == 21
    for at in 5..21 {
      expect Peers.call_times[at] - Peers.call_times[at - 5] > 950ms
    }
  })
}

test "a signup's second card goes ahead of 500 debts, and an overdue renewal's doesn't" {
  with_bank(() => {
    expect run_command("{collector} --once", input: sign_up(1, "fay", ["visa"])).exit_code == 0
    new_cards = run_up_debts(500)
    move_clock(24h * 24)
    process = start_command(collector)
    process.type_text(action(700, "fay", "set_cards") + new_cards)
    wait(1500ms)
    process.type_text(sign_up(2001, "ed", ["insufficient_funds"]))
    wait(1s)
    expect diary(process.stdout(), "ed") == ["31 declined", "31 payment_overdue"]
    expect diary(process.stdout(), "fay") == ["31 payment_overdue"]

    calls_before = Peers.calls.size
    process.type_text(
      action(2002, "fay", "set_cards", cards: ["amex"])
        + action(2003, "ed", "set_cards", cards: ["good"])
    )
    wait(1s)
    expect Peers.calls[calls_before] == "charge ed:1:2 good"

    // Fay's is the newest debt.
    wait(30s)
    expect Peers.payments.size == 503 and Peers.calls.last() == "charge fay:2:1 amex"
  })
}
