// Customers who sign up, renew, change plans and cancel, while the service is well.
import server/scenarios { CommandResult, Peers, run_command, start_command, wait }
import /src/main { with_bank }
import ./helpers/bank { Bank }
import ./helpers/input { action, sign_up }
import ./helpers/output { diary }
import ./helpers/runs { collector, wait_days }

with scenarios
with Peers = Bank.new()

test "one run collects from three customers while they come and go" {
  with_bank(() => {
    process = start_command(collector)
    process.type_text(action(1, "ann", "sign_up", "premium", ["visa"]))
    process.type_text(sign_up(2, "bo", ["closed", "amex"]) + sign_up(3, "cy", ["discover"]))
    wait(1m)
    wait_days(10)
    process.type_text(action(4, "bo", "change_plan", "premium") + action(5, "ann", "cancel"))
    process.type_text(action(6, "cy", "set_cards", cards: ["expired"]))
    wait(1m)
    wait_days(29)
    process.type_text(action(7, "cy", "set_cards", cards: ["diners"]))
    process.close_input()
    wait_days(3)

    expect diary(process.stdout(), "ann")
      == ["0 access_granted", "4 trial_ending", "7 receipt", "37 subscription_ended"]
    expect diary(process.stdout(), "bo") == [
      "0 declined", "0 access_granted", "0 receipt", "10 access_granted", "10 receipt",
      "40 receipt",
    ]
    expect diary(process.stdout(), "cy") == [
      "0 access_granted",
      "0 receipt",
      "30 declined",
      "30 payment_overdue",
      "35 grace_ending",
      "37 access_suspended",
      "39 access_granted",
      "39 receipt",
    ]
    expect Peers.payments.filter(paid => paid.customer == "bo").map(paid => paid.cents)
      == [900, 1230, 1800]
    expect process.stderr() == "" and process.exit_code() is none
  })
}

test "each single run carries on from the last" {
  with_bank(() => {
    first = run_command("{collector} --once", input: sign_up(1, "ann", ["visa"]))
    expect first.exit_code == 0 and diary(first.stdout, "ann") == ["0 access_granted", "0 receipt"]
    expect run_command("{collector} --once") == CommandResult {}

    april = run_command("{collector} --once --now 2027-04-01T00:00:00Z")
    expect diary(april.stdout, "ann") == ["31 receipt"] and april.stdout.contains(`"number":4`)

    may = run_command(
      "{collector} --once --now 2027-05-01T00:00:00Z",
      input: action(2, "ann", "cancel"),
    )
    expect diary(may.stdout, "ann") == ["61 subscription_ended"] and Peers.payments.size == 2
  })
}
