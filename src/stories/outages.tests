// A payment service that's slow, overloaded or down.
import server/scenarios {
  Behavior, Peers, move_clock, run_command, set_peer, set_peer_behavior, start_command, wait,
}
import /src/main { with_bank }
import ./helpers/bank { Bank }
import ./helpers/input { action, crowd, sign_up }
import ./helpers/output { diary, receipts }
import ./helpers/runs { collector, start_with, wait_minutes }

with scenarios
with Peers = Bank.new()

test "customers are served while a charge hangs, and it's resolved before their change" {
  with_bank(() => {
    set_peer_behavior("bank", Behavior { path: "/charges", delay: 1m })
    process = start_command(collector)
    process.type_text(sign_up(1, "ann", ["visa"]))
    wait(1s)
    set_peer("bank", :ok)
    process.type_text(action(2, "ann", "change_plan", "premium") + sign_up(3, "bo", ["amex"]))
    wait(1s)
    expect diary(process.stdout(), "ann").is_empty()
    expect diary(process.stdout(), "bo") == ["0 access_granted", "0 receipt"]

    wait(2m)
    expect Peers.payments.filter(paid => paid.customer == "ann").map(paid => paid.cents)
      == [900, 900]  // The upgrade is credited with all 30 days.
    expect receipts(process.stdout()).size == 3 and process.stderr().contains("unanswered")
  })
}

test "an outage that's longer than the grace period costs nobody their access" {
  with_bank(() => {
    expect run_command("{collector} --once", input: sign_up(1, "ann", ["visa"])).exit_code == 0
    set_peer("bank", each(:down, :stall, :status(500), :status(401)))
    process = start_command("{collector} --now 2027-04-01T00:00:00Z")
    wait(1m)
    move_clock(24h * 10)
    wait(5m)
    set_peer("bank", :ok)
    wait(6m)
    expect diary(process.stdout(), "ann") == ["41 receipt"] and Peers.payments.size == 2
  })
}

test "an outage in a grace period doesn't lose its warning" {
  with_bank(() => {
    var run = start_with("fay", "monthly", "2027-03-01")
    Peers.set_shortfalls(2)
    run.go_to("2027-04-01")
    promised = run.time_in("payment_overdue", "access_ends") else panic("she's overdue")
    set_peer("bank", :status(500))
    for date in ["04-03", "04-04", "04-05", "04-06"] { run.go_to("2027-{date}") }
    wait(5m)
    expect diary(run.output(), "fay")[2..]
      == ["31 declined", "31 payment_overdue", "36 grace_ending"]
    expect run.time_in("grace_ending", "access_ends") == promised
      and run.output().lines().last() is some(warning)
      and warning.contains(`"cents":900,`)

    run.restart()
    for date in ["04-07", "04-08"] { run.go_to("2027-{date}") }
    move_clock(1h)
    wait(2m)
    expect diary(run.output(), "fay")[5..].is_empty()
    set_peer("bank", :ok)
    wait(6m)
    expect diary(run.output(), "fay")[5..] == ["38 declined", "38 access_suspended"]
  })
}

test "an unanswered charge is still asked about after the clock is set back" {
  with_bank(() => {
    set_peer_behavior("bank", Behavior { path: "/charges", delay: 1m })
    process = start_command(collector)
    process.type_text(sign_up(1, "ann", ["visa"]))
    wait(11s)
    set_peer("bank", :ok)
    move_clock(24h * -1)
    wait(7m)
    expect Peers.payments.size == 1 and receipts(process.stdout()).size == 1
  })
}

test "a service that voids each charge as it arrives is called ever more slowly" {
  with_bank(() => {
    process = start_command(collector)
    process.type_text(sign_up(1, "ann", ["voided"]))
    wait(30s)

    // After the first charge, there's a question and a new charge at 2 s, 7 s and 22 s.
    expect Peers.call_times.size == 7
      and process.stderr().contains(`a charge for ann is unanswered: "voided as it arrived"`)
  })
}

test "a service that asks for a pause gets one" {
  with_bank(() => {
    set_peer_behavior("bank", Behavior { response: :status(429), headers: [("retry-after", "60")] })
    process = start_command("{collector} --in-flight 1")
    process.type_text(crowd(3))
    wait(1s)
    set_peer("bank", :ok)
    wait(58s)
    expect Peers.payments.is_empty()
    wait(5s)
    expect Peers.payments.size == 3
  })
}

test "one call's Retry-After pauses everyone, for an hour at most or until a restart" {
  with_bank(() => {
    overloaded = Behavior { response: :status(503), headers: [("retry-after", "7200")] }
    set_peer_behavior("bank", overloaded)
    var run = start_with("gus", "monthly", "2027-03-01")
    set_peer("bank", :ok)
    wait(1s)
    run.send(action(2, "hal", "sign_up", "monthly", ["amex"]))

    is_restarted = each(false, true)
    wait_minutes(if is_restarted { 9 } else { 59 })
    wait(56s)
    expect Peers.calls.is_empty()
    if is_restarted { run.restart() } else { wait(1s) }
    wait(4s)
    for customer in ["gus", "hal"] {
      expect diary(run.output(), customer) == ["0 access_granted", "0 receipt"]
    }

    expect Peers.payments.size == 2
  })
}

test "a service that can't be reached is left alone for a second" {
  with_bank(() => {
    set_peer("bank", :down)
    process = start_command("{collector} --in-flight 1")
    process.type_text(crowd(3))
    wait(300ms)
    set_peer("bank", :ok)
    wait(500ms)
    expect Peers.payments.is_empty()
    wait(700ms)
    expect Peers.payments.size == 2
  })
}
