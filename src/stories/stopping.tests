// Stopping at a signal or when the output is closed, and what comes due meanwhile.
import server/scenarios {
  Peers, move_clock, run_command, set_disk_fault, set_peer, start_command, wait,
}
import /src/main { with_bank }
import /src/samples { on }
import ./helpers/bank { Bank }
import ./helpers/input { action, backlog, crowd, sign_up }
import ./helpers/output { diary, receipts, summary }
import ./helpers/runs { collector, start_with }

with scenarios
with Peers = Bank.new()

test "at a signal, the calls under way are finished and no more are started" {
  with_bank(() => {
    set_peer("bank", :slow(8s))
    process = start_command("{collector} --in-flight 2")
    process.type_text(crowd(5))
    wait(1s)
    process.signal(each(:term, :int))
    expect process.wait_for_exit(10s) == 0
    expect Peers.call_times.size == 2 and receipts(process.stdout()).size == 2

    // Nothing is left to resolve, or to announce again.
    expect receipts(run_command("{collector} --once").stdout).size == 3
      and Peers.call_times.size == 5
  })
}

test "at a hangup, the call under way gets its receipt, and the next run makes the other" {
  with_bank(() => {
    set_peer("bank", :slow(3s))
    process = start_command("{collector} --in-flight 1")
    process.type_text(
      action(1, "ivy", "sign_up", "monthly", ["visa"])
        + action(2, "jo", "sign_up", "monthly", ["amex"])
    )
    wait(1s)
    process.signal(:hup)
    expect process.wait_for_exit(10s) == 0 and Peers.calls == ["charge ivy:1:1 visa"]
    expect diary(process.stdout(), "ivy") == ["0 access_granted", "0 receipt"]

    expect summary(run_command("{collector} --once").stdout) == ["access_granted", "receipt 900"]
    expect Peers.calls[1..] == ["charge jo:1:1 amex"]
  })
}

test "an idle collector exits at a signal" {
  with_bank(() => {
    process = start_command(collector)
    process.type_text(sign_up(1, "ann", ["good"]))
    wait(1s)
    expect receipts(process.stdout()).size == 1
    wait(1s)
    process.signal(each(:term, :int))
    expect process.wait_for_exit(1s) == 0
  })
}

test "a signal isn't lost while the collector is stuck with a full inbox" {
  with_bank(() => {
    process = start_command("{collector} --rate 1")
    wait(1s)
    set_disk_fault(:slow(8s))
    process.type_text(crowd(50))
    wait(1s)
    set_disk_fault(:ok)
    process.type_text(backlog(2500))
    wait(1s)
    process.signal(:term)
    expect process.wait_for_exit(30s) == 0 and Peers.call_times.size == 1
  })
}

test "whatever the collector is stuck on at a signal, it chooses no more calls and exits with 0" {
  with_bank(() => {
    expect run_command("{collector} --once", input: crowd(3)).exit_code == 0
    stall = each(2s, 8s)
    is_running = each(false, true)
    if not is_running {
      move_clock(24h * 31)
      set_disk_fault(:slow(stall))
    }

    process = start_command(collector)
    if is_running {
      wait(1s)
      set_disk_fault(:slow(stall))
      process.type_text(action(4, "stranger", "cancel"))
    }

    wait(500ms)
    set_disk_fault(:ok)
    move_clock(24h * 31)
    process.type_text(backlog(each(0, 1024, 2500)))
    if each(false, true) { process.close_input() }
    wait(500ms)
    process.signal(:term)
    expect process.wait_for_exit(10s) == 0 and Peers.call_times.size == 3
  })
}

test "notices that couldn't be printed come out in the next run" {
  with_bank(() => {
    set_peer("bank", :slow(2s))
    process = start_command(collector)
    process.type_text(sign_up(1, "ann", ["visa"]))
    wait(1s)
    process.close_output()
    expect process.wait_for_exit(10s) == 1
    expect diary(run_command("{collector} --once").stdout, "ann")
      == ["0 access_granted", "0 access_granted", "0 receipt"]  // The first has a spare copy.
  })
}

// ## What comes due while it's stopped

test "a trial that ends during a stop is charged with no reminder" {
  with_bank(() => {
    var run = start_with("di", "monthly_premium", "2027-03-01")
    run.go_to("2027-03-04")
    run.stop_until(on("2027-03-08") + 1m)
    expect diary(run.output(), "di") == ["0 access_granted", "7 receipt"]
    expect run.periods() == ["1800 2027-03-08 2027-04-08"]
  })
}

test "a renewal that's nearly a period late is charged just before the next" {
  with_bank(() => {
    var run = start_with("ed", "weekly", "2027-03-01")
    run.stop_until(on("2027-03-15") - 1m)
    wait(55s)
    expect run.periods()[1..] == ["300 2027-03-08 2027-03-15"]
    wait(10s)
    expect run.periods()[2..] == ["300 2027-03-15 2027-03-22"]
  })
}
