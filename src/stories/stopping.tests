// Stopping at a signal, or when the output is closed.
import server/scenarios {
  Peers, move_clock, run_command, set_disk_fault, set_peer, start_command, wait,
}
import /src/main { with_bank }
import ./helpers/bank { Bank }
import ./helpers/input { action, backlog, crowd, sign_up }
import ./helpers/output { diary, receipts }
import ./helpers/runs { collector }

with scenarios
with Peers = Bank.new()

test "at a signal, the calls under way are finished and no more are started" {
  with_bank(() => {
    set_peer("bank", :slow(8s))
    process = start_command("{collector} --in-flight 2")
    process.type_text(crowd(5))
    wait(1s)
    process.signal(each(:term, :int))
    expect process.wait_for_exit(10s) == 0
    expect Peers.call_times.size == 2 and receipts(process.stdout()).size == 2

    // Nothing is left to resolve, or to announce again.
    expect receipts(run_command("{collector} --once").stdout).size == 3
      and Peers.call_times.size == 5
  })
}

test "an idle collector exits at a signal" {
  with_bank(() => {
    process = start_command(collector)
    process.type_text(sign_up(1, "ann", ["good"]))
    wait(1s)
    expect receipts(process.stdout()).size == 1
    wait(1s)
    process.signal(each(:term, :int))
    expect process.wait_for_exit(1s) == 0
  })
}

test "a signal isn't lost while the collector is stuck with a full inbox" {
  with_bank(() => {
    process = start_command("{collector} --rate 1")
    wait(1s)
    set_disk_fault(:slow(8s))
    process.type_text(crowd(50))
    wait(1s)
    set_disk_fault(:ok)
    process.type_text(backlog(2500))
    wait(1s)
    process.signal(:term)
    expect process.wait_for_exit(30s) == 0 and Peers.call_times.size == 1
  })
}

test "whatever the collector is stuck on at a signal, it chooses no more calls and exits with 0" {
  with_bank(() => {
    expect run_command("{collector} --once", input: crowd(3)).exit_code == 0
    stall = each(2s, 8s)
    is_running = each(false, true)
    if not is_running {
      move_clock(24h * 31)
      set_disk_fault(:slow(stall))
    }

    process = start_command(collector)
    if is_running {
      wait(1s)
      set_disk_fault(:slow(stall))
      process.type_text(action(4, "stranger", "cancel"))
    }

    wait(500ms)
    set_disk_fault(:ok)
    move_clock(24h * 31)
    process.type_text(backlog(each(0, 1024, 2500)))
    if each(false, true) { process.close_input() }
    wait(500ms)
    process.signal(:term)
    expect process.wait_for_exit(10s) == 0 and Peers.call_times.size == 3
  })
}

test "notices that couldn't be printed come out in the next run" {
  with_bank(() => {
    set_peer("bank", :slow(2s))
    process = start_command(collector)
    process.type_text(sign_up(1, "ann", ["visa"]))
    wait(1s)
    process.close_output()
    expect process.wait_for_exit(10s) == 1
    expect diary(run_command("{collector} --once").stdout, "ann")
      == ["0 access_granted", "0 access_granted", "0 receipt"]  // The first has a spare copy.
  })
}
