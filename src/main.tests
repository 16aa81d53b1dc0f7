// These tests run the real main against a fake payment service, on a simulated disk, network and
// clock. Each begins on 2027-03-01 at 09:00 UTC.
import server/scenarios {
  Behavior, CommandResult, FakeResponse, HostProcess, PeerRequest, Peers, move_clock, peer_address,
  run_command, set_disk_fault, set_peer, set_peer_behavior, start_command, wait, write_file,
}
import ./samples { all_plans, basic, on }
import ./stories/helpers/bank { Bank, Payment, has_paid, withhold_answers }
import ./stories/helpers/input { action, backlog, crowd, sign_up }
import ./stories/helpers/output { diary, printed, receipts, summary }
import ./stories/helpers/runs {
  Run, collector, offer_only, plans_file, start_on, start_with, wait_days,
}

with scenarios
with Peers = Bank.new()

pub fn with_bank(story: fn()) {
  variables: [Str] = ["PAYMENTS_URL={peer_address("bank")}", "PAYMENTS_TOKEN=placeholder-token"]
  scenarios.run(
    main,
    autostart: false,
    settings: variables,
    files: [("plans.json", plans_file(all_plans))],
    story,
  )
}

// ## Good days

test "one run collects from three customers while they come and go" {
  with_bank(() => {
    process = start_command(collector)
    process.type_text(action(1, "ann", "sign_up", "premium", ["visa"]))
    process.type_text(sign_up(2, "bo", ["closed", "amex"]) + sign_up(3, "cy", ["discover"]))
    wait(1m)
    wait_days(10)
    process.type_text(action(4, "bo", "change_plan", "premium") + action(5, "ann", "cancel"))
    process.type_text(action(6, "cy", "set_cards", cards: ["expired"]))
    wait(1m)
    wait_days(29)
    process.type_text(action(7, "cy", "set_cards", cards: ["diners"]))
    process.close_input()
    wait_days(3)

    expect diary(process.stdout(), "ann")
      == ["0 access_granted", "4 trial_ending", "7 receipt", "37 subscription_ended"]
    expect diary(process.stdout(), "bo") == [
      "0 declined", "0 access_granted", "0 receipt", "10 access_granted", "10 receipt",
      "40 receipt",
    ]
    expect diary(process.stdout(), "cy") == [
      "0 access_granted",
      "0 receipt",
      "30 declined",
      "30 payment_overdue",
      "35 grace_ending",
      "37 access_suspended",
      "39 access_granted",
      "39 receipt",
    ]
    expect Peers.payments.filter(paid => paid.customer == "bo").map(paid => paid.cents)
      == [900, 1230, 1800]
    expect process.stderr() == "" and process.exit_code() is none
  })
}

test "each single run carries on from the last" {
  with_bank(() => {
    first = run_command("{collector} --once", input: sign_up(1, "ann", ["visa"]))
    expect first.exit_code == 0 and diary(first.stdout, "ann") == ["0 access_granted", "0 receipt"]
    expect run_command("{collector} --once") == CommandResult {}

    april = run_command("{collector} --once --now 2027-04-01T00:00:00Z")
    expect diary(april.stdout, "ann") == ["31 receipt"] and april.stdout.contains(`"number":4`)

    may = run_command(
      "{collector} --once --now 2027-05-01T00:00:00Z",
      input: action(2, "ann", "cancel"),
    )
    expect diary(may.stdout, "ann") == ["61 subscription_ended"] and Peers.payments.size == 2
  })
}

test "a line that can't be read is reported, and the rest are acted on" {
  with_bank(() => {
    run = run_command("{collector} --once", input: "\n\{\"seq\":1}\n" + sign_up(2, "ann", ["visa"]))
    report = printed(run.stdout)[0]
    expect report.kind() == "unreadable_line" and report.int("line") == 2
    expect run.exit_code == 0 and Peers.payments.size == 1
  })
}

// ## A mistaken `seq`

test "a seq that's far too high is refused, and the next cancellation counts" {
  with_bank(() => {
    var run = start_with("ann", "monthly", "2027-03-01")
    expect run.answers_to(action(1_803_891_600_000, each("stranger", "ann"), "cancel"))
      == ["action_refused seq_too_high"]
    run.restart()
    expect run.answers_to(action(2, "ann", "cancel")) == ["action_accepted"]
    expect run.answers_to(action(1_000_005, "ann", "set_cards")) == ["action_refused seq_too_high"]
    expect run.answers_to(action(1_000_004, "ann", "set_cards")) == ["action_accepted"]
    run.go_to("2027-04-01")
    expect diary(run.output(), "ann").last() == "31 subscription_ended" and Peers.calls.size == 1
  })
}

test "a new data folder's first seq can be as high as it likes" {
  with_bank(() => {
    (first, second) =
      each((1_803_891_600_000, 1_803_978_000_000), (Int.max_value() - 1, Int.max_value()))
    run = start_on("2027-03-01")
    expect run.answers_to(action(first, "ann", "sign_up", "monthly", ["visa"]))[0]
      == "action_accepted"
    expect run.answers_to(action(second, "ann", "cancel")) == ["action_accepted"]
  })
}

// ## Actions that are waiting to be read

test "a cancellation that's waiting when the collector starts is read before the renewal" {
  with_bank(() => {
    expect run_command("{collector} --once", input: sign_up(1, "ann", ["visa"])).exit_code == 0
    move_clock(24h * 31)
    process = start_command(collector, piped_input: action(2, "ann", "cancel").bytes)
    wait(1m)
    expect Peers.payments.size == 1 and diary(process.stdout(), "ann") == ["31 subscription_ended"]
  })
}

test "however many actions are waiting, they're all carried out before a charge is chosen" {
  with_bank(() => {
    expect run_command("{collector} --once", input: sign_up(1, "ann", ["visa"])).exit_code == 0
    input = sign_up(3, "bo", ["amex"])
      + backlog(each(0, 1020, 1021, 1022, 2500))
      + action(9001, "ann", "set_cards", cards: ["diners"])
      + action(9002, "bo", "cancel")

    // They pile up before it starts, or else while it's busy with a slow save.
    is_running = each(false, true)
    if not is_running { move_clock(24h * 31) }
    process = start_command(collector)
    if is_running {
      wait(1s)
      set_disk_fault(:slow(2s))
      process.type_text(action(2, "stranger", "cancel"))
      wait(1s)
      set_disk_fault(:ok)
      move_clock(24h * 31)
    }

    process.type_text(input)
    wait(5s)
    expect Peers.payments.map(paid => paid.customer) == ["ann", "ann"]
    expect process.stdout().contains(`"card":"diners"`)
  })
}

test "a signup is charged as soon as the waiting actions have been read" {
  with_bank(() => {
    process = start_command(collector)
    process.type_text(backlog(each(0, 5000)) + sign_up(9001, "hal", ["good"]))

    // If the lull comes during a save, another round follows anyway. Blank lines put it off until
    // the worker is asleep, as it would be with a fast disk.
    for _ in 0..each(0, 40) {
      wait(5ms)
      process.type_text("\n")
    }

    wait(800ms)
    expect has_paid("hal")
  })
}

test "a cancellation that comes during a slow save stops the next charge" {
  with_bank(() => {
    process = start_command("{collector} --rate 1")
    wait(1s)
    set_disk_fault(:slow(2s))
    process.type_text(sign_up(1, "ann", ["visa"]) + sign_up(2, "bo", ["amex"]))
    wait(1s)
    process.type_text(action(3, "bo", "cancel"))
    wait(2m)
    expect has_paid("ann") and not has_paid("bo")
  })
}

test "input that never has a lull only holds calls back for ten seconds" {
  with_bank(() => {
    process = start_command(collector)
    process.type_text(sign_up(1, "ann", ["visa"]))
    for at in 0..1300 {
      expect at > 1200 or not has_paid("ann")
      process.type_text(action(2 + at, "stranger", "cancel"))
      wait(8ms)
    }

    expect has_paid("ann")
  })
}

// ## Crashes and lost calls

// Runs the collector under faults, and then again with the same input, as its sender would.
// Returns all that the two runs announced.
fn run_despite_faults(arguments: Str, input: Str) -> Text {
  first = simulate(() => run_command(arguments, input: input))
  wait(1m)
  second = run_command(arguments, input: input)
  expect second.exit_code == 0

  // A kill may cut the last line short.
  output = "{first.stdout}\n{second.stdout}".lines().filter(line => line.ends_with("}")).join("\n")

  // A notice may be repeated, but it's the same each time, and none is missing.
  var by_number = Map<Int, Text>()
  for notice in printed(output) {
    expect by_number.get_or_insert(notice.int("number"), notice.line) == notice.line
  }

  numbers = by_number.keys()
  expect (numbers.max() else 0) - (numbers.min() else 1) + 1 == numbers.size
  output
}

test "whatever fails, each signup pays once and gets its receipt" {
  with_bank(() => {
    input = sign_up(1, "ann", ["closed", "visa"]) + sign_up(2, "bo", ["closed", "amex"])
    output = run_despite_faults("{collector} --once", input)
    expect Peers.payments.size == 2 and receipts(output).size == 2
  })
}

test "whatever fails, a rejected card gives way to its backup" {
  with_bank(() => {
    output = run_despite_faults("{collector} --once", sign_up(1, "ann", ["junk", "good"]))
    expect Peers.payments.size == 1 and receipts(output).size == 1
  })
}

test "whatever fails, a renewal and an upgrade are each paid for once" {
  with_bank(() => {
    expect run_command("{collector} --once", input: sign_up(1, "ann", ["visa"])).exit_code == 0
    move_clock(24h * 15 + 12h)
    expect run_command("{collector} --once", input: sign_up(2, "bo", ["amex"])).exit_code == 0
    move_clock(24h * 15 + 12h)

    output = run_despite_faults("{collector} --once", action(3, "bo", "change_plan", "premium"))
    expect Peers.payments.size == 4 and receipts(output).size == 2
  })
}

test "whatever fails, each gift counts once" {
  with_bank(() => {
    expect run_command("{collector} --once", input: sign_up(1, "ann", ["visa"])).exit_code == 0
    output = run_despite_faults(
      "{collector} --once",
      action(2, "ann", "give_days", days: 3) + action(3, "ann", "give_days", days: 2),
    )
    expect Set.of(output.lines().filter(line => line.contains("days_given"))).size == 2

    april = run_command("{collector} --once --now 2027-04-06T00:00:00Z")
    expect april.stdout.contains(`"starts":"2027-04-05T09:00`) and Peers.payments.size == 2
  })
}

test "through a flaky service, a crowd that shares cards pays once each" (_run: u8) {
  with_bank(() => {
    set_peer("bank", :flaky(40))
    input = List<Text>.filled_by(12, at => sign_up(at + 1, "c{at}", ["closed", "card{at % 4}"]))
    process = start_command(collector)
    process.type_text(input.join(""))
    wait(2m)
    set_peer("bank", :ok)
    wait(6m)
    expect Peers.payments.size == 12 and receipts(process.stdout()).size == 12
  })
}

// ## Stopping

test "at a signal, the calls under way are finished and no more are started" {
  with_bank(() => {
    set_peer("bank", :slow(8s))
    process = start_command("{collector} --in-flight 2")
    process.type_text(crowd(5))
    wait(1s)
    process.signal(each(:term, :int))
    expect process.wait_for_exit(10s) == 0
    expect Peers.call_times.size == 2 and receipts(process.stdout()).size == 2

    // Nothing is left to resolve, or to announce again.
    expect receipts(run_command("{collector} --once").stdout).size == 3
      and Peers.call_times.size == 5
  })
}

test "an idle collector exits at a signal" {
  with_bank(() => {
    process = start_command(collector)
    process.type_text(sign_up(1, "ann", ["good"]))
    wait(1s)
    expect receipts(process.stdout()).size == 1
    wait(1s)
    process.signal(each(:term, :int))
    expect process.wait_for_exit(1s) == 0
  })
}

test "a signal isn't lost while the collector is stuck with a full inbox" {
  with_bank(() => {
    process = start_command("{collector} --rate 1")
    wait(1s)
    set_disk_fault(:slow(8s))
    process.type_text(crowd(50))
    wait(1s)
    set_disk_fault(:ok)
    process.type_text(backlog(2500))
    wait(1s)
    process.signal(:term)
    expect process.wait_for_exit(30s) == 0 and Peers.call_times.size == 1
  })
}

test "whatever the collector is stuck on at a signal, it chooses no more calls and exits with 0" {
  with_bank(() => {
    expect run_command("{collector} --once", input: crowd(3)).exit_code == 0
    stall = each(2s, 8s)
    is_running = each(false, true)
    if not is_running {
      move_clock(24h * 31)
      set_disk_fault(:slow(stall))
    }

    process = start_command(collector)
    if is_running {
      wait(1s)
      set_disk_fault(:slow(stall))
      process.type_text(action(4, "stranger", "cancel"))
    }

    wait(500ms)
    set_disk_fault(:ok)
    move_clock(24h * 31)
    process.type_text(backlog(each(0, 1024, 2500)))
    if each(false, true) { process.close_input() }
    wait(500ms)
    process.signal(:term)
    expect process.wait_for_exit(10s) == 0 and Peers.call_times.size == 3
  })
}

test "notices that couldn't be printed come out in the next run" {
  with_bank(() => {
    set_peer("bank", :slow(2s))
    process = start_command(collector)
    process.type_text(sign_up(1, "ann", ["visa"]))
    wait(1s)
    process.close_output()
    expect process.wait_for_exit(10s) == 1
    expect diary(run_command("{collector} --once").stdout, "ann")
      == ["0 access_granted", "0 access_granted", "0 receipt"]  // The first has a spare copy.
  })
}
