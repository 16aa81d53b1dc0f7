// Reading actions: bad lines, their `seq`, and a backlog of them.
import server/scenarios { Peers, move_clock, run_command, set_disk_fault, start_command, wait }
import /src/main { with_bank }
import ./helpers/bank { Bank, has_paid }
import ./helpers/input { action, backlog, sign_up }
import ./helpers/output { diary, printed }
import ./helpers/runs { collector, start_on, start_with }

with scenarios
with Peers = Bank.new()

test "a line that can't be read is reported, and the rest are acted on" {
  with_bank(() => {
    run = run_command("{collector} --once", input: "\n\{\"seq\":1}\n" + sign_up(2, "ann", ["visa"]))
    report = printed(run.stdout)[0]
    expect report.kind() == "unreadable_line" and report.int("line") == 2
    expect run.exit_code == 0 and Peers.payments.size == 1
  })
}

// ## A mistaken `seq`

test "a seq that's far too high is refused, and the next cancellation counts" {
  with_bank(() => {
    var run = start_with("ann", "monthly", "2027-03-01")
    expect run.answers_to(action(1_803_891_600_000, each("stranger", "ann"), "cancel"))
      == ["action_refused seq_too_high"]
    run.restart()
    expect run.answers_to(action(2, "ann", "cancel")) == ["action_accepted"]
    expect run.answers_to(action(1_000_005, "ann", "set_cards")) == ["action_refused seq_too_high"]
    expect run.answers_to(action(1_000_004, "ann", "set_cards")) == ["action_accepted"]
    run.go_to("2027-04-01")
    expect diary(run.output(), "ann").last() == "31 subscription_ended" and Peers.calls.size == 1
  })
}

test "a seq that was too high is judged afresh when it's sent again" {
  with_bank(() => {
    run = start_with("fay", "monthly_premium", "2027-03-01")
    cancel = action(1_000_003, "fay", "cancel")
    expect run.answers_to(cancel) == ["action_refused seq_too_high"]
    expect run.answers_to(action(2, "fay", "set_cards", cards: ["amex"])) == ["action_accepted"]
    expect run.answers_to(cancel) == ["action_accepted"]
    expect run.answers_to(cancel) == ["action_skipped"]
    for date in ["2027-03-07", "2027-03-08"] { run.go_to(date) }
    expect diary(run.output(), "fay") == ["0 access_granted", "7 subscription_ended"]
    expect Peers.calls.is_empty()
  })
}

test "a new data folder's first seq can be as high as it likes" {
  with_bank(() => {
    (first, second) =
      each((1_803_891_600_000, 1_803_978_000_000), (Int.max_value() - 1, Int.max_value()))
    run = start_on("2027-03-01")
    expect run.answers_to(action(first, "ann", "sign_up", "monthly", ["visa"]))[0]
      == "action_accepted"
    expect run.answers_to(action(second, "ann", "cancel")) == ["action_accepted"]
  })
}

// ## Actions that are waiting to be read

test "a cancellation that's waiting when the collector starts is read before the renewal" {
  with_bank(() => {
    expect run_command("{collector} --once", input: sign_up(1, "ann", ["visa"])).exit_code == 0
    move_clock(24h * 31)
    process = start_command(collector, piped_input: action(2, "ann", "cancel").bytes)
    wait(1m)
    expect Peers.payments.size == 1 and diary(process.stdout(), "ann") == ["31 subscription_ended"]
  })
}

test "however many actions are waiting, they're all carried out before a charge is chosen" {
  with_bank(() => {
    expect run_command("{collector} --once", input: sign_up(1, "ann", ["visa"])).exit_code == 0
    input = sign_up(3, "bo", ["amex"])
      + backlog(each(0, 1020, 1021, 1022, 2500))
      + action(9001, "ann", "set_cards", cards: ["diners"])
      + action(9002, "bo", "cancel")

    // They pile up before it starts, or else while it's busy with a slow save.
    is_running = each(false, true)
    if not is_running { move_clock(24h * 31) }
    process = start_command(collector)
    if is_running {
      wait(1s)
      set_disk_fault(:slow(2s))
      process.type_text(action(2, "stranger", "cancel"))
      wait(1s)
      set_disk_fault(:ok)
      move_clock(24h * 31)
    }

    process.type_text(input)
    wait(5s)
    expect Peers.payments.map(paid => paid.customer) == ["ann", "ann"]
    expect process.stdout().contains(`"card":"diners"`)
  })
}

test "a signup is charged as soon as the waiting actions have been read" {
  with_bank(() => {
    process = start_command(collector)
    process.type_text(backlog(each(0, 5000)) + sign_up(9001, "hal", ["good"]))

    // If the lull comes during a save, another round follows anyway. Blank lines put it off until
    // the worker is asleep, as it would be with a fast disk.
    for _ in 0..each(0, 40) {
      wait(5ms)
      process.type_text("\n")
    }

    wait(800ms)
    expect has_paid("hal")
  })
}

test "a cancellation that comes during a slow save stops the next charge" {
  with_bank(() => {
    process = start_command("{collector} --rate 1")
    wait(1s)
    set_disk_fault(:slow(2s))
    process.type_text(sign_up(1, "ann", ["visa"]) + sign_up(2, "bo", ["amex"]))
    wait(1s)
    process.type_text(action(3, "bo", "cancel"))
    wait(2m)
    expect has_paid("ann") and not has_paid("bo")
  })
}

test "input that never has a lull only holds calls back for ten seconds" {
  with_bank(() => {
    process = start_command(collector)
    process.type_text(sign_up(1, "ann", ["visa"]))
    for at in 0..1300 {
      expect at > 1200 or not has_paid("ann")
      process.type_text(action(2 + at, "stranger", "cancel"))
      wait(8ms)
    }

    expect has_paid("ann")
  })
}
