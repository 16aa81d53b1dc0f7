// Kills, power cuts, failing disks and lost calls.
import server/scenarios { Peers, move_clock, run_command, set_peer, start_command, wait }
import /src/main { with_bank }
import ./helpers/bank { Bank }
import ./helpers/input { action, sign_up }
import ./helpers/output { printed, receipts }
import ./helpers/runs { collector }

with scenarios
with Peers = Bank.new()

// Runs the collector under faults, and then again with the same input, as its sender would.
// Returns all that the two runs announced.
fn run_despite_faults(arguments: Str, input: Str) -> Text {
  first = simulate(() => run_command(arguments, input: input))
  wait(1m)
  second = run_command(arguments, input: input)
  expect second.exit_code == 0

  // A kill may cut the last line short.
  output = "{first.stdout}\n{second.stdout}".lines().filter(line => line.ends_with("}")).join("\n")

  // A notice may be repeated, but it's the same each time, and none is missing.
  var by_number = Map<Int, Text>()
  for notice in printed(output) {
    expect by_number.get_or_insert(notice.int("number"), notice.line) == notice.line
  }

  numbers = by_number.keys()
  expect (numbers.max() else 0) - (numbers.min() else 1) + 1 == numbers.size
  output
}

test "whatever fails, each signup pays once and gets its receipt" {
  with_bank(() => {
    input = sign_up(1, "ann", ["closed", "visa"]) + sign_up(2, "bo", ["closed", "amex"])
    output = run_despite_faults("{collector} --once", input)
    expect Peers.payments.size == 2 and receipts(output).size == 2
  })
}

test "whatever fails, a rejected card gives way to its backup" {
  with_bank(() => {
    output = run_despite_faults("{collector} --once", sign_up(1, "ann", ["junk", "good"]))
    expect Peers.payments.size == 1 and receipts(output).size == 1
  })
}

test "whatever fails, a renewal and an upgrade are each paid for once" {
  with_bank(() => {
    expect run_command("{collector} --once", input: sign_up(1, "ann", ["visa"])).exit_code == 0
    move_clock(24h * 15 + 12h)
    expect run_command("{collector} --once", input: sign_up(2, "bo", ["amex"])).exit_code == 0
    move_clock(24h * 15 + 12h)

    output = run_despite_faults("{collector} --once", action(3, "bo", "change_plan", "premium"))
    expect Peers.payments.size == 4 and receipts(output).size == 2
  })
}

test "whatever fails, each gift counts once" {
  with_bank(() => {
    expect run_command("{collector} --once", input: sign_up(1, "ann", ["visa"])).exit_code == 0
    output = run_despite_faults(
      "{collector} --once",
      action(2, "ann", "give_days", days: 3) + action(3, "ann", "give_days", days: 2),
    )
    expect Set.of(output.lines().filter(line => line.contains("days_given"))).size == 2

    april = run_command("{collector} --once --now 2027-04-06T00:00:00Z")
    expect april.stdout.contains(`"starts":"2027-04-05T09:00`) and Peers.payments.size == 2
  })
}

test "through a flaky service, a crowd that shares cards pays once each" (_run: u8) {
  with_bank(() => {
    set_peer("bank", :flaky(40))
    input = List<Text>.filled_by(12, at => sign_up(at + 1, "c{at}", ["closed", "card{at % 4}"]))
    process = start_command(collector)
    process.type_text(input.join(""))
    wait(2m)
    set_peer("bank", :ok)
    wait(6m)
    expect Peers.payments.size == 12 and receipts(process.stdout()).size == 12
  })
}
