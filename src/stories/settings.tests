// The command line, the data folder and the plans file.
import server/scenarios { Peers, run_command, start_command, wait, write_file }
import /src/main { with_bank }
import ./helpers/bank { Bank, has_paid }
import ./helpers/input { sign_up }
import ./helpers/runs { collector }

with scenarios
with Peers = Bank.new()

test "a bad setting stops it from starting" {
  with_bank(() => {
    arguments = each(
      "--plans missing.json --data data",
      "{collector} --rate 0",
      "PAYMENTS_URL=nowhere {collector}",
    )
    run = run_command(arguments)
    expect run.exit_code == 2 and run.stdout == ""
  })
}

test "two collectors can't share a folder" {
  with_bank(() => {
    _ = start_command(collector)
    wait(1s)
    second = run_command(collector)
    expect second.exit_code == 1 and second.stderr.contains("another collector")
  })
}

// ## The plans file

test "a plan needs either days or from 1 to 1,200 months" {
  with_bank(() => {
    (length, exit_code) = each(
      (`,"days":30,"months":1`, 2),
      ("", 2),
      (`,"months":0`, 2),
      (`,"months":1201`, 2),
      (`,"months":1200`, 0),
    )
    write_file("plans.json", "\{\"plans\":[\{\"name\":\"basic\",\"cents\":900{length}}]}")
    run = run_command("{collector} --once", input: sign_up(1, "ann", ["visa"]))
    expect run.exit_code == exit_code and has_paid("ann") == (exit_code == 0)
  })
}

// Returns what the collector says of a plan with this value in one of its fields.
fn complaint_about(field: Str, value: Int) -> Text {
  others = match field {
    "cents" => `"days":30`
    "trial_days" => `"cents":900,"days":30`
    else => `"cents":900`
  }

  write_file("plans.json", "\{\"plans\":[\{\"name\":\"basic\",{others},\"{field}\":{value}}]}")
  run = run_command("{collector} --once")
  expect run.exit_code == if run.stderr.is_empty() { 0 } else { 2 }
  copy run.stderr.trim().trim_prefix(`collector: "plans.json":1: `)
}

test "a count that's negative or over 65,535 is told its real range" {
  with_bank(() => {
    expect complaint_about("days", each(-1, 65_566)) == "days must be 1 to 36500"
    expect complaint_about("months", each(-1, 65_537)) == "months must be 1 to 1200"
    expect complaint_about("trial_days", each(-1, 65_536)) == "trial_days must be 0 to 36500"
  })
}

test "any number in a plan is taken if it's in its range, and is told that range if not" (
  drawn: Int,
) {
  with_bank(() => {
    for (field, low, high) in [
      ("cents", 0, 100_000_000_000),
      ("days", 1, 36_500),
      ("months", 1, 1200),
      ("trial_days", 0, 36_500),
    ] {
      for value in [drawn, low - 1, low, high, high + 1] {
        expect complaint_about(field, value)
          == if low <= value <= high { "" } else { "{field} must be {low} to {high}" }
      }
    }
  })
}
