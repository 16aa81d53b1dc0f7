// Cards that never get an answer. These crowds are just large enough to use up a limit of one.
import server/scenarios { FakeResponse, Peers, run_command, start_command, wait }
import /src/main { with_bank }
import ./helpers/bank { Bank }
import ./helpers/input { crowd, sign_up }
import ./helpers/output { diary, summary }
import ./helpers/runs { collector, wait_minutes }

with scenarios
with Peers = Bank.new()

test "a renewal is charged, though earlier ones never get an answer" {
  with_bank(() => {
    input = crowd(160) + sign_up(161, "gus", ["visa"])
    expect run_command("{collector} --once", input: input).exit_code == 0
    Peers.fail_crowd(FakeResponse { status: 403 })
    process = start_command("{collector} --rate 1 --now 2027-04-01T00:00:00Z")
    wait_minutes(20)
    expect summary(process.stdout()) == ["receipt 900"]
    expect diary(process.stdout(), "gus") == ["31 receipt"]
  })
}

test "a signup is charged, though earlier ones' charges hang" {
  with_bank(() => {
    Peers.fail_crowd(FakeResponse { delay_ms: 11_000 })
    process = start_command("{collector} --in-flight 1")
    process.type_text(crowd(36))
    wait(30s)
    process.type_text(sign_up(37, "ann", ["visa"]))
    wait_minutes(15)
    expect diary(process.stdout(), "ann") == ["0 access_granted", "0 receipt"]
  })
}
