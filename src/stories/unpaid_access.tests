// Customers who never run out of cards, and the ten declines that move their bills on.
import server/scenarios { Peers, move_clock, run_command, wait, write_file }
import /src/main { with_bank }
import /src/samples { on }
import ./helpers/bank { Bank }
import ./helpers/input { action }
import ./helpers/output { diary, receipts, summary }
import ./helpers/runs { Run, collector, start_with }

with scenarios
with Peers = Bank.new()

fn junk_cards(count: Int) -> List<Str> { junk_names.first_items(count).map(name => name[..]) }

const junk_names = List<Text>.filled_by(150, at => "junk{at}")

// From five seconds before a deadline, Bo gives one or two cards each second, or 150 just once.
fn Run.keep_giving_cards(self, deadline: Moment) {
  (cards, times) = each((1, 40), (2, 40), (150, 1))
  move_clock(deadline - 5s - @now())
  for at in 0..times {
    @send(action(2 + at, "bo", "set_cards", cards: junk_cards(cards)))
  }

  wait(1m)
}

test "rejected cards that keep coming don't put off a suspension" {
  with_bank(() => {
    run = start_with("bo", "monthly_premium", "2027-03-01", junk_cards(1))
    run.go_to("2027-03-05")
    for date in ["03-08", "03-09", "03-13", "03-14"] { run.go_to("2027-{date}") }
    promised = run.time_in("payment_overdue", "access_ends") else panic("he's overdue")
    run.keep_giving_cards(promised)
    expect run.time_in("access_suspended", "at") is some(at) and promised <= at < promised + 30s
  })
}

test "rejected cards that keep coming don't put off the start of a grace period" {
  with_bank(() => {
    run = start_with("bo", "monthly_premium", "2027-03-01", junk_cards(1))
    run.go_to("2027-03-05")
    ends = run.time_in("trial_ending", "ends") else panic("he has been reminded")
    run.keep_giving_cards(ends)
    expect run.time_in("payment_overdue", "at") is some(at) and ends <= at < ends + 30s
  })
}

test "a bill is overdue at its tenth decline, and the remaining cards are still tried" {
  with_bank(() => {
    bad_cards = each(9, 10, 12)
    var run = start_with("bo", "monthly_premium", "2027-03-01", junk_cards(bad_cards) + ["good"])
    run.go_to("2027-03-05")
    move_clock(on("2027-03-08") - run.now())
    run.send(action(2, "stranger", "cancel"))
    wait(10s)
    if each(false, true) { run.restart() }
    wait(1m)

    var expected = List<Text>.filled(bad_cards, "7 declined")
    if bad_cards >= 10 { expected.insert(10, "7 payment_overdue") }
    expect diary(run.output(), "bo")[2..] == expected + ["7 receipt"]
    expect run.periods() == ["1800 2027-03-08 2027-04-08"]
  })
}

// A version from before accounts were reshaped wrote this, and the lines between its
// snapshot and its last have been left out. Kim's trial ended on March 8, with twelve junk cards
// and a good one. Six were declined, and the seventh's charge is rejected but not yet resolved.
const six_declines: [u8] = embed "journals/six_declines.txt"

test "an older journal's declines and its rejection count toward ten" {
  with_bank(() => {
    write_file("data/journal", six_declines)
    run = run_command("{collector} --once --now 2027-03-08T10:00:00Z")
    var expected = List<Text>.filled_by(6, at => "declined junk{6 + at} do_not_honor 1800")
    expected.insert(4, "payment_overdue")
    expect summary(run.stdout) == expected + ["receipt 1800"]
    expect receipts(run.stdout)[0].period() == "1800 2027-03-08 2027-04-08"
  })
}
