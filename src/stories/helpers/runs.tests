// Starts the collector, and moves its clock.
import json
import server/scenarios { HostProcess, move_clock, start_command, wait, write_file }
import /src/plans { Plan }
import /src/samples { on }
import ./input { action }
import ./output { printed, receipts, summary }

with scenarios

pub const collector = "--plans plans.json --data data"

pub fn plans_file(offered: [Plan]) -> Text {
  objects = offered.map(plan => {
    var object = json.object().put("name", plan.name).put("cents", plan.cents)
    if plan.days is some(days) { object = object.put("days", days) }
    if plan.months is some(months) { object = object.put("months", months) }
    if plan.trial_days > 0 { object = object.put("trial_days", plan.trial_days) }
    object.finish()
  })

  json.object().raw_list("plans", objects).finish()
}

// Changes the plans file, which has all the sample plans until then. It's read at the next start.
pub fn offer_only(offered: [Plan]) { write_file("plans.json", plans_file(offered)) }

// One long wait would move the clock in jumps, with no calls between them.
pub fn wait_minutes(minutes: Int) {
  for _ in 0..minutes { wait(1m) }
}

pub fn wait_days(days: Int) {
  for _ in 0..days { wait(24h, jumps: 4) }
}

// A collector that's left running while the test moves its clock.
pub type Run {
  pub readonly process: HostProcess,
  clock_offset: Duration,
  earlier_output: Text = "",
}

pub fn start_on(date: Str) -> Run {
  clock_offset = on(date) - Clock.now()
  Run { process: start_command("{collector} --now {on(date)}"), clock_offset }
}

// Starts on this date, and signs a customer up as the first action.
pub fn start_with(customer: Str, plan: Str, date: Str, cards: [Str] = ["visa"]) -> Run {
  run = start_on(date)
  run.send(action(1, customer, "sign_up", plan, cards))
  run
}

pub fn Run.now(self) -> Moment { Clock.now() + @clock_offset }

pub fn Run.send(self, line: Str) {
  @process.type_text(line)
  wait(1s)
}

// Moves on to soon after 09:00 on this date, and lets the collector do what's due.
pub fn Run.go_to(self, date: Str) {
  move_clock(on(date) - @now())
  wait(2m)
}

pub fn Run.restart(edit self) { @stop_until(@now()) }

// Stops the collector, and starts it again at this time.
pub fn Run.stop_until(edit self, time: Moment) {
  @process.signal(:term)
  expect @process.wait_for_exit(20s) == 0
  @earlier_output += @process.stdout()
  if time > @now() { move_clock(time - @now()) }
  @process = start_command("{collector} --now {@now()}")
  wait(1s)
}

pub fn Run.output(self) -> Text { @earlier_output + @process.stdout() }

pub fn Run.periods(self) -> List<Text> { receipts(@output()).map(receipt => receipt.period()) }

// Sends a line, and returns a summary of the notices that it brings.
pub fn Run.answers_to(self, line: Str) -> List<Text> {
  seen = @output().size
  @send(line)
  summary(@output()[seen..])
}

// Returns a time from the first notice of this type.
pub fn Run.time_in(self, kind: Str, field: Str) -> Moment? {
  notices = printed(@output())
  (try notices.first_where(notice => notice.kind() == kind)).time(field)
}
