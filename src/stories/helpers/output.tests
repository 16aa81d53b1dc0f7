// Reads what the collector has printed. It goes by the names in the JSON, as any other reader has
// to, and not by the program's own types.
import json
import time

// One line of the output.
pub type Printed { pub readonly line: Text, fields: json.Doc }

pub fn printed(output: Str) -> List<Printed> {
  output.lines().map(line => Printed { line, fields: json.parse(line) })
}

pub fn Printed.text(self, field: Str) -> Text { @fields.at(field).text() }
pub fn Printed.int(self, field: Str) -> Int { @fields.at(field).int() }
pub fn Printed.kind(self) -> Text { @text("type") }

pub fn Printed.time(self, field: Str) -> Moment {
  time.parse(@text(field)) else panic("that's no time")
}

pub fn Printed.is_for(self, customer: Str) -> Bool { @fields.at("customer").opt_text() == customer }

// Returns its type and the fields that matter most, with times to the minute.
pub fn Printed.summary(self) -> Text {
  match @kind() {
    "receipt" => "receipt {@int("charged")}"
    "declined" => "declined {@text("card")} {@text("reason")} {@int("cents")}"
    "trial_ending" => "trial_ending {@text("ends")[..16]}"
    "days_given" => "days_given {@int("days")} {@text("ends")[..16]}"
    "subscription_ended" | "action_refused" => "{@kind()} {@text("reason")}"
    else => @kind()
  }
}

pub fn summary(output: Str) -> List<Text> { printed(output).map(notice => notice.summary()) }

// Returns a customer's notices as "day type", with days counted from March 1. It leaves out the
// answers to actions.
pub fn diary(output: Str, customer: Str) -> List<Text> {
  march_1 = time.Date { year: 2027, month: 3, day: 1 }
  printed(output)
    .filter(notice => notice.is_for(customer) and not notice.kind().starts_with("action_"))
    .map(notice => "{time.days_between(march_1, time.date(notice.time("at")))} {notice.kind()}")
}

// Returns the receipts, and leaves out any that's printed again.
pub fn receipts(output: Str) -> List<Printed> {
  var seen = Set<Text>()
  printed(output).filter(notice => notice.kind() == "receipt" and seen.add(notice.line))
}

// Returns a receipt as "cents starts ends", with the amount charged and the period's dates.
pub fn Printed.period(self) -> Text {
  (starts, ends) = (@text("starts"), @text("ends"))
  expect starts[10..] == ends[10..]  // the time of day
  "{@int("charged")} {starts[..10]} {ends[..10]}"
}
