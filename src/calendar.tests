import ./samples { on, walk_period }

test "a whole period has its months' real days, and a short month uses its last day" {
  expect whole_period(on("2027-01-31"), 1) == Period { billing_day: 31, days: 28, whole_days: 28 }
  expect whole_period(on("2028-01-31"), 1).days == 29
  expect whole_period(on("2100-01-31"), 1).days == 28
  expect whole_period(on("2028-02-29"), 12).days == 365
  expect whole_period(on("2000-01-01"), 1200).days == 36_525
}

test "a short month's last day counts as the billing day" {
  expect rest_of_period(on("2027-02-28"), 1, 31)
    == Period { billing_day: 31, days: 31, whole_days: 31 }
}

test "a period that starts off its billing day is the rest of a whole one" {
  expect rest_of_period(on("2027-03-10"), 1, 25)
    == Period { billing_day: 25, days: 15, whole_days: 28 }
  expect rest_of_period(on("2028-03-10"), 12, 25)
    == Period { billing_day: 25, days: 352, whole_days: 366 }
}

test "a period may run past either end of a cycle, or past the year 9999" {
  expect whole_period(on(each("1969-12-31", "2369-12-31", "9999-12-31")), 1).days == 31
  expect rest_of_period(on(each("1970-01-01", "2370-01-01")), 1, 2).days == 1
}

test "the longest period fits, wherever in the cycle it starts" {
  for days in 0..days_per_cycle {
    for billing_day in [Day(1), 29, 31] {
      period = rest_of_period(Moment.epoch() + day * days, 1200, billing_day)
      expect period.whole_days >= 36_524
    }
  }
}

type TestedDay = Int where -700_000 <= it <= 2_890_000
type MicroOfDay = Int where 0 <= it < 86_400_000_000

test "a period is what you get by walking the calendar a day at a time" (
  start_day: TestedDay,
  micro: MicroOfDay,
  months: PeriodMonths,
  billing_day: Day,
) {
  start = Moment.epoch() + day * start_day + 1us * micro
  (began, ends) = walk_period(start, months, billing_day)
  expect rest_of_period(start, months, billing_day) == Period {
    billing_day,
    days: Days((ends - start) / day),
    whole_days: Days((ends - began) / day),
  }
}
