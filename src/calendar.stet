// Counts the days of a billing period in calendar months, in UTC.
import time { Date, Day }
import ./plans { PeriodMonths }

pub const day = 24h

// The calendar repeats every 400 years.
const days_per_cycle = 146_097

// The longest period is 1,200 months.
pub type Days = u16 where 1 <= it <= 36_525

// The last `days` of a whole period, which has `whole_days` from one billing day to another. It's
// short if it doesn't start on a billing day.
pub data Period { billing_day: Day, days: Days, whole_days: Days } where days <= whole_days

pub fn Period.is_short(self) -> Bool { @days < @whole_days }

// Whether the calendar has a date for this time, in the years 1 to 9999.
pub spec fn has_date(moment: Moment) -> Bool {
  -719_162 * day.micros() <= moment.micros() < 2_932_897 * day.micros()
}

// Whether a time is on this day of its month, or on the last day of a month that's too short.
pub spec fn falls_on(moment: Moment, billing_day: Day) -> Bool {
  date = time.date(moment)
  date.day == min(billing_day, time.month_length(date.year, date.month))
}

pub spec fn month_number(moment: Moment) -> Int {
  time.date(moment).year * 12 + time.date(moment).month
}

// Whether it's what's left at `start` of so many months from the latest billing day.
pub spec fn Period.fits(self, start: Moment, months: PeriodMonths) -> Bool {
  ends = start + day * @days
  began = ends - day * @whole_days
  is_day_to_come = time.date(start).day < @billing_day and not falls_on(start, @billing_day)
  falls_on(began, @billing_day)
    and falls_on(ends, @billing_day)
    and month_number(began) == month_number(start) - (if is_day_to_come { 1 } else { 0 })
    and month_number(ends) == month_number(began) + months
    and @is_short() != falls_on(start, @billing_day)
}

// Returns a whole period, whose start sets the billing day.
pub fn whole_period(start: Moment, months: PeriodMonths) -> Period {
  claim not result.is_short()
  claim if has_date(start) and has_date(start + day * result.days) {
    result.billing_day == time.date(start).day and result.fits(start, months)
  }

  proof calendar_repeats(start, date_in_cycle(start), cycles_before(start))
  rest_of_period(start, months, date_in_cycle(start).day)
}

// Returns what's left at `start` of the period that began on the latest billing day.
pub fn rest_of_period(start: Moment, months: PeriodMonths, billing_day: Day) -> Period {
  claim result.billing_day == billing_day and result.whole_days >= 28
  claim if has_date(start) { result.is_short() != falls_on(start, billing_day) }
  claim if has_date(start) and has_date(start + day * result.days) { result.fits(start, months) }

  today = date_in_cycle(start)
  is_day_to_come = today.day < today.with_day(billing_day).day
  began = billing_date(today, if is_day_to_come { -1 } else { 0 }, billing_day)
  ends = billing_date(began, months, billing_day)

  spec cycles = cycles_before(start)
  spec end = start + day * time.days_between(today, ends)
  proof time.epoch_day_is_monotonic(today, began)
  proof time.epoch_day_is_monotonic(began, today)
  proof calendar_repeats(start, today, cycles)
  proof calendar_repeats(end, ends, cycles)
  proof calendar_repeats(end - day * time.days_between(began, ends), began, cycles)
  Period {
    billing_day,
    days: Days(time.days_between(today, ends)),
    whole_days: Days(time.days_between(began, ends)),
  }
}

// A month that's too short uses its last day.
fn billing_date(from: Date, months_later: Int, billing_day: Day) -> Date {
  date = from.plus_months(months_later) else panic("it's within a century of the cycle")
  date.with_day(billing_day)
}

// Returns the same date in the 400 years from 1970. A Date stops at the year 9999, and a payment
// has to get its period even if that ends later.
fn date_in_cycle(moment: Moment) -> Date {
  claim time.epoch_day(result) + days_per_cycle * cycles_before(moment) == day_number(moment)

  Date.from_day_number(moment.micros().floor_div(day.micros()).floor_mod(days_per_cycle))
}

spec fn day_number(moment: Moment) -> Int { moment.micros().floor_div(day.micros()) }
spec fn cycles_before(moment: Moment) -> Int { day_number(moment).floor_div(days_per_cycle) }

// Dates that are whole cycles apart differ only in their years.
proof fn calendar_repeats(moment: Moment, date: Date, cycles: Int) {
  claim if -719_528 <= day_number(moment) <= 2_932_896
      and day_number(moment) == time.epoch_day(date) + days_per_cycle * cycles {
    time.date(moment).year == date.year + 400 * cycles
      and time.date(moment).month == date.month
      and time.date(moment).day == date.day
      and time.month_length(time.date(moment).year, date.month)
        == time.month_length(date.year, date.month)
  }

  if not (-719_528 <= day_number(moment) <= 2_932_896) { return }
  if day_number(moment) != time.epoch_day(date) + days_per_cycle * cycles { return }
  year = date.year + 400 * cycles
  time.day_number_matches_epoch_day(date)
  prove time.is_leap_year(year) == time.is_leap_year(date.year)
  same = Date { year, month: date.month, day: date.day }
  time.day_number_matches_epoch_day(same)
  prove time.epoch_day(same) == day_number(moment)
}
