test "a catalog is read from JSON" {
  catalog = json.decode<PlansFile>(`{"plans":[{"name":"basic","cents":900,"days":30}]}`).catalog()
  expect catalog.find("basic") == Plan { name: "basic", cents: 900, days: 30, trial_days: 0 }
  expect catalog.find("premium") is none
}

test "a plan that makes no sense is refused" {
  plans = each(
    `{"name":"basic","cents":-1,"days":30}`,
    `{"name":"basic","cents":900,"days":0}`,
    `{"name":"","cents":900,"days":30}`,
    `{"name":"basic","cents":900,"days":30},{"name":"basic","cents":100,"days":30}`,
  )
  expect json.try_decode<PlansFile>("\{\"plans\":[{plans}]\}") is none
}

fn next_months(taken: Plan, offered: Plan) -> PeriodMonths? {
  Catalog { plans: [offered] }.next_plan(taken).months
}

fn in_days(days: PeriodDays) -> Plan { Plan { name: "basic", cents: 900, days } }
fn in_months(months: PeriodMonths) -> Plan { Plan { name: "basic", cents: 1100, months } }

test "only 30 days become a month, and only 365 become a year" {
  expect next_months(in_days(30), in_months(1)) == 1
  expect next_months(in_days(365), in_months(12)) == 12
  expect next_months(in_days(each(28, 31, 365)), in_months(1)) is none
  expect next_months(in_days(each(30, 360, 366)), in_months(12)) is none
  expect next_months(in_days(30), Plan { ..in_months(1), name: "other" }) is none
  expect next_months(in_months(1), each(in_days(30), in_months(12))) == 1
}
