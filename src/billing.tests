import ./samples { basic, monthly, on, on_day, premium, yearly }

test "credit is for whole unused days" {
  term = Term.paid_from(on_day(0), basic)
  expect term.unused_credit(on_day(0)) == 900
  expect term.unused_credit(on_day(0) + 1ms) == 870
  expect term.unused_credit(on_day(10)) == 600
  expect term.unused_credit(on_day(29) + 1ms) == 0
  expect term.unused_credit(on_day(400)) == 0
}

test "credit is rounded down" {
  expect Term.paid_from(on_day(0), yearly).unused_credit(on_day(364)) == 24
}

test "credit for a month goes by its real number of days" {
  expect Term.paid_from(on("2027-02-01"), monthly).unused_credit(on("2027-02-15")) == 450
  expect Term.paid_from(on("2027-03-01"), monthly).unused_credit(on("2027-03-01")) == 900
  expect Term.paid_from(on("2027-03-01"), monthly).unused_credit(on("2027-03-18")) == 406
}

test "a clock that's set back earns no more than was paid" {
  expect Term.paid_from(on_day(0), basic).unused_credit(on_day(-100)) == 900
}

test "a trial earns no credit" {
  expect Term { plan: each(premium, monthly), ends: on_day(7), cents: 0 }.unused_credit(on_day(1))
    == 0
}

test "free days neither earn credit nor change it" {
  term = Term.paid_from(on_day(0), basic).with_free_days(90).with_free_days(5)
  expect term.starts() == on_day(0) and term.ends == on_day(125)
  expect term.unused_credit(on_day(0)) == 900
  expect term.unused_credit(on_day(10)) == 600
  expect term.unused_credit(on_day(29) + 1ms) == 0
  expect term.unused_credit(on_day(40)) == 0
}

test "an upgrade is charged less the credit" {
  expect quote(premium, Term.paid_from(on_day(0), basic), 50, on_day(10))
    == Quote { plan: premium, credit_used: 650, to_charge: 1150, credit_left: 0 }
}

test "a downgrade carries over the credit that it doesn't need" {
  expect quote(basic, Term.paid_from(on_day(0), premium), 0, on_day(10))
    == Quote { plan: basic, credit_used: 900, to_charge: 0, credit_left: 300 }
}
