import ./samples { on_day }

fn none_closed() -> Set<Card> { Set() }

// Declines the only card as soon as it's ready, and returns how long it rested each time.
fn rests_after(reason: Decline) -> List<Duration> {
  var wallet = Wallet.of(["visa"]), now = on_day(0), rests = List<Duration>()
  loop {
    expect wallet.ready_card(none_closed(), now) == "visa"
    wallet.note_decline("visa", reason, now)
    retry = wallet.next_retry(none_closed()) else break
    expect wallet.ready_card(none_closed(), retry - 1ms) is none
    rests.push(retry - now)
    now = retry
  }

  expect wallet.ready_card(none_closed(), on_day(999)) is none
  rests
}

test "each reason has its own retries" {
  expect rests_after(:try_later) == [15m, 1h, 4h, 12h, 24h, 48h, 96h]
  expect rests_after(:insufficient_funds) == [48h, 96h, 168h, 168h]
  expect rests_after(:do_not_honor) == [24h, 120h]
  expect rests_after(:expired).is_empty() and rests_after(:closed).is_empty()
}

test "declines for one reason don't use up another's retries" {
  var wallet = Wallet.of(["visa"])
  for _ in 0..5 { wallet.note_decline("visa", :try_later, on_day(0)) }
  wallet.note_decline("visa", :insufficient_funds, on_day(1))
  expect wallet.next_retry(none_closed()) == on_day(3)
}

test "a backup is used while the main card rests" {
  var wallet = Wallet.of(["main", "backup"])
  wallet.note_decline("main", :insufficient_funds, on_day(0))
  expect wallet.ready_card(none_closed(), on_day(0)) == "backup"
  expect wallet.ready_card(none_closed(), on_day(2)) == "main"
}

test "a card that's listed twice gets no extra try" {
  var wallet = Wallet.of(["visa", "visa"])
  wallet.note_decline("visa", :do_not_honor, on_day(0))
  expect wallet.ready_card(none_closed(), on_day(0)) is none
}

test "a resting card isn't waited for once it's closed" {
  var wallet = Wallet.of(["visa"])
  wallet.note_decline("visa", :try_later, on_day(0))
  closed = Set<Card>.of(["visa"])
  expect wallet.next_retry(closed) is none and wallet.ready_card(closed, on_day(1)) is none
}

test "a new bill forgives every decline but an expiry" {
  var wallet = Wallet.of(["old", "empty"])
  wallet.note_decline("old", :expired, on_day(0))
  wallet.note_decline("empty", :insufficient_funds, on_day(0))
  wallet.forget_declines()
  expect wallet.ready_card(none_closed(), on_day(0)) == "empty"
}
