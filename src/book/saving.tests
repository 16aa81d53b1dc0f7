import /src/actions { SetCards }
import /src/samples { catalog, on_day }

test "a restored book resolves the charge that was under way, and still holds its card" {
  var book = Book.new(catalog)
  for customer in ["ann", "bo"] { book.sign_up(customer, ["family"], on_day(0)) }
  charge = book.next_charge(on_day(0))

  var again = restored([book.take_changes()], on_day(0))
  expect again.next_call(on_day(0)) == :resolve(charge) and again.next_call(on_day(0)) is none
}

test "a signup's second try is still a signup after a restart, and so is its backup" {
  var book = Book.new(catalog)
  book.sign_up("ann", [], on_day(0))
  ask(edit book, "ann", :set_cards(SetCards { cards: ["main", "backup"] }), on_day(1))
  for card in ["main", "backup"] {
    book = restored([book.take_changes()], on_day(1))
    expect book.waiting() == :signup
    expect book.settle(:declined(:try_later), on_day(1)).card == card
  }

  expect restored([book.take_changes()], on_day(2)).waiting() == :debt
}

test "a book isn't restored with two unanswered charges on one card" {
  entries = ["ann", "bo"].map(customer => {
    var book = Book.new(catalog)
    book.sign_up(customer, ["family"], on_day(0))
    _ = book.next_charge(on_day(0))
    book.take_changes()
  })

  expect restored(entries, on_day(0)) fails CardConflict { customer: "bo" }
}

test "what came due while the collector was stopped is announced as it's restored" {
  var book = Book.new(catalog)
  book.sign_up("ann", [], on_day(0))
  again = restored([book.take_changes()], on_day(28))
  expect again.last_news() is :subscription_ended(_) and again.has_changes()
}

test "wherever the clock is moved to, an unanswered charge is asked about within five minutes" (
  moved_by_minutes: i16,
  is_restarted: Bool,
) {
  var book = Book.new(catalog)
  book.sign_up("ann", ["visa"], on_day(100))
  charge = book.next_charge(on_day(100))
  book.end_call("ann", :silence, on_day(100))

  now = on_day(100) + 1m * Int(moved_by_minutes)
  if is_restarted { book = restored([book.take_changes()], now) }
  book.run_timers(now)
  book.run_timers(now + 5m)
  expect book.next_call(now + 5m) == :resolve(charge)
}

test "notices are kept until they've been announced" {
  var book = Book.new(catalog)
  book.sign_up("ann", ["visa"], on_day(0))
  first = book.take_changes()
  expect not book.has_changes() and restored([first], on_day(0)).outbox == book.outbox

  book.clear_outbox()
  expect book.has_changes()
  expect restored([first, book.take_changes()], on_day(0)).outbox.is_empty()
}

test "a snapshot has every account, however many entries that takes" {
  var book = Book.new(catalog)
  for number in 0..each(0, 1000, 1001) { book.sign_up("c{number}", ["card{number}"], on_day(0)) }
  again = restored(snapshot_of(edit book), on_day(0))
  expect again.accounts == book.accounts and again.outbox == book.outbox
  expect again.last_action == book.last_action
}
