// Keeps calls within what the payment service can take, and keeps room for a signup.
//
// A call can't be taken back once it has started. So debts never get the last of the calls in
// flight, or the last call of a second, and while they have any of the rest, only a signup does.
import rate_limit { Window, WindowLimit }
import ./charges { Customer, Priority }

pub type Rate = Int where 1 <= it <= 1_000_000
pub type InFlight = Int where 1 <= it <= 1000

pub type Pacer {
  limit: WindowLimit,
  window: Window = Window.new(),
  max_in_flight: InFlight,
  in_flight: Map<Customer, Priority> = Map(),
  unsent: Size = 0,                  // calls that have started, but aren't in `window` yet
  debts_count_until: MonotonicTime,  // when the latest debt's call stops counting toward the rate
  paused_until: MonotonicTime,
} where in_flight.size <= max_in_flight
  // If a debt's call is among those that leave no room, so is a signup's.
  claim if @in_flight.size == @max_in_flight and @max_in_flight > 1 and @has_in_flight(:debt) {
    @has_in_flight(:signup)
  }

spec fn Pacer.has_in_flight(self, priority: Priority) -> Bool {
  any _, other in @in_flight { other == priority }
}

pub fn Pacer.new(per_second: Rate, max_in_flight: InFlight, now: MonotonicTime) -> Pacer {
  Pacer {
    limit: WindowLimit { n: per_second, per: 1s },
    max_in_flight,
    debts_count_until: now,
    paused_until: now,
  }
}

pub fn Pacer.is_idle(self) -> Bool { @in_flight.is_empty() }

// Whether a call of this priority may start.
pub fn Pacer.has_room(self, priority: Priority, now: MonotonicTime) -> Bool {
  // A signup can have whatever the limits allow, and nobody can have more.
  claim if priority is :signup or result {
    result
      == (now >= @paused_until
        and @in_flight.size < @max_in_flight
        and @unsent < @window.remaining(@limit, now))
  }

  now >= @paused_until and @has_slot(priority) and @is_within_rate(priority, now)
}

fn Pacer.has_slot(self, priority: Priority) -> Bool {
  free = @max_in_flight - @in_flight.size
  if free != 1 or @max_in_flight == 1 { return free > 0 }
  may_take_last(priority, do_debts_have_any: @in_flight.any((_, other) => other is :debt))
}

fn Pacer.is_within_rate(self, priority: Priority, now: MonotonicTime) -> Bool {
  left = @window.remaining(@limit, now) - @unsent
  if left != 1 or @limit.n == 1 { return left > 0 }
  may_take_last(priority, do_debts_have_any: now < @debts_count_until)
}

table may_take_last(priority: Priority, do_debts_have_any: Bool) -> Bool {
  :signup                  | _     => true
  :plan_change or :renewal | false => true
  _                        | _     => false
}

// Returns how long to wait before asking for room again, or `forever` if a call has to end first.
pub fn Pacer.time_until_room(self, priority: Priority, now: MonotonicTime) -> Duration {
  if not @has_slot(priority) { return forever }
  if now < @paused_until { return @paused_until - now }
  if @is_within_rate(priority, now) { 0s } else { @window.time_until_refill(@limit, now) }
}

pub fn Pacer.start_call(edit self, customer: Customer, priority: Priority, now: MonotonicTime) {
  proved require @has_room(priority, now)

  // The call counts toward both limits.
  claim @in_flight.get(customer) == priority and @unsent == old @unsent + 1

  // A debt's call leaves room for a signup's.
  claim if priority is :debt and @max_in_flight > 1 and @limit.n > 1 { @has_room(:signup, now) }

  @in_flight[customer] = priority
  @unsent += 1
  if priority is :debt { @debts_count_until = now + @limit.per }
}

// A call counts toward the rate from when it's sent, since saving it may have taken a while.
pub fn Pacer.send_call(edit self, now: MonotonicTime) {
  if @window.try_take(@limit, now) is not :allowed { panic("a call needs room") }
  @unsent -= 1
}

pub fn Pacer.end_call(edit self, customer: Customer, pause: Duration, now: MonotonicTime) {
  @in_flight.swap_remove(customer)
  @paused_until = max(@paused_until, now + pause)
}
