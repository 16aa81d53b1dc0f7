// Keeps calls within what the payment service can take.
import rate_limit { Window, WindowLimit }

pub type Rate = Int where 1 <= it <= 1_000_000
pub type InFlight = Int where 1 <= it <= 1000

pub type Pacer {
  limit: WindowLimit,
  window: Window = Window.new(),
  max_in_flight: InFlight,
  pub readonly in_flight: Size = 0,
  paused_until: MonotonicTime,
} where in_flight <= max_in_flight

pub fn Pacer.new(per_second: Rate, max_in_flight: InFlight, now: MonotonicTime) -> Pacer {
  Pacer { limit: WindowLimit { n: per_second, per: 1s }, max_in_flight, paused_until: now }
}

// Returns how many calls may start. That many still may at any later time, until one starts or
// ends.
pub fn Pacer.room(self, now: MonotonicTime) -> Int {
  if now < @paused_until { return 0 }
  min(@max_in_flight - @in_flight, @window.remaining(@limit, now))
}

// Returns how long it will be until there's room, or `forever` if a call has to end first.
pub fn Pacer.time_until_room(self, now: MonotonicTime) -> Duration {
  if @in_flight == @max_in_flight { return forever }
  if now < @paused_until { return @paused_until - now }
  if @room(now) > 0 { 0s } else { @window.time_until_refill(@limit, now) }
}

pub fn Pacer.start_call(edit self, now: MonotonicTime) {
  if @window.try_take(@limit, now) is not :allowed { panic("a call needs room") }
  @in_flight += 1
}

pub fn Pacer.end_call(edit self, pause: Duration, now: MonotonicTime) {
  @in_flight -= 1
  @paused_until = max(@paused_until, now + pause)
}
