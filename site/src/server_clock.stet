// The server's time, as the page knows it. The device only measures how long ago it was told.
import locale
import ../../src/clock

data HeardTime { told: Moment, heard_at: MonotonicTime }

fn HeardTime.at(self, instant: MonotonicTime) -> Moment { @told + (instant - @heard_at) }

// A reply may be this late, so one that's behind by no more doesn't set the clock back.
const usual_delay = 10s

var latest: HeardTime? = none

// For views, which can't call `now`.
var last_tick: Moment? = none

// The layout draws this with the result of `clock.now`, which is followed like any other query.
pub view ClockWatch(told: Moment) {
  task keep_time {
    restart on told

    heard_at = Clock.monotonic()
    expected = @latest?.at(heard_at) else told
    @latest = HeardTime {
      told: if 0s < expected - told <= usual_delay { expected } else { told },
      heard_at,
    }

    // The page hears nothing in an outage, but its clock goes on.
    loop {
      @last_tick = now()
      await sleep(5s)
    }
  }
}

fn last_heard() -> HeardTime { @latest else panic("the layout has had the time") }

pub fn now() -> Moment { last_heard().at(Clock.monotonic()) }

// Waits until the server next gives its time, and returns how far `now` was behind that. It can be
// hours, since a device may not count the time that it was asleep.
pub fn next_correction() -> Duration {
  earlier = last_heard()
  await until @latest != earlier
  later = last_heard()
  later.told - earlier.at(later.heard_at)
}

// Says "in 5 minutes" or "5 minutes ago". `is_past` is for something that has already happened.
pub view TimeFromNow(at: Moment, is_past: Bool = false) {
  // No task has run yet when the server draws the first screen.
  live told = Server.clock.now()
  live words = (@last_tick else @told).map(it => {
    locale.relative_time(if is_past { min(at, it) } else { at }, it)
  })

  <time datetime="{at}" title={locale.date_time(at)}>"{@words else ""}"</time>
}
