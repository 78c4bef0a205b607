// The time, as heartbeats and schedules count it.
import ./spans { Second }

pub fn now() -> Second {
  Second.of(Clock.now().seconds()) else panic("the clock is set to a year from 1970 to 9999")
}
