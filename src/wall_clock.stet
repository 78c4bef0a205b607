// The time, as heartbeats and schedules count it.
import ./spans { Second }

pub fn now() -> Second { second_of(Clock.now()) }

pub fn second_of(moment: Moment) -> Second {
  Second.of(moment.seconds()) else panic("the clock is set to a year from 1970 to 9999")
}
