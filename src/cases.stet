// A seat's case is all that its line in a report depends on, apart from the reader and the time.
import ./assessment { assess, Assessment }
import ./evidence { Evidence }
import ./policy { Policy }
import ./schedule { Schedule }
import ./spans { Second }
import ./tally { Tally }

pub data Case { room_schedule: Schedule, evidence: Evidence }

pub fn Case.tally(self, now: Second) -> Tally { Tally.of(@room_schedule, @evidence, now) }

pub fn Case.assess(self, policy: Policy, now: Second) -> Assessment {
  assess(@room_schedule, @evidence, policy, now)
}
