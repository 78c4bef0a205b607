// A supervisor's rule for turning lost seconds into extra minutes.

pub type Seconds = Int where 0 <= it <= 86_400
pub type Minutes = Int where 1 <= it <= 1_440

// The defaults give back every second, rounded up to a whole minute.
pub data Policy {
  threshold: Seconds = 0,  // A smaller total loss earns nothing.
  step: Minutes = 1,       // Extra time is rounded up to a multiple of this.
  cap: Minutes = 1_440,    // No more than this is suggested.
}

// Returns the minutes that a loss earns, before the cap.
pub fn Policy.minutes_earned(self, lost_seconds: Int) -> Int {
  require lost_seconds >= 0
  claim if lost_seconds < @threshold { result == 0 }

  // Otherwise it's the fewest whole steps that give back all that was lost.
  claim if lost_seconds >= @threshold {
    result % @step == 0 and (result - @step) * 60 < lost_seconds <= result * 60
  }

  if lost_seconds < @threshold { 0 } else { lost_seconds.ceil_div(@step * 60) * @step }
}

expect Policy {}.minutes_earned(0) == 0
expect Policy {}.minutes_earned(each(1, 60)) == 1
expect Policy { threshold: 90, step: 5 }.minutes_earned(89) == 0
expect Policy { threshold: 90, step: 5 }.minutes_earned(each(90, 300)) == 5
expect Policy { threshold: 90, step: 5 }.minutes_earned(301) == 10
