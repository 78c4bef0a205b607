// A supervisor's rule for turning lost seconds into extra minutes.

pub type Seconds = Int where 0 <= it <= 86_400
pub type Minutes = Int where 1 <= it <= 1_440

// The defaults give back every second, rounded up to a whole minute.
pub data Policy {
  threshold: Seconds = 0,  // A smaller total loss earns nothing.
  step: Minutes = 1,       // Extra time is rounded up to a multiple of this.
  cap: Minutes = 1_440,    // No more than this is suggested.
}
