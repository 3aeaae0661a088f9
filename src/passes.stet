// A climber's wish not to be offered one climb, for a while or for good.
import json { Json }

pub type Reason = busy | not_today | never_again
pub Reason is Json { never_again as "never" }

pub data Pass { reason: Reason, made_at: Moment }

// Returns none if the pass has no end.
pub fn Pass.time_left(self, now: Moment) -> Duration? {
  match @reason {
    :busy => 10m - (now - @made_at)
    :not_today => 12h - (now - @made_at)
    :never_again => none
  }
}

pub fn Pass.is_in_force(self, now: Moment) -> Bool {
  left = @time_left(now) else return true
  left > 0s
}
