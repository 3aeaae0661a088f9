// A style that a climber is resting. It's sore for the days that she gave, and then easing.

pub type Days = Int where 1 <= it <= 90

const day = 24h
const longest_easing = 14 * day
const easing_moves = 12

pub data Soreness {
  marked_at: Moment,
  days: Days,
  moves_held: Size = 0,  // in this style, while it was easing
}

// Each has the time that's left of it.
pub type Stage = sore(Duration) | easing(Duration)

// Returns none once both stages are over.
pub fn Soreness.stage(self, now: Moment) -> Stage? {
  if @moves_left() <= 0 { return none }
  sore_for = @days * day - (now - @marked_at)
  if sore_for > 0s { return :sore(sore_for) }
  easing_for = sore_for + longest_easing
  if easing_for > 0s { :easing(easing_for) } else { none }
}

pub fn Soreness.moves_left(self) -> Int { easing_moves - @moves_held }
