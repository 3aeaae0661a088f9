// A style that a climber is resting. It's sore for the days that she gave, and then easing.

pub type Days = Int where 1 <= it <= 90

const day = 24h
const longest_easing = 14 * day
const easing_moves = 12
const easing_after_moves = 12h  // so that one warm-up can't clear her for that same visit

pub data Soreness {
  marked_at: Moment,
  days: Days,
  moves_held: Size = 0,          // in this style, while it was easing
  completed_at: Moment? = none,  // the time of the report that completed those moves
}

// Each has the time that's left of it.
pub type Stage = sore(Duration) | easing(Duration)

// Returns none once both stages are over.
pub fn Soreness.stage(self, now: Moment) -> Stage? {
  sore_for = @days * day - (now - @marked_at)
  if sore_for > 0s and @moves_left() > 0 { return :sore(sore_for) }

  var easing_for = sore_for + longest_easing
  if @moves_left() == 0 {
    // An earlier version saved no time, and ended the easing at once.
    completed_at = try @completed_at
    easing_for = min(easing_for, easing_after_moves - (now - completed_at))
  }

  if easing_for > 0s { :easing(easing_for) } else { none }
}

pub fn Soreness.moves_left(self) -> Int { max(easing_moves - @moves_held, 0) }

// Counts moves that she has just held in this style, if it's easing.
pub fn Soreness.count_moves(edit self, held: Size, now: Moment) {
  if @stage(now) is not some(:easing(_)) { return }
  if 0 < @moves_left() <= held { @completed_at = now }
  @moves_held += held
}
