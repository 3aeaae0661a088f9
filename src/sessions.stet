// One visit to the gym: how tired and how warm a climber is, and how many attempts she has made.
// Fatigue is measured in the points of ability that it takes away.
import ./falls { Fall }
import ./skills { Chance }

pub const warm_up_moves = 12

// A break this long undoes the warm-up.
const cooling_break = 30m

// A break this long ends the session.
const ending_break = 3h

// The longest rest has to be shorter than `cooling_break`, or resting would cost her the warm-up.
const max_pump = 150
const rested_pump = 10
const recovery_per_point = 10s

// One point of fatigue lasts all session for each `effort_per_wear` points of effort.
const effort_per_wear = 20
const max_wear = 100

pub type Pump = Int where 0 <= it <= max_pump

pub data Session {
  attempts: Size = 0,
  attempts_by_climb: Map<Text, Size> = Map(),
  moves_held: Size = 0,  // since she was last cold
  pump: Pump = 0,  // the fatigue that a rest takes away
  effort: Size = 0,  // the sum of all that she's done, which no rest takes away
  moves_fallen_on: Set<(Text, Int)> = Set(),  // by climb and move number
  last_fall: Fall? = none,  // unless she has topped a climb since
  is_first: Bool = false,  // It has her first attempt, so her abilities are still mostly a guess.
}

pub fn Session.fatigue(self) -> Int {
  claim result >= 0

  @pump + min(@effort / effort_per_wear, max_wear)
}

pub fn Session.is_warm(self) -> Bool { @moves_held >= warm_up_moves }

pub fn Session.is_rested(self) -> Bool { @pump <= rested_pump }

pub fn Session.rest_needed(self) -> Duration { recovery_per_point * max(@pump - rested_pump, 0) }

pub fn Session.attempts_on(self, climb_id: Str) -> Size { @attempts_by_climb.get(climb_id) else 0 }

pub fn Session.count_attempt(edit self, climb_id: Str) {
  @attempts += 1
  @attempts_by_climb[climb_id] = @attempts_on(climb_id) + 1
}

// The effort of trying a move that she's `margin` points stronger than. Even an easy move costs
// something, and she can't give more than everything to one that's far too hard.
fn effort_of_move(margin: Int) -> Size { (12 - margin / 15).clamp(2, 20) }

pub fn Session.tire(edit self, effort: Size) {
  @pump = min(@pump + effort, max_pump)
  @effort += effort
}

// For a move that she's `margin` points stronger than when she's fresh.
pub fn Session.chance_of_holding(self, margin: Int) -> Chance {
  skills.hold_chance(margin - @fatigue())
}

// Returns her chance of holding such a move, and tires her by it.
pub fn Session.try_move(edit self, margin: Int) -> Chance {
  chance = @chance_of_holding(margin)
  @tire(effort_of_move(margin))
  chance
}

// A change's time stands still while the clock is up to this far behind it, so even the attempt
// that she has just reported can seem this far in the future.
const max_clock_lag = 1m

// The session as it stands once she has been off the wall for `pause`. That's negative if the clock
// has been set back. Up to `max_clock_lag`, that counts as no time. Beyond it, nobody knows how
// long it's been, so she's taken to be tired and cold.
pub fn Session.after_break(self, pause: Duration) -> Session {
  claim result.pump <= @pump
  claim result.moves_held == if -1m <= pause < 30m { @moves_held } else { 0 }

  // A shorter break changes only her pump and her warm-up.
  claim if pause < 3h {
    identical(result, Session { ..self, pump: result.pump, moves_held: result.moves_held })
  } else {
    identical(result, Session {})
  }

  if pause >= ending_break { return Session {} }
  recovered = max(pause.seconds(), 0) / recovery_per_point.seconds()
  moves_held = if -max_clock_lag <= pause < cooling_break { @moves_held } else { 0 }
  Session { ..self, pump: max(@pump - recovered, 0), moves_held }
}

// She's never told to rest for too short a time, or for so long that she gets cold.
pub proof fn advised_rest_is_enough(session: Session) {
  claim session.after_break(session.rest_needed()).is_rested()
  claim session.after_break(session.rest_needed()).is_warm() == session.is_warm()
}
