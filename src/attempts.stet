// One attempt at a climb, and what the coach learns from it.
import json { Json }
import ./climbers { Climber }
import ./climbs { Move, Moves, Style }
import ./falls { Circumstances, Fall }
import ./record_changes { RecordChange }
import ./sessions { Session }
import ./skills { Chance, Skills, hold_chance }

pub type Outcome = fell | topped
pub Outcome is Json

// The moves that she touched. Those above a fall are left out, so nothing can learn from them.
pub type Attempt {
  pub readonly climb_id: Text,
  pub readonly held: List<Move>,
  pub readonly fell_on: Move?,
}

// `reached` is the number of the last move that she tried, counting from 1. Returns none if the
// climb has no such move, or if she says that she topped it before its last.
pub fn Attempt.of(climb_id: Str, moves: Moves, reached: Int, outcome: Outcome) -> Attempt? {
  claim (result is not none)
    == (1 <= reached <= moves.size and (outcome is :fell or reached == moves.size))
  claim if result is some(attempt) {
    match outcome {
      :fell => attempt.held == moves[..reached - 1] and attempt.fell_on == moves[reached - 1]
      :topped => attempt.held == moves and attempt.fell_on is none
    }
  }

  if reached < 1 or reached > moves.size { return none }
  match outcome {
    :fell => Attempt { climb_id, held: moves[..reached - 1], fell_on: moves[reached - 1] }
    :topped => if reached == moves.size {
      Attempt { climb_id, held: moves, fell_on: none }
    } else {
      none
    }
  }
}

// The number of moves that she touched.
pub fn Attempt.reached(self) -> Int {
  if @fell_on is none { @held.size } else { @held.size + 1 }
}

// One of the moves that she touched, counting from 0.
pub fn Attempt.move_at(self, at: Size) -> Move {
  require at < @reached()

  if @fell_on is some(move) and at == @held.size { move } else { @held[at] }
}

// Two climbs that are the same up to a fall teach the same, whatever comes above it.
pub proof fn moves_above_a_fall_are_ignored(climb_id: Str, a: Moves, b: Moves, reached: Int) {
  require 1 <= reached <= min(a.size, b.size), a[..reached] == b[..reached]

  claim Attempt.of(climb_id, a, reached, :fell) == Attempt.of(climb_id, b, reached, :fell)
}

spec fn Attempt.touches(self, style: Style) -> Bool {
  @fell_on?.style == style or any move in @held { move.style == style }
}

// Her abilities once she has held these moves.
spec fn after_holding(before: Skills, moves: [Move]) -> Skills {
  last = moves.last() else return before
  after_hold(after_holding(before, moves[..moves.size - 1]), last, before)
}

fn after_hold(take abilities: Skills, move: Move, at_start: Skills) -> Skills {
  abilities.learn_from_hold(move, at_start)
  abilities
}

spec fn is_within_cap(abilities: Skills, before: Skills) -> Bool {
  every style: Style {
    abilities.of(style).ability <= before.of(style).ability + 120
  }
}

// Her session once she has held these moves, for the fatigue that they leave her with.
spec fn tired_by(moves: [Move], abilities: Skills, before: Session) -> Session {
  last = moves.last() else return before
  below = moves[..moves.size - 1]
  after_try(tired_by(below, abilities, before), after_holding(abilities, below).margin(last))
}

fn after_try(take session: Session, margin: Int) -> Session {
  _ = session.try_move(margin)
  session
}

// A fall from tiredness shows that she's more tired than was thought, by this much.
const unseen_fatigue = 20

// Updates her abilities and her session, and ends her project if she topped it. Returns her chance
// of holding each move that she touched, for the tallies. That leaves out what this attempt taught,
// or a lucky hold would make the next move look as if it should have been easy.
pub fn record(edit climber: Climber, attempt: Attempt, now: Moment) -> List<Chance> {
  spec before = (old climber).skills
  spec session_before = (old climber).session_at(now)
  spec fatigue_at_fall = tired_by(attempt.held, before, session_before).fatigue()

  claim result.size == attempt.held.size + if attempt.fell_on is none { 0 } else { 1 }

  // Each move is judged by her abilities when the attempt began, less her fatigue at that move.
  claim every at in 0..attempt.held.size {
    fatigue = tired_by(attempt.held[..at], before, session_before).fatigue()
    result[at] == hold_chance(before.margin(attempt.held[at]) - fatigue)
  }

  claim if attempt.fell_on is some(move) {
    result.last() == hold_chance(before.margin(move) - fatigue_at_fall)
  }

  claim every style: Style {
    attempt.touches(style) or climber.skills.of(style) == before.of(style)
  }

  // No ability ends up over 120 points above where it began, or gets there on the way.
  claim is_within_cap(climber.skills, before)
  claim every count in 0..=attempt.held.size {
    is_within_cap(after_holding(before, attempt.held[..count]), before)
  }

  // Only a fall costs her ability, only in that move's style, and not if she fell from tiredness
  // or the style is sore.
  claim every style: Style {
    if climber.skills.of(style).ability < before.of(style).ability {
      attempt.fell_on?.style == style
        and climber.last_session.last_fall is some(fall)
        and fall.cause is :technique | :slip
        and not (old climber).has_sore(style, now)
    }
  }

  // A fall in a sore style lowers no ability. Her skills are as the moves below it left them.
  claim if attempt.fell_on is some(move) and (old climber).has_sore(move.style, now) {
    identical(climber.skills, after_holding(before, attempt.held))
      and every style: Style { climber.skills.of(style).ability >= before.of(style).ability }
  }

  // A slip costs her 30 points at most, with or without what the moves below it had gained her.
  claim if climber.last_session.last_fall is some(fall) and fall.cause is :slip {
    margin = climber.skills.margin(fall.move)
    before.margin(fall.move) - margin <= 30
      and after_holding(before, attempt.held).margin(fall.move) - margin <= 30
  }

  // The fall that's kept is this one, and its cause is worked out from what really happened.
  claim match attempt.fell_on {
    none => climber.last_session.last_fall is none
    some(move) => climber.last_session.last_fall is some(fall)
      and fall.climb_id == attempt.climb_id
      and fall.move_number == attempt.reached()
      and fall.move == move
      and fall.cause == falls.diagnose(Circumstances {
        fresh_chance: hold_chance(after_holding(before, attempt.held).margin(move)),
        tired_chance: hold_chance(
          after_holding(before, attempt.held).margin(move) - fatigue_at_fall
        ),
        started_rested: session_before.pump <= 10,
        fell_here_before: session_before.moves_fallen_on.has((attempt.climb_id, attempt.reached())),
        is_sore: (old climber).has_sore(move.style, now),
      })
  }

  claim every id: Text {
    every number: Int {
      climber.last_session.moves_fallen_on.has((id, number))
        == (session_before.moves_fallen_on.has((id, number))
          or (attempt.fell_on is not none
            and id == attempt.climb_id
            and number == attempt.reached()))
    }
  }

  // Every attempt counts toward her limits, and only the moves that she held warm her up.
  claim climber.last_attempt_at == now and climber.limits == old climber.limits
  claim climber.last_session.attempts == session_before.attempts + 1
  claim every id: Text {
    climber.last_session.attempts_on(id)
      == session_before.attempts_on(id) + if id == attempt.climb_id { 1 } else { 0 }
  }

  claim climber.last_session.moves_held == session_before.moves_held + attempt.held.size
  claim climber.last_session.is_first == session_before.is_first

  claim every style: Style { climber.has_counted(old climber, style, attempt.held, now) }

  // Whatever she held, a style that would have been easing in the next 12 hours still is.
  claim RecordChange(old climber, climber, now).keeps_easing()
  claim every style: Style {
    every later: Moment {
      if later - now < 12h and (old climber).has_easing(style, later) {
        climber.has_easing(style, later)
      }
    }
  }

  // Topping her project ends it, and no other attempt changes it.
  claim if attempt.fell_on is none and (old climber).project == attempt.climb_id {
    climber.project is none
  } else {
    climber.project == (old climber).project
  }

  claim climber.last_session.attempts_by_climb.size <= session_before.attempts_by_climb.size + 1
  claim climber.last_session.moves_fallen_on.size <= session_before.moves_fallen_on.size + 1

  var session = climber.session_at(now), chances = List<Chance>()
  (starting_skills, started_rested) = (climber.skills, session.is_rested())
  for at, move in attempt.held {
    invariant identical(climber.skills, after_holding(before, attempt.held[..at]))
    invariant identical(session, tired_by(attempt.held[..at], before, session_before))
    invariant every style: Style { climber.skills.of(style).ability >= before.of(style).ability }
    invariant is_within_cap(climber.skills, before)
    invariant every count in 0..=at {
      is_within_cap(after_holding(before, attempt.held[..count]), before)
    }

    chances.push(session.chance_of_holding(starting_skills.margin(move)))
    _ = session.try_move(climber.skills.margin(move))
    climber.skills.learn_from_hold(move, starting_skills)
  }

  prove identical(climber.skills, after_holding(before, attempt.held))
  prove session.fatigue() == fatigue_at_fall
  session.last_fall = none
  if attempt.fell_on is some(move) {
    (climb_id, move_number) = (attempt.climb_id, attempt.held.size + 1)
    chances.push(session.chance_of_holding(starting_skills.margin(move)))
    tired_chance = session.try_move(climber.skills.margin(move))
    prove tired_chance
      == hold_chance(after_holding(before, attempt.held).margin(move) - fatigue_at_fall)
    cause = falls.diagnose(Circumstances {
      fresh_chance: hold_chance(climber.skills.margin(move)),
      tired_chance,
      started_rested,
      fell_here_before: session.moves_fallen_on.has((climb_id, move_number)),
      is_sore: climber.is_sore(move.style, now),
    })

    match cause {
      :tiredness => session.tire(unseen_fatigue)
      :technique => climber.skills.learn_from_fall(move, tired_chance)
      :slip => climber.skills.learn_from_slip(move, tired_chance)
      :soreness => {}
    }

    session.moves_fallen_on.add((climb_id, move_number))
    session.last_fall = Fall { climb_id, move_number, move, cause }
  }

  session.count_attempt(attempt.climb_id)
  session.moves_held += attempt.held.size
  climber.count_easing_moves(attempt.held, now)
  if attempt.fell_on is none and climber.project == attempt.climb_id { climber.project = none }
  climber.last_session = session
  climber.last_attempt_at = now
  chances
}
