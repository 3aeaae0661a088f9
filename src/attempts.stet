// One attempt at a climb, and what the coach learns from it. src/attempts_spec.stet spells out
// the claims.
part attempts_spec

import json { Json }
import ./climbers { Climber }
import ./climbs { Move, Moves, Style }
import ./falls { Circumstances, Fall }
import ./record_changes { RecordChange }
import ./sessions { Session }
import ./skills { Chance, Skills, hold_chance }

pub type Outcome = fell | topped
pub Outcome is Json

// The moves that she touched. Those above a fall are left out, so nothing can learn from them.
pub type Attempt {
  pub readonly climb_id: Text,
  pub readonly held: List<Move>,
  pub readonly fell_on: Move?,
}

// `reached` is the number of the last move that she tried, counting from 1. Returns none if the
// climb has no such move, or if she says that she topped it before its last.
pub fn Attempt.of(climb_id: Str, moves: Moves, reached: Int, outcome: Outcome) -> Attempt? {
  claim (result is not none)
    == (1 <= reached <= moves.size and (outcome is :fell or reached == moves.size))
  claim if result is some(attempt) {
    match outcome {
      :fell => attempt.held == moves[..reached - 1] and attempt.fell_on == moves[reached - 1]
      :topped => attempt.held == moves and attempt.fell_on is none
    }
  }

  if reached < 1 or reached > moves.size { return none }
  match outcome {
    :fell => Attempt { climb_id, held: moves[..reached - 1], fell_on: moves[reached - 1] }
    :topped => if reached == moves.size {
      Attempt { climb_id, held: moves, fell_on: none }
    } else {
      none
    }
  }
}

// The number of moves that she touched.
pub fn Attempt.reached(self) -> Int {
  if @fell_on is none { @held.size } else { @held.size + 1 }
}

// One of the moves that she touched, counting from 0.
pub fn Attempt.move_at(self, at: Size) -> Move {
  require at < @reached()

  if @fell_on is some(move) and at == @held.size { move } else { @held[at] }
}

// Two climbs that are the same up to a fall teach the same, whatever comes above it.
pub proof fn moves_above_a_fall_are_ignored(climb_id: Str, a: Moves, b: Moves, reached: Int) {
  require 1 <= reached <= min(a.size, b.size), a[..reached] == b[..reached]

  claim Attempt.of(climb_id, a, reached, :fell) == Attempt.of(climb_id, b, reached, :fell)
}

// Updates her abilities and her session, and ends her project if she topped it. Returns her chance
// of holding each move that she touched, for the tallies. That leaves out what this attempt taught,
// or a lucky hold would make the next move look as if it should have been easy.
pub fn record(edit climber: Climber, attempt: Attempt, now: Moment) -> List<Chance> {
  spec recording = Recording { was: old climber, attempt, now }

  claim recording.gives_chances(result)
  claim recording.updates_abilities(climber)
  claim recording.updates_falls(climber)
  claim recording.updates_session(climber)
  claim recording.updates_easing(climber)
  claim recording.updates_project(climber)

  var ascent = hold_moves(attempt.held, climber.skills, climber.session_at(now))
  if attempt.fell_on is some(move) {
    ascent.fall_off(move, attempt.climb_id, attempt.reached(), climber.is_sore(move.style, now))
  } else {
    ascent.session.last_fall = none
  }

  Ascent { abilities, session, chances, .. } = take ascent
  climber.skills = abilities
  climber.last_session = session
  count_attempt(edit climber, attempt, now)
  chances
}

// A climber who is partway through an attempt.
type Ascent {
  at_start: read Skills,
  started_rested: Bool,
  abilities: Skills,
  session: Session,
  chances: List<Chance> = [],  // of holding each move so far, by her abilities at the start
}

// Tires her by a move. Returns her chance of holding it, by her abilities as they are now.
fn Ascent.try_move(edit self, move: Move) -> Chance {
  @chances.push(@session.chance_of_holding(@at_start.margin(move)))
  @session.try_move(@abilities.margin(move))
}

// Starts an attempt, and takes her up the moves that she held.
fn hold_moves(moves: [Move], at_start: Skills, take session: Session) -> Ascent {
  claim result.has_held(moves.size, moves, at_start, old session)

  var ascent = Ascent {
    at_start,
    started_rested: session.is_rested(),
    abilities: at_start,
    session,
  }

  for at, move in moves {
    invariant ascent.has_held(at, moves, at_start, old session)

    _ = ascent.try_move(move)
    ascent.abilities.learn_from_hold(move, at_start)
  }

  ascent
}

// A fall from tiredness shows that she's more tired than was thought, by this much.
const unseen_fatigue = 20

fn Ascent.fall_off(edit self, move: Move, climb_id: Text, move_number: Int, is_sore: Bool) {
  tired_chance = @try_move(move)
  cause = falls.diagnose(Circumstances {
    fresh_chance: hold_chance(@abilities.margin(move)),
    tired_chance,
    started_rested: @started_rested,
    fell_here_before: @session.moves_fallen_on.has((climb_id, move_number)),
    is_sore,
  })

  match cause {
    :tiredness => @session.tire(unseen_fatigue)
    :technique => @abilities.learn_from_fall(move, tired_chance)
    :slip => @abilities.learn_from_slip(move, tired_chance)
    :soreness => {}
  }

  @session.moves_fallen_on.add((climb_id, move_number))
  @session.last_fall = Fall { climb_id, move_number, move, cause }
}

// Counts it toward her limits, her warm-up, her easing styles and her project.
fn count_attempt(edit climber: Climber, attempt: Attempt, now: Moment) {
  climber.last_attempt_at = now
  climber.last_session.count_attempt(attempt.climb_id)
  climber.last_session.moves_held += attempt.held.size
  climber.count_easing_moves(attempt.held, now)
  if attempt.fell_on is none and climber.project == attempt.climb_id { climber.project = none }
}
