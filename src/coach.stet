// Chooses what a climber does next. src/coach_spec.stet defines the terms of its claims.
part coach_spec

import json { Json }
import ./attempts { Attempt }
import ./climbers { Climber }
import ./climbs { Climb, Move }
import ./falls { Fall }
import ./passes { Pass }
import ./sessions { Session }
import ./skills { Chance, Skills, certain }

pub data Candidate {
  id: Text,
  climb: Climb,
  flagged: List<Move> = [],  // those of its moves that are harder than they're rated
  is_topped: Bool = false,
  pass: Pass? = none,
}

// From the most pressing to the least.
pub type Purpose =
  | project        // She named it.
  | second_chance  // The fall wasn't for lack of technique, and she may well top it.
  | warm_up
  | practice  // It has an easier move in the style that stopped her.
  | challenge
  | only_option  // It has just stopped her, and earns no second chance, but there's nothing else.

pub Purpose is Json

pub data Offer {
  candidate: Candidate,
  purpose: Purpose,
  top_chance: Chance,
  is_retry: Bool,  // Her last attempt in this session was a fall on this climb.
}

pub type Rest =
  | limit_reached
  | recovering(Duration)
  | all_avoided
  | nothing_to_warm_up_on
  | nothing_suitable

pub type Advice = rest(Rest) | offer(Offer)

pub fn advise(climber: Climber, wall: [Candidate], now: Moment) -> Advice {
  claim if result is :offer(offer) {
    wall.has(offer.candidate) and may_offer_by_spec(climber, offer.candidate, now)
  }

  // She's told to rest exactly when she needs to, or nothing is safe, or she avoids all that is.
  claim (result is :offer(_))
    == (climber.session_at(now).is_rested()
      and any candidate in wall { may_offer_by_spec(climber, candidate, now) })

  claim (result is :offer(_) | :rest(:all_avoided))
    == (climber.session_at(now).is_rested()
      and any candidate in wall { is_safe_by_spec(climber, candidate, now) })

  // Her project comes first whenever it may be offered, and no other climb is called her project.
  claim if result is :offer(offer) {
    (offer.purpose is :project) == (climber.project == offer.candidate.id)
      and every candidate in wall {
        offer.purpose is :project
          or climber.project != candidate.id
          or not may_offer_by_spec(climber, candidate, now)
      }
  }

  claim if result is :offer(offer) {
    offer.is_retry == (climber.session_at(now).last_fall?.climb_id == offer.candidate.id)
  }

  // She has a second chance just when the fall wasn't from technique, and she has one chance in
  // ten. Any other retry, unless it's her project, comes last.
  claim if result is :offer(offer) {
    may_retry = offer.is_retry and offer.purpose is not :project
    is_hopeful =
      offer.top_chance >= 100 and climber.session_at(now).last_fall?.cause is not some(:technique)
    (offer.purpose is :second_chance) == (may_retry and is_hopeful)
      and (offer.purpose is :only_option) == (may_retry and not is_hopeful)
  }

  claim if result is :offer(offer) and offer.purpose is :only_option {
    every candidate in wall {
      candidate.id == offer.candidate.id or not may_offer_by_spec(climber, candidate, now)
    }
  }

  session = climber.session_at(now)
  if session.attempts >= climber.limits.per_session { return :rest(:limit_reached) }
  if not session.is_rested() { return :rest(:recovering(session.rest_needed())) }

  best = wall
      .filter(
        candidate => is_safe(climber, session, candidate)
          and not is_avoided(climber, candidate, now)
      )
      .min_by(candidate => rank(session, appraise(climber, session, candidate)))
    else return :rest(why_nothing_is_left(climber, session, wall))
  :offer(appraise(climber, session, best))
}

fn why_nothing_is_left(climber: Climber, session: Session, wall: [Candidate]) -> Rest {
  if wall.any(candidate => is_safe(climber, session, candidate)) { return :all_avoided }
  if session.is_warm() { :nothing_suitable } else { :nothing_to_warm_up_on }
}

const easy_margin = 150

// These moves are easy for anyone, or a beginner would have nothing to warm up on.
const beginner_difficulty = 100

// She'd hold a move that's any further above her less than one time in thirteen. Only her project
// may have one.
const furthest_reach = 100

// A flagged move's rating can't be trusted, so it's hard however strong she is.
fn is_hard(abilities: Skills, candidate: Candidate, move: Move) -> Bool {
  move.difficulty > beginner_difficulty
    and (abilities.margin(move) < easy_margin or candidate.flagged.has(move))
}

// `advise` has already checked her limit for the session.
fn is_safe(climber: Climber, session: Session, candidate: Candidate) -> Bool {
  moves = candidate.climb.moves
  candidate.climb.is_on_wall()
    and session.attempts_on(candidate.id) < climber.limits.per_climb
    and (climber.project == candidate.id
      or moves.all(move => climber.skills.margin(move) >= -furthest_reach))
    and (session.is_warm() or not moves.any(move => is_hard(climber.skills, candidate, move)))
}

fn is_avoided(climber: Climber, candidate: Candidate, now: Moment) -> Bool {
  if candidate.pass is some(pass) and pass.is_in_force(now) { return true }
  candidate.climb.moves.any(move => match climber.stage_of(move.style, now) {
    some(:sore(_)) => true
    some(:easing(_)) => is_hard(climber.skills, candidate, move)
    none => false
  })
}

fn appraise(climber: Climber, session: Session, candidate: Candidate) -> Offer {
  top_chance = chance_of_topping(climber.skills, session, candidate.climb.moves)
  is_retry = session.last_fall is some(last) and last.climb_id == candidate.id
  purpose: Purpose = match session.last_fall {
    _ if climber.project == candidate.id => :project
    some(fall) if is_retry => if is_worth_retrying(fall, top_chance) {
      :second_chance
    } else {
      :only_option
    }
    _ if not session.is_warm() => :warm_up
    some(fall) if is_practice(climber.skills, fall, candidate.climb, top_chance) => :practice
    else => :challenge
  }

  Offer { candidate, purpose, top_chance, is_retry }
}

// This counts her fatigue now, and what each move would add to it.
fn chance_of_topping(abilities: Skills, session: Session, moves: [Move]) -> Chance {
  var trial = Session { pump: session.pump, effort: session.effort }, millionths = 1_000_000
  for move in moves {
    millionths = millionths * trial.try_move(abilities.margin(move)) / certain
  }

  millionths / 1_000
}

const least_retry_chance: Chance = 100

fn is_worth_retrying(fall: Fall, top_chance: Chance) -> Bool {
  fall.cause is not :technique and top_chance >= least_retry_chance
}

// Practice is no use on a climb that would stop her somewhere else.
const least_practice_chance: Chance = 250

fn is_practice(abilities: Skills, fall: Fall, climb: Climb, top_chance: Chance) -> Bool {
  fall.cause is :technique and top_chance >= least_practice_chance and climb.moves.any(move => {
    move.style == fall.move.style
      and move.difficulty < fall.move.difficulty
      and abilities.margin(move) < easy_margin
  })
}

fn rank(session: Session, offer: Offer) -> (Int, Int) {
  (Int(offer.purpose), misfit(session, offer))
}

const warm_up_chance: Chance = 900
const working_chance: Chance = 500  // An even chance is the one whose result teaches the most.
const repeat_penalty = 100
const topped_penalty = 200

// How far an offer is from the ideal one, in thousandths of a chance. The penalties keep her moving
// around the wall, and toward the climbs that she hasn't done yet.
fn misfit(session: Session, offer: Offer) -> Int {
  repeats = repeat_penalty * session.attempts_on(offer.candidate.id)
  if not session.is_warm() { return (offer.top_chance - warm_up_chance).abs() + repeats }
  topped = if offer.candidate.is_topped { topped_penalty } else { 0 }
  (offer.top_chance - working_chance).abs() + repeats + topped
}
