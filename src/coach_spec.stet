// What the coach is proved against. None of this runs.
part of coach

pub spec fn may_offer_by_spec(climber: Climber, candidate: Candidate, now: Moment) -> Bool {
  is_safe_by_spec(climber, candidate, now) and not is_avoided_by_spec(climber, candidate, now)
}

// The promises in README.md, in terms of what's stored. It shares no rule or limit with the code.
pub spec fn is_safe_by_spec(climber: Climber, candidate: Candidate, now: Moment) -> Bool {
  (id, climb, last) = (candidate.id, candidate.climb, climber.last_session)
  is_warm = climber.last_attempt_at is some(at) and -1m <= now - at < 30m and last.moves_held >= 12
  is_same_session = climber.last_attempt_at is some(at) and now - at < 3h
  has_attempts_left = not is_same_session
    or (last.attempts < climber.limits.per_session
      and (last.attempts_by_climb.get(id) else 0) < climber.limits.per_climb)

  climb.removed_at is none and has_attempts_left and every move in climb.moves {
    ability = climber.skills.of(move.style).ability
    (move.difficulty <= ability + 100 or climber.project == id)
      and (is_warm or is_easy_by_spec(climber, candidate, move))
  }
}

// Likewise for her pass on a climb, and the styles that she's resting.
spec fn is_avoided_by_spec(climber: Climber, candidate: Candidate, now: Moment) -> Bool {
  is_passing_by_spec(candidate.pass, now) or any move in candidate.climb.moves {
    climber.is_sore_by_spec(move.style, now)
      or (climber.is_easing_by_spec(move.style, now)
        and not is_easy_by_spec(climber, candidate, move))
  }
}

spec fn is_easy_by_spec(climber: Climber, candidate: Candidate, move: Move) -> Bool {
  ability = climber.skills.of(move.style).ability
  move.difficulty <= 100 or (move.difficulty <= ability - 150 and not candidate.flagged.has(move))
}

spec fn is_passing_by_spec(stored: Pass?, now: Moment) -> Bool {
  pass = stored else return false
  match pass.reason {
    :busy => now - pass.made_at < 10m
    :not_today => now - pass.made_at < 12h
    :never_again => true
  }
}

// However warm she was before half an hour off the wall, fewer than 12 moves after it get her only
// easy climbs. Nothing calls this: it's here to be proved.
pub fn warm_up_starts_again(
  edit climber: Climber,
  attempt: Attempt,
  returned_at: Moment,
  wall: [Candidate],
  now: Moment,
) -> Bool {
  claim result

  if climber.last_attempt_at is some(left_at) and returned_at - left_at < 30m { return true }
  if attempt.held.size >= 12 { return true }
  _ = attempts.record(edit climber, attempt, returned_at)
  :offer(offer) = advise(climber, wall, now) else return true
  offer.candidate.climb.moves.all(move => {
    move.difficulty <= max(climber.skills.of(move.style).ability - 150, 100)
  })
}
