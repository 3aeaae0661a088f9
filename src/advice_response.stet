// The coach's advice from the stored data, as a client is sent it. Only this module can make an
// `OfferResponse`, so every route that offers a climb has to call `current`.
import json { Json }
import ./access { Viewer }
import ./climbs { Climb, Move }
import ./coach { Advice, Candidate, Offer, Purpose, Rest }
import ./present
import ./state { State }
import ./climbers { Climber }
import ./tallies

pub type AdviceResponse = rest(RestResponse) | retry(OfferResponse) | climb(OfferResponse)
pub AdviceResponse is Json { tag = :member("action") }

pub data RestResponse { reason: Text, seconds: Int? = none }
pub type OfferResponse { reason: Purpose, climb: OfferedClimb, top_percent: Int }
pub OfferResponse is Json

data OfferedClimb { id: Text, name: Text, moves: List<Move> }

// This reads the store, so it can't be called inside a change, whose reply is kept for repeats.
pub fn current(viewer: Viewer) -> AdviceResponse {
  claim if succeeds {
    any present.look returned seen { is_sound(result, seen.state.value, viewer, seen.now) }
  }

  seen = present.look()
  for_viewer(seen.state.value, viewer, seen.now)
}

pub fn for_viewer(state: State, viewer: Viewer, now: Moment) -> AdviceResponse {
  claim fails == (access.stored_climber(state, viewer) is none)
  claim if succeeds { is_sound(result, state, viewer, now) }

  climber = access.climber(state, viewer)
  wall = wall_for(state, viewer)

  // The coach is shown every safe climb, as it's stored.
  prove every id: Text {
    if is_safe(state, viewer, climber, id, now) {
      any candidate in wall {
        candidate.id == id
          and coach.is_safe_to_offer(climber, candidate, now)
          and coach.avoids(climber, candidate, now) == avoids(state, viewer, climber, id, now)
      }
    }
  }

  advice = coach.advise(climber, wall, now)
  prove if advice is :offer(offer) {
    state.climbs.row(offer.candidate.id) is some(climb)
      and offer.candidate == stored_candidate(state, viewer, offer.candidate.id, climb)
  }

  prove if advice is :offer(offer) and offer.purpose is :only_option {
    every id: Text {
      id == offer.candidate.id
        or not is_safe(state, viewer, climber, id, now)
        or avoids(state, viewer, climber, id, now)
    }
  }

  prove if advice is :offer(offer)
      and offer.purpose is not :project
      and climber.project is some(id) {
    not is_safe(state, viewer, climber, id, now) or avoids(state, viewer, climber, id, now)
  }

  describe(advice)
}

// The climbs on the wall, oldest first, each with its flags and what her record says about it.
fn wall_for(state: State, viewer: Viewer) -> List<Candidate> {
  claim every candidate in result {
    state.climbs.row(candidate.id) is some(climb)
      and candidate == stored_candidate(state, viewer, candidate.id, climb)
  }

  claim every id: Text {
    if state.climbs.row(id) is some(climb) and climb.is_on_wall() {
      result.has(stored_candidate(state, viewer, id, climb))
    }
  }

  state.climbs.all_with_key(it => it.is_on_wall, true).to_list().map(((id, climb)) => {
    progress = access.progress(state, viewer, id)
    flagged = tallies.flagged_moves(climb.moves, state.tallies.get(id) else [])
    Candidate { id, climb, flagged, is_topped: progress.is_topped, pass: progress.pass }
  })
}

// An offer shows a stored climb that's safe by her stored record, and that she doesn't avoid. She's
// told to rest only if she needs to, or there's no such climb.
pub spec fn is_sound(advice: AdviceResponse, state: State, viewer: Viewer, now: Moment) -> Bool {
  climber = access.stored_climber(state, viewer) else return false
  is_rested = climber.session_at(now).pump <= 10
  if advice is :rest(rest) and not is_right_rest(rest, climber, now) { return false }
  match advice {
    :retry(offer) | :climb(offer) => is_rested
      and state.climbs.row(offer.climb.id) is some(climb)
      and offer.climb.name == climb.name
      and offer.climb.moves == climb.moves
      and is_safe(state, viewer, climber, offer.climb.id, now)
      and not avoids(state, viewer, climber, offer.climb.id, now)
      and is_ready_for_flags(state, climber, offer.climb, now)
      and puts_project_first(state, viewer, climber, offer, now)
      and puts_long_shot_last(state, viewer, climber, advice, now)
      and (advice is :retry(_)) == (climber.session_at(now).last_fall?.climb_id == offer.climb.id)
    :rest(rest) if rest.reason == "all_avoided" => is_rested
      and any id: Text { is_safe(state, viewer, climber, id, now) }
      and every id: Text {
        not is_safe(state, viewer, climber, id, now) or avoids(state, viewer, climber, id, now)
      }
    :rest(_) => not is_rested or every id: Text { not is_safe(state, viewer, climber, id, now) }
  }
}

spec fn stored_candidate(state: State, viewer: Viewer, id: Text, climb: Climb) -> Candidate {
  progress = access.stored_progress(state, viewer, id)
  flagged = tallies.flagged_moves(climb.moves, state.tallies.row(id) else [])
  Candidate { id, climb, flagged, is_topped: progress.is_topped, pass: progress.pass }
}

spec fn is_safe(state: State, viewer: Viewer, climber: Climber, id: Text, now: Moment) -> Bool {
  state.climbs.row(id) is some(climb)
    and coach.is_safe_to_offer(climber, stored_candidate(state, viewer, id, climb), now)
}

spec fn avoids(state: State, viewer: Viewer, climber: Climber, id: Text, now: Moment) -> Bool {
  state.climbs.row(id) is some(climb)
    and coach.avoids(climber, stored_candidate(state, viewer, id, climb), now)
}

// While she's cold, or easing in its style, she's never offered a move over 100 that the setters'
// figures flag.
spec fn is_ready_for_flags(
  state: State,
  climber: Climber,
  climb: OfferedClimb,
  now: Moment,
) -> Bool {
  counts = state.tallies.row(climb.id) else return true
  every at in 0..min(climb.moves.size, counts.size) {
    if counts[at].is_harder_than_rated() and climb.moves[at].difficulty > 100 {
      climber.session_at(now).moves_held >= 12
        and not climber.has_easing(climb.moves[at].style, now)
    }
  }
}

// Another climb is offered only if her project isn't safe, or she avoids it.
spec fn puts_project_first(
  state: State,
  viewer: Viewer,
  climber: Climber,
  offer: OfferResponse,
  now: Moment,
) -> Bool {
  id = climber.project else return offer.reason is not :project
  if offer.climb.id == id { return offer.reason is :project }
  offer.reason is not :project
    and (not is_safe(state, viewer, climber, id, now) or avoids(state, viewer, climber, id, now))
}

// With less than one chance in ten, she's sent back to a climb only if it's her project, or no
// other may be offered.
spec fn puts_long_shot_last(
  state: State,
  viewer: Viewer,
  climber: Climber,
  advice: AdviceResponse,
  now: Moment,
) -> Bool {
  :retry(offer) = advice else return true
  if offer.top_percent >= 10 or offer.reason is :project { return true }
  offer.reason is :only_option and every id: Text {
    id == offer.climb.id
      or not is_safe(state, viewer, climber, id, now)
      or avoids(state, viewer, climber, id, now)
  }
}

// She's sent home just when she has used her attempts. A timed rest leaves her rested and no
// colder, even if she asks partway through it, unless the clock is back before her last attempt.
spec fn is_right_rest(rest: RestResponse, climber: Climber, now: Moment) -> Bool {
  session = climber.session_at(now)
  is_at_limit = session.attempts >= climber.limits.per_session
  (rest.reason == "limit_reached") == is_at_limit
    and (rest.seconds is not none) == (not is_at_limit and session.pump > 10)
    and if rest.seconds is some(seconds) and climber.last_attempt_at is some(at) and at <= now {
      rested = climber.last_session.after_break(now - at + Duration.from_seconds(seconds))
      rested.pump <= 10 and rested.moves_held == session.moves_held
    } else {
      true
    }
}

fn describe(advice: Advice) -> AdviceResponse {
  claim match advice {
    :rest(_) => result is :rest(_)
    :offer(offer) => result is :retry(sent) | :climb(sent)
      and sent.climb.id == offer.candidate.id
      and sent.reason == offer.purpose
      and sent.top_percent == offer.top_chance / 10
      and (result is :retry(_)) == offer.is_retry
  }

  match advice {
    :rest(rest) => :rest(describe_rest(rest))
    :offer(offer) if offer.is_retry => :retry(describe_offer(offer))
    :offer(offer) => :climb(describe_offer(offer))
  }
}

fn describe_rest(rest: Rest) -> RestResponse {
  match rest {
    :recovering(time) => RestResponse { reason: "recovering", seconds: time.seconds() }
    :limit_reached => RestResponse { reason: "limit_reached" }
    :all_avoided => RestResponse { reason: "all_avoided" }
    :nothing_to_warm_up_on => RestResponse { reason: "nothing_to_warm_up_on" }
    :nothing_suitable => RestResponse { reason: "nothing_suitable" }
  }
}

fn describe_offer(offer: Offer) -> OfferResponse {
  (id, climb) = (offer.candidate.id, offer.candidate.climb)
  OfferResponse {
    reason: offer.purpose,
    climb: OfferedClimb { id, name: climb.name, moves: climb.moves },
    top_percent: offer.top_chance / 10,
  }
}
