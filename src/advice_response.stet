// The coach's advice from the stored data, as a client is sent it. Only this module can make an
// `OfferResponse`, so every route that offers a climb has to call `current`.
// src/advice_spec.stet says what makes advice sound.
part advice_spec

import json { Json }
import ./access { Viewer }
import ./climbers { Climber }
import ./climbs { Climb, Move }
import ./coach { Advice, Candidate, Offer, Purpose, Rest }
import ./present
import ./sessions { Session }
import ./state { State }
import ./tallies

pub type AdviceResponse = rest(RestResponse) | retry(OfferResponse) | climb(OfferResponse)
pub AdviceResponse is Json { tag = :member("action") }

pub data RestResponse { reason: Text, seconds: Int? = none }
pub type OfferResponse { reason: Purpose, climb: OfferedClimb, top_percent: Int }
pub OfferResponse is Json

data OfferedClimb { id: Text, name: Text, moves: List<Move> }

// This reads the store, so it can't be called inside a change, whose reply is kept for repeats.
pub fn current(viewer: Viewer) -> AdviceResponse {
  claim if succeeds {
    any present.look returned seen { is_sound(result, seen.state.value, viewer, seen.now) }
  }

  seen = present.look()
  for_viewer(seen.state.value, viewer, seen.now)
}

pub fn for_viewer(state: State, viewer: Viewer, now: Moment) -> AdviceResponse {
  claim fails == (access.stored_climber(state, viewer) is none)
  claim if succeeds { is_sound(result, state, viewer, now) }

  climber = access.climber(state, viewer)
  wall = wall_for(state, viewer)

  spec situation = Situation { state, viewer, climber, now }
  prove situation.is_shown_by(wall)

  advice = coach.advise(climber, wall, now)
  prove if advice is :offer(offer) {
    state.climbs.row(offer.candidate.id) is some(climb)
      and offer.candidate == stored_candidate(state, viewer, offer.candidate.id, climb)
  }

  prove if advice is :offer(offer) and offer.purpose is :only_option {
    situation.may_offer_no_other(offer.candidate.id)
  }

  prove if advice is :offer(offer)
      and offer.purpose is not :project
      and climber.project is some(id) {
    not situation.may_offer(id)
  }

  describe(advice)
}

// The climbs on the wall, oldest first, each with its flags and what her record says about it.
fn wall_for(state: State, viewer: Viewer) -> List<Candidate> {
  claim every candidate in result {
    state.climbs.row(candidate.id) is some(climb)
      and candidate == stored_candidate(state, viewer, candidate.id, climb)
  }

  claim every id: Text {
    if state.climbs.row(id) is some(climb) and climb.is_on_wall() {
      result.has(stored_candidate(state, viewer, id, climb))
    }
  }

  state.climbs.all_with_key(it => it.is_on_wall, true).to_list().map(((id, climb)) => {
    progress = access.progress(state, viewer, id)
    flagged = tallies.flagged_moves(climb.moves, state.tallies.get(id) else [])
    Candidate { id, climb, flagged, is_topped: progress.is_topped, pass: progress.pass }
  })
}

fn describe(advice: Advice) -> AdviceResponse {
  claim match advice {
    :rest(_) => result is :rest(_)
    :offer(offer) => result is :retry(sent) | :climb(sent)
      and sent.climb.id == offer.candidate.id
      and sent.reason == offer.purpose
      and sent.top_percent == offer.top_chance / 10
      and (result is :retry(_)) == offer.is_retry
  }

  match advice {
    :rest(rest) => :rest(describe_rest(rest))
    :offer(offer) if offer.is_retry => :retry(describe_offer(offer))
    :offer(offer) => :climb(describe_offer(offer))
  }
}

fn describe_rest(rest: Rest) -> RestResponse {
  match rest {
    :recovering(time) => RestResponse { reason: "recovering", seconds: time.seconds() }
    :limit_reached => RestResponse { reason: "limit_reached" }
    :all_avoided => RestResponse { reason: "all_avoided" }
    :nothing_to_warm_up_on => RestResponse { reason: "nothing_to_warm_up_on" }
    :nothing_suitable => RestResponse { reason: "nothing_suitable" }
  }
}

fn describe_offer(offer: Offer) -> OfferResponse {
  (id, climb) = (offer.candidate.id, offer.candidate.climb)
  OfferResponse {
    reason: offer.purpose,
    climb: OfferedClimb { id, name: climb.name, moves: climb.moves },
    top_percent: offer.top_chance / 10,
  }
}
