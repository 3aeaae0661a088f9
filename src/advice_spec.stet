// What the advice that's sent is proved against, in terms of the stored data. None of this runs.
part of advice_response

// An offer shows a stored climb that may be offered, by her stored record. She's told to rest only
// if she needs to, or there's no such climb.
spec fn is_sound(advice: AdviceResponse, state: State, viewer: Viewer, now: Moment) -> Bool {
  climber = access.stored_climber(state, viewer) else return false
  situation = Situation { state, viewer, climber, now }
  match advice {
    :rest(rest) => situation.is_right_rest(rest) and situation.needs_rest(rest)
    :retry(offer) => situation.is_right_offer(offer, is_retry: true)
    :climb(offer) => situation.is_right_offer(offer, is_retry: false)
  }
}

// All that advice goes by. `climber` is the viewer's stored record.
spec data Situation { state: State, viewer: Viewer, climber: Climber, now: Moment }

spec fn Situation.session(self) -> Session { @climber.session_at(@now) }

spec fn Situation.is_rested(self) -> Bool { @session().pump <= 10 }

spec fn stored_candidate(state: State, viewer: Viewer, id: Text, climb: Climb) -> Candidate {
  progress = access.stored_progress(state, viewer, id)
  flagged = tallies.flagged_moves(climb.moves, state.tallies.row(id) else [])
  Candidate { id, climb, flagged, is_topped: progress.is_topped, pass: progress.pass }
}

// Whether a climb with this id is stored, and is safe for her.
spec fn Situation.has_safe_climb(self, id: Text) -> Bool {
  @state.climbs.row(id) is some(climb)
    and coach.is_safe_by_spec(@climber, stored_candidate(@state, @viewer, id, climb), @now)
}

// Whether it's stored and safe, and she doesn't avoid it.
spec fn Situation.may_offer(self, id: Text) -> Bool {
  @state.climbs.row(id) is some(climb)
    and coach.may_offer_by_spec(@climber, stored_candidate(@state, @viewer, id, climb), @now)
}

spec fn Situation.may_offer_no_other(self, than: Text) -> Bool {
  every id: Text { id == than or not @may_offer(id) }
}

// Whether the coach is shown every safe climb, as it's stored.
spec fn Situation.is_shown_by(self, wall: [Candidate]) -> Bool {
  every id: Text {
    if @has_safe_climb(id) {
      any candidate in wall {
        candidate.id == id
          and coach.is_safe_by_spec(@climber, candidate, @now)
          and coach.may_offer_by_spec(@climber, candidate, @now) == @may_offer(id)
      }
    }
  }
}

spec fn Situation.is_right_offer(self, offer: OfferResponse, is_retry: Bool) -> Bool {
  @is_rested()
    and @state.climbs.row(offer.climb.id) is some(climb)
    and offer.climb.name == climb.name
    and offer.climb.moves == climb.moves
    and @may_offer(offer.climb.id)
    and @is_ready_for_flags(offer.climb)
    and @puts_project_first(offer)
    and is_retry == (@session().last_fall?.climb_id == offer.climb.id)
    and (not is_retry or @puts_long_shot_last(offer))
}

// While she's cold, or easing in its style, she's never offered a move over 100 that the setters'
// figures flag.
spec fn Situation.is_ready_for_flags(self, climb: OfferedClimb) -> Bool {
  counts = @state.tallies.row(climb.id) else return true
  every at in 0..min(climb.moves.size, counts.size) {
    if counts[at].is_harder_than_rated() and climb.moves[at].difficulty > 100 {
      @session().moves_held >= 12 and not @climber.is_easing_by_spec(climb.moves[at].style, @now)
    }
  }
}

// Another climb is offered only if her project may not be.
spec fn Situation.puts_project_first(self, offer: OfferResponse) -> Bool {
  id = @climber.project else return offer.reason is not :project
  if offer.climb.id == id { return offer.reason is :project }
  offer.reason is not :project and not @may_offer(id)
}

// With less than one chance in ten, she's sent back to a climb only if it's her project, or no
// other may be offered.
spec fn Situation.puts_long_shot_last(self, retry: OfferResponse) -> Bool {
  if retry.top_percent >= 10 or retry.reason is :project { return true }
  retry.reason is :only_option and @may_offer_no_other(retry.climb.id)
}

// She's pumped or no climb is safe, or else she's told that she avoids all that are.
spec fn Situation.needs_rest(self, rest: RestResponse) -> Bool {
  if rest.reason == "all_avoided" {
    @is_rested() and any id: Text { @has_safe_climb(id) } and every id: Text { not @may_offer(id) }
  } else {
    not @is_rested() or every id: Text { not @has_safe_climb(id) }
  }
}

// She's sent home just when she has used her attempts. A timed rest leaves her rested and no
// colder, even if she asks partway through it, unless the clock is back before her last attempt.
spec fn Situation.is_right_rest(self, rest: RestResponse) -> Bool {
  is_at_limit = @session().attempts >= @climber.limits.per_session
  (rest.reason == "limit_reached") == is_at_limit
    and (rest.seconds is not none) == (not is_at_limit and not @is_rested())
    and if rest.seconds is some(seconds) and @climber.last_attempt_at is some(at) and at <= @now {
      rested = @climber.last_session.after_break(@now - at + Duration.from_seconds(seconds))
      rested.pump <= 10 and rested.moves_held == @session().moves_held
    } else {
      true
    }
}
