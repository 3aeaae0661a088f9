// What `attempts.record` claims, one subject at a time. None of this runs.
part of attempts

// An attempt, with her record before it. The methods that take `saved` judge her record after it.
spec data Recording { was: Climber, attempt: Attempt, now: Moment }

spec fn Recording.session_before(self) -> Session { @was.session_at(@now) }

// Her abilities once she has held the moves below any fall.
spec fn Recording.after_holds(self) -> Skills { after_holding(@was.skills, @attempt.held) }

// Her fatigue once she has held this many moves.
spec fn Recording.fatigue_after(self, count: Int) -> Int {
  tired_by(@attempt.held[..count], @was.skills, @session_before()).fatigue()
}

spec fn Recording.fatigue_at_fall(self) -> Int {
  tired_by(@attempt.held, @was.skills, @session_before()).fatigue()
}

// Each move is judged by her abilities when the attempt began, less her fatigue at that move.
spec fn Recording.gives_chances(self, chances: [Chance]) -> Bool {
  (held, before) = (@attempt.held, @was.skills)
  chances.size == held.size + (if @attempt.fell_on is none { 0 } else { 1 })
    and every at in 0..held.size {
      chances[at] == hold_chance(before.margin(held[at]) - @fatigue_after(at))
    }
    and if @attempt.fell_on is some(move) {
      chances.last() == hold_chance(before.margin(move) - @fatigue_at_fall())
    } else {
      true
    }
}

spec fn Recording.updates_abilities(self, saved: Climber) -> Bool {
  @leaves_untouched_styles(saved)
    and @stays_within_cap(saved)
    and @loses_only_by_her_fall(saved)
    and @learns_nothing_from_sore_fall(saved)
    and @slip_costs_at_most_30(saved)
}

spec fn Recording.leaves_untouched_styles(self, saved: Climber) -> Bool {
  every style: Style {
    @attempt.fell_on?.style == style
      or any move in @attempt.held { move.style == style }
      or saved.skills.of(style) == @was.skills.of(style)
  }
}

// No ability ends up over 120 points above where it began, or gets there on the way.
spec fn Recording.stays_within_cap(self, saved: Climber) -> Bool {
  is_within_cap(saved.skills, @was.skills) and every count in 0..=@attempt.held.size {
    is_within_cap(after_holding(@was.skills, @attempt.held[..count]), @was.skills)
  }
}

spec fn is_within_cap(abilities: Skills, before: Skills) -> Bool {
  every style: Style {
    abilities.of(style).ability <= before.of(style).ability + 120
  }
}

// Only a fall costs her ability, only in that move's style, and not if she fell from tiredness or
// the style is sore.
spec fn Recording.loses_only_by_her_fall(self, saved: Climber) -> Bool {
  every style: Style {
    if saved.skills.of(style).ability < @was.skills.of(style).ability {
      @attempt.fell_on?.style == style
        and saved.last_session.last_fall is some(fall)
        and fall.cause is :technique | :slip
        and not @was.is_sore_by_spec(style, @now)
    }
  }
}

// Her skills are as the moves below it left them, so no ability is lower.
spec fn Recording.learns_nothing_from_sore_fall(self, saved: Climber) -> Bool {
  move = @attempt.fell_on else return true
  if not @was.is_sore_by_spec(move.style, @now) { return true }
  identical(saved.skills, @after_holds()) and every style: Style {
    saved.skills.of(style).ability >= @was.skills.of(style).ability
  }
}

// That's with or without what the moves below it had gained her.
spec fn Recording.slip_costs_at_most_30(self, saved: Climber) -> Bool {
  fall = saved.last_session.last_fall else return true
  if fall.cause is not :slip { return true }
  margin = saved.skills.margin(fall.move)
  @was.skills.margin(fall.move) - margin <= 30 and @after_holds().margin(fall.move) - margin <= 30
}

spec fn Recording.updates_falls(self, saved: Climber) -> Bool {
  @keeps_this_fall(saved) and @marks_move_fallen_on(saved)
}

// The fall that's kept is this one, and its cause is worked out from what really happened.
spec fn Recording.keeps_this_fall(self, saved: Climber) -> Bool {
  move = @attempt.fell_on else return saved.last_session.last_fall is none
  (margin, before) = (@after_holds().margin(move), @session_before())
  saved.last_session.last_fall is some(fall)
    and fall.climb_id == @attempt.climb_id
    and fall.move_number == @attempt.reached()
    and fall.move == move
    and fall.cause == falls.diagnose(Circumstances {
      fresh_chance: hold_chance(margin),
      tired_chance: hold_chance(margin - @fatigue_at_fall()),
      started_rested: before.pump <= 10,
      fell_here_before: before.moves_fallen_on.has((@attempt.climb_id, @attempt.reached())),
      is_sore: @was.is_sore_by_spec(move.style, @now),
    })
}

spec fn Recording.marks_move_fallen_on(self, saved: Climber) -> Bool {
  (before, after) = (@session_before().moves_fallen_on, saved.last_session.moves_fallen_on)
  after.size <= before.size + 1 and every id: Text {
    every number: Int {
      is_this_fall =
        @attempt.fell_on is not none and id == @attempt.climb_id and number == @attempt.reached()
      after.has((id, number)) == (before.has((id, number)) or is_this_fall)
    }
  }
}

// Every attempt counts toward her limits, and only the moves that she held warm her up.
spec fn Recording.updates_session(self, saved: Climber) -> Bool {
  (before, after) = (@session_before(), saved.last_session)
  saved.last_attempt_at == @now
    and saved.limits == @was.limits
    and after.attempts == before.attempts + 1
    and every id: Text {
      after.attempts_on(id) == before.attempts_on(id) + if id == @attempt.climb_id { 1 } else { 0 }
    }
    and after.attempts_by_climb.size <= before.attempts_by_climb.size + 1
    and after.moves_held == before.moves_held + @attempt.held.size
    and after.is_first == before.is_first
}

spec fn Recording.updates_easing(self, saved: Climber) -> Bool {
  // The rule itself: just what's saved for each style.
  counts_moves = every style: Style { saved.has_counted_by_spec(@was, style, @attempt.held, @now) }

  // The harm that the rule mustn't do, in the terms that the advice is proved in: whatever she
  // held, a style that would have been easing in the next 12 hours still is.
  still_protects = every style: Style {
    every later: Moment {
      if later - @now < 12h and @was.is_easing_by_spec(style, later) {
        saved.is_easing_by_spec(style, later)
      }
    }
  }

  // The same promise as `State.rules` checks it, by the time that's left. Its proof starts here.
  passes_check = RecordChange(@was, saved, @now).keeps_easing()

  counts_moves and still_protects and passes_check
}

// Topping her project ends it, and no other attempt changes it.
spec fn Recording.updates_project(self, saved: Climber) -> Bool {
  is_topped = @attempt.fell_on is none and @was.project == @attempt.climb_id
  if is_topped { saved.project is none } else { saved.project == @was.project }
}

// Where an attempt stands after the first `count` of these moves. The proofs above build on this.
spec fn Ascent.has_held(self, count: Int, moves: [Move], before: Skills, session: Session) -> Bool {
  0 <= count <= moves.size
    and identical(@at_start, before)
    and @started_rested == (session.pump <= 10)
    and identical(@abilities, after_holding(before, moves[..count]))
    and identical(@session, tired_by(moves[..count], before, session))
    and identical(@session, Session { ..session, pump: @session.pump, effort: @session.effort })
    and @chances.size == count
    and every at in 0..count {
      fatigue = tired_by(moves[..at], before, session).fatigue()
      @chances[at] == hold_chance(before.margin(moves[at]) - fatigue)
    }
    and every style: Style {
      @abilities.of(style).ability >= before.of(style).ability
        and (@abilities.of(style) == before.of(style)
          or any at in 0..count { moves[at].style == style })
    }
    and is_within_cap(@abilities, before)
    and every at in 0..=count { is_within_cap(after_holding(before, moves[..at]), before) }
}

// Her abilities once she has held these moves.
spec fn after_holding(before: Skills, moves: [Move]) -> Skills {
  last = moves.last() else return before
  after_hold(after_holding(before, moves[..moves.size - 1]), last, before)
}

// Her session once she has held these moves, for the fatigue that they leave her with.
spec fn tired_by(moves: [Move], abilities: Skills, before: Session) -> Session {
  last = moves.last() else return before
  below = moves[..moves.size - 1]
  after_try(tired_by(below, abilities, before), after_holding(abilities, below).margin(last))
}

// A spec function can't call a method that edits its value, so these two return the edited value.
fn after_hold(take abilities: Skills, move: Move, at_start: Skills) -> Skills {
  abilities.learn_from_hold(move, at_start)
  abilities
}

fn after_try(take session: Session, margin: Int) -> Session {
  _ = session.try_move(margin)
  session
}
