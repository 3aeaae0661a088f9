// What one write may do to a climber's record. `State.rules` enforces each of these promises.
//
// They restate the 120, the 30 and the 12 hours on purpose, so that one mistake can't change both
// the code and its check.
import ./climbers { Climber }
import ./climbs { Style }
import ./sessions { Session }

pub type RecordChange {
  was: read Climber,
  saved: read Climber,
  now: Moment,
  session_before: Session,  // as it stood just before the write
}

pub fn RecordChange.new(was: Climber, saved: Climber, now: Moment) -> RecordChange {
  RecordChange { was, saved, now, session_before: was.session_at(now) }
}

// Whether it changes at most her limits, her sore styles and her project. Any other change has to
// be an attempt, and keep all of the promises below.
pub fn RecordChange.is_only_settings(self) -> Bool {
  @saved.skills == @was.skills
    and @saved.last_attempt_at == @was.last_attempt_at
    and @saved.last_session == @was.last_session
}

pub fn RecordChange.is_one_attempt(self) -> Bool {
  @saved.last_attempt_at == @now and @saved.last_session.attempts - @session_before.attempts == 1
}

pub fn RecordChange.keeps_earlier_attempts(self) -> Bool {
  @session_before.attempts_by_climb.all((id, count) => @saved.last_session.attempts_on(id) >= count)
}

// No later session becomes her first, either.
pub fn RecordChange.keeps_first_session(self) -> Bool {
  @saved.last_session.is_first == @session_before.is_first
}

pub fn RecordChange.keeps_session_small(self) -> Bool {
  (before, after) = (@session_before, @saved.last_session)
  after.attempts <= climbers.max_attempts
    and after.attempts_by_climb.size - before.attempts_by_climb.size <= 1
    and after.moves_fallen_on.size - before.moves_fallen_on.size <= 1
}

fn RecordChange.gain(self, style: Style) -> Int {
  @saved.skills.of(style).ability - @was.skills.of(style).ability
}

fn RecordChange.loss(self, style: Style) -> Int { -@gain(style) }

pub fn RecordChange.gains_at_most_120(self) -> Bool { Style.all.all(style => @gain(style) <= 120) }

pub fn RecordChange.loses_only_by_her_fall(self) -> Bool {
  Style.all.all(style => {
    if @loss(style) <= 0 { return true }
    @saved.last_session.last_fall is some(fall)
      and fall.move.style == style
      and fall.cause is :technique | :slip
  })
}

pub fn RecordChange.slip_costs_at_most_30(self) -> Bool {
  fall = @saved.last_session.last_fall else return true
  fall.cause is not :slip or @loss(fall.move.style) <= 30
}

pub fn RecordChange.spares_sore_styles(self) -> Bool {
  Style.all.all(style => @loss(style) <= 0 or not @was.is_sore(style, @now))
}

// Each easing style is left with 12 hours to go, or with all that it had if that's less.
pub fn RecordChange.keeps_easing(self) -> Bool {
  @was.soreness.all((style, marked) => {
    some(:easing(had)) = marked.stage(@now) else return true
    @saved.stage_of(style, @now) is some(:easing(left)) and left >= min(had, 12h)
  })
}

pub fn RecordChange.ends_project_only_if_topped(self) -> Bool {
  is_topped = @was.project is some(id)
    and @saved.last_session.attempts_on(id) > @session_before.attempts_on(id)
    and @saved.last_session.last_fall is none
  if is_topped { @saved.project is none } else { @saved.project == @was.project }
}
