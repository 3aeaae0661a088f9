// All that the coach knows about one climber.
import json { Json }
import ./climbs { Move, Style }
import ./passes { Pass }
import ./sessions { Session }
import ./skills { Skills }
import ./soreness { Soreness, Stage }

// In one session. Each of her writes saves her whole record, so it mustn't grow without end.
pub const max_attempts = 1_000

pub type AttemptLimit = Int where 1 <= it <= 1_000

// How many attempts she wants in a session, in all and on any one climb.
pub data Limits { per_session: AttemptLimit, per_climb: AttemptLimit }
pub Limits is Json

pub const usual_limits = Limits { per_session: 25, per_climb: 4 }

pub data Climber {
  skills: Skills,
  limits: Limits = usual_limits,
  last_attempt_at: Moment? = none,
  last_session: Session = Session {},      // as her last attempt left it
  soreness: Map<Style, Soreness> = Map(),  // Some of these may have run out.
  project: Text? = none,                   // the climb's id
}

// Returns none if the style is neither sore nor easing.
pub fn Climber.stage_of(self, style: Style, now: Moment) -> Stage? {
  claim (result is some(:sore(_))) == @is_sore_by_spec(style, now)
  claim (result is some(:easing(_))) == @is_easing_by_spec(style, now)

  (try @soreness.get(style)).stage(now)
}

pub fn Climber.is_sore(self, style: Style, now: Moment) -> Bool {
  claim result == @is_sore_by_spec(style, now)

  @stage_of(style, now) is some(:sore(_))
}

pub fn Climber.sore_styles(self, now: Moment) -> List<Style> {
  claim every style: Style { result.has(style) == @is_sore_by_spec(style, now) }

  Style.all.filter(style => @is_sore(style, now))
}

// The two stages as README.md gives them, for claims. They share no limit with the code.
pub spec fn Climber.is_sore_by_spec(self, style: Style, now: Moment) -> Bool {
  @soreness.get(style) is some(marked)
    and marked.moves_held < 12
    and now - marked.marked_at < marked.days * 24h
}

pub spec fn Climber.is_easing_by_spec(self, style: Style, now: Moment) -> Bool {
  @soreness.get(style) is some(marked)
    and now - marked.marked_at < (marked.days + 14) * 24h
    and if marked.moves_held < 12 {
      now - marked.marked_at >= marked.days * 24h
    } else {
      marked.completed_at is some(at) and now - at < 12h
    }
}

// The moves that she held in an easing style count toward its 12, and nothing else shortens a
// stage. Its last 12 hours start with the report that completes them, and with no other.
pub spec fn Climber.has_counted_by_spec(
  self,
  before: Climber,
  style: Style,
  held: [Move],
  now: Moment,
) -> Bool {
  eased = if before.is_easing_by_spec(style, now) {
    held.count(move => move.style == style)
  } else {
    0
  }

  was = before.soreness.get(style) else return @soreness.get(style) is none
  @soreness.get(style) is some(marked)
    and (marked.marked_at, marked.days) == (was.marked_at, was.days)
    and marked.moves_held == was.moves_held + eased
    and marked.completed_at
      == if was.moves_held < 12 <= marked.moves_held { some(now) } else { was.completed_at }
}

// Counts the moves that she has just held toward the end of each style's easing.
pub fn Climber.count_easing_moves(edit self, held: [Move], now: Moment) {
  claim every style: Style { @has_counted_by_spec(old self, style, held, now) }

  for style, edit marked in @soreness {
    marked.count_moves(held.count(move => move.style == style), now)
  }
}

pub fn Climber.session_at(self, now: Moment) -> Session {
  spec pause = @last_attempt_at.map(at => now - at)

  claim result.moves_held
    == if pause is some(time) and -1m <= time < 30m { @last_session.moves_held } else { 0 }
  claim if pause is some(time) and time < 3h {
    identical(result, Session { ..@last_session, pump: result.pump, moves_held: result.moves_held })
  } else {
    identical(result, Session { is_first: @last_attempt_at is none })
  }

  last_attempt_at = @last_attempt_at else return Session { is_first: true }
  @last_session.after_break(now - last_attempt_at)
}

// How far she has ever got on one climb, and her pass on it, which may have run out.
pub data Progress { furthest_move: Size = 0, is_topped: Bool = false, pass: Pass? = none }
