// Helpers for the tests that run on plain values, with no server.
import server/private_rows { Private }
import server/saved_state { Tx }
import ./attempts { Attempt, Outcome }
import ./climbers { Climber }
import ./climbs { Level, Move, Moves }
import ./state { State }

pub fn crimp(difficulty: Level) -> Move { Move { style: :crimp, difficulty } }

pub fn slab(difficulty: Level) -> Move { Move { style: :slab, difficulty } }

pub fn attempt_on(climb_id: Str, moves: Moves, reached: Int, outcome: Outcome) -> Attempt {
  Attempt.of(climb_id, moves, reached, outcome) else panic("no such move")
}

// Her record after an attempt at a climb of one easy crimp. A fall off that is a slip.
pub fn after_easy_crimp(
  take climber: Climber,
  climb_id: Str,
  outcome: Outcome,
  now: Moment,
) -> Climber {
  _ = attempts.record(edit climber, attempt_on(climb_id, [crimp(100)], 1, outcome), now)
  climber
}

// A change that's made for this member.
pub fn change_by(member_id: Str, role: Int = 0, now: Moment = Moment.epoch()) -> Tx {
  saved_state.fake_tx(member_id, now, role)
}

// Returns the first of `State.rules` that this edit breaks.
pub fn rule_broken(before: State, take tx: Tx, make_edit: fn(edit State)) -> Text? {
  var after = copy before
  make_edit(edit after)
  saved_state.run_rules(before, after, edit tx)
  tx.broken_rule.map(broken => "{broken.text()}")
}

// Returns the first rule that Ann breaks by saving one record over another.
pub fn rule_broken_by_saving(saved: Climber, over: Climber?, now: Moment) -> Text? {
  var before = State {}
  if over is some(was) { before.climbers.insert("ann", Private("ann", was)) }
  rule_broken(before, change_by("ann", now: now), state => {
    state.climbers.put("ann", Private("ann", saved))
  })
}
