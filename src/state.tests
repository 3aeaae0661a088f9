// These tests break each rule in `State.rules` on purpose. The routes never do, so nothing else
// would notice if a rule were weakened or removed.
import ./climbs { Move }

fn ladder() -> Climb {
  Climb { name: "Ladder", moves: [Move { style: :crimp, difficulty: 100 }] }
}

// Returns the rule that this edit breaks, starting from a State that has one climb.
fn broken_rule(user_id: Str, role: Int, make_edit: fn(edit State)) -> Text? {
  var before = State {}
  before.climbs.insert("ladder", ladder())
  var after = copy before, tx = saved_state.fake_tx(user_id, Moment.epoch(), role)
  make_edit(edit after)
  saved_state.run_rules(before, after, edit tx)
  tx.broken_rule.map(broken => "{broken.text()}")
}

test "only a setter can change the wall" {
  expect broken_rule("sam", 1, state => state.climbs.insert("new", ladder())) is none
  expect broken_rule("ann", 0, state => state.climbs.insert("new", ladder()))
    == "only a setter can change the wall"
}
