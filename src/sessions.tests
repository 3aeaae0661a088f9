fn after_work(effort: Size) -> Session {
  var session = Session { moves_held: 12 }
  session.count_attempt("arete")
  session.tire(effort)
  session
}

test "a move costs more effort the harder it is for her" {
  expect [2_000, 150, 60, 0, -60, -2_000].map(margin => effort_of_move(margin))
    == [2, 2, 8, 12, 16, 20]
}

test "a rest takes away the pump, but not the wear of the session" {
  session = after_work(60)
  expect session.fatigue() == 63 and session.rest_needed() == 500s
  expect not session.after_break(499s).is_rested() and session.after_break(500s).is_rested()
  expect session.after_break(2h).fatigue() == 3
}

expect after_work(1_000_000).fatigue() == 250

test "half an hour off the wall undoes the warm-up, and three hours ends the session" {
  session = after_work(60)
  expect session.after_break(30m - 1s).is_warm() and not session.after_break(30m).is_warm()
  expect session.after_break(3h - 1s).attempts_on("arete") == 1
  expect session.after_break(3h) == Session {}
}

test "a clock that's set back gives no rest, no warmth and no new attempts" {
  session = after_work(60).after_break(0s - 24h)
  expect session.fatigue() == 63 and not session.is_warm() and session.attempts == 1
}

test "a clock that's up to a minute behind counts as no time" {
  session = after_work(60)
  expect session.after_break(0s - each(1us, 1m)) == session
  expect not session.after_break(0s - 1m - 1us).is_warm()
}
