import ./fixtures { attempt_on, slab }

// An attempt at a climb of three moves, each of which she had nine chances in ten of holding.
fn count(
  edit tallies: List<Tally>,
  edit progress: Progress,
  reached: Int,
  outcome: attempts.Outcome,
  is_first_session: Bool = false,
) {
  moves = List.filled(3, slab(100))
  attempt = attempt_on("arete", moves, reached, outcome)
  count_attempt(
    edit tallies,
    edit progress,
    attempt,
    List.filled(reached, Chance(900)),
    is_first_session,
    sore_styles: [],
  )
}

test "a climber counts once on each move that she reaches, however often she tries" {
  var tallies = List.filled(3, Tally {}), progress = Progress {}
  for reached in [2, 2, 1, 2] { count(edit tallies, edit progress, reached, :fell) }
  held = Tally { climbers: 1, stopped: 0, expected_stops: 100, variance: 90_000 }
  expect tallies == [held, Tally { ..held, stopped: 1 }, Tally {}] and not progress.is_topped

  count(edit tallies, edit progress, 3, :topped)
  count(edit tallies, edit progress, 3, :fell)
  expect tallies == [held, Tally { ..held, stopped: 1 }, held] and progress.is_topped
}

test "a move that she reaches in her first session is counted, and nothing is expected of her" {
  var tallies = List.filled(3, Tally {}), progress = Progress {}
  count(edit tallies, edit progress, 2, :fell, is_first_session: true)
  count(edit tallies, edit progress, 3, :topped)
  expect tallies == [
    Tally { climbers: 1, unjudged: 1 },
    Tally { climbers: 1, stopped: 1, unjudged: 1, unjudged_stops: 1 },
    Tally { climbers: 1, expected_stops: 100, variance: 90_000 },
  ]
}

test "only the moves in a sore style go unjudged, whether she holds them or not" {
  moves = [Style.crimp, :slab, :pinch].map(style => Move { style, difficulty: 100 })
  attempt = attempt_on("arete", moves, 3, :fell)
  var tallies = List.filled(3, Tally {}), progress = Progress {}
  count_attempt(edit tallies, edit progress, attempt, [900; 3], false, [:pinch, :crimp])
  expect tallies == [
    Tally { climbers: 1, unjudged: 1 },
    Tally { climbers: 1, expected_stops: 100, variance: 90_000 },
    Tally { climbers: 1, stopped: 1, unjudged: 1, unjudged_stops: 1 },
  ]
}

fn is_flagged(climbers: Int, stopped: Int, chance: Chance) -> Bool {
  var tally = Tally {}
  for number in 0..climbers { tally.add(chance, is_stop: number < stopped) }
  tally.is_harder_than_rated()
}

test "a move is flagged only on enough evidence of a real difference" {
  expect not is_flagged(0, 0, 998)
  expect is_flagged(3, 3, 998) and not is_flagged(2, 2, 998)
  expect is_flagged(100, 16, 998) and not is_flagged(100, 15, 998)
  expect is_flagged(36, 27, 500) and not is_flagged(36, 26, 500)
}

test "a move that's rated hard isn't flagged for stopping everyone" {
  expect not is_flagged(100, 100, 100)
}

test "a tally includes another only if none of its figures is lower" {
  was = Tally { climbers: 1, stopped: 1, expected_stops: 100, variance: 90_000 }
  expect was.includes(was) and was.includes(Tally {})
  expect not Tally { ..was, expected_stops: 99 }.includes(was)
  expect not Tally { ..was, variance: 89_999 }.includes(was)
}

test "a tally can gain an unjudged climber, but nobody in it can become one or stop being one" {
  was = Tally { climbers: 2, stopped: 2, unjudged: 1, unjudged_stops: 1 }
  expect Tally { climbers: 3, stopped: 3, unjudged: 2, unjudged_stops: 2 }.includes(was)
  number = each(0, 2)
  expect not Tally { ..was, unjudged: number }.includes(was)
  expect not Tally { ..was, unjudged_stops: number }.includes(was)
}
