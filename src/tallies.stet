// How climbers have fared on each move, against what its rating led the coach to expect.
//
// A climber counts only the first time that she reaches a move. Otherwise one climber's many tries
// would outweigh everyone else's experience of it. If that's in her first session, she has no part
// in its flag, since her abilities are still mostly a guess. Nor has she if its style is sore.
import server/store
import ./attempts { Attempt }
import ./climbers { Progress }
import ./climbs { Move, Style }
import ./skills { Chance, certain }

// The last two fields leave out the unjudged. They're worked out from climbers' abilities, so
// they're private. Anyone who saw one before and after an attempt could work out that climber's
// ability, however many others it holds.
pub type Tally {
  pub climbers: Size = 0,
  pub stopped: Size = 0,
  unjudged: Size = 0,  // those of `climbers` who have no part in the flag
  unjudged_stops: Size = 0,
  expected_stops: Size = 0,  // in thousandths of a climber
  variance: Size = 0,        // of the number stopped, in millionths
}

// Saved data has these two fields under the names that they had when only first sessions went
// unjudged. It needs those names to open.
pub Tally is store.Row {
  unjudged as "newcomers"
  unjudged_stops as "newcomers_stopped"
}

pub Tally is Equal

pub const empty_tally = Tally {}

// The counts that the flag goes by.
fn Tally.judged_climbers(self) -> Int { @climbers - @unjudged }

fn Tally.judged_stops(self) -> Int { @stopped - @unjudged_stops }

// Whether nothing that was counted in `earlier` has been taken away, even just from the flag.
pub fn Tally.includes(self, earlier: Tally) -> Bool {
  // This won't compile until a new field is listed.
  Tally { climbers, stopped, unjudged, unjudged_stops, expected_stops, variance } = earlier
  @climbers - climbers >= @unjudged - unjudged >= 0
    and @stopped - stopped >= @unjudged_stops - unjudged_stops >= 0
    and @expected_stops >= expected_stops
    and @variance >= variance
}

// `tallies` has one for each of the climb's moves, and `chances` is what `attempts.record`
// returned.
pub fn count_attempt(
  edit tallies: List<Tally>,
  edit progress: Progress,
  attempt: Attempt,
  chances: [Chance],
  is_first_session: Bool,
  sore_styles: [Style],
) {
  require chances.size == attempt.reached(), chances.size <= tallies.size

  claim tallies.size == (old tallies).size
  claim every at in 0..tallies.size { tallies[at].includes((old tallies)[at]) }
  claim progress.furthest_move == max(old progress.furthest_move, attempt.reached())
  claim progress.is_topped == (old progress.is_topped or attempt.fell_on is none)
  claim every at in 0..tallies.size {
    if old progress.furthest_move <= at < attempt.reached() {
      tallies[at].climbers == (old tallies)[at].climbers + 1
        and tallies[at].stopped
          == (old tallies)[at].stopped + if at < attempt.held.size { 0 } else { 1 }
    } else {
      tallies[at] == (old tallies)[at]
    }
  }

  // A first session or a sore style adds nothing to what a flag goes by. Otherwise, she adds all
  // that's counted.
  claim every at in 0..tallies.size {
    (was, now) = ((old tallies)[at], tallies[at])
    if is_first_session or (at < attempt.reached() and sore_styles.has(attempt.move_at(at).style)) {
      now.judged_climbers() == was.judged_climbers()
        and now.judged_stops() == was.judged_stops()
        and now.expected_stops == was.expected_stops
        and now.variance == was.variance
    } else {
      now.unjudged == was.unjudged and now.unjudged_stops == was.unjudged_stops
    }
  }

  for at, chance in chances {
    if at < progress.furthest_move { continue }
    is_stop = at == attempt.held.size
    if is_first_session or sore_styles.has(attempt.move_at(at).style) {
      tallies[at].add_unjudged(is_stop)
    } else {
      tallies[at].add(chance, is_stop)
    }
  }

  progress.furthest_move = max(progress.furthest_move, chances.size)
  if attempt.fell_on is none { progress.is_topped = true }
}

// `chance` allows for her ability and her fatigue, so that a move isn't blamed for either.
fn Tally.add(edit self, chance: Chance, is_stop: Bool) {
  @climbers += 1
  if is_stop { @stopped += 1 }
  @expected_stops += certain - chance
  @variance += chance * (certain - chance)
}

fn Tally.add_unjudged(edit self, is_stop: Bool) {
  @climbers += 1
  @unjudged += 1
  if is_stop {
    @stopped += 1
    @unjudged_stops += 1
  }
}

const fewest_stops = 3
const least_excess_share = 150  // in thousandths of those who reached the move
const least_deviations = 3

// Whether the move stops more climbers than its rating suggests, by enough to matter and by more
// than luck would. A wall has hundreds of moves, so a looser test would always flag a few.
pub fn Tally.is_harder_than_rated(self) -> Bool {
  // NOTES.md's rule, in thousandths of a climber. It shares no limit with the code.
  spec stops = @stopped - @unjudged_stops
  spec extra_stops = stops * 1_000 - @expected_stops
  claim result
    == (stops >= 3
      and extra_stops * 100 >= 15 * 1_000 * (@climbers - @unjudged)
      and extra_stops >= 3 * @variance.isqrt())

  excess = @judged_stops() * certain - @expected_stops
  @judged_stops() >= fewest_stops
    and excess >= least_excess_share * @judged_climbers()
    and excess >= least_deviations * @variance.isqrt()
}

// Those of a climb's moves that are flagged. `tallies` has one for each move, or none if nobody has
// tried the climb.
pub fn flagged_moves(moves: [Move], tallies: [Tally]) -> List<Move> {
  claim every move: Move {
    result.has(move) == any at in 0..min(moves.size, tallies.size) {
      moves[at] == move and tallies[at].is_harder_than_rated()
    }
  }

  var flagged = List<Move>()
  for at, move in moves {
    if tallies.get(at) is some(tally) and tally.is_harder_than_rated() { flagged.push(move) }
  }

  flagged
}
