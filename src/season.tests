// Simulated climbers follow the coach through a season. Their true abilities are hidden from it,
// and they tire and fall by formulas of their own, so these tests show whether it finds the truth.
import random
import ./attempts { Attempt }
import ./climbers { Climber, Progress }
import ./climbs { Climb, Move, Style }
import ./coach { Candidate }
import ./fixtures { attempt_on }
import ./skills { Skills }
import ./tallies { Tally, empty_tally }

// One move in every tenth climb is really this much harder than it's rated.
const sandbagging = 200

fn is_sandbagged(number: Int, at: Int) -> Bool { number % 10 == 5 and at == 2 }

data Wall { climbs: List<Climb>, tallies: List<List<Tally>> }

fn Wall.flagged_moves(self, number: Int) -> List<Move> {
  tallies.flagged_moves(@climbs[number].moves, @tallies[number])
}

// Sixty climbs of six moves, from the easiest to the hardest.
fn new_wall(edit rng: random.Rng) -> Wall {
  var set = List<Climb>()
  for number in 0..60 {
    var moves = List<Move>()
    for _ in 0..6 {
      style = Style.all[rng.below(Style.all.size)]
      moves.push(Move { style, difficulty: 50 + 12 * number + rng.below(150) })
    }

    set.push(Climb { name: "{number}", moves })
  }

  Wall { climbs: set, tallies: List.filled(60, List.filled(6, empty_tally)) }
}

data Person {
  strength: Int,
  weak_style: Style,
  climber: Climber,
  pump: F64 = 0.0,
  longest_rest: Duration = 1h,
}

fn Person.true_ability(self, style: Style) -> Int {
  if style == @weak_style { @strength - 200 } else { @strength }
}

// Her own guess at her level is up to 150 points out.
fn new_person(edit rng: random.Rng) -> Person {
  strength = 500 + rng.below(400)
  climber = Climber { skills: Skills(strength - 150 + rng.below(301)) }
  Person { strength, weak_style: Style.all[rng.below(Style.all.size)], climber }
}

fn Person.climb(edit self, edit rng: random.Rng, number: Int, climb: Climb) -> Attempt {
  for at, move in climb.moves {
    difficulty = move.difficulty + if is_sandbagged(number, at) { sandbagging } else { 0 }
    margin = F64(@true_ability(move.style) - difficulty)
    chance = 1.0 / (1.0 + ((@pump - margin) / 45.0).exp())
    @pump += 1.0 + 15.0 / (1.0 + (margin / 80.0).exp())
    if rng.float() >= chance { return attempt_on(climb.name, climb.moves, at + 1, :fell) }
  }

  attempt_on(climb.name, climb.moves, climb.moves.size, :topped)
}

// She comes in `visits` times before the wall is reset, and climbs what she's offered.
fn Person.follow_coach(edit self, edit rng: random.Rng, edit wall: Wall, visits: Int) {
  var progress = List.filled(wall.climbs.size, Progress {})
  var candidates = List.filled_by(wall.climbs.size, number => {
    climb = wall.climbs[number]
    Candidate { id: climb.name, climb, flagged: wall.flagged_moves(number) }
  })

  for _ in 0..visits {
    var now = (@climber.last_attempt_at else Moment.epoch()) + 48h
    @pump = 0.0
    loop {
      rest = @climber.session_at(now).rest_needed()
      :offer(offer) = coach.advise(@climber, candidates, now + rest) else break
      taken = min(rest, @longest_rest)
      now += taken
      @pump *= (-taken.float_seconds() / 180.0).exp()

      number = offer.candidate.id.to_int() else panic("a climb is named by its number")
      attempt = @climb(edit rng, number, offer.candidate.climb)
      chances = attempts.record(edit @climber, attempt, now)
      is_first = @climber.last_session.is_first
      tallies.count_attempt(
        edit wall.tallies[number],
        edit progress[number],
        attempt,
        chances,
        is_first,
        sore_styles: [],
      )
      candidates[number].flagged = wall.flagged_moves(number)
      candidates[number].is_topped = progress[number].is_topped
    }

    expect @climber.last_session.attempts == @climber.limits.per_session
  }
}

data Season { people: List<Person>, last_wall: Wall }

// Forty climbers each make four visits to each of three walls.
fn season(seed: Int, longest_rest: Duration = 1h) -> Season {
  var rng = random.new(seed), people = List<Person>(), wall = new_wall(edit rng)
  for _ in 0..40 { people.push(Person { ..new_person(edit rng), longest_rest }) }
  for reset in 0..3 {
    if reset > 0 { wall = new_wall(edit rng) }
    for edit person in people { person.follow_coach(edit rng, edit wall, 4) }
  }

  Season { people, last_wall: wall }
}

fn Person.estimate(self, style: Style) -> Int { @climber.skills.of(style).ability }

fn Season.mean_error(self) -> Int {
  errors = @people.flat_map(person => {
    Style.all.map(style => (person.estimate(style) - person.true_ability(style)).abs())
  })

  errors.sum() / errors.size
}

fn Season.weaknesses_found(self) -> Int {
  @people.count(person => Style.all.min_by(style => person.estimate(style)) == person.weak_style)
}

test "over several walls, it finds each climber's abilities and her weakest style" {
  ended = season(each(1..=3))
  expect ended.mean_error() <= 50 and ended.weaknesses_found() >= 38
}

// A coach that ignored fatigue would be out by nearly 80 points here.
test "a climber who cuts her rests short isn't taken to have weak technique" {
  ended = season(each(1..=3), longest_rest: 30s)
  expect ended.mean_error() <= 50 and ended.weaknesses_found() >= 38
}

// The coach sends few climbers to the hardest and easiest climbs, so those can go unnoticed. About
// one season in fifteen finds only two of its six, so the half is taken over ten seasons.
test "it flags at least half of the sandbagged moves, and hardly any of the other 354" {
  var found = 0
  for seed in 1..=10 {
    var sandbagged = 0, honest = 0
    for number, counts in season(seed).last_wall.tallies {
      for at, tally in counts {
        if not tally.is_harder_than_rated() { continue }
        if is_sandbagged(number, at) { sandbagged += 1 } else { honest += 1 }
      }
    }

    expect sandbagged >= 2 and honest <= 3
    found += sandbagged
  }

  expect found >= 30
}
