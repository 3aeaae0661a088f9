// What a climber can do in each style, and how one move changes that estimate. Abilities belong to
// styles and not to climbs, so they carry over when the wall is reset.
//
// This works as an Elo rating does: the more a result surprises, the further the ability moves.
import server/store
import ./climbs { Level, Move, Style }

pub const certain = 1_000

// A probability, in thousandths.
pub type Chance = Int where 0 <= it <= certain

// A logistic curve, sampled every `curve_step` points from a margin of 0. It stops short of
// certainty, because anyone can slip.
const curve_step = 25
const curve: [Chance; 11] = [500, 651, 777, 867, 924, 958, 977, 988, 993, 996, 998]

// The chance of holding a move, for a climber who is `margin` points stronger than it.
pub fn hold_chance(margin: Int) -> Chance {
  (at, past) = (margin.abs() / curve_step, margin.abs() % curve_step)
  favorite = if at >= curve.size - 1 {
    curve[curve.size - 1]
  } else {
    curve[at] + (curve[at + 1] - curve[at]) * past / curve_step
  }

  if margin >= 0 { favorite } else { certain - favorite }
}

pub data Skill { ability: Level, falls: Size = 0 }

// The most that one move can change the ability. Until she has fallen a few times the ability is
// mostly a guess, so it moves fast. It never stops moving, since she keeps improving.
fn Skill.stride(self) -> Int { max(120 - 15 * @falls, 30) }

// The change for a result that missed its forecast by `surprise`, to the nearest point.
fn Skill.step(self, surprise: Chance) -> Int { (@stride() * surprise + certain / 2) / certain }

pub type Skills { starting_level: Level, learned: Map<Style, Skill> = Map() }
pub Skills is store.Row, Equal

pub fn Skills.new(starting_level: Level) -> Skills { Skills { starting_level } }

pub fn Skills.of(self, style: Style) -> Skill {
  @learned.get(style) else Skill { ability: @starting_level }
}

// How many points stronger than the move she is when she's fresh.
pub fn Skills.margin(self, move: Move) -> Int { @of(move.style).ability - move.difficulty }

// A report may be a mistake, and can't be taken back, so one attempt mustn't gain her much.
const max_attempt_gain = 120

// `at_start` is her skills when the attempt began.
pub fn Skills.learn_from_hold(edit self, move: Move, at_start: Skills) {
  spec was = (old self).of(move.style).ability
  spec cap = at_start.of(move.style).ability + 120

  claim min(was, cap) <= @of(move.style).ability <= cap
  claim if (old self).margin(move) < 0 and was < cap { @of(move.style).ability > was }
  claim every other: Style { other == move.style or @of(other) == (old self).of(other) }

  skill = @of(move.style)
  gain = skill.step(certain - hold_chance(@margin(move)))
  highest = min(at_start.of(move.style).ability + max_attempt_gain, climbs.max_level)
  @learned[move.style] = Skill { ..skill, ability: min(skill.ability + gain, highest) }
}

// `chance` is the one that she had, as tired as she was. So a fall counts for less when she's
// tired.
pub fn Skills.learn_from_fall(edit self, move: Move, chance: Chance) {
  claim @of(move.style).ability <= (old self).of(move.style).ability
  claim if chance >= 500 and (old self).of(move.style).ability > 0 {
    @of(move.style).ability < (old self).of(move.style).ability
  }

  claim every other: Style { other == move.style or @of(other) == (old self).of(other) }

  skill = @of(move.style)
  ability = max(skill.ability - skill.step(chance), 0)
  @learned[move.style] = Skill { ability, falls: skill.falls + 1 }
}

const max_slip_loss = 30

// A slip is the most surprising fall, but anyone can slip, so it mustn't cost her much.
pub fn Skills.learn_from_slip(edit self, move: Move, chance: Chance) {
  lowest = @of(move.style).ability - max_slip_loss
  @learn_from_fall(move, chance)
  skill = @of(move.style)
  @learned[move.style] = Skill { ..skill, ability: max(skill.ability, lowest) }
}
