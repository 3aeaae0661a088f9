// Why a climber fell.
import json { Json }
import ./climbs { Move }
import ./skills { Chance, certain }

// A slip is a fall off a move that she'd usually hold, with no tiredness to explain it.
pub type Cause = tiredness | technique | slip | soreness
pub Cause is Json

pub data Fall { climb_id: Text, move_number: Int, move: Move, cause: Cause }

pub data Circumstances {
  fresh_chance: Chance,  // of holding the move with no fatigue at all
  tired_chance: Chance,  // of holding it as she was
  started_rested: Bool,
  fell_here_before: Bool,  // in this session
  is_sore: Bool,           // in the move's style
}

const least_loss_to_blame: Chance = 150
const usually_held: Chance = 750

// Tiredness is to blame if it made a real difference, and explains at least half of the risk.
fn is_explained_by_fatigue(fall: Circumstances) -> Bool {
  loss = fall.fresh_chance - fall.tired_chance
  loss >= least_loss_to_blame and loss >= certain - fall.fresh_chance
}

pub fn diagnose(fall: Circumstances) -> Cause {
  // README.md's rule, in terms of her risk of falling. It shares no rule or limit with the code.
  spec fresh_risk = 1_000 - fall.fresh_chance
  spec tired_risk = 1_000 - fall.tired_chance

  claim (result is :soreness) == fall.is_sore
  claim (result is :tiredness)
    == (not fall.is_sore
      and tired_risk >= 2 * fresh_risk
      and tired_risk >= fresh_risk + 150
      and not (fall.fell_here_before and fall.started_rested))
  claim (result is :slip)
    == (result is not :soreness | :tiredness and fresh_risk <= 250 and not fall.fell_here_before)

  // Tiredness is no excuse if she wasn't tired, or would most likely have fallen anyway.
  claim if result is :tiredness {
    fall.tired_chance < fall.fresh_chance and fall.fresh_chance >= 500
  }

  if fall.is_sore { return :soreness }

  // A rest and a retry put the excuse to the test. Without this, an ability that's rated too high
  // could hide behind tiredness for good.
  if fall.fell_here_before and fall.started_rested { return :technique }
  if is_explained_by_fatigue(fall) { return :tiredness }
  if fall.fresh_chance >= usually_held and not fall.fell_here_before { :slip } else { :technique }
}

// Being more tired never takes her excuse away.
pub proof fn more_fatigue_is_still_tiredness(fall: Circumstances, tired_chance: Chance) {
  require tired_chance <= fall.tired_chance, diagnose(fall) is :tiredness

  claim diagnose(Circumstances { ..fall, tired_chance }) is :tiredness
}
