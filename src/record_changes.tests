// These tests break each promise on purpose, and check that `State.rules` refuses it by name.
import ./attempts { Outcome }
import ./climbers { Limits }
import ./climbs { Move }
import ./falls { Cause, Fall }
import ./fixtures { after_easy_crimp, rule_broken_by_saving }
import ./sessions { Session }
import ./skills { Skills }
import ./soreness { Soreness }

const start = Moment.epoch()
const later = start + 10m

const only_an_attempt = "only an attempt changes her abilities or her session"
const only_her_fall = "only technique or a slip costs her ability"

fn newcomer() -> Climber { Climber { skills: Skills(500) } }

fn after_slip(climber: Climber, climb_id: Str, now: Moment) -> Climber {
  after_easy_crimp(climber, climb_id, :fell, now)
}

test "a record starts with no attempts" {
  expect rule_broken_by_saving(newcomer(), none, start) is none
  expect rule_broken_by_saving(after_slip(newcomer(), "arete", start), none, start)
    == "a record starts with no attempts"
}

test "without an attempt, only her limits, her sore styles and her project can change" {
  was = each(newcomer(), after_slip(newcomer(), "arete", start))
  sore = Map.of_pairs([(Style.crimp, Soreness { marked_at: later, days: 1 })])
  for allowed in [
    Climber { ..was, limits: Limits { per_session: 1, per_climb: 1 } },
    Climber { ..was, soreness: sore },
    Climber { ..was, project: "roof" },
  ] {
    expect rule_broken_by_saving(allowed, was, later) is none
  }

  expect rule_broken_by_saving(Climber { ..was, skills: Skills(900) }, was, later)
    == only_an_attempt
}

test "without an attempt, she can't undo a slip, or restart, prolong or warm up her session" {
  was = after_slip(newcomer(), "arete", start)
  changed = each(
    Climber { ..was, skills: Skills(500) },
    Climber { ..was, last_attempt_at: later },
    Climber { ..was, last_session: Session {} },
    Climber { ..was, last_session: Session { ..was.last_session, is_first: false } },
    Climber { ..was, last_session: Session { ..was.last_session, moves_held: 12 } },
  )

  expect rule_broken_by_saving(changed, was, later) == only_an_attempt
}

test "an attempt is timed and counted, and lowers an ability only by a fall that isn't tiredness" {
  was = after_slip(newcomer(), "arete", start)
  next = after_slip(was, "roof", later)
  expect rule_broken_by_saving(next, was, later) is none
  expect rule_broken_by_saving(next, was, later + 1s) == only_an_attempt

  session = next.last_session
  fall = session.last_fall else panic("she fell")
  off_a_slab = Fall { ..fall, move: Move { ..fall.move, style: :slab } }
  only_roof = Map<Text, Size>.of_pairs([("roof", 1)])
  (last_session, rule) = each(
    (Session { ..session, attempts: 1 }, only_an_attempt),
    (Session { ..session, is_first: false }, "her first session stays her first"),
    (Session { ..session, attempts_by_climb: only_roof }, "an attempt takes back no earlier one"),
    (Session { ..session, last_fall: none }, only_her_fall),
    (Session { ..session, last_fall: Fall { ..fall, cause: :tiredness } }, only_her_fall),
    (Session { ..session, last_fall: off_a_slab }, only_her_fall),
  )

  expect rule_broken_by_saving(Climber { ..next, last_session }, was, later) == rule
}

test "a session grows by one climb and one fall at a time, for at most 1,000 attempts" {
  rule = "a session never grows without end"
  var was = after_slip(newcomer(), "arete", start)
  was.last_session.attempts = 999
  var next = after_slip(was, "roof", later)
  expect rule_broken_by_saving(next, was, later) is none
  expect rule_broken_by_saving(after_slip(next, "roof", later), next, later) == rule

  if each(true, false) {
    next.last_session.attempts_by_climb["slab"] = 1
  } else {
    next.last_session.moves_fallen_on.add(("slab", 1))
  }

  expect rule_broken_by_saving(next, was, later) == rule
}

test "no attempt can gain her more than 120 points, whether or not it ends in a fall" {
  var next = after_slip(newcomer(), "arete", start)
  if each(true, false) { next.last_session.last_fall = none }
  gain = each(120, 121)
  next.skills = Skills(500 + gain)
  expect rule_broken_by_saving(next, newcomer(), start)
    == if gain == 120 { none } else { some("an attempt never gains her over 120 points") }
}

test "only a fall from technique can cost her more than 30 points" {
  var next = after_slip(newcomer(), "arete", start)
  fall = next.last_session.last_fall else panic("she fell")
  (loss, cause) = (each(30, 31), each(Cause.slip, :technique))
  next.last_session.last_fall = Fall { ..fall, cause }
  next.skills = Skills(500)
  next.skills.learn_from_fall(fall.move, loss * 1_000 / 120)
  expect next.skills.of(:crimp).ability == 500 - loss
  is_allowed = loss == 30 or cause is :technique
  expect rule_broken_by_saving(next, newcomer(), start)
    == if is_allowed { none } else { some("a slip never costs her more than 30 points") }
}

test "no fall can cost her ability in a style that's sore, whatever it's put down to" {
  var was = newcomer(), next = after_slip(was, "arete", start)
  (style, since) = (each(Style.crimp, :slab), each(24h - 1us, 24h))
  was.soreness[style] = Soreness { marked_at: start - since, days: 1 }
  next.soreness = was.soreness
  is_allowed = style is :slab or since == 24h
  expect rule_broken_by_saving(next, was, start)
    == if is_allowed { none } else { some("no ability is lowered while its style is sore") }
}

test "an attempt ends her project if she topped it, and otherwise leaves it alone" {
  projects: List<Text?> = [none, "ladder", "gone"]
  (named, saved, outcome) = (each(projects), each(projects), each(Outcome.all))
  ann = Climber { ..newcomer(), project: named }
  next = Climber { ..after_easy_crimp(ann, "ladder", outcome, start), project: saved }

  rule = "an attempt ends her project if she topped it, and otherwise leaves it alone"
  right: Text? = if named == "ladder" and outcome is :topped { none } else { named }
  expect rule_broken_by_saving(next, ann, start) == if saved == right { none } else { some(rule) }
}

// Her crimps have this long left of their easing.
fn easing_for(left: Duration) -> Soreness {
  Soreness { marked_at: start + left - 15 * 24h, days: 1 }
}

test "an attempt never ends easing in less than 12 hours" {
  (had, left, is_allowed) = each(
    (24h, 12h, true),
    (24h, 12h - 1us, false),
    (24h, 0s, false),
    (1h, 1h, true),
    (1h, 1h - 1us, false),
  )

  var ann = newcomer()
  ann.soreness[:crimp] = easing_for(had)
  var next = after_easy_crimp(ann, "ladder", :topped, start)
  next.soreness[:crimp] = easing_for(left)
  expect rule_broken_by_saving(next, ann, start)
    == if is_allowed { none } else { some("an attempt never ends easing in less than 12 hours") }
}
