import ./climbs { Move }
import ./falls { Cause, Fall }
import ./fixtures

const start = Moment.epoch()
const later = start + 10m

fn after_slip(climber: Climber, climb_id: Str, now: Moment) -> Climber {
  fixtures.after_easy_crimp(climber, climb_id, :fell, now)
}

test "a record starts with no attempts" {
  new = Climber { skills: Skills(500) }
  expect new.can_follow(none, start)
  expect not after_slip(new, "arete", start).can_follow(none, start)
}

test "without an attempt, only her limits and her sore styles can change" {
  was = after_slip(Climber { skills: Skills(500) }, "arete", start)
  expect Climber { ..was, limits: Limits { per_session: 1, per_climb: 1 } }.can_follow(was, later)
  sore = Map.of_pairs([(Style.crimp, Soreness { marked_at: later, days: 1 })])
  expect Climber { ..was, soreness: sore }.can_follow(was, later)
  changed = each(
    Climber { ..was, skills: Skills(500) },
    Climber { ..was, last_attempt_at: later },
    Climber { ..was, last_session: Session {} },
    Climber { ..was, last_session: Session { ..was.last_session, is_first: false } },
    Climber { ..was, last_session: Session { ..was.last_session, moves_held: 12 } },
  )

  expect not changed.can_follow(was, later)
}

test "an attempt is timed and counted, and lowers an ability only by a fall that isn't tiredness" {
  was = after_slip(Climber { skills: Skills(500) }, "arete", start)
  next = after_slip(was, "roof", later)
  expect next.can_follow(was, later) and not next.can_follow(was, later + 1s)

  session = next.last_session
  fall = session.last_fall else panic("she fell")
  last_session = each(
    Session { ..session, attempts: 1 },
    Session { ..session, is_first: false },
    Session { ..session, attempts_by_climb: Map.of_pairs([("roof", 1)]) },
    Session { ..session, last_fall: none },
    Session { ..session, last_fall: Fall { ..fall, cause: :tiredness } },
    Session { ..session, last_fall: Fall { ..fall, move: Move { ..fall.move, style: :slab } } },
  )

  expect not Climber { ..next, last_session }.can_follow(was, later)
}

test "a session grows by one climb and one fall at a time, for at most 1,000 attempts" {
  var was = after_slip(Climber { skills: Skills(500) }, "arete", start)
  was.last_session.attempts = 999
  var next = after_slip(was, "roof", later)
  expect next.can_follow(was, later)
  expect not after_slip(next, "roof", later).can_follow(next, later)

  if each(true, false) {
    next.last_session.attempts_by_climb["slab"] = 1
  } else {
    next.last_session.moves_fallen_on.add(("slab", 1))
  }

  expect not next.can_follow(was, later)
}

test "her first session ends as any other does, and she never has another" {
  new = Climber { skills: Skills(500) }
  first = after_slip(after_slip(new, "arete", start), "roof", later)
  expect new.session_at(later).is_first and first.session_at(later + 3h - 1s).is_first
  expect not first.session_at(later + 3h).is_first

  second = after_slip(first, "roof", later + 3h)
  expect not second.session_at(each(start, later + 3h, later + 24h)).is_first
}

test "a record that was saved before sessions were marked as first is past its first" {
  saved = Climber {
    skills: Skills(500),
    last_attempt_at: start,
    last_session: Session { attempts: 1 },
  }

  expect not saved.session_at(later).is_first
}

test "only a fall from technique can cost her more than 30 points" {
  was = Climber { skills: Skills(500) }
  var next = after_slip(was, "arete", start)
  fall = next.last_session.last_fall else panic("she fell")
  (loss, cause) = (each(30, 31), each(Cause.slip, :technique))
  next.last_session.last_fall = Fall { ..fall, cause }
  next.skills = Skills(500)
  next.skills.learn_from_fall(fall.move, loss * 1_000 / 120)
  expect next.skills.of(:crimp).ability == 500 - loss
  expect next.can_follow(was, start) == (loss == 30 or cause is :technique)
}

test "no fall can cost her ability in a style that's sore, whatever it's put down to" {
  var was = Climber { skills: Skills(500) }
  next = after_slip(was, "arete", start)
  (style, since) = (each(Style.crimp, :slab), each(24h - 1us, 24h))
  was.soreness[style] = Soreness { marked_at: start - since, days: 1 }
  expect next.can_follow(was, start) == (style is :slab or since == 24h)
}

test "no attempt can gain her more than 120 points, whether or not it ends in a fall" {
  was = Climber { skills: Skills(500) }
  var next = after_slip(was, "arete", start)
  if each(true, false) { next.last_session.last_fall = none }
  gain = each(120, 121)
  next.skills = Skills(500 + gain)
  expect next.can_follow(was, start) == (gain == 120)
}
