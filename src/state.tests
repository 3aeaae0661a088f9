// These tests break each rule in `State.rules` on purpose. The routes never do, so nothing else
// would notice if a rule were weakened or removed. Those on her record are in record_changes.tests.
import server/members
import ./climbs { Style }
import ./fixtures { attempt_on, change_by, crimp, rule_broken }
import ./sessions { Session }
import ./skills { Chance, Skills }
import ./soreness { Soreness }

fn ladder() -> Climb { Climb { name: "Ladder", moves: [crimp(100)] } }

fn removed_ladder() -> Climb { Climb { ..ladder(), removed_at: Moment.epoch() } }

fn record_of(owner: Str) -> Private<Climber> { Private(owner, Climber { skills: Skills(400) }) }

// Adds one climber who fell, and had this chance of holding the move.
fn one_stop(chance: Chance = 900, earlier: Tally = empty_tally) -> Tally {
  var counts: List<Tally> = [earlier], progress = Progress {}
  attempt = attempt_on("ladder", ladder().moves, 1, :fell)
  tallies.count_attempt(
    edit counts,
    edit progress,
    attempt,
    [chance],
    is_first_session: false,
    sore_styles: [],
  )
  counts[0]
}

fn Tally.with_counts(take self, climbers: Size, stopped: Size) -> Tally {
  @climbers = climbers
  @stopped = stopped
  self
}

// Returns the rule that this edit breaks, starting from a State that has one climb on the wall,
// one that's been removed, and Ann's record. She was stopped by the removed climb's first move.
fn broken_by(member_id: Str, role: Int, make_edit: fn(edit State)) -> Text? {
  var before = State {}
  before.climbs.insert("ladder", ladder())
  before.climbs.insert("gone", removed_ladder())
  before.climbers.insert("ann", record_of("ann"))
  before.tallies.insert("gone", [one_stop()])
  before.progress.insert(("ann", "gone"), Private("ann", Progress { furthest_move: 1 }))
  rule_broken(before, change_by(member_id, role), make_edit)
}

test "only a setter can change the wall" {
  expect broken_by("sam", 1, state => state.climbs.insert("new", ladder())) is none
  expect broken_by("ann", 0, state => state.climbs.insert("new", ladder()))
    == "only a setter can change the wall"
}

test "a climb can be removed, but not erased, given other moves or put back" {
  rule = "a climb is never erased, given other moves or put back"
  harder = Climb { ..ladder(), moves: [crimp(900)] }
  expect broken_by("sam", 1, state => state.climbs.put("ladder", removed_ladder())) is none
  expect broken_by("sam", 1, state => state.climbs.remove("ladder")) == rule
  expect broken_by("sam", 1, state => state.climbs.remove("gone")) == rule
  expect broken_by("sam", 1, state => state.climbs.put("ladder", harder)) == rule
  expect broken_by("sam", 1, state => state.climbs.put("gone", ladder())) == rule
}

test "a climb is never given a blank name" {
  (id, blank) = (each("new", "ladder"), Climb { ..ladder(), name: " \t" })
  expect broken_by("sam", 1, state => state.climbs.put(id, blank))
    == "a climb is never given a blank name"
}

fn add_climbs(edit state: State, count: Int) {
  for number in 0..count { state.climbs.insert("{number}", ladder()) }
}

test "the wall has at most 1,000 climbs, not counting removed ones" {
  expect broken_by("sam", 1, state => add_climbs(edit state, 999)) is none
  expect broken_by("sam", 1, state => add_climbs(edit state, 1_000))
    == "The wall already has 1,000 climbs. Remove one first."
}

fn add_progress(edit state: State, member_id: Str, owner: Str) {
  state.progress.insert((member_id, "ladder"), Private(owner, Progress {}))
}

test "a climber can change only her own record" {
  rule = "a climber can change only her own record"
  expect broken_by("bo", 0, state => state.climbers.insert("bo", record_of("bo"))) is none
  expect broken_by("bo", 0, state => state.climbers.insert("bo", record_of("ann"))) == rule
  expect broken_by("head", 2, state => state.climbers.remove("ann")) == rule
  expect broken_by("bo", 0, state => add_progress(edit state, "bo", "bo")) is none
  expect broken_by("bo", 0, state => add_progress(edit state, "ann", "bo")) == rule
  expect broken_by("bo", 0, state => add_progress(edit state, "bo", "ann")) == rule
}

test "a removed member's record is deleted, and nobody else's is" {
  var state = State {}, tx = change_by("ann")
  for owner in ["ann", "bo"] {
    state.climbers.insert(owner, record_of(owner))
    add_progress(edit state, owner, owner)
  }

  state.remove_member(edit tx, "ann")
  expect state.climbers.all().keys() == ["bo"] and state.progress.all().keys() == [("bo", "ladder")]
}

test "removing a climb leaves all that was learned alone" {
  lesson = each("record", "progress", "tallies")
  broken = broken_by("ann", 1, state => {
    state.climbs.put("ladder", removed_ladder())
    match lesson {
      "record" => state.climbers.remove("ann")
      "progress" => add_progress(edit state, "ann", "ann")
      else => state.tallies.put("gone", [empty_tally])
    }
  })

  expect broken == "changing the wall leaves all that was learned alone"
}

test "a climb's tallies are never erased or lowered" {
  rule = "a climb's tallies are never erased or lowered"
  expect broken_by("head", 2, state => state.tallies.remove("gone")) == rule
  expect broken_by("head", 2, state => state.tallies.put("gone", [])) == rule

  lowered = each(
    empty_tally,
    one_stop().with_counts(0, 1),
    one_stop().with_counts(1, 0),
    one_stop(901),  // fewer expected stops
    one_stop(99),   // less variance
  )

  expect broken_by("head", 2, state => state.tallies.put("gone", [lowered])) == rule
}

// Bo's change, which saves how far he has got on the ladder and its tallies, or leaves either out.
fn broken_by_bo(furthest_move: Size?, counts: List<Tally>?) -> Text? {
  broken_by("bo", 0, state => {
    if furthest_move is some(reached) {
      state.progress.put(("bo", "ladder"), Private("bo", Progress { furthest_move: reached }))
    }

    if counts is some(saved) { state.tallies.put("ladder", saved) }
  })
}

const counted_once = "a climber counts once on each move that she reaches"

test "the tallies gain a climber on just the moves that her saved progress newly covers" {
  (held, stop) = (one_stop().with_counts(1, 0), one_stop())
  expect broken_by_bo(2, [held, stop, empty_tally]) is none
  expect broken_by_bo(none, [stop]) == counted_once
  expect broken_by_bo(1, none) == counted_once
  expect broken_by_bo(2, [held, empty_tally]) == counted_once
  expect broken_by_bo(1, [stop.with_counts(2, 1)]) == counted_once
  expect broken_by_bo(1, [stop.with_counts(1, 2)]) == counted_once
  expect broken_by_bo(2, [stop, stop]) == counted_once
  expect broken_by_bo(1, [stop, stop.with_counts(0, 0)]) == counted_once
}

test "a climber can't count again on a move, or take back her progress" {
  twice = one_stop().with_counts(2, 2)
  expect broken_by("ann", 0, state => state.tallies.put("gone", [twice])) == counted_once
  expect broken_by("ann", 0, state => {
    state.progress.put(("ann", "gone"), Private("ann", Progress {}))
  }) == counted_once
}

test "a climb that she has topped stays topped" {
  var before = State {}
  topped = Progress { furthest_move: 1, is_topped: true }
  before.progress.insert(("ann", "ladder"), Private("ann", topped))
  broken = rule_broken(before, change_by("ann"), state => {
    state.progress.put(("ann", "ladder"), Private("ann", Progress { ..topped, is_topped: false }))
  })

  expect broken == counted_once
}

test "a climber's record is erased only with her account" {
  var joining = change_by(""), before = State {}
  id = members.add_account(edit joining, "ann", members.no_password(), database).id
  before.climbers.insert(id, record_of(id))
  add_progress(edit before, id, id)

  var tx = change_by(id)
  (is_member, erases_record) = (each(true, false), each(true, false))
  if is_member { tx.members = joining.members }
  broken = rule_broken(before, tx, state => {
    if erases_record { state.climbers.remove(id) } else { state.progress.remove((id, "ladder")) }
  })

  expect broken
    == if is_member { some("a climber's record is erased only with her account") } else { none }
}

// Returns the rule that Ann breaks by raising the ladder's flag, and in another run by clearing it.
fn broken_by_changing_flag(ann: Climber) -> Text? {
  two_stops = one_stop(800, one_stop(800))
  flagged = one_stop(800, two_stops)
  (was, now) = each((two_stops, flagged), (flagged, one_stop(500, flagged).with_counts(4, 3)))
  expect was.is_harder_than_rated() != now.is_harder_than_rated()

  var before = State {}
  before.climbers.insert("ann", Private("ann", ann))
  before.climbs.insert("ladder", ladder())
  before.tallies.insert("ladder", [was])
  rule_broken(before, change_by("ann"), state => {
    state.tallies.put("ladder", [now])
    state.progress.put(("ann", "ladder"), Private("ann", Progress { furthest_move: 1 }))
  })
}

test "only a climber who is past her first session can raise or clear a flag" {
  pause = each(none, some(3h - 1s), some(3h))
  ann = Climber {
    skills: Skills(400),
    last_attempt_at: pause.map(time => Moment.epoch() - time),
    last_session: Session { is_first: true },
  }

  expect broken_by_changing_flag(ann)
    == if pause == 3h { none } else { some("a first session never raises or clears a flag") }
}

test "she can't raise or clear a move's flag while its style is sore" {
  (style, since) = (each(Style.crimp, :slab), each(24h - 1us, 24h))
  var ann = Climber { skills: Skills(400), last_attempt_at: Moment.epoch() }
  ann.soreness[style] = Soreness { marked_at: Moment.epoch() - since, days: 1 }
  rule = "she never raises or clears the flag of a move whose style is sore"
  expect broken_by_changing_flag(ann)
    == if style is :crimp and since < 24h { some(rule) } else { none }
}

test "a head setter can be removed or demoted only while the gym has another" {
  var joining = change_by(""), ids = List<Text>()
  other_role = each(0, 1, 2)
  for (name, role) in [("head", 2), ("other", other_role)] {
    id = members.add_account(edit joining, name, members.no_password(), database).id
    members.set_role(edit joining, id, role, members.allowed_by_app(), database)
    ids.push(id)
  }

  var tx = change_by(ids[0], role: 2)
  tx.members = joining.members
  if each(true, false) {
    members.remove_account(edit tx, ids[0], members.allowed_by_app(), database)
  } else {
    members.set_role(edit tx, ids[0], 1, members.allowed_by_app(), database)
  }

  expect rule_broken(State {}, tx, _ => {})
    == if other_role == 2 { none } else { some("the gym keeps a head setter") }
}
