// The stored data, and the rules that every change to it has to pass.
import server/private_rows { Private }
import server/saved_state { Tx }
import server/store
import ./access { Viewer }
import ./climbers { Climber, Progress }
import ./climbs { Climb }
import ./record_changes { RecordChange }
import ./tallies { Tally, empty_tally }

pub data ClimbIndexes { is_on_wall: store.Index<Bool> }

pub ClimbIndexes is store.Indexes<Text, Climb> {
  fn add_keys(edit self, _id: Text, climb: Climb) { @is_on_wall.add(climb.is_on_wall()) }
}

pub type State {
  pub climbs: store.Table<Text, Climb, store.InMemory, ClimbIndexes> = store.Table(),
  pub climbers: store.Table<Text, Private<Climber>> = store.Table(),  // by member
  // By member and climb.
  pub progress: store.Table<(Text, Text), Private<Progress>> = store.Table(),
  pub tallies: store.Table<Text, List<Tally>> = store.Table(),  // by climb
}

pub State is store.Tables

pub const database = saved_state.Database<State>.new()

// One for each of the climb's moves.
pub fn State.tallies_of(self, climb_id: Str, climb: Climb) -> List<Tally> {
  @tallies.get(climb_id) else List.filled(climb.moves.size, empty_tally)
}

// Deletes a removed member's record. The library calls it as that member. She stays in the tallies,
// which name nobody.
pub fn State.remove_member(edit self, edit tx: Tx, _member_id: Str) {
  // A new table won't compile until it's listed here.
  State { climbs: _, climbers: _, progress: _, tallies: _ } = self
  @climbers.remove(tx.user_id)
  _ = @progress.remove_range(:under(tx.user_id))
}

pub State is saved_state.Stored {
  keeps_members = true

  fn rules(before: State, after: State, edit tx: Tx) {
    // A new table won't compile until it's listed here.
    State { climbs: _, climbers: _, progress: _, tallies: _ } = after

    is_own = changes_only_rows_of(tx.user_id, before, after)
    kept = tx.keeps_rule("a climber can change only her own record", is_own)
    proved require kept
    if not is_own { return }  // Some of the rules below read those rows as hers.

    keep_wall_rules(before, after, edit tx)
    keep_record_rules(before, after, edit tx)
    keep_tally_rules(before, after, edit tx)
    guard_unproved_rules(before, after, edit tx)
  }
}

fn changes_only_rows_of(member_id: Str, before: State, after: State) -> Bool {
  after.climbers.all_changes(before.climbers, (id, _, _) => id == member_id)
    and after.climbers.all_new_values(before.climbers, row => row.owner, id => id == member_id)
    and after.progress.all_changes(before.progress, ((id, _), _, _) => id == member_id)
    and after.progress.all_new_values(before.progress, row => row.owner, id => id == member_id)
}

fn keep_wall_rules(before: State, after: State, edit tx: Tx) {
  if after.climbs.all_changes(before.climbs, (_, _, _) => false) { return }

  var kept = tx.keeps_rule("only a setter can change the wall", tx.role >= access.setter_role)
  proved require kept

  kept = tx.keeps_rule(
    "a climb is never erased, given other moves or put back",
    keeps_climbs(before, after),
  )
  proved require kept

  kept = tx.keeps_rule("a climb is never given a blank name", gives_no_blank_name(before, after))
  proved require kept

  kept = tx.keeps_rule(
    "changing the wall leaves all that was learned alone",
    keeps_lessons(before, after),
  )
  proved require kept
}

fn keeps_climbs(before: State, after: State) -> Bool {
  after.climbs.all_changes(before.climbs, (_, old_climb, new_climb) => {
    was = old_climb else return true
    was.is_on_wall() and new_climb is some(now) and now.moves == was.moves
  })
}

// A blank name that's already saved can stay.
fn gives_no_blank_name(before: State, after: State) -> Bool {
  after.climbs.all_new_values(before.climbs, climb => climb.name, name => not name.is_blank())
}

fn keeps_lessons(before: State, after: State) -> Bool {
  after.climbers.all_changes(before.climbers, (_, _, _) => false)
    and after.progress.all_changes(before.progress, (_, _, _) => false)
    and after.tallies.all_changes(before.tallies, (_, _, _) => false)
}

// Hers is the only record that can have changed. src/record_changes.stet spells these rules out.
fn keep_record_rules(before: State, after: State, edit tx: Tx) {
  if after.climbers.all_changes(before.climbers, (_, _, _) => false) { return }

  viewer = access.writer_for(tx)
  (old_row, new_row) = (before.climbers.get(viewer.id()), after.climbers.get(viewer.id()))
  saved = access.own_record(new_row, viewer) else return
  was = access.own_record(old_row, viewer) else {
    kept = tx.keeps_rule("a record starts with no attempts", saved.last_attempt_at is none)
    proved require kept
    return
  }

  change = RecordChange(was, saved, tx.now)
  if not change.is_only_settings() { keep_attempt_rules(change, edit tx) }
}

fn keep_attempt_rules(change: RecordChange, edit tx: Tx) {
  var kept =
    tx.keeps_rule("only an attempt changes her abilities or her session", change.is_one_attempt())
  proved require kept

  kept = tx.keeps_rule("an attempt takes back no earlier one", change.keeps_earlier_attempts())
  proved require kept

  kept = tx.keeps_rule("her first session stays her first", change.keeps_first_session())
  proved require kept

  kept = tx.keeps_rule("a session never grows without end", change.keeps_session_small())
  proved require kept

  kept = tx.keeps_rule("an attempt never gains her over 120 points", change.gains_at_most_120())
  proved require kept

  kept =
    tx.keeps_rule("only technique or a slip costs her ability", change.loses_only_by_her_fall())
  proved require kept

  kept = tx.keeps_rule("a slip never costs her more than 30 points", change.slip_costs_at_most_30())
  proved require kept

  kept = tx.keeps_rule("no ability is lowered while its style is sore", change.spares_sore_styles())
  proved require kept

  kept = tx.keeps_rule(
    "an attempt ends her project if she topped it, and otherwise leaves it alone",
    change.ends_project_only_if_topped(),
  )
  proved require kept

  kept = tx.keeps_rule("an attempt never ends easing in less than 12 hours", change.keeps_easing())
  proved require kept
}

fn keep_tally_rules(before: State, after: State, edit tx: Tx) {
  viewer = access.writer_for(tx)
  var kept = tx.keeps_rule(
    "a climb's tallies are never erased or lowered",
    only_adds_to_tallies(before, after),
  )
  proved require kept

  kept = tx.keeps_rule(
    "a climber counts once on each move that she reaches",
    counts_once(before, after, viewer),
  )
  proved require kept

  row = before.climbers.get(viewer.id())
  her_record = access.own_record(row, viewer)
  is_returning = her_record is some(climber) and not climber.session_at(tx.now).is_first
  kept = tx.keeps_rule(
    "a first session never raises or clears a flag",
    is_returning or keeps_all_flags(before, after),
  )
  proved require kept

  kept = tx.keeps_rule(
    "she never raises or clears the flag of a move whose style is sore",
    keeps_sore_flags(before, after, her_record, tx.now),
  )
  proved require kept
}

fn only_adds_to_tallies(before: State, after: State) -> Bool {
  after.tallies.all_changes(before.tallies, (_, old_counts, new_counts) => {
    now = new_counts else return false
    was = old_counts else return true
    now.size == was.size and every at in 0..was.size { now[at].includes(was[at]) }
  })
}

fn counts_once(before: State, after: State, viewer: Viewer) -> Bool {
  after.tallies.all_changes(before.tallies, (id, _, _) => counts_once_on(id, before, after, viewer))
    and after.progress.all_changes(before.progress, ((_, id), _, row) => {
      row is none or counts_once_on(id, before, after, viewer)
    })
}

// Whether her saved progress on a climb hasn't gone back, and its tallies have gained her on just
// the moves that it newly covers.
fn counts_once_on(climb_id: Str, before: State, after: State, viewer: Viewer) -> Bool {
  earlier = access.progress(before, viewer, climb_id)
  later = access.progress(after, viewer, climb_id)
  if earlier.is_topped and not later.is_topped { return false }

  (from, to) = (earlier.furthest_move, later.furthest_move)
  (old_counts, new_counts) =
    (before.tallies.get(climb_id) else [], after.tallies.get(climb_id) else [])
  from <= to and (from == to or to <= new_counts.size) and every at in 0..new_counts.size {
    (was, now) = (old_counts.get(at) else empty_tally, new_counts[at])
    if from <= at < to {
      now.climbers - was.climbers == 1
        and now.stopped - was.stopped <= if at == to - 1 { 1 } else { 0 }
    } else {
      now == was
    }
  }
}

pub fn keeps_flag(was: [Tally], now: [Tally], at: Size) -> Bool {
  (now.get(at) else empty_tally).is_harder_than_rated()
    == (was.get(at) else empty_tally).is_harder_than_rated()
}

fn keeps_all_flags(before: State, after: State) -> Bool {
  after.tallies.all_changes(before.tallies, (_, old_counts, new_counts) => {
    (was, now) = (old_counts else [], new_counts else [])
    every at in 0..now.size { keeps_flag(was, now, at) }
  })
}

fn keeps_sore_flags(before: State, after: State, her_record: read Climber?, time: Moment) -> Bool {
  climber = her_record else return true
  after.tallies.all_changes(before.tallies, (id, old_counts, new_counts) => {
    climb = after.climbs.get(id) else return true
    (was, now) = (old_counts else [], new_counts else [])
    every at in 0..climb.moves.size {
      not climber.is_sore(climb.moves[at].style, time) or keeps_flag(was, now, at)
    }
  })
}

// These are checked at every write, as the others are, but aren't proved.
fn guard_unproved_rules(before: State, after: State, edit tx: Tx) {
  // Otherwise she could start afresh, and count again.
  has_left = tx.members.get(tx.user_id) is none
  tx.guard_rule(
    "a climber's record is erased only with her account",
    has_left or erases_no_record(before, after),
  )

  tx.guard_rule("the gym keeps a head setter", not access.loses_last_head_setter(tx))

  // Choosing a climb looks at the whole wall, so its size is limited.
  tx.guard_rule(
    "the wall has at most 1,000 climbs",
    after.climbs.count_by(it => it.is_on_wall, true) <= 1_000,
    message: "The wall already has 1,000 climbs. Remove one first.",
  )
}

fn erases_no_record(before: State, after: State) -> Bool {
  after.climbers.all_changes(before.climbers, (_, _, row) => row is not none)
    and after.progress.all_changes(before.progress, (_, _, row) => row is not none)
}
