// The stored data, and the rules that every change to it has to pass.
import server/private_rows { Private }
import server/saved_state { Tx }
import server/store
import ./access { Viewer }
import ./climbers { Climber, Progress }
import ./climbs { Climb }
import ./tallies { Tally, empty_tally }

pub data ClimbIndexes { is_on_wall: store.Index<Bool> }

pub ClimbIndexes is store.Indexes<Text, Climb> {
  fn add_keys(edit self, _id: Text, climb: Climb) { @is_on_wall.add(climb.is_on_wall()) }
}

pub type State {
  pub climbs: store.Table<Text, Climb, store.InMemory, ClimbIndexes> = store.Table(),
  pub climbers: store.Table<Text, Private<Climber>> = store.Table(),  // by member
  // By member and climb.
  pub progress: store.Table<(Text, Text), Private<Progress>> = store.Table(),
  pub tallies: store.Table<Text, List<Tally>> = store.Table(),  // by climb
}

pub State is store.Tables

pub const database = saved_state.Database<State>.new()

// One for each of the climb's moves.
pub fn State.tallies_of(self, climb_id: Str, climb: Climb) -> List<Tally> {
  @tallies.get(climb_id) else List.filled(climb.moves.size, empty_tally)
}

// Deletes a removed member's record. The library calls it as that member. She stays in the tallies,
// which name nobody.
pub fn State.remove_member(edit self, edit tx: Tx, _member_id: Str) {
  // A new table won't compile until it's listed here.
  State { climbs: _, climbers: _, progress: _, tallies: _ } = self
  @climbers.remove(tx.user_id)
  _ = @progress.remove_range(:under(tx.user_id))
}

// Whether her saved progress on a climb hasn't gone back, and its tallies have gained her on just
// the moves that it newly covers.
fn counts_once(before: State, after: State, viewer: Viewer, climb_id: Str) -> Bool {
  earlier = access.progress(before, viewer, climb_id)
  later = access.progress(after, viewer, climb_id)
  if earlier.is_topped and not later.is_topped { return false }

  (from, to) = (earlier.furthest_move, later.furthest_move)
  (old_counts, new_counts) =
    (before.tallies.get(climb_id) else [], after.tallies.get(climb_id) else [])
  from <= to and (from == to or to <= new_counts.size) and every at in 0..new_counts.size {
    (was, now) = (old_counts.get(at) else empty_tally, new_counts[at])
    if from <= at < to {
      now.climbers - was.climbers == 1
        and now.stopped - was.stopped <= if at == to - 1 { 1 } else { 0 }
    } else {
      now == was
    }
  }
}

pub fn keeps_flag(was: [Tally], now: [Tally], at: Size) -> Bool {
  (now.get(at) else empty_tally).is_harder_than_rated()
    == (was.get(at) else empty_tally).is_harder_than_rated()
}

pub State is saved_state.Stored {
  keeps_members = true

  fn rules(before: State, after: State, edit tx: Tx) {
    // A new table won't compile until it's listed here.
    State { climbs, climbers, progress, tallies } = after

    own_record = climbers.all_changes(before.climbers, (id, _, _) => id == tx.user_id)
      and climbers.all_new_values(before.climbers, row => row.owner, id => id == tx.user_id)
      and progress.all_changes(before.progress, ((id, _), _, _) => id == tx.user_id)
      and progress.all_new_values(before.progress, row => row.owner, id => id == tx.user_id)
    kept_own_record = tx.keeps_rule("a climber can change only her own record", own_record)
    proved require kept_own_record
    if not own_record { return }  // Some of the rules below read those rows as hers.

    by_setter = climbs.all_changes(before.climbs, (_, _, _) => tx.role >= access.setter_role)
    kept_by_setter = tx.keeps_rule("only a setter can change the wall", by_setter)
    proved require kept_by_setter

    only_removed = climbs.all_changes(before.climbs, (_, old_climb, new_climb) => {
      was = old_climb else return true
      was.is_on_wall() and new_climb is some(now) and now.moves == was.moves
    })

    kept_only_removed =
      tx.keeps_rule("a climb is never erased, given other moves or put back", only_removed)
    proved require kept_only_removed

    // A blank name that's already saved can stay.
    named = climbs.all_new_values(before.climbs, climb => climb.name, name => not name.is_blank())
    kept_named = tx.keeps_rule("a climb is never given a blank name", named)
    proved require kept_named

    lessons_untouched = climbs.all_changes(before.climbs, (_, _, _) => false)
      or (climbers.all_changes(before.climbers, (_, _, _) => false)
        and progress.all_changes(before.progress, (_, _, _) => false)
        and tallies.all_changes(before.tallies, (_, _, _) => false))
    kept_lessons =
      tx.keeps_rule("changing the wall leaves all that was learned alone", lessons_untouched)
    proved require kept_lessons

    only_grow = tallies.all_changes(before.tallies, (_, old_counts, new_counts) => {
      now = new_counts else return false
      was = old_counts else return true
      now.size == was.size and every at in 0..was.size { now[at].includes(was[at]) }
    })

    kept_tallies = tx.keeps_rule("a climb's tallies are never erased or lowered", only_grow)
    proved require kept_tallies

    viewer = access.writer_for(tx)
    by_attempt = climbers.all_changes(before.climbers, (_, old_row, new_row) => {
      changed = access.own_record(new_row, viewer) else return true
      changed.can_follow(access.own_record(old_row, viewer), tx.now)
    })

    kept_by_attempt =
      tx.keeps_rule("only an attempt changes her abilities or her session", by_attempt)
    proved require kept_by_attempt

    ends_when_topped = climbers.all_changes(before.climbers, (_, old_row, new_row) => {
      changed = access.own_record(new_row, viewer) else return true
      changed.project_can_follow(access.own_record(old_row, viewer), tx.now)
    })

    kept_project = tx.keeps_rule(
      "an attempt ends her project if she topped it, and otherwise leaves it alone",
      ends_when_topped,
    )
    proved require kept_project

    still_easing = climbers.all_changes(before.climbers, (_, old_row, new_row) => {
      changed = access.own_record(new_row, viewer) else return true
      changed.easing_can_follow(access.own_record(old_row, viewer), tx.now)
    })

    kept_easing = tx.keeps_rule("an attempt never ends easing in less than 12 hours", still_easing)
    proved require kept_easing

    counted_once = tallies.all_changes(
      before.tallies,
      (id, _, _) => counts_once(before, after, viewer, id),
    )
      and progress.all_changes(before.progress, ((_, id), _, row) => {
        row is none or counts_once(before, after, viewer, id)
      })

    kept_counted_once =
      tx.keeps_rule("a climber counts once on each move that she reaches", counted_once)
    proved require kept_counted_once

    stored = before.climbers.get(viewer.id())
    her_record = access.own_record(stored, viewer)
    is_returning = her_record is some(climber) and not climber.session_at(tx.now).is_first
    flags_untouched = tallies.all_changes(before.tallies, (_, old_counts, new_counts) => {
      (was, now) = (old_counts else [], new_counts else [])
      every at in 0..now.size { keeps_flag(was, now, at) }
    })

    kept_flags = tx.keeps_rule(
      "a first session never raises or clears a flag",
      is_returning or flags_untouched,
    )
    proved require kept_flags

    sore_flags_untouched = tallies.all_changes(before.tallies, (id, old_counts, new_counts) => {
      climber = her_record else return true
      climb = climbs.get(id) else return true
      (was, now) = (old_counts else [], new_counts else [])
      every at in 0..climb.moves.size {
        not climber.is_sore(climb.moves[at].style, tx.now) or keeps_flag(was, now, at)
      }
    })

    kept_sore_flags = tx.keeps_rule(
      "she never raises or clears the flag of a move whose style is sore",
      sore_flags_untouched,
    )
    proved require kept_sore_flags

    // Otherwise she could start afresh, and count again.
    has_left = tx.members.get(tx.user_id) is none
    tx.guard_rule(
      "a climber's record is erased only with her account",
      climbers.all_changes(before.climbers, (_, _, row) => row is not none or has_left)
        and progress.all_changes(before.progress, (_, _, row) => row is not none or has_left),
    )

    tx.guard_rule("the gym keeps a head setter", not access.loses_last_head_setter(tx))

    // Choosing a climb looks at the whole wall, so its size is limited.
    tx.guard_rule(
      "the wall has at most 1,000 climbs",
      climbs.count_by(it => it.is_on_wall, true) <= 1_000,
      message: "The wall already has 1,000 climbs. Remove one first.",
    )
  }
}
