// The routes for what a climber doesn't want to be offered.
import error
import json { Json }
import server/http { Request, Response, SignedIn }
import server/verbs { Verbs }
import ./access { Viewer }
import ./climbers { Climber, Progress }
import ./climbs { Style }
import ./fresh_replies { Change }
import ./passes { Pass, Reason }
import ./present
import ./soreness { Days, Soreness }
import ./state { State }

pub fn add_routes(edit router: http.Router<Text>) {
  router.read("GET /me/avoiding", show_avoiding)
  router.write("PUT /me/passes/:id", pass_on_climb)
  router.write("DELETE /me/passes/:id", lift_pass)
  router.write("PUT /me/sore/:style", mark_sore)
  router.write("DELETE /me/sore/:style", end_soreness)
}

pub data PassResponse { id: Text, name: Text, reason: Reason, seconds_left: Int? }
pub data StyleResponse { style: Style, state: Text, seconds_left: Int, moves_left: Int? = none }
pub data AvoidingResponse is Json { passes: List<PassResponse>, styles: List<StyleResponse> }

fn whole_seconds(time: Duration) -> Int { time.round_up(1s).seconds() }

fn describe_passes(state: State, viewer: Viewer, now: Moment) -> List<PassResponse> {
  // The proof in src/privacy.stet can follow her rows through a list's `map`, but not through
  // `filter_map`. So they're all fetched first.
  wall = state.climbs
    .all_with_key(it => it.is_on_wall, true)
    .to_list()
    .map(((id, climb)) => { (id, climb.name, access.progress(state, viewer, id).pass) })

  wall.filter_map(((id, name, stored)) => {
    pass = try stored
    if not pass.is_in_force(now) { return none }
    seconds_left = pass.time_left(now).map(left => whole_seconds(left))
    PassResponse { id, name, reason: pass.reason, seconds_left }
  })
}

fn describe_styles(climber: Climber, now: Moment) -> List<StyleResponse> {
  Style.all.filter_map(style => {
    marked = try climber.soreness.get(style)
    match try marked.stage(now) {
      :sore(left) => StyleResponse { style, state: "sore", seconds_left: whole_seconds(left) }
      :easing(left) => StyleResponse {
        style,
        state: "easing",
        seconds_left: whole_seconds(left),
        moves_left: marked.moves_left(),
      }
    }
  })
}

fn show_avoiding(caller: SignedIn<Text>) -> AvoidingResponse {
  seen = present.look()
  avoiding_of(seen.state.value, access.viewer_for(caller), seen.now)
}

pub fn avoiding_of(state: State, viewer: Viewer, now: Moment) -> AvoidingResponse {
  climber = access.climber(state, viewer)
  AvoidingResponse {
    passes: describe_passes(state, viewer, now),
    styles: describe_styles(climber, now),
  }
}

fn change_avoiding(caller: SignedIn<Text>, request: Request, change: Change) -> Response {
  fresh_replies.save_and_show(caller, request, change, () => show_avoiding(caller))
}

data NewPass is Json { reason: Reason }

fn pass_on_climb(caller: SignedIn<Text>, request: Request, id: Str, new: NewPass) -> Response {
  change_avoiding(caller, request, (state, viewer, now) => {
    set_pass(edit state, viewer, id, Pass { reason: new.reason, made_at: now })
  })
}

fn lift_pass(caller: SignedIn<Text>, request: Request, id: Str) -> Response {
  change_avoiding(caller, request, (state, viewer, _) => set_pass(edit state, viewer, id, none))
}

// Replaces her pass on a climb, or with none, lifts it.
fn set_pass(edit state: State, viewer: Viewer, id: Text, pass: Pass?) {
  claim succeeds
    == (access.stored_climber(old state, viewer) is not none
      and (old state).climbs.row(id) is some(climb)
      and (pass is none or climb.removed_at is none))
  claim if succeeds {
    access.stored_progress(state, viewer, id)
      == Progress { ..access.stored_progress(old state, viewer, id), pass }
  }

  claim identical(state.climbers, (old state).climbers)

  _ = access.climber(state, viewer)  // She needs a profile.
  climb = error.found(state.climbs.get(id))
  if pass is not none and not climb.is_on_wall() {
    fail error.conflict("That climb has been removed.", code: "removed")
  }

  progress = access.progress(state, viewer, id)
  if progress.pass != pass {
    access.save_progress(edit state, viewer, id, Progress { ..progress, pass })
  }
}

data NewSoreness is Json { days: Days }

fn mark_sore(caller: SignedIn<Text>, request: Request, style: Style, new: NewSoreness) -> Response {
  change_avoiding(caller, request, (state, viewer, now) => {
    set_soreness(edit state, viewer, style, Soreness { marked_at: now, days: new.days })
  })
}

fn end_soreness(caller: SignedIn<Text>, request: Request, style: Style) -> Response {
  change_avoiding(caller, request, (state, viewer, _) => {
    set_soreness(edit state, viewer, style, none)
  })
}

// Starts both of a style's stages afresh, or with none, ends them.
fn set_soreness(edit state: State, viewer: Viewer, style: Style, marked: Soreness?) {
  spec before = access.stored_climber(old state, viewer)

  claim succeeds == (before is not none)
  claim if succeeds {
    before is some(was)
      and access.stored_climber(state, viewer) is some(saved)
      and identical(saved, Climber { ..was, soreness: saved.soreness })
      and every other: Style {
        saved.soreness.get(other) == if other == style { marked } else { was.soreness.get(other) }
      }
  }

  var climber = access.climber(state, viewer)
  if marked is some(new) {
    climber.soreness[style] = new
  } else {
    climber.soreness.swap_remove(style)
  }

  access.save_climber(edit state, viewer, climber)
}
