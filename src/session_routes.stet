// The routes that a climber uses between climbs.
import error
import json { Json }
import server/http { Created, Reply, Request, Response, SignedIn }
import server/verbs { Verbs }
import ./access { Viewer }
import ./advice_response { AdviceResponse }
import ./attempts { Attempt, Outcome }
import ./climbers { Climber }
import ./climbs { Style }
import ./falls { Cause, Fall }
import ./fresh_replies
import ./present
import ./sessions { Session }
import ./state { database, keeps_flag, State }
import ./tallies

pub fn add_routes(edit router: http.Router<Text>) {
  router.write("POST /climbs/:id/attempts", report_attempt)
  router.read("GET /me/session", show_session)
  router.read("GET /me/next", show_advice)
}

pub data SessionResponse is Json { attempts: Int, fatigue: Int, warm_up_moves_left: Int }

fn describe_session(session: Session) -> SessionResponse {
  SessionResponse {
    attempts: session.attempts,
    fatigue: session.fatigue(),
    warm_up_moves_left: max(sessions.warm_up_moves - session.moves_held, 0),
  }
}

fn show_session(caller: SignedIn<Text>) -> SessionResponse {
  seen = present.look()
  session_of(seen.state.value, access.viewer_for(caller), seen.now)
}

pub fn session_of(state: State, viewer: Viewer, now: Moment) -> SessionResponse {
  describe_session(access.climber(state, viewer).session_at(now))
}

fn show_advice(caller: SignedIn<Text>) -> AdviceResponse {
  claim if succeeds {
    any advice_response.current(viewer) returned advice {
      viewer.id() == caller.id and identical(result, advice)
    }
  }

  advice_response.current(access.viewer_for(caller))
}

data Report is Json { reached: Int, outcome: Outcome }

data FallResponse is Json { move: Int, style: Style, cause: Cause }
data ReportResponse is Json { fall: FallResponse?, session: SessionResponse, next: AdviceResponse }

fn describe_fall(fall: Fall) -> FallResponse {
  FallResponse { move: fall.move_number, style: fall.move.style, cause: fall.cause }
}

// All that's kept of a reply, for a request that repeats its Idempotency-Key. The rest goes stale.
data Receipt { fall: FallResponse? }
Receipt is Json { is_saved = true }

fn report_attempt(caller: SignedIn<Text>, request: Request, id: Str, report: Report) -> Response {
  // The reply's advice is worked out after the report is saved, even if this is a repeat.
  claim before show_advice(asker) {
    asker.id == caller.id and save_once(_, _, id, report) returned _
  }

  claim if succeeds {
    any show_advice returned advice {
      any fresh_replies.in_place_of<Created<ReportResponse>>(_, reply) returned sent {
        identical(reply.value.next, advice) and identical(result, sent)
      }
    }
  }

  saved = save_once(caller, request, id, report)
  body = saved.bytes()?.utf8() else panic("a receipt is plain text")
  receipt = json.try_decode<Receipt>(body) else panic("a saved report has a receipt")
  reply = ReportResponse {
    fall: receipt.fall,
    session: show_session(caller),
    next: show_advice(caller),
  }

  fresh_replies.in_place_of(saved, Created(reply))
}

// The response's body is a `Receipt`. A repeat saves nothing, and gets the first one's.
fn save_once(caller: SignedIn<Text>, request: Request, id: Str, report: Report) -> Response {
  database.write(request, caller, (state, tx) => {
    // The report is saved once, as it was sent.
    claim before save_report(_, viewer, climb_id, sent, now) {
      viewer.id() == old tx.user_id and climb_id == id and sent == report and now == old tx.now
    }

    claim save_report.calls.size == 1
    claim if succeeds {
      any save_report returned receipt { identical(result, Created(receipt).respond()) }
    }

    receipt = save_report(edit state, access.writer_for(tx), id, report, tx.now)
    Created(receipt).respond()
  })
}

// An attempt is recorded even if the coach advised against it, since it happened all the same.
fn save_report(
  edit state: State,
  viewer: Viewer,
  id: Text,
  report: Report,
  now: Moment,
) -> Receipt {
  spec before = access.stored_climber(old state, viewer)
  spec stored_climb = (old state).climbs.row(id)

  // While her session has room, it accepts every report that could be true, and no other.
  claim succeeds
    == (before is some(was)
      and was.session_at(now).attempts < 1_000
      and stored_climb is some(climb)
      and (if climb.removed_at is some(at) { now - at < 1h })
      and 1 <= report.reached <= climb.moves.size
      and (report.outcome is :fell or report.reached == climb.moves.size))

  // What's saved is her stored record after this attempt, and her progress up to the move she
  // reached.
  claim if succeeds {
    before is some(was)
      and access.stored_climber(state, viewer) is some(saved)
      and stored_climb is some(climb)
      and Attempt.of(id, climb.moves, report.reached, report.outcome) is some(attempt)
      and identical(saved, after_attempt(was, attempt, now))
  }

  claim if succeeds {
    access.stored_progress(state, viewer, id).furthest_move
        == max(access.stored_progress(old state, viewer, id).furthest_move, report.reached)
      and access.stored_progress(state, viewer, id).is_topped
        == (access.stored_progress(old state, viewer, id).is_topped or report.outcome is :topped)
  }

  // It raises or clears the flag of no move whose style is sore.
  claim if succeeds and before is some(was) and stored_climb is some(climb) {
    (old_counts, new_counts) = ((old state).tallies.row(id) else [], state.tallies.row(id) else [])
    every at in 0..climb.moves.size {
      if was.is_sore_by_spec(climb.moves[at].style, now) { keeps_flag(old_counts, new_counts, at) }
    }
  }

  // It lifts her pass on that climb.
  claim if succeeds { access.stored_progress(state, viewer, id).pass is none }

  // A climb that she has just topped isn't her project.
  claim if succeeds and report.outcome is :topped {
    access.stored_climber(state, viewer) is some(saved) and saved.project != id
  }

  // The receipt has the cause that was saved.
  claim if succeeds {
    access.stored_climber(state, viewer) is some(saved)
      and result.fall?.cause == saved.last_session.last_fall?.cause
  }

  var climber = access.climber(state, viewer)
  climb = error.found(state.climbs.get(id))
  if not climb.takes_reports(now) {
    fail error.conflict("That climb has been removed.", code: "removed")
  }

  attempt = error.check_field(
    "reached",
    Attempt.of(id, climb.moves, report.reached, report.outcome),
    "must be the number of one of the climb's moves, and its last if you topped it",
  )

  if climber.session_at(now).attempts >= climbers.max_attempts {
    fail error.conflict("This session can't take any more attempts.", code: "session_full")
  }

  var progress = access.progress(state, viewer, id), counts = state.tallies_of(id, climb)
  sore_styles = climber.sore_styles(now)
  prove every at in 0..attempt.reached() { attempt.move_at(at) == climb.moves[at] }
  chances = attempts.record(edit climber, attempt, now)
  is_first = climber.last_session.is_first
  tallies.count_attempt(edit counts, edit progress, attempt, chances, is_first, sore_styles)
  progress.pass = none
  access.save_climber(edit state, viewer, climber)
  access.save_progress(edit state, viewer, id, progress)
  state.tallies.put(id, counts)

  Receipt { fall: climber.last_session.last_fall.map(last => describe_fall(last)) }
}

// `attempts.record` as a value, since a claim can't call a function that edits its argument.
fn after_attempt(take climber: Climber, attempt: Attempt, now: Moment) -> Climber {
  _ = attempts.record(edit climber, attempt, now)
  climber
}
