// The routes that a climber uses between climbs.
import error
import json { Json }
import server/http { Created, Reply, Request, Response, SignedIn }
import server/verbs { Verbs }
import ./access { Viewer }
import ./advice_response { AdviceResponse }
import ./attempts { Attempt, Outcome }
import ./climbers { Climber }
import ./climbs { Style }
import ./falls { Cause, Fall }
import ./present
import ./sessions { Session }
import ./state { database, State }
import ./tallies

pub fn add_routes(edit router: http.Router<Text>) {
  router.write("POST /climbs/:id/attempts", report_attempt)
  router.read("GET /me/session", show_session)
  router.read("GET /me/next", show_advice)
}

pub data SessionResponse is Json { attempts: Int, fatigue: Int, warm_up_moves_left: Int }

fn describe_session(session: Session) -> SessionResponse {
  SessionResponse {
    attempts: session.attempts,
    fatigue: session.fatigue(),
    warm_up_moves_left: max(sessions.warm_up_moves - session.moves_held, 0),
  }
}

fn show_session(caller: SignedIn<Text>) -> SessionResponse {
  seen = present.look()
  session_of(seen.state.value, access.viewer_for(caller), seen.now)
}

pub fn session_of(state: State, viewer: Viewer, now: Moment) -> SessionResponse {
  describe_session(access.climber(state, viewer).session_at(now))
}

// Advice is worked out on each request and never stored, so it can't outlast a climb's removal.
fn show_advice(caller: SignedIn<Text>) -> AdviceResponse {
  claim if succeeds {
    any present.look returned seen {
      advice_response.is_sound(result, seen.state.value, access.viewer_for(caller), seen.now)
    }
  }

  seen = present.look()
  advice_response.for_viewer(seen.state.value, access.viewer_for(caller), seen.now)
}

data Report is Json { reached: Int, outcome: Outcome }

data FallResponse is Json { move: Int, style: Style, cause: Cause }
data ReportResponse is Json { fall: FallResponse?, session: SessionResponse, next: AdviceResponse }

fn describe_fall(fall: Fall) -> FallResponse {
  FallResponse { move: fall.move_number, style: fall.move.style, cause: fall.cause }
}

fn report_attempt(caller: SignedIn<Text>, request: Request, id: Str, report: Report) -> Response {
  database.write(request, caller, (state, tx) => {
    // The report is saved once, as it was sent, and the reply's advice is sound by what's saved.
    claim before save_report(_, viewer, climb_id, sent, now) {
      viewer.id() == old tx.user_id and climb_id == id and sent == report and now == old tx.now
    }

    claim save_report.calls.size == 1
    claim if succeeds {
      any save_report returned reply {
        identical(result, Created(reply).respond())
          and advice_response.is_sound(reply.next, state, access.writer_for(tx), tx.now)
      }
    }

    reply = save_report(edit state, access.writer_for(tx), id, report, tx.now)
    Created(reply).respond()
  })
}

// An attempt is recorded even if the coach advised against it, since it happened all the same.
fn save_report(
  edit state: State,
  viewer: Viewer,
  id: Text,
  report: Report,
  now: Moment,
) -> ReportResponse {
  spec before = access.stored_climber(old state, viewer)
  spec stored_climb = (old state).climbs.row(id)

  // It accepts every report that could be true, and no other.
  claim succeeds
    == (before is not none
      and stored_climb is some(climb)
      and (if climb.removed_at is some(at) { now - at < 1h })
      and 1 <= report.reached <= climb.moves.size
      and (report.outcome is :fell or report.reached == climb.moves.size))

  // What's saved is her stored record after this attempt, and her progress up to the move she
  // reached.
  claim if succeeds {
    before is some(was)
      and access.stored_climber(state, viewer) is some(saved)
      and stored_climb is some(climb)
      and Attempt.of(id, climb.moves, report.reached, report.outcome) is some(attempt)
      and identical(saved, after_attempt(was, attempt, now))
  }

  claim if succeeds {
    access.stored_progress(state, viewer, id).furthest_move
      == max(access.stored_progress(old state, viewer, id).furthest_move, report.reached)
  }

  // The reply has the cause that was saved, and advice that allows for this attempt.
  claim if succeeds {
    access.stored_climber(state, viewer) is some(saved)
      and result.fall?.cause == saved.last_session.last_fall?.cause
  }

  claim if succeeds { advice_response.is_sound(result.next, state, viewer, now) }

  var climber = access.climber(state, viewer)
  climb = error.found(state.climbs.get(id))
  if not climb.takes_reports(now) {
    fail error.conflict("That climb has been removed.", code: "removed")
  }

  attempt = error.check_field(
    "reached",
    Attempt.of(id, climb.moves, report.reached, report.outcome),
    "must be the number of one of the climb's moves, and its last if you topped it",
  )

  var progress = access.progress(state, viewer, id), counts = state.tallies_of(id, climb)
  chances = attempts.record(edit climber, attempt, now)
  tallies.count_attempt(edit counts, edit progress, attempt, chances)
  access.save_climber(edit state, viewer, climber)
  access.save_progress(edit state, viewer, id, progress)
  state.tallies.put(id, counts)

  session = climber.last_session
  fall = session.last_fall.map(last => describe_fall(last))
  next = advice_response.for_viewer(state, viewer, now)
  ReportResponse { fall, session: describe_session(session), next }
}

// `attempts.record` as a value, for the claim above.
fn after_attempt(take climber: Climber, attempt: Attempt, now: Moment) -> Climber {
  _ = attempts.record(edit climber, attempt, now)
  climber
}
