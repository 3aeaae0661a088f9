// The routes that a climber uses between climbs.
import error
import json { Json }
import server/http { Created, Reply, Request, Response, SignedIn }
import server/verbs { Verbs }
import ./access { Viewer }
import ./advice_response { AdviceResponse }
import ./attempts { Attempt, Outcome }
import ./climbs { Style }
import ./falls { Cause, Fall }
import ./sessions { Session }
import ./state { database, State }
import ./tallies

pub fn add_routes(edit router: http.Router<Text>) {
  router.write("POST /climbs/:id/attempts", report_attempt)
  router.read("GET /me/session", show_session)
  router.read("GET /me/next", show_advice)
}

data SessionResponse is Json { attempts: Int, fatigue: Int, warm_up_moves_left: Int }

fn describe_session(session: Session) -> SessionResponse {
  SessionResponse {
    attempts: session.attempts,
    fatigue: session.fatigue(),
    warm_up_moves_left: max(sessions.warm_up_moves - session.moves_held, 0),
  }
}

fn show_session(caller: SignedIn<Text>, request: Request) -> SessionResponse {
  now = Clock.now()
  database.read(request, state => {
    describe_session(access.climber(state, access.viewer_for(caller)).session_at(now))
  })
}

// Advice is worked out on each request and never stored, so it can't outlast a climb's removal.
fn show_advice(caller: SignedIn<Text>, request: Request) -> AdviceResponse {
  now = Clock.now()
  database.read(request, state => advice_response.for_viewer(state, access.viewer_for(caller), now))
}

data Report is Json { reached: Int, outcome: Outcome }

data FallResponse is Json { move: Int, style: Style, cause: Cause }
data ReportResponse is Json { fall: FallResponse?, session: SessionResponse, next: AdviceResponse }

fn describe_fall(fall: Fall) -> FallResponse {
  FallResponse { move: fall.move_number, style: fall.move.style, cause: fall.cause }
}

// An attempt is recorded even if the coach advised against it, since it happened all the same.
fn report_attempt(caller: SignedIn<Text>, request: Request, id: Str, report: Report) -> Response {
  database.write(request, caller, (state, tx) => {
    viewer = access.writer_for(tx)
    var climber = access.climber(state, viewer)
    climb = error.found(state.climbs.get(id))
    if not climb.takes_reports(tx.now) {
      fail error.conflict("That climb has been removed.", code: "removed")
    }

    attempt = error.check_field(
      "reached",
      Attempt.of(id, climb.moves, report.reached, report.outcome),
      "must be the number of one of the climb's moves, and its last if you topped it",
    )

    var progress = access.progress(state, viewer, id), counts = state.tallies_of(id, climb)
    chances = attempts.record(edit climber, attempt, tx.now)
    tallies.count_attempt(edit counts, edit progress, attempt, chances)
    access.save_climber(edit state, viewer, climber)
    access.save_progress(edit state, viewer, id, progress)
    state.tallies.put(id, counts)

    session = climber.last_session
    fall = session.last_fall.map(last => describe_fall(last))
    next = advice_response.for_viewer(state, viewer, tx.now)
    Created(ReportResponse { fall, session: describe_session(session), next }).respond()
  })
}
