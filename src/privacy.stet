// Proves that what the server tells one member doesn't depend on another's record. Nothing calls
// this code.
import error
import server/private_rows { Private }
import ./access { Viewer }
import ./advice_response { AdviceResponse }
import ./avoiding_routes { AvoidingResponse }
import ./climber_routes { ProfileResponse }
import ./climbers { Climber, Progress }
import ./project_routes { ProjectResponse }
import ./report_routes { ClimbReport, ReportsResponse }
import ./session_routes { SessionResponse }
import ./state { State }
import ./wall_routes { ClimbResponse, ClimbsResponse, ClimbsWanted }

// Every GET route that reads the stored data, with its inputs. Add a case for each new one.
pub type Get =
  | profile
  | session(Moment)
  | next(Moment)
  | avoiding(Moment)
  | project
  | climbs(ClimbsWanted)
  | climb(Text)
  | reports(ClimbsWanted)
  | report(Text)

type Reply =
  | profile(ProfileResponse)
  | session(SessionResponse)
  | next(AdviceResponse)
  | avoiding(AvoidingResponse)
  | project(ProjectResponse)
  | climbs(ClimbsResponse)
  | climb(ClimbResponse)
  | reports(ReportsResponse)
  | report(ClimbReport)
  | refused(error.Error)

fn reply_to(state: State, viewer: Viewer, get: Get) -> Reply {
  reply: Reply = match get {
    :profile => :profile(climber_routes.profile_of(state, viewer))
    :session(now) => :session(session_routes.session_of(state, viewer, now))
    :next(now) => :next(advice_response.for_viewer(state, viewer, now))
    :avoiding(now) => :avoiding(avoiding_routes.avoiding_of(state, viewer, now))
    :project => :project(project_routes.project_of(state, viewer))
    :climbs(wanted) => :climbs(wall_routes.climbs_page(state, wanted))
    :climb(id) => :climb(wall_routes.one_climb(state, id))
    :reports(wanted) => :reports(report_routes.reports_page(state, wanted))
    :report(id) => :report(report_routes.one_report(state, id))
  } catch refusal {
    return :refused(refusal)
  }

  reply
}

// Creating, changing or erasing someone else's record, or her progress on a climb, makes no
// difference to any reply or refusal, whatever the viewer's role.
pub fn others_record_changes_no_reply(
  edit state: State,
  viewer: Viewer,
  get: Get,
  other_id: Text,
  record: Private<Climber>?,
  climb_id: Text,
  progress: Private<Progress>?,
) -> ProofOnly<Bool> fails nothing {
  claim result

  if other_id == viewer.id() { return proof_only(true) }
  before = reply_to(state, viewer, get)
  if record is some(row) {
    state.climbers.put(other_id, row)
  } else {
    state.climbers.remove(other_id)
  }

  key = (other_id, climb_id)
  if progress is some(row) { state.progress.put(key, row) } else { state.progress.remove(key) }
  after = reply_to(state, viewer, get)
  proof_only(identical(before, after))
}
