// The routes for a climber's project: the one climb that she comes back to until she tops it.
import error
import json { Json }
import server/http { Request, Response, SignedIn }
import server/verbs { Verbs }
import ./access { Viewer }
import ./climbers { Climber }
import ./fresh_replies
import ./state { database, State }

pub fn add_routes(edit router: http.Router<Text>) {
  router.read("GET /me/project", show_project)
  router.write("PUT /me/project/:id", name_project)
  router.write("DELETE /me/project", drop_project)
}

pub data NamedClimb { id: Text, name: Text }
pub data ProjectResponse is Json { project: NamedClimb? }

fn show_project(caller: SignedIn<Text>, request: Request) -> ProjectResponse {
  database.read(request, state => project_of(state, access.viewer_for(caller)))
}

pub fn project_of(state: State, viewer: Viewer) -> ProjectResponse {
  id = access.climber(state, viewer).project else return ProjectResponse { project: none }
  climb = state.climbs.get(id) else panic("a climb is never erased")
  ProjectResponse { project: NamedClimb { id, name: climb.name } }
}

fn name_project(caller: SignedIn<Text>, request: Request, id: Text) -> Response {
  change_project(caller, request, id)
}

fn drop_project(caller: SignedIn<Text>, request: Request) -> Response {
  change_project(caller, request, none)
}

fn change_project(caller: SignedIn<Text>, request: Request, project: Text?) -> Response {
  fresh_replies.save_and_show(
    caller,
    request,
    change: (state, viewer, _) => set_project(edit state, viewer, project),
    show: () => show_project(caller, request),
  )
}

// Replaces her project, or with none, drops it.
fn set_project(edit state: State, viewer: Viewer, project: Text?) {
  spec before = access.stored_climber(old state, viewer)

  claim succeeds
    == (before is not none and (if project is some(id) { (old state).climbs.row(id) is not none }))

  // Nothing else in her record changes, and nor do her passes or the setters' figures.
  claim if succeeds {
    before is some(was)
      and access.stored_climber(state, viewer) is some(saved)
      and identical(saved, Climber { ..was, project })
  }

  claim identical(state, State { ..old state, climbers: state.climbers })

  climber = access.climber(state, viewer)
  if project is some(id) { _ = error.found(state.climbs.get(id)) }
  access.save_climber(edit state, viewer, Climber { ..climber, project })
}
