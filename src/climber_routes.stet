// The routes for a climber's own record.
import error
import json { Json }
import server/http { Created, Reply, Request, Response, SignedIn }
import server/verbs { Verbs }
import ./access { Viewer }
import ./climbers { Climber, Limits }
import ./climbs { Level, Style }
import ./skills { Skills }
import ./state { database, State }

pub fn add_routes(edit router: http.Router<Text>) {
  router.write("POST /me/profile", create_profile)
  router.read("GET /me/profile", show_profile)
  router.write("PUT /me/limits", set_limits)
}

pub data ProfileResponse is Json { abilities: Map<Text, Int>, limits: Limits }

fn describe(climber: Climber) -> ProfileResponse {
  abilities = Map.of(Style.all, style => ("{style.name}", Int(climber.skills.of(style).ability)))
  ProfileResponse { abilities, limits: climber.limits }
}

data NewProfile is Json { level: Level, limits: Limits = climbers.usual_limits }

fn create_profile(caller: SignedIn<Text>, request: Request, new: NewProfile) -> Response {
  database.write(request, caller, (state, tx) => {
    viewer = access.writer_for(tx)
    if state.climbers.has(viewer.id()) {
      fail error.conflict("You already have a profile.", code: "has_profile")
    }

    climber = Climber { skills: Skills(new.level), limits: new.limits }
    access.save_climber(edit state, viewer, climber)
    Created(describe(climber)).respond()
  })
}

fn show_profile(caller: SignedIn<Text>, request: Request) -> ProfileResponse {
  database.read(request, state => profile_of(state, access.viewer_for(caller)))
}

pub fn profile_of(state: State, viewer: Viewer) -> ProfileResponse {
  describe(access.climber(state, viewer))
}

fn set_limits(caller: SignedIn<Text>, request: Request, limits: Limits) -> Response {
  database.write(request, caller, (state, tx) => {
    viewer = access.writer_for(tx)
    climber = Climber { ..access.climber(state, viewer), limits }
    access.save_climber(edit state, viewer, climber)
    http.json_of(200, describe(climber))
  })
}
