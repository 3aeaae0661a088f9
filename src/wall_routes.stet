// The routes for the climbs on the wall.
import error
import json { Json }
import server/http { Created, Reply, Request, Response, SignedIn }
import server/verbs { Verbs }
import ./access { Setter }
import ./climbs { Climb, Move, Moves, Name }
import ./state { database, State }

pub fn add_routes(edit router: http.Router<Text>) {
  router.write("POST /climbs", add_climb)
  router.read("GET /climbs", list_climbs)
  router.read("GET /climbs/:id", show_climb)
  router.write("DELETE /climbs/:id", remove_climb)
}

pub data ClimbResponse is Json { id: Text, name: Text, moves: List<Move>, removed_at: Moment? }

fn describe(id: Str, climb: Climb) -> ClimbResponse {
  ClimbResponse { id, name: climb.name, moves: climb.moves, removed_at: climb.removed_at }
}

// A stored `Name` may be blank, since an earlier version allowed that.
type NewName = Name where not it.is_blank(), "can't be blank"

data NewClimb is Json { name: NewName, moves: Moves }

fn add_climb(setter: Setter, request: Request, new: NewClimb) -> Response {
  database.write(request, setter, (state, tx) => {
    id = tx.new_id()
    climb = Climb { name: new.name, moves: new.moves }
    state.climbs.insert(id, climb)
    Created(describe(id, climb)).respond()
  })
}

pub type PageSize = Int where 1 <= it <= 200
pub data ClimbsWanted { removed: Bool = false, from: Text = "", limit: PageSize = 50 }
pub ClimbsWanted is http.Query

pub data ClimbsResponse is Json { climbs: List<ClimbResponse>, next: Text? }

fn list_climbs(_: SignedIn<Text>, request: Request, wanted: ClimbsWanted) -> ClimbsResponse {
  database.read(request, state => climbs_page(state, wanted))
}

pub fn climbs_page(state: State, wanted: ClimbsWanted) -> ClimbsResponse {
  rows = state.climbs.all_with_key(it => it.is_on_wall, not wanted.removed)
  page = rows.page(wanted.from, wanted.limit, (id, climb) => describe(id, climb))
  ClimbsResponse { climbs: page.items, next: page.next }
}

fn show_climb(_: SignedIn<Text>, request: Request, id: Str) -> ClimbResponse {
  database.read(request, state => one_climb(state, id))
}

pub fn one_climb(state: State, id: Str) -> ClimbResponse {
  describe(id, error.found(state.climbs.get(id)))
}

fn remove_climb(setter: Setter, request: Request, id: Str) -> Response {
  database.write(request, setter, (state, tx) => {
    climb = error.found(state.climbs.get(id))
    if climb.is_on_wall() { state.climbs.put(id, Climb { ..climb, removed_at: tx.now }) }
    http.empty(204)
  })
}
