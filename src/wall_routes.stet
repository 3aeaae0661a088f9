// The routes for the climbs on the wall.
import json { Json }
import server/http { Created, Reply, Request, Response }
import server/verbs { Verbs }
import ./access { Setter }
import ./climbs { Climb, Move, Moves, Name }
import ./state { database }

pub fn add_routes(edit router: http.Router<Text>) { router.write("POST /climbs", set_climb) }

data ClimbResponse is Json { id: Text, name: Text, moves: List<Move> }

fn describe(id: Str, climb: Climb) -> ClimbResponse {
  ClimbResponse { id, name: climb.name, moves: climb.moves }
}

data NewClimb is Json { name: Name, moves: Moves }

fn set_climb(setter: Setter, request: Request, new: NewClimb) -> Response {
  database.write(request, setter, (state, tx) => {
    id = tx.new_id()
    climb = Climb { name: new.name, moves: new.moves }
    state.climbs.insert(id, climb)
    Created(describe(id, climb)).respond()
  })
}
