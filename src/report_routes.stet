// The routes that show setters how their ratings hold up.
import error
import json { Json }
import server/http { Request }
import server/verbs { Verbs }
import ./access { Setter }
import ./climbs { Climb, Style }
import ./state { database, State }
import ./wall_routes { ClimbsWanted }

pub fn add_routes(edit router: http.Router<Text>) {
  router.read("GET /reports", list_reports)
  router.read("GET /reports/:id", show_report)
}

data MoveReport {
  move: Int,
  style: Style,
  difficulty: Int,
  climbers: Int,
  stopped: Int,
  harder_than_rated: Bool,
}

data ClimbReport is Json { id: Text, name: Text, moves: List<MoveReport> }

fn report_on(stored: State, id: Str, climb: Climb) -> ClimbReport {
  var moves = List<MoveReport>()
  for at, tally in stored.tallies_of(id, climb) {
    moves.push(MoveReport {
      move: at + 1,
      style: climb.moves[at].style,
      difficulty: climb.moves[at].difficulty,
      climbers: tally.climbers,
      stopped: tally.stopped,
      harder_than_rated: tally.is_harder_than_rated(),
    })
  }

  ClimbReport { id, name: climb.name, moves }
}

fn show_report(_: Setter, request: Request, id: Str) -> ClimbReport {
  database.read(request, state => report_on(state, id, error.found(state.climbs.get(id))))
}

data ReportsResponse is Json { climbs: List<ClimbReport>, next: Text? }

// Lists only the moves that are harder than they're rated.
fn list_reports(_: Setter, request: Request, wanted: ClimbsWanted) -> ReportsResponse {
  database.read(request, state => {
    rows = state.climbs.all_with_key(it => it.is_on_wall, not wanted.removed)
    page = rows.page(wanted.from, wanted.limit, (id, climb) => {
      var report = report_on(state, id, climb)
      report.moves.retain(move => move.harder_than_rated)
      if report.moves.is_empty() { none } else { some(report) }
    })

    ReportsResponse { climbs: page.items, next: page.next }
  })
}
