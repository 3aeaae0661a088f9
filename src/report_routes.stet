// The routes that show setters how their ratings hold up.
import error
import json { Json }
import server/http { Request }
import server/verbs { Verbs }
import ./access { Setter }
import ./climbs { Climb, Style }
import ./state { database, State }
import ./wall_routes { ClimbsWanted }

pub fn add_routes(edit router: http.Router<Text>) {
  router.read("GET /reports", list_reports)
  router.read("GET /reports/:id", show_report)
}

pub data MoveReport {
  move: Int,
  style: Style,
  difficulty: Int,
  climbers: Int,
  stopped: Int,
  harder_than_rated: Bool,
}

pub data ClimbReport is Json { id: Text, name: Text, moves: List<MoveReport> }

fn report_on(stored: State, id: Str, climb: Climb) -> ClimbReport {
  var moves = List<MoveReport>()
  for at, tally in stored.tallies_of(id, climb) {
    moves.push(MoveReport {
      move: at + 1,
      style: climb.moves[at].style,
      difficulty: climb.moves[at].difficulty,
      climbers: tally.climbers,
      stopped: tally.stopped,
      harder_than_rated: tally.is_harder_than_rated(),
    })
  }

  ClimbReport { id, name: climb.name, moves }
}

fn show_report(_: Setter, request: Request, id: Str) -> ClimbReport {
  database.read(request, state => one_report(state, id))
}

pub fn one_report(state: State, id: Str) -> ClimbReport {
  report_on(state, id, error.found(state.climbs.get(id)))
}

pub data ReportsResponse is Json { climbs: List<ClimbReport>, next: Text? }

fn list_reports(_: Setter, request: Request, wanted: ClimbsWanted) -> ReportsResponse {
  database.read(request, state => reports_page(state, wanted))
}

// Lists only the moves that are harder than they're rated.
pub fn reports_page(state: State, wanted: ClimbsWanted) -> ReportsResponse {
  rows = state.climbs.all_with_key(it => it.is_on_wall, not wanted.removed)
  page = rows.page(wanted.from, wanted.limit, (id, climb) => {
    var report = report_on(state, id, climb)
    report.moves.retain(move => move.harder_than_rated)
    if report.moves.is_empty() { none } else { some(report) }
  })

  ReportsResponse { climbs: page.items, next: page.next }
}
