// A check of the built server, for what a simulation can't show: real sockets, files and sizes.
// It's run in an empty folder, with the program's path in PROGRAM and its address in URL.
import exec
import io
import json { Json }
import settings
import unix
import web

data Login is Json { name: Text, password: Text }
data Joined is Json { token: Text }
data Move { style: Text, difficulty: Int }
data NewClimb is Json { name: Text, moves: List<Move> }
data Climb is Json { id: Text, name: Text }
data Climbs is Json { climbs: List<Climb> }
data Tally { climbers: Int, stopped: Int, harder_than_rated: Bool }
data Report is Json { moves: List<Tally> }
data Profile is Json { abilities: Map<Text, Int> }
data Session is Json { attempts: Int }
data Advice is Json { action: Text, reason: Text, climb: Climb? }
data Recorded is Json { session: Session, next: Advice }
data SoreStyle { style: Text, state: Text }
data Avoiding is Json { passes: List<Climb>, styles: List<SoreStyle> }
data Project is Json { project: Climb? }

const most_climbs = 1_000
const most_moves = 40
const most_attempts = 1_000
const longest_name = 200
const password = "a long password"

// The data folder as an earlier version left it, with the head setter and four climbers of level
// 2,000. Ann, Bea and Cat fell off Sandbag, Ann and Bea fell off Suspect, and Dee hasn't climbed.
// Each of those has one move of 300. A third climb's name is two spaces.
const old_store = embed "old_store/"

// Starts the server, and waits until it says that it's ready.
fn start() -> exec.Child {
  program = settings.program("PROGRAM") else panic("PROGRAM isn't set")
  options = exec.Start {
    output: :pipe,
    error: :inherit,
    overrides: exec.any_environment(),
    settings: [
      exec.EnvVar { name: "ADMIN_NAME", value: "head" },
      exec.EnvVar { name: "ADMIN_PASSWORD", value: password },
    ],
  }

  :started(server) = exec.start(program, options) else panic("the server didn't start")
  if Exec.stream(server, :output)?.next() is none { panic("the server didn't start") }
  server
}

fn signed_in(name: Str) -> web.Client {
  url = settings.url("URL") else panic("URL isn't set")
  var api = web.Client { site: web.site(url) }
  joined = api.post_json<Joined>("/login", json.encode(Login { name, password }))
  api.auth = web.bearer_from_secret(copy joined.token, url)
  api
}

fn fall(climber: web.Client, climb_id: Str, reached: Int) -> Recorded {
  body = json.object().put("reached", reached).put("outcome", "fell").finish()
  climber.post_json<Recorded>("/climbs/{climb_id}/attempts", body)
}

fn project_id(climber: web.Client) -> Text? { climber.get_json<Project>("/me/project").project?.id }

fn check_tally(head: web.Client, climb_id: Str, stopped: Int, harder_than_rated: Bool) {
  expected = Tally { climbers: stopped, stopped, harder_than_rated }
  if head.get_json<Report>("/reports/{climb_id}").moves != [expected] { panic("a tally is wrong") }
}

// Checks that what's in `old_store` still counts, and then clears the wall.
fn check_old_store(head: web.Client) {
  wall = head.get_json<Climbs>("/climbs").climbs
  [sandbag, suspect, blank] = wall else panic("an old climb is lost")
  if blank.name != "  " { panic("an old name has changed") }
  check_tally(head, sandbag.id, 3, harder_than_rated: true)
  check_tally(head, suspect.id, 2, harder_than_rated: false)

  avoided = signed_in("ann").get_json<Avoiding>("/me/avoiding")
  if avoided != Avoiding { passes: [], styles: [] } { panic("an old record avoids something") }
  if project_id(signed_in("ann")) is not none { panic("an old record has a project") }

  // Sandbag's old flag keeps it out of a cold climber's warm-up.
  warm_up = signed_in("dee").get_json<Advice>("/me/next").climb
  if warm_up?.id != suspect.id { panic("the warm-up is wrong") }

  // Dee is in her first session, and Cat is past hers.
  _ = fall(signed_in("dee"), suspect.id, 1)
  check_tally(head, suspect.id, 3, harder_than_rated: false)
  _ = fall(signed_in("cat"), suspect.id, 1)
  check_tally(head, suspect.id, 4, harder_than_rated: true)

  for climb in wall {
    _ = head.request("/climbs/{climb.id}", web.Request { method: "DELETE" })
  }
}

// Fills the wall with the longest climbs, and returns their ids.
fn fill_wall(head: web.Client) -> List<Text> {
  moves = List.filled(most_moves, Move { style: "overhang", difficulty: 100 })
  body = json.encode(NewClimb { name: "a".repeat(longest_name), moves })
  var ids = List<Text>()
  for _ in 0..most_climbs { ids.push(head.post_json<Climb>("/climbs", body).id) }

  _ = head.post_json<Climb>("/climbs", body) catch e {
    if e.code == "409" { return ids }
    fail e
  }

  panic("the wall took too many climbs")
}

fn put(climber: web.Client, path: Url, body: Str) {
  _ = climber.request(path, web.Request { method: "PUT", body: :bytes("application/json", body) })
}

// She rests the wall's only style, and passes on every climb. Returns what she then avoids.
fn avoid_everything(climber: web.Client, ids: [Text]) -> Avoiding {
  put(climber, "/me/sore/overhang", `{"days":90}`)
  if climber.get_json<Advice>("/me/next").reason != "all_avoided" {
    panic("a sore move is offered")
  }

  for id in ids { put(climber, "/me/passes/{id}", `{"reason":"never"}`) }

  avoided = climber.get_json<Avoiding>("/me/avoiding")
  if avoided.passes.map(climb => climb.id) != ids { panic("her passes are wrong") }
  if avoided.styles != [SoreStyle { style: "overhang", state: "sore" }] {
    panic("her styles are wrong")
  }

  avoided
}

fn main() {
  io.make_folders("data")
  for (name, bytes) in old_store { io.save("data/{name}", bytes) }
  var server = start()
  head = signed_in("head")
  check_old_store(head)
  ids = fill_wall(head)

  // Three strong climbers fall off the last move of each climb, until their sessions are full.
  for name in ["ann", "bea", "cat"] {
    climber = signed_in(name)
    if climber.get_json<Advice>("/me/next").action != "climb" { panic("nothing was offered") }
    for id in ids {
      if fall(climber, id, most_moves).session.attempts == most_attempts { break }
    }
  }

  ann = signed_in("ann")
  profile = ann.get_json<Profile>("/me/profile")
  flagged = head.get_json<Climbs>("/reports?limit=200")
  if flagged.climbs.is_empty() { panic("no move was flagged") }

  _ = head.post_json<Profile>("/me/profile", `{"level":500}`)
  newest = ids[most_climbs - 1]
  put(ann, "/me/project/{newest}", "")
  put(head, "/me/project/{newest}", "")
  if head.get_json<Advice>("/me/next").reason != "project" { panic("her project isn't offered") }
  avoided = avoid_everything(head, ids)

  // It's all really on the disk.
  _ = exec.stop(server, :kill, 0s)
  server = start()
  if ann.get_json<Profile>("/me/profile") != profile { panic("her abilities are lost") }
  if ann.get_json<Session>("/me/session").attempts != most_attempts { panic("attempts are lost") }
  if project_id(ann) != newest { panic("her project is lost") }
  if head.get_json<Avoiding>("/me/avoiding") != avoided { panic("what she avoids is lost") }
  if head.get_json<Climbs>("/reports?limit=200") != flagged { panic("the tallies are lost") }
  if ann.get_json<Climbs>("/climbs?limit=200").climbs.size != 200 { panic("the wall is lost") }

  // On Windows, :term is a kill.
  stopped = exec.stop(server, :term, 10s)
  if stopped is not :exited(0) and Process.system() is not :windows {
    panic("the server didn't stop cleanly")
  }
}
