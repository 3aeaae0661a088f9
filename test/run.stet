// A check of the built server, for what a simulation can't show: real sockets, files and sizes.
// It's run in an empty folder, with the program's path in PROGRAM and its address in URL.
import exec
import json { Json }
import settings
import unix
import web

data Login is Json { name: Text, password: Text }
data Joined is Json { token: Text }
data Move { style: Text, difficulty: Int }
data NewClimb is Json { name: Text, moves: List<Move> }
data Climb is Json { id: Text }
data Climbs is Json { climbs: List<Climb> }
data Profile is Json { abilities: Map<Text, Int> }
data Session is Json { attempts: Int }
data Advice is Json { action: Text }
data Recorded is Json { next: Advice }

const most_climbs = 1_000
const most_moves = 40
const longest_name = 200
const password = "a long password"

// Starts the server, and waits until it says that it's ready.
fn start() -> exec.Child {
  program = settings.program("PROGRAM") else panic("PROGRAM isn't set")
  options = exec.Start {
    output: :pipe,
    error: :inherit,
    overrides: exec.any_environment(),
    settings: [
      exec.EnvVar { name: "ADMIN_NAME", value: "head" },
      exec.EnvVar { name: "ADMIN_PASSWORD", value: password },
    ],
  }

  :started(server) = exec.start(program, options) else panic("the server didn't start")
  if Exec.stream(server, :output)?.next() is none { panic("the server didn't start") }
  server
}

fn signed_in(name: Str, is_new: Bool) -> web.Client {
  url = settings.url("URL") else panic("URL isn't set")
  var api = web.Client { site: web.site(url) }
  login = json.encode(Login { name, password })
  joined = if is_new {
    api.post_json<Joined>("/join", login)
  } else {
    api.post_json<Joined>("/login", login)
  }

  api.auth = web.bearer_from_secret(copy joined.token, url)
  api
}

// Fills the wall with the longest climbs, and returns their ids.
fn fill_wall(head: web.Client) -> List<Text> {
  moves = List.filled(most_moves, Move { style: "overhang", difficulty: 100 })
  body = json.encode(NewClimb { name: "a".repeat(longest_name), moves })
  var ids = List<Text>()
  for _ in 0..most_climbs { ids.push(head.post_json<Climb>("/climbs", body).id) }

  _ = head.post_json<Climb>("/climbs", body) catch e {
    if e.code == "409" { return ids }
    fail e
  }

  panic("the wall took too many climbs")
}

fn main() {
  var server = start()
  head = signed_in("head", is_new: false)
  ids = fill_wall(head)

  // Three strong climbers fall off the last move of every climb, all in one session.
  for name in ["ann", "bea", "cat"] {
    climber = signed_in(name, is_new: true)
    _ = climber.post_json<Profile>(
      "/me/profile",
      `{"level":2000,"limits":{"per_session":1000,"per_climb":1000}}`,
    )

    if climber.get_json<Advice>("/me/next").action != "climb" { panic("nothing was offered") }
    for id in ids {
      _ = climber.post_json<Recorded>("/climbs/{id}/attempts", `{"reached":40,"outcome":"fell"}`)
    }
  }

  ann = signed_in("ann", is_new: false)
  profile = ann.get_json<Profile>("/me/profile")
  flagged = head.get_json<Climbs>("/reports?limit=200")
  if flagged.climbs.is_empty() { panic("no move was flagged") }

  // It's all really on the disk.
  _ = exec.stop(server, :kill, 0s)
  server = start()
  if ann.get_json<Profile>("/me/profile") != profile { panic("her abilities are lost") }
  if ann.get_json<Session>("/me/session").attempts != most_climbs { panic("attempts are lost") }
  if head.get_json<Climbs>("/reports?limit=200") != flagged { panic("the tallies are lost") }
  if ann.get_json<Climbs>("/climbs?limit=200").climbs.size != 200 { panic("the wall is lost") }

  // On Windows, :term is a kill.
  stopped = exec.stop(server, :term, 10s)
  if stopped is not :exited(0) and Process.system() is not :windows {
    panic("the server didn't stop cleanly")
  }
}
