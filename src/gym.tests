// Helpers for the tests that run the real server on a simulated network, disk and clock.
import json
import server/scenarios { Reply, TestClient, anonymous, as_user, day, wait }
import ./climbs { Level, Move, Style }
import ./main

pub fn with_server(scene: fn()) {
  scenarios.run(main.main, settings: ["ADMIN_NAME=head", "ADMIN_PASSWORD=head password"], scene)
}

pub fn sign_up(name: Str) -> TestClient {
  as_user(name).with_login(anonymous().post("/join", "name={name}&password={name}+password", :form))
}

pub fn log_in(name: Str) -> TestClient {
  as_user(name)
    .with_login(anonymous().post("/login", "name={name}&password={name}+password", :form))
}

// Returns a new member who has a profile.
pub fn new_climber(name: Str, level: Level) -> TestClient {
  climber = sign_up(name)
  expect climber.post("/me/profile", json.object().put("level", level).finish()).status() == 201
  climber
}

// Returns climbers whose only attempt was yesterday. They topped the climb `topped`, or else a new
// one that's too easy to change their abilities.
pub fn returning_climbers(
  head: TestClient,
  count: Int,
  level: Level,
  topped: Text? = none,
) -> List<TestClient> {
  id = topped else set_climb(head, "Step", :slab, [0])
  moves = head.get("/climbs/{id}").int_at("moves.size")
  climbers = List.filled_by(count, number => new_climber("regular{number}", level))
  for climber in climbers { expect top(climber, id, moves).status() == 201 }
  wait(day)
  climbers
}

// The head setter, and the ids of her four climbs.
pub data Wall { head: TestClient, ladder: Text, edge: Text, bulge: Text, rail: Text }

pub fn with_wall(scene: fn(Wall)) {
  with_server(() => {
    head = log_in("head")
    ladder = set_climb(head, "Ladder", :slab, [100; 12])
    edge = set_climb(head, "Edge", :crimp, [500])
    bulge = set_climb(head, "Bulge", :overhang, [470])
    rail = set_climb(head, "Rail", :crimp, [300])
    scene(Wall { head, ladder, edge, bulge, rail })
  })
}

pub fn Wall.warm_up(self, climber: TestClient) {
  expect top(climber, @ladder, 12).status() == 201
  wait(5m)
}

pub fn Wall.warm_climber(self, name: Str) -> TestClient {
  climber = new_climber(name, 500)
  @warm_up(climber)
  climber
}

// The body for a climb whose moves all have one style.
pub fn climb_json(name: Str, style: Style, difficulties: [Level]) -> Text {
  moves = difficulties.map(difficulty => Move { style, difficulty })
  json.object().put("name", name).put("moves", moves).finish()
}

// Returns the new climb's id.
pub fn set_climb(setter: TestClient, name: Str, style: Style, difficulties: [Level]) -> Text {
  setter.post("/climbs", climb_json(name, style, difficulties)).text_at("id")
}

pub fn fall(climber: TestClient, climb_id: Str, reached: Int) -> Reply {
  report(climber, climb_id, reached, "fell")
}

pub fn top(climber: TestClient, climb_id: Str, reached: Int) -> Reply {
  report(climber, climb_id, reached, "topped")
}

pub fn report(climber: TestClient, climb_id: Str, reached: Int, outcome: Str) -> Reply {
  body = json.object().put("reached", reached).put("outcome", outcome).finish()
  climber.post("/climbs/{climb_id}/attempts", body)
}

pub fn pass_on(climber: TestClient, climb_id: Str, reason: Str) -> Reply {
  climber.put("/me/passes/{climb_id}", json.object().put("reason", reason).finish())
}

pub fn mark_sore(climber: TestClient, style: Str, days: Int) -> Reply {
  climber.put("/me/sore/{style}", json.object().put("days", days).finish())
}

pub fn name_project(climber: TestClient, climb_id: Str) -> Reply {
  climber.put("/me/project/{climb_id}", "")
}

// What she's told to do next: the action and the reason, and then any climb's name.
pub fn advice(climber: TestClient) -> Text {
  next = climber.get("/me/next")
  summary = "{next.text_at("action")} {next.text_at("reason")}"
  if next.text_at("action") == "rest" { summary } else { "{summary} {next.text_at("climb.name")}" }
}

// Her chance on the climb that she's offered.
pub fn top_percent(climber: TestClient) -> Int { climber.get("/me/next").int_at("top_percent") }

// A move's `climbers`, `stopped` and `harder_than_rated`.
pub fn tally(head: TestClient, climb_id: Str, at: Int = 0) -> (Int, Int, Bool) {
  report = head.get("/reports/{climb_id}")
  (
    report.int_at("moves.{at}.climbers"),
    report.int_at("moves.{at}.stopped"),
    report.json_at("moves.{at}.harder_than_rated") == "true",
  )
}
