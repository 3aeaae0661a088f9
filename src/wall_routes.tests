import server/scenarios { anonymous }
import ./gym { climb_json, log_in, sign_up, with_server }

with scenarios

test "a setter describes a climb, and nobody else can" {
  with_server(() => {
    body = climb_json("Arete", :pinch, [200, 350])
    reply = log_in("head").post("/climbs", body)
    expect reply.status() == 201
    expect reply.json_at("moves.1") == `{"style":"pinch","difficulty":350}`
    expect sign_up("ann").post("/climbs", body).status() == 403
    expect anonymous().post("/climbs", body).status() == 401
  })
}

test "a climb needs a name and 1 to 40 moves, each with a known style and difficulty" {
  with_server(() => {
    head = log_in("head")
    expect head.post("/climbs", climb_json("Long", :slab, [2_000; 40])).status() == 201
    for body in [
      climb_json("", :slab, [100]),
      climb_json("Blank", :slab, []),
      climb_json("Too long", :slab, [100; 41]),
      `{"name":"a","moves":[{"style":"ladder","difficulty":100}]}`,
      `{"name":"a","moves":[{"style":"slab","difficulty":-1}]}`,
      `{"name":"a","moves":[{"style":"slab","difficulty":2001}]}`,
    ] {
      expect head.post("/climbs", body).status() == 400
    }
  })
}
