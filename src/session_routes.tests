import server/scenarios { wait }
import ./gym { log_in, new_climber, set_climb, sign_up, top, with_server }

with scenarios

test "a report updates her abilities and fatigue, and says why she fell" {
  with_server(() => {
    ann = new_climber("ann", 400)
    reply = gym.fall(ann, set_climb(log_in("head"), "Arete", :pinch, [100, 398, 100]), 2)
    expect reply.status() == 201
    expect reply.json_at("fall") == `{"move":2,"style":"pinch","cause":"technique"}`

    profile = ann.get("/me/profile")
    expect profile.int_at("abilities.pinch") == 340 and profile.int_at("abilities.slab") == 400
    expect reply.json_at("session") == `{"attempts":1,"fatigue":14,"warm_up_moves_left":11}`
    wait(3m)
    expect ann.get("/me/session").body == `{"attempts":1,"fatigue":0,"warm_up_moves_left":11}`
  })
}

test "a report that can't be true changes nothing" {
  with_server(() => {
    (ann, id) = (new_climber("ann", 400), set_climb(log_in("head"), "Arete", :pinch, [400, 400]))
    before = ann.get("/me/profile").body
    for reached in [Int.min_value(), 0, 3] { expect gym.fall(ann, id, reached).status() == 400 }
    expect top(ann, id, 1).text_at("field") == "reached"
    expect top(ann, "unknown", 2).status() == 404
    expect top(sign_up("bo"), id, 2).text_at("error") == "no_profile"
    expect ann.get("/me/profile").body == before
    expect ann.get("/me/session").body == `{"attempts":0,"fatigue":0,"warm_up_moves_left":12}`
  })
}

test "what a climb taught outlasts it, and it takes late reports for an hour" {
  with_server(() => {
    (ann, head) = (new_climber("ann", 400), log_in("head"))
    id = set_climb(head, "Arete", :pinch, [400])
    expect top(ann, id, 1).status() == 201
    expect head.delete("/climbs/{id}").status() == 204
    expect ann.get("/me/profile").int_at("abilities.pinch") == 460

    wait(59m)
    expect top(ann, id, 1).status() == 201
    wait(1m)
    expect top(ann, id, 1).text_at("error") == "removed"
  })
}
