import server/scenarios { day, wait }
import ./gym { log_in, new_climber, set_climb, sign_up, top, with_server }

with scenarios

test "a profile starts every style at the level that she gives, and is made only once" {
  with_server(() => {
    ann = sign_up("ann")
    expect ann.get("/me/profile").text_at("error") == "no_profile"
    expect ann.post("/me/profile", `{"level":2001}`).status() == 400
    expect ann.post("/me/profile", `{"level":400}`).status() == 201
    expect ann.post("/me/profile", `{"level":900}`).status() == 409

    profile = ann.get("/me/profile")
    expect Style.all.all(style => profile.int_at("abilities.{style.name}") == 400)
    expect profile.json_at("limits") == `{"per_session":25,"per_climb":4}`
  })
}

test "a climber sets her own limits" {
  with_server(() => {
    (ann, limits) = (new_climber("ann", 400), `{"per_session":8,"per_climb":2}`)
    expect ann.put("/me/limits", limits).status() == 200
    expect ann.put("/me/limits", `{"per_session":0,"per_climb":2}`).status() == 400
    expect ann.put("/me/limits", `{"per_session":9}`).status() == 400
    expect ann.get("/me/profile").json_at("limits") == limits
  })
}

test "she can give her limits with her level, but not just one of them" {
  with_server(() => {
    ladder = set_climb(log_in("head"), "Ladder", :slab, [100; 12])
    (ann, bo) = (sign_up("ann"), sign_up("bo"))
    created = ann.post("/me/profile", `{"level":500,"limits":{"per_session":2,"per_climb":1}}`)
    expect created.status() == 201
    expect created.json_at("limits") == `{"per_session":2,"per_climb":1}`

    _ = top(ann, ladder, 12)
    wait(5m)
    expect gym.advice(ann) == "rest nothing_suitable"
    expect top(ann, ladder, 12).text_at("next.reason") == "limit_reached"

    refused = bo.post("/me/profile", `{"level":500,"limits":{"per_session":2}}`)
    expect refused.status() == 400 and refused.text_at("field") == "limits.per_climb"
    expect bo.get("/me/profile").text_at("error") == "no_profile"
  })
}

test "new limits leave her passes and her sore or easing styles alone" {
  with_server(() => {
    (ann, head) = (new_climber("ann", 500), log_in("head"))
    ladder = set_climb(head, "Ladder", :slab, [100; 12])
    edge = set_climb(head, "Edge", :crimp, [500])
    _ = gym.mark_sore(ann, "slab", 1)
    wait(day)
    _ = gym.fall(ann, ladder, 6)
    _ = gym.mark_sore(ann, "crimp", 7)
    before = gym.pass_on(ann, edge, "never")

    expect ann.put("/me/limits", `{"per_session":5,"per_climb":3}`).status() == 200
    after = ann.get("/me/avoiding")
    expect after.body == before.body and after.text_at("passes.0.name") == "Edge"
    expect after.json_at("styles")
      == `[{"style":"crimp","state":"sore","seconds_left":604800},`
        + `{"style":"slab","state":"easing","seconds_left":1209600,"moves_left":7}]`
  })
}
