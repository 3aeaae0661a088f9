import server/scenarios
import ./gym { new_climber, sign_up, with_server }

with scenarios

test "a profile starts every style at the level that she gives, and is made only once" {
  with_server(() => {
    ann = sign_up("ann")
    expect ann.get("/me/profile").text_at("error") == "no_profile"
    expect ann.post("/me/profile", `{"level":2001}`).status() == 400
    expect ann.post("/me/profile", `{"level":400}`).status() == 201
    expect ann.post("/me/profile", `{"level":900}`).status() == 409

    profile = ann.get("/me/profile")
    expect Style.all.all(style => profile.int_at("abilities.{style.name}") == 400)
    expect profile.json_at("limits") == `{"per_session":25,"per_climb":4}`
  })
}

test "a climber sets her own limits" {
  with_server(() => {
    (ann, limits) = (new_climber("ann", 400), `{"per_session":8,"per_climb":2}`)
    expect ann.put("/me/limits", limits).status() == 200
    expect ann.put("/me/limits", `{"per_session":0,"per_climb":2}`).status() == 400
    expect ann.put("/me/limits", `{"per_session":9}`).status() == 400
    expect ann.get("/me/profile").json_at("limits") == limits
  })
}
