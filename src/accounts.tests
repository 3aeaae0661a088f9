import server/scenarios { anonymous }
import ./gym { climb_json, with_server }

with scenarios

fn member_id(name: Str) -> Text {
  anonymous().post("/login", "name={name}&password={name}+password", :form).text_at("id")
}

test "a member can set climbs from when she's appointed until she's dismissed" {
  with_server(() => {
    (head, sam) = (gym.log_in("head"), gym.sign_up("sam"))
    (path, body) = ("/setters/{member_id("sam")}", climb_json("Arete", :pinch, [200]))
    expect sam.put(path, "").status() == 403
    expect head.put(path, "").status() == 204
    expect sam.post("/climbs", body).status() == 201
    expect head.delete(path).status() == 204
    expect sam.post("/climbs", body).status() == 403
    expect sam.get("/climbs").int_at("climbs.size") == 1
  })
}

test "only a head setter appoints setters, and she can't be demoted" {
  with_server(() => {
    (head, sam, _) = (gym.log_in("head"), gym.sign_up("sam"), gym.sign_up("ann"))
    expect head.put("/setters/{member_id("sam")}", "").status() == 204
    expect sam.put("/setters/{member_id("ann")}", "").status() == 403
    expect head.put("/setters/{member_id("head")}", "").status() == 403
    expect head.delete("/setters/{member_id("head")}").status() == 403
    expect head.put("/setters/nobody", "").status() == 404
  })
}
