import json
import tasks
import server/scenarios { Reply, TestClient, anonymous, day, start, stored_rows, wait }
import ./gym { climb_json, with_server }

with scenarios

fn member_id(name: Str) -> Text {
  anonymous().post("/login", "name={name}&password={name}+password", :form).text_at("id")
}

test "a member can set climbs from when she's appointed until she's dismissed" {
  with_server(() => {
    (head, sam) = (gym.log_in("head"), gym.sign_up("sam"))
    (path, body) = ("/setters/{member_id("sam")}", climb_json("Arete", :pinch, [200]))
    expect sam.put(path, "").status() == 403
    expect head.put(path, "").status() == 204
    expect sam.post("/climbs", body).status() == 201
    expect head.delete(path).status() == 204
    expect sam.post("/climbs", body).status() == 403
    expect sam.get("/climbs").int_at("climbs.size") == 1
  })
}

test "only a head setter appoints setters, and she can't be demoted" {
  with_server(() => {
    (head, sam, _) = (gym.log_in("head"), gym.sign_up("sam"), gym.sign_up("ann"))
    expect head.put("/setters/{member_id("sam")}", "").status() == 204
    expect sam.put("/setters/{member_id("ann")}", "").status() == 403
    expect head.put("/setters/{member_id("head")}", "").status() == 403
    expect head.delete("/setters/{member_id("head")}").status() == 403
    expect head.put("/setters/nobody", "").status() == 404
  })
}

fn delete_account(member: TestClient, name: Str) -> Reply {
  member.call("DELETE", "/me", json.object().put("password", "{name} password").finish())
}

fn add_head_setter(name: Str) -> TestClient {
  start(["ADMIN_NAME={name}", "ADMIN_PASSWORD={name} password"])
  gym.log_in(name)
}

test "a head setter can leave only while the gym has another" {
  with_server(() => {
    (head, _) = (gym.log_in("head"), gym.sign_up("sam"))
    expect head.post("/me/profile", `{"level":500}`).status() == 201
    refused = delete_account(head, "head")
    expect refused.status() == 409 and refused.text_at("error") == "last_head_setter"

    wait(day)
    expect head.get("/me/profile").status() == 200
    expect head.put("/setters/{member_id("sam")}", "").status() == 204
    expect delete_account(head, "wrong").text_at("error") == "bad_password"
    expect delete_account(head, "head").status() == 409  // A setter can't take her place.

    heir = add_head_setter("heir")
    expect delete_account(head, "head").status() == 204
    expect delete_account(heir, "heir").text_at("error") == "last_head_setter"
    wait(1m)
    expect head.get("/climbs").status() == 401 and stored_rows("climbers").is_empty()
  })
}

// This runs many times, with the server's tasks in different orders.
test "when two head setters leave at once, one has to stay" {
  with_server(() => {
    heads = [("head", gym.log_in("head")), ("heir", add_head_setter("heir"))]
    statuses = simulate(only: [], () => {
      tasks.map_index(2, at => delete_account(heads[at].1, heads[at].0).status())
    })

    expect statuses.sorted() == [204, 409]
    for at, (_, head) in heads {
      expect head.get("/reports").status() == if statuses[at] == 409 { 200 } else { 401 }
    }
  })
}
