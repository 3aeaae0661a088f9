// Tests of the server as a whole: who may send each request, and what survives a failure.
import tasks
import server/access_test { Customer }
import server/request_search
import server/scenarios { Reply, TestClient, anonymous, day, stored_rows, wait }
import server/two_worlds
import ./attempts { Outcome }
import ./gym { fall, log_in, new_climber, pass_on, set_climb, sign_up, top, with_server }

with scenarios

// The tests that take this find each route by themselves.
fn set_up_customer(name: Str) -> Customer {
  (owner, spare, head) = (new_climber(name, 400), log_in(name), log_in("head"))
  ladder = set_climb(head, "Ladder", :crimp, [100, 400])
  _ = fall(owner, ladder, 2)
  _ = pass_on(owner, ladder, "not_today")
  _ = gym.mark_sore(owner, "crimp", 1)
  _ = gym.name_project(owner, ladder)
  Customer {
    people: [owner],
    staff: [head],
    staff_only: ["POST /climbs", "DELETE /climbs/:id", "/reports/*", "/setters/*"],
    leavers: [(spare, spare.new_request("POST", "/logout", ""))],
  }
}

test "each route keeps climbers apart" {
  set_time_limit(5m)
  access_test.run(with_server, set_up_customer, [
    :shared("GET /climbs"),
    :shared("GET /climbs/:id"),
    :shared_input("POST /climbs/:id/attempts", "id"),
    :shared_input("PUT /me/passes/:id", "id"),
    :shared_input("DELETE /me/passes/:id", "id"),
    :shared_input("PUT /me/project/:id", "id"),
  ])
}

test "no sequence of requests breaks a rule" (seed: request_search.Seed) {
  request_search.run(with_server, seed, set_up_customer)
}

// Ann climbs in only one of two worlds, and the others try every route in both.
test "no other climber can tell that Ann has been climbing" {
  two_worlds.run(with_server, worlds => {
    (ann, bo) = (new_climber("ann", 400), new_climber("bo", 400))
    id = set_climb(log_in("head"), "Ladder", :crimp, [100, 100])
    _ = worlds.secretly(owner: ann, outsiders: [bo, anonymous()], () => fall(ann, id, 2))
  })
}

test "nobody can tell what Ann avoids, not even a setter" {
  two_worlds.run(with_server, worlds => {
    (ann, bo, head) = (new_climber("ann", 400), new_climber("bo", 400), log_in("head"))
    id = set_climb(head, "Ladder", :crimp, [100, 100])
    outsiders = [head, bo, anonymous()]
    _ = worlds.secretly(owner: ann, outsiders, () => pass_on(ann, id, "never"))
    _ = worlds.secretly(owner: ann, outsiders, () => gym.mark_sore(ann, "crimp", 7))
  })
}

test "nobody can tell what Ann's project is, not even a setter" {
  two_worlds.run(with_server, worlds => {
    (ann, bo, head) = (new_climber("ann", 400), new_climber("bo", 400), log_in("head"))
    id = set_climb(head, "Ladder", :crimp, [100, 100])
    outsiders = [head, bo, anonymous()]
    _ = worlds.secretly(owner: ann, outsiders, () => gym.name_project(ann, id))
    expect fall(bo, id, 2).status() == 201
  })
}

// Setters are meant to see that someone reached a move, so Ann does the same in both worlds.
test "not even a setter can tell how strong Ann is" {
  set_time_limit(2m)
  (attempt, is_returning) = (each(Outcome.topped, :fell), each(true, false))
  two_worlds.run(with_server, worlds => {
    (ann, bo, head) = (sign_up("ann"), new_climber("bo", 400), log_in("head"))
    id = set_climb(head, "Pinch", :pinch, [600])
    _ = worlds.secretly_either(
      owner: ann,
      outsiders: [head, bo, anonymous()],
      () => ann.post("/me/profile", `{"level":637}`),
      () => ann.post("/me/profile", `{"level":480}`),
    )

    if is_returning {
      expect top(ann, set_climb(head, "Step", :slab, [0]), 1).status() == 201
      wait(3h)
    }

    expect gym.report(ann, id, 1, attempt.name).status() == 201
  })
}

test "an old session needs the password to delete the account" {
  with_server(() => {
    ann = sign_up("ann")
    wait(day)
    expect ann.delete("/me").status() == 403
    expect ann.call("DELETE", "/me", `{"password":"ann password"}`).status() == 204
  })
}

test "a climber who deletes her account takes her record and progress with her" {
  with_server(() => {
    (ann, bo) = (new_climber("ann", 400), new_climber("bo", 400))
    id = set_climb(log_in("head"), "Arete", :pinch, [500])
    for climber in [ann, bo] { _ = fall(climber, id, 1) }
    expect ann.delete("/me").status() == 204
    wait(1m)
    expect stored_rows("climbers").size == 1 and stored_rows("progress").size == 1
    expect bo.get("/me/session").int_at("attempts") == 1
  })
}

fn report_with_key(climber: TestClient, climb_id: Str, key: Int) -> Reply {
  top(climber.with_header("idempotency-key", "key-{key}"), climb_id, 1)
}

// This runs many times, each with a different crash, power loss, full disk or failed sync.
test "whatever fails, an acknowledged attempt is kept and a retry doesn't count it twice" {
  with_server(() => {
    ann = new_climber("ann", 400)
    id = set_climb(log_in("head"), "Arete", :pinch, [500])
    replies = simulate(() => tasks.map_index(3, key => report_with_key(ann, id, key)))
    acknowledged = replies.count(reply => reply.end is :status(201))

    // Each top raises her ability by a known amount, which unlike her fatigue doesn't fade.
    after_tops = [400, 511, 563, 584]
    expect after_tops[acknowledged..].has(ann.get("/me/profile").int_at("abilities.pinch"))

    retries = tasks.map_index(3, key => report_with_key(ann, id, key))
    expect retries.all(reply => reply.status() == 201)
    expect ann.get("/me/profile").int_at("abilities.pinch") == after_tops[3]
  })
}
