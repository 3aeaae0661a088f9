// Tests of the server as a whole: who may send each request, and what survives a failure.
import server/access_test { Customer }
import server/request_search
import server/scenarios { day, wait }
import ./gym { log_in, new_climber, set_climb, sign_up, with_server }

with scenarios

// The tests that take this find each route by themselves.
fn set_up_customer(name: Str) -> Customer {
  (owner, spare, head) = (new_climber(name, 400), log_in(name), log_in("head"))
  _ = set_climb(head, "Ladder", :crimp, [100, 100])
  Customer {
    people: [owner],
    staff: [head],
    staff_only: ["POST DELETE /climbs/*", "/setters/*"],
    leavers: [(spare, spare.new_request("POST", "/logout", ""))],
  }
}

test "each route keeps climbers apart" {
  set_time_limit(5m)
  access_test.run(with_server, set_up_customer, [
    :shared("GET /climbs"),
    :shared("GET /climbs/:id"),
  ])
}

test "no sequence of requests breaks a rule" (seed: request_search.Seed) {
  request_search.run(with_server, seed, set_up_customer)
}

test "an old session needs the password to delete the account" {
  with_server(() => {
    ann = sign_up("ann")
    wait(day)
    expect ann.delete("/me").status() == 403
    expect ann.call("DELETE", "/me", `{"password":"ann password"}`).status() == 204
  })
}
