// Signing up, logging in and leaving, and appointing setters.
import error
import server/account
import server/http { Anyone, NoLimit, Request, Response, SignedIn }
import server/members
import server/verbs { Verbs }
import ./access { HeadSetter }
import ./state { database, State }

pub fn add_routes(edit router: http.Router<Text>) {
  router.write("POST /logout", log_out)
  router.write("PUT /setters/:id", appoint_setter)
  router.write("DELETE /setters/:id", dismiss_setter)

  // These hash a password, so they get a longer time limit.
  router.with(members.slow, group => {
    group.write("POST /join", join)
    group.write("POST /login", log_in)
    group.write("DELETE /me", leave)
  })

  members.on_removed(edit router, database, State.remove_member)
}

// server/members limits the rate of these two itself.
fn join(_: Anyone<NoLimit>, request: Request) -> Response {
  members.sign_up_by_name(request, database)
}

fn log_in(_: Anyone<NoLimit>, request: Request) -> Response {
  members.log_in_by_name(request, database)
}

fn log_out(caller: SignedIn<Text>, request: Request) -> Response {
  members.log_out(request, caller, database)
}

// Ten minutes after logging in, a member has to send their password to do this.
fn leave(caller: SignedIn<Text>, request: Request) -> Response {
  password = account.password_if_sent(request)
  members.confirm_caller(request, caller, password, database, grace: 600s)
  database.write(request, caller, (_, tx) => {
    members.remove_account(edit tx, caller.id, members.as_self(), database)
    if access.loses_last_head_setter(tx) {
      fail error.conflict("The gym needs another head setter first.", code: "last_head_setter")
    }

    http.empty(204)
  })
}

fn appoint_setter(head: HeadSetter, request: Request, id: Str) -> Response {
  set_role(head, request, id, access.setter_role)
}

fn dismiss_setter(head: HeadSetter, request: Request, id: Str) -> Response {
  set_role(head, request, id, access.climber_role)
}

fn set_role(head: HeadSetter, request: Request, id: Str, role: Int) -> Response {
  database.write(request, head.caller, (_, tx) => {
    access.check_not_head_setter(error.found(tx.members.get(id)))
    members.set_role(edit tx, id, role, members.allowed_by_app(), database)
    http.empty(204)
  })
}
