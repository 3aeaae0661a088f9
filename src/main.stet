// A coach for a bouldering gym.
//
// These are NOTES.md's rules that must always hold, by its numbers, with what enforces each. A
// route can get an offer only from `advice_response.current`, and `State.rules` sees every write.
//  1. A fall says nothing about the moves above it. An `Attempt` doesn't hold them.
//  2. No hard move is offered while she's cold, or easing in its style, and a flagged move over 100
//     is hard. `advice_response.current` claims that.
//  3. Nor is a climb that she's passing on, or a move in a sore style. `current` claims that too.
//  4. Nor is a climb beyond her limits. `current` claims that, and `State.rules` has each attempt
//     counted.
//  5. Nor is a removed climb. `current` claims that, and `State.rules` refuses a change that erases
//     a climb, puts one back or takes what it taught.
//  6. A fall from tiredness or in a sore style costs nothing, and a slip 30 points at most.
//     `attempts.record` claims that, and `State.rules` checks it.
//  7. One attempt gains her 120 points at most. `attempts.record` claims that, even partway up, and
//     `State.rules` checks it.
//  8. Holding moves never ends easing in less than 12 hours. `attempts.record` claims that, and
//     `State.rules` checks it.
//  9. Topping her project ends it. `attempts.record` claims that, and `State.rules` checks it.
// 10. A project, a pass or a sore style isn't an attempt. `State.rules` lets nothing but an attempt
//     change her abilities or her session.
// 11. She counts once on each move. `State.rules` ties each count to her saved progress.
// 12. She raises or clears no flag in her first session, or in a sore style. `State.rules` checks
//     both.
// 13. Her record is hers alone, and the wall is the setters'. `State.rules` checks who writes, the
//     claim below covers who reads, and src/privacy.stet proves that no one else's GET depends on
//     her record. A `Tally` keeps private what's worked out from her abilities.
// 14. The gym keeps a head setter. `State.rules` checks that, and package.stet rules out the
//     library's ways round it.

import cores
import settings
import system
import server/auth
import server/config
import server/http
import server/members
import server/private_rows
import server/saved_state
import ./access
import ./accounts
import ./advice_response
import ./avoiding_routes
import ./climber_routes
import ./coach
import ./privacy
import ./project_routes
import ./report_routes
import ./session_routes
import ./state { database }
import ./wall_routes

// A climber's record can only be read for her, once she's signed in or in a change that's made for
// her. That takes this claim and the two in src/access.stet.
claim never uses private_rows.read_as except [access.viewer_for, access.writer_for]

// No route can ask the coach about a wall or a climber other than the stored ones.
claim never uses coach.advise except [advice_response.for_viewer]

fn add_routes(edit router: http.Router<Text>) {
  accounts.add_routes(edit router)
  avoiding_routes.add_routes(edit router)
  climber_routes.add_routes(edit router)
  project_routes.add_routes(edit router)
  report_routes.add_routes(edit router)
  session_routes.add_routes(edit router)
  wall_routes.add_routes(edit router)
  router.health("/healthz", () => true)
}

fn sign_in(request: http.SignInRequest) -> auth.SignIn<Text> {
  members.identify_caller(request, database.members())
}

fn main() {
  system.private_file_modes()  // so that this machine's other users can't read what it saves
  host = settings.host("HOST") else "127.0.0.1"
  port = settings.port("PORT") else 8080
  http_config = http.Config {
    max_body: 65_536,
    staff_role: access.setter_role,
    logged_params: ["id"],  // The log shows each write's :id, so it mustn't be a secret.
  }

  // Check the settings first, since opening the data may upgrade it, and that can't be undone.
  http_config.validate(host)
  with saved_state.Store = database.open() {
    members.add_admin_from_env("ADMIN_NAME", "ADMIN_PASSWORD", database, access.head_setter_role)

    cores.each(config.core_count(port), _ => {
      http.serve(
        host,
        port,
        http_config,
        sign_in,
        http.coded_errors,
        add_routes,
        store: database.upkeep(),
      )
    })
  }
}
