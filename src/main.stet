// A coach for a bouldering gym. NOTES.md has the rules in a climber's words.
//
// What must never happen, and what stops it:
// - A fall teaches something about the moves above it. An `Attempt` doesn't hold them.
// - A climb is offered that's been removed, is hard for a cold climber or is past her limits.
//   Or she's passing on it, or it has a move in a sore style or a hard move in an easing one.
//   A route can get an offer only from `advice_response.current`, which claims that none is.
// - A flagged move over 100 is offered to a climber who is cold, or easing in its style. It counts
//   as hard, and `advice_response.current` claims that it's never offered then.
// - She's sent back to a climb with under one chance in ten, though it isn't her project and
//   there's another. `advice_response.current` claims that she isn't.
// - A fall from tiredness lowers an ability, or a slip lowers one by over 30 points.
//   `attempts.record` claims that neither does, and `State.rules` refuses both.
// - One attempt raises an ability by over 120 points. `attempts.record` claims that none does, even
//   partway up, and `State.rules` refuses it.
// - Her abilities, warm-up or count of attempts change without an attempt, or her session grows
//   without end. `State.rules` refuses both.
// - Someone who isn't a setter changes the wall. `State.rules` refuses that, whichever route tries.
// - A climb is erased, rewritten or put back, or takes what it taught with it. `State.rules`
//   refuses that too, and a blank name.
// - A climber counts twice on one move. `State.rules` ties each count to her saved progress.
// - A report from her first session raises or clears a flag. `State.rules` refuses that.
// - A fall in a sore style lowers an ability, or raises or clears that move's flag. `State.rules`
//   refuses both.
// - Holding moves ends her easing in less than 12 hours. `attempts.record` claims that it doesn't,
//   and `State.rules` refuses it.
// - A project outlasts her topping it, or naming or dropping one changes her abilities or her
//   session. `State.rules` refuses both.
// - Someone reads or changes another climber's record. The claim below and `State.rules` stop that,
//   and src/privacy.stet proves that no GET depends on it.
// - The gym loses its last head setter. `State.rules` refuses that, and package.stet rules out the
//   library's ways round it.
// - The setters' report gives an ability away. A `Tally` keeps private what's worked out from one.

import cores
import settings
import system
import server/auth
import server/config
import server/http
import server/members
import server/private_rows
import server/saved_state
import ./access
import ./accounts
import ./advice_response
import ./avoiding_routes
import ./climber_routes
import ./coach
import ./privacy
import ./project_routes
import ./report_routes
import ./session_routes
import ./state { database }
import ./wall_routes

// A climber's record can only be read for her, once she's signed in or in a change that's made for
// her. That takes this claim and the two in src/access.stet.
claim never uses private_rows.read_as except [access.viewer_for, access.writer_for]

// No route can ask the coach about a wall or a climber other than the stored ones.
claim never uses coach.advise except [advice_response.for_viewer]

fn add_routes(edit router: http.Router<Text>) {
  accounts.add_routes(edit router)
  avoiding_routes.add_routes(edit router)
  climber_routes.add_routes(edit router)
  project_routes.add_routes(edit router)
  report_routes.add_routes(edit router)
  session_routes.add_routes(edit router)
  wall_routes.add_routes(edit router)
  router.health("/healthz", () => true)
}

fn sign_in(request: http.SignInRequest) -> auth.SignIn<Text> {
  members.identify_caller(request, database.members())
}

fn main() {
  system.private_file_modes()  // so that this machine's other users can't read what it saves
  host = settings.host("HOST") else "127.0.0.1"
  port = settings.port("PORT") else 8080
  http_config = http.Config {
    max_body: 65_536,
    staff_role: access.setter_role,
    logged_params: ["id"],  // The log shows each write's :id, so it mustn't be a secret.
  }

  // Check the settings first, since opening the data may upgrade it, and that can't be undone.
  http_config.validate(host)
  with saved_state.Store = database.open() {
    members.add_admin_from_env("ADMIN_NAME", "ADMIN_PASSWORD", database, access.head_setter_role)

    cores.each(config.core_count(port), _ => {
      http.serve(
        host,
        port,
        http_config,
        sign_in,
        http.coded_errors,
        add_routes,
        store: database.upkeep(),
      )
    })
  }
}
