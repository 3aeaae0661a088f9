// Replies to writes that show the data as it is now.
//
// The store keeps a change's own reply, and sends it again to a request that repeats its
// Idempotency-Key. Advice, her project and what she avoids would be stale by then. So those are
// left out of the change's reply, and read once it's saved.
import error
import server/http { Reply, Request, Response, SignedIn }
import ./access { Viewer }
import ./state { database, State }

// An edit of the State that's made for one climber, at one time.
pub type Change = pure fn(edit State, Viewer, Moment) fails error.Error

// Makes a change for the caller, unless the request is a repeat, and then replies with `show`.
pub fn save_and_show<R: Reply>(
  caller: SignedIn<Text>,
  request: Request,
  change: Change,
  show: fn() -> R fails error.Error,
) -> Response {
  kept = database.write(request, caller, (state, tx) => {
    change(edit state, access.writer_for(tx), tx.now)
    http.empty(204)
  })

  in_place_of(kept, show())
}

// Sends `reply` in place of the change's own, and marks it if the request was a repeat.
pub fn in_place_of<R: Reply>(kept: Response, take reply: R) -> Response {
  response = Reply.respond(reply)
  if kept.is_repeat { response.as_repeat() } else { response }
}
