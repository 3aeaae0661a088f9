// The stored data and the time, read together. Outside a change, this is how a route gets the time.
import server/saved_state
import ./state { database, State }

pub type Present { pub readonly state: Frozen<State>, pub readonly now: Moment }

pub fn look() -> Present {
  // Otherwise an attempt that's saved in between would seem to be in the future.
  claim before saved_state.Database.state(_) { not Clock.now called }
  claim last Clock.now returned now and result.now == now
  claim last saved_state.Database<State>.state(_) returned state and identical(result.state, state)

  stored = database.state()
  Present { state: stored, now: Clock.now() }
}
