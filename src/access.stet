// Who may do what. Anyone can join as a climber, and a higher role includes the lower ones.
import error
import server/http
import server/members
import server/private_rows { Private, Reader }
import server/saved_state { Tx }
import server/verbs
import ./climbers { Climber, Progress }
import ./state { State }

pub const climber_role = 0
pub const setter_role = 1
pub const head_setter_role = 2

pub type Setter = http.Staff<Text>
pub type HeadSetter = verbs.HasRole<Text, head_setter_role>

// A head setter can't be demoted, or the gym could be left with nobody to appoint setters.
pub fn check_not_head_setter(member: members.Member) {
  if is_head_setter(member) {
    fail error.forbidden("A head setter's role can't be changed.", code: "head_setter")
  }
}

// Whether a change has cost the gym its last head setter, by removing or demoting the one who is
// making it. Only then does it look through the members.
pub fn loses_last_head_setter(tx: Tx) -> Bool {
  if tx.role < head_setter_role { return false }
  if tx.members.get(tx.user_id) is some(her) and is_head_setter(her) { return false }
  not tx.members.list().items.any(member => is_head_setter(member))
}

fn is_head_setter(member: members.Member) -> Bool { member.role >= head_setter_role }

// Who is asking. The field is private, so that handlers can't read a row themselves.
pub check Viewer { reader: Reader }

pub fn viewer_for(caller: http.SignedIn<Text>) -> Viewer {
  claim result.reader.owner == caller.id

  Viewer { reader: private_rows.read_as(caller.id) }
}

// Who a change is for, which a handler can't set.
pub fn writer_for(tx: Tx) -> Viewer {
  claim result.reader.owner == tx.user_id

  Viewer { reader: private_rows.read_as(tx.user_id) }
}

pub fn Viewer.id(self) -> Str { @reader.owner }

// Returns none if there's no row, or if it's someone else's.
pub fn own_record(row: Private<Climber>?, viewer: Viewer) -> read Climber? {
  if row is some(stored) { stored.read(viewer.reader) } else { none }
}

// What's stored for this viewer, for claims.
pub spec fn stored_climber(state: State, viewer: Viewer) -> Climber? {
  stored = try state.climbers.row(viewer.id())
  stored.read(viewer.reader)
}

pub spec fn stored_progress(state: State, viewer: Viewer, climb_id: Text) -> Progress {
  stored = state.progress.row((viewer.id(), climb_id)) else return Progress {}
  stored.read(viewer.reader) else Progress {}
}

// The viewer's own record. Not even a setter can read anyone else's.
pub fn climber(state: State, viewer: Viewer) -> Climber {
  stored = state.climbers.get(viewer.id())
    else fail error.new(404, "Create your profile first.", code: "no_profile")
  stored.read(viewer.reader) else panic("a climber's record is stored under her own id")
}

pub fn save_climber(edit state: State, viewer: Viewer, take changed: Climber) {
  state.climbers.put(viewer.id(), Private(viewer.id(), changed))
}

pub fn progress(state: State, viewer: Viewer, climb_id: Str) -> Progress {
  stored = state.progress.get((viewer.id(), climb_id)) else return Progress {}
  stored.read(viewer.reader) else panic("a climber's progress is stored under her own id")
}

pub fn save_progress(edit state: State, viewer: Viewer, climb_id: Str, changed: Progress) {
  state.progress.put((viewer.id(), climb_id), Private(viewer.id(), changed))
}
