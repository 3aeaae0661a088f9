// Who may do what. Anyone can join as a climber, and a higher role includes the lower ones.
import error
import server/http
import server/members
import server/verbs

pub const climber_role = 0
pub const setter_role = 1
pub const head_setter_role = 2

pub type Setter = http.Staff<Text>
pub type HeadSetter = verbs.HasRole<Text, head_setter_role>

// A head setter can't be demoted, or the gym could be left with nobody to appoint setters.
pub fn check_not_head_setter(member: members.Member) {
  if member.role >= head_setter_role {
    fail error.forbidden("A head setter's role can't be changed.", code: "head_setter")
  }
}
