// Who may do what. Anyone can join as a climber, and a higher role includes the lower ones.
import server/http

pub const setter_role = 1
pub const head_setter_role = 2

pub type Setter = http.Staff<Text>
