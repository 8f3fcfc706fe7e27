// A member's rank in the firm. Each role may do all that the ones before it may.
import server/http
import server/verbs

pub table Role | level: Int {
  lawyer       | 0
  partner      | 1
  admin        | 2
}

// A handler that takes one of these refuses lower roles with 403.
pub type Partner = verbs.HasRole<Text, 1>
pub type Admin = http.Staff<Text>
