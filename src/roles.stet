// The kinds of account. server/members stores each account's role as its `level`, so those numbers
// can't change. A plant's level is above a grower's, but it doesn't have a grower's rights.
pub table Role | level: Int {
  grower       | 0
  plant        | 1
  manager      | 2
}

pub fn Role.of_level(level: Int) -> Role {
  claim result.level == level

  Role.all.first_where(role => role.level == level) else panic("every account has a known role")
}
