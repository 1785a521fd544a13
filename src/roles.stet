// Each account has one role, which is saved as its rank (`user.role`). An export that takes `Staff`
// in place of `User` refuses anyone but a city archaeologist.

pub table Role  | title: Str {
  reader        | "Reader"
  excavator     | "Excavator"
  archaeologist | "City archaeologist"
}

// The gap is for roles that are added later, since a saved rank can't change its meaning.
pub table Role.rank(self) -> Int {
  :reader        => 0
  :excavator     => 1
  :archaeologist => 5
}

pub fn with_rank(rank: Int) -> Role {
  Role.all.filter(role => role.rank() <= rank).max_by(role => role.rank()) else :reader
}
