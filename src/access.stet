// Who may see and do what. Queries and mutations get their rows from these functions, and don't
// test the user themselves. What's only for a city archaeologist takes `Staff` instead.
import server/backend { User }
import ../share/excavation { Site }
import ./roles { Role }
import ./state { State }

pub fn may_record(user: User?) -> Bool {
  user is some(member) and member.role >= Role.excavator.rank()
}

pub fn is_in_charge(user: User?) -> Bool {
  user is some(member) and member.role >= Role.archaeologist.rank()
}

// The excavations that this person may know of, by site code.
pub fn sites(db: State, user: User?) -> Map<Text, Site> {
  if may_record(user) {
    Map.of_pairs(db.sites.all().map(row => (row.key(), row.value().site)))
  } else {
    Map()
  }
}
