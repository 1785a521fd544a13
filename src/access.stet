// Who may see and do what. Queries and mutations get their rows from these functions, and don't
// test the user themselves. What's only for a city archaeologist takes `Staff` instead.
import calls
import server/backend { Tx, User }
import server/private_rows { Private }
import server/store
import ../share/excavation { Site }
import ./roles { Role }
import ./state { Edition, State, WorkingRecord }

pub fn may_record(user: User?) -> Bool {
  user is some(member) and member.role >= Role.excavator.rank()
}

pub fn is_in_charge(user: User?) -> Bool {
  user is some(member) and member.role >= Role.archaeologist.rank()
}

// The ids of the rest of the team, even those who are disabled. A reader has no colleagues.
pub fn colleagues(tx: Tx, user: User) -> List<Text> {
  if not may_record(user) { return [] }
  team = tx.members.list().items.filter(member => member.role >= Role.excavator.rank())
  team.map(member => member.id).filter(id => id != user.id)
}

// Anyone may read an edition.
pub fn edition(db: State, code: Str, number: Int) -> Edition {
  db.editions.get((code, number)) else fail calls.not_found("There's no such edition.")
}

// The excavations that this person may know of, by site code. Readers get only those that are
// published, as their latest editions describe them.
pub fn sites(db: State, user: User?) -> Map<Text, Site> {
  if not may_record(user) { return published_sites(db.editions) }
  member = user else never
  var visible = Map<Text, Site>()
  for row in db.sites.all() { visible[row.key()] = for_team(member, row.value().site) }
  visible
}

// This is given only the editions, so that it can't so much as count the other excavations.
fn published_sites(editions: store.Table<(Text, Int), Edition>) -> Map<Text, Site> {
  var visible = Map<Text, Site>()
  for row in editions.all() {
    (code, number) = row.key()
    if number == editions.count_under(code) { visible[code] = row.value().site }
  }

  visible
}

// The editions that this person cites, by site code.
pub fn citations(db: State, user: User?) -> Map<Text, Int> {
  claim every code, number in result {
    user is some(member) and db.citations.row((member.id, code)) == number
  }

  reader = user else return Map()
  Map.of(db.citations.all().under(reader.id).to_list(), ((key, number)) => (key.1, number))
}

// The role is tested first, so that a reader can't tell which excavations exist.
pub fn site_to_work_on(db: State, user: User, code: Str) -> Site {
  check_may_record(user)
  excavation = db.sites.get(code) else fail calls.not_found("There's no such excavation.")
  for_team(user, excavation.site)
}

pub fn working_record(db: State, user: User, code: Str) -> WorkingRecord {
  _ = site_to_work_on(db, user, code)
  stored = db.records.get(code) else return WorkingRecord {}
  for_team(user, stored)
}

pub fn for_team<T>(user: User, stored: Private<T>) -> read T {
  from stored
  claim succeeds == (user.role >= Role.excavator.rank())

  check_may_record(user)
  stored.read(private_rows.read_as(stored.owner)) else panic("an owner can read their own row")
}

fn check_may_record(user: User) {
  if not may_record(user) {
    fail calls.forbidden("Only the excavation team can see or change unpublished work.")
  }
}
