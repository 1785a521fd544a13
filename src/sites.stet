// The city's excavations.
import calls
import server/backend { Now, Staff, User }
import ../share/excavation { Site, SiteCode }
import ./access
import ./state { Excavation, State }

pub data ListedSite { key code: Text, site: Site }

export query list(user: User?, db: State) -> List<ListedSite> by anyone {
  access.sites(db, user).map((code, site) => ListedSite { code, site })
}

export mutation open(_: Staff, edit db: State, now: Now, code: SiteCode, site: Site) {
  if db.sites.has(code) {
    fail calls.invalid("Another excavation already has that code.", field: "code")
  }

  db.sites.insert(code, Excavation { site, opened: now })
}
