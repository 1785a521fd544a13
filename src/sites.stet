// The city's excavations.
import calls { Edit }
import server/backend { Now, Staff, User }
import ../share/excavation { Site, SiteCode }
import ./access
import ./editions { Summary }
import ./state { Excavation, State }

pub data ListedSite { key code: Text, site: Site, latest: Summary? }

export query list(user: User?, db: State) -> List<ListedSite> by anyone {
  access.sites(db, user).map((code, site) => {
    number = db.latest_edition(code)
    latest = db.editions.get((code, number)).map(edition => editions.summary_of(number, edition))
    ListedSite { code, site, latest }
  })
}

export mutation open(_: Staff, edit db: State, now: Now, code: SiteCode, site: Site) {
  if db.sites.has(code) {
    fail calls.invalid("Another excavation already has that code.", field: "code")
  }

  db.sites.insert(code, Excavation(site, now))
}

// Readers see the new words with the next edition.
export mutation describe(staff: Staff, edit db: State, code: Text, change: Edit<Site>) -> Site {
  saved = access.site_to_work_on(db, User.of_staff(staff), code)
  site = change.over(saved)
  if site == saved { return site }
  _ = db.sites.update(code, excavation => {
    rewordings = excavation.rewordings + 1
    excavation = Excavation { ..Excavation(site, excavation.opened), rewordings }
  })

  site
}
