// What the city archaeologist reviews before publishing, and whether there's anything to publish.
import server/backend { User }
import ../share/excavation { Site }
import ./access
import ./state { State }

// Tells one state of the unpublished work from every other. `revision` rises whenever a change, a
// new name or summary, or an edition is saved.
pub data Version { site: Site, revision: Int }

// A review lasts from the revision at which the note to readers was begun, to the version that was
// shown when Publish was pressed.
pub data Review { begun_at: Int, shown: Version }

// A review that began and ended at this version.
pub fn Review.of(shown: Version) -> Review { Review { begun_at: shown.revision, shown } }

pub fn version_of(db: State, user: User, code: Str) -> Version {
  site = access.site_to_work_on(db, user, code)
  excavation = db.sites.get(code) else never
  revision = db.journal.count_under(code) + excavation.rewordings + db.latest_edition(code)
  Version { site, revision }
}

// Returns why there's nothing for a new edition to say, or none if there is something.
pub fn publishing_refusal(db: State, user: User, code: Str) -> Text? {
  record = access.working_record(db, user, code).record
  if record.layers.is_empty() { return "There are no layers to publish yet." }

  number = db.latest_edition(code)
  latest = try db.editions.get((code, number))
  is_same = latest.record == record and latest.site == access.site_to_work_on(db, user, code)
  if is_same { "Nothing has changed since edition {number}." } else { none }
}
