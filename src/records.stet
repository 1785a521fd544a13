// What the page is sent of a working record.
import server/backend { User }
import ../share/departures { Departure }
import ../share/excavation { Site }
import ../share/record { Record }
import ./access
import ./layer_numbers
import ./review { Version }
import ./state { State }

// `published` and `published_site` are the latest edition's, and are empty and none if
// `latest_edition` is 0. `next_layer` is the number to offer for a new layer.
pub data Workbench {
  version: Version,
  record: Record,
  departures: List<Departure>,
  latest_edition: Int,
  published: Record,
  published_site: Site?,
  has_changes: Bool,
  next_layer: Int,
}

export query workbench(user: User, db: State, code: Text) -> Workbench {
  latest_edition = db.latest_edition(code)
  latest = db.editions.get((code, latest_edition))
  working = access.working_record(db, user, code)
  Workbench {
    version: review.version_of(db, user, code),
    record: working.record,
    departures: working.departures,
    latest_edition,
    published: latest?.record else Record {},
    published_site: latest?.site,
    has_changes: review.publishing_refusal(db, user, code) is none,
    next_layer: layer_numbers.next_layer(db, user, code),
  }
}
