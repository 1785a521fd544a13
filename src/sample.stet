// Loads an invented excavation, so that a new server has something to show.
import calls
import server/backend { Staff, Tx, User }
import ./cheap_street
import ./editions
import ./records
import ./state { Excavation, State, WorkingRecord }

// It has two editions and some unpublished work. Returns its site code.
export mutation load(staff: Staff, edit db: State, edit tx: Tx) -> Text {
  (code, site) = (cheap_street.code, cheap_street.site)
  if db.sites.has(code) { fail calls.invalid("The sample excavation is already here.") }

  db.sites.insert(code, Excavation { site, opened: tx.now })
  for (published, note) in cheap_street.editions() {
    _ = editions.append(edit db, tx, code, site, published, note)
  }

  record = cheap_street.working_record()
  working = WorkingRecord {
    record,
    last_find: record.finds.size,
    last_conclusion: record.conclusions.size,
  }

  records.save(edit db, edit tx, User.of_staff(staff), code, working, "Loaded the sample record")
  code
}
