// Loads an invented excavation, so that a new server has something to show.
import calls
import server/backend { Staff, Tx, User }
import ../share/record { Record }
import ./cheap_street
import ./editions
import ./records
import ./state { EditionNote, Excavation, State, WorkingRecord }

// It has two editions and some unpublished work. Returns its site code.
export mutation load(staff: Staff, edit db: State, edit tx: Tx) -> Text {
  (code, site) = (cheap_street.code, cheap_street.site)
  if db.sites.has(code) { fail calls.invalid("The sample excavation is already here.") }

  db.sites.insert(code, Excavation { site, opened: tx.now })
  publish_editions(edit db, tx, cheap_street.editions())

  record = cheap_street.working_record()
  working = WorkingRecord {
    record,
    last_find: record.finds.size,
    last_conclusion: record.conclusions.size,
  }

  records.save(edit db, edit tx, User.of_staff(staff), code, working, "Loaded the sample record")
  code
}

fn publish_editions(edit db: State, tx: Tx, earlier: [(Record, EditionNote)]) {
  claim only_adds_editions(old db, db)

  for (record, note) in earlier {
    invariant only_adds_editions(old db, db)

    records.check_sound(record, Record {})
    _ = editions.append(edit db, tx, cheap_street.code, cheap_street.site, record, note)
  }
}

spec fn only_adds_editions(before: State, after: State) -> Bool {
  identical(after, State { ..before, editions: after.editions })
    and (if before.has_no_gap() { after.has_no_gap() })
    and every key: (Text, Int) {
      identical(after.editions.row(key), before.editions.row(key))
        or (before.editions.row(key) is none
          and key.0 == cheap_street.code
          and 1 <= key.1 <= after.editions.count_in(:under(key.0))
          and after.editions.row(key) is some(new)
          and new.record.is_sound())
    }
}
