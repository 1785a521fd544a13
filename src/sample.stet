// Loads an invented excavation, so that a new server has something to show.
import calls
import server/backend { Staff, Tx, User }
import ../share/record { Record }
import ./access
import ./cheap_street
import ./editions
import ./saving
import ./state { EditionNote, Excavation, State, WorkingRecord }

// It has two editions and some unpublished work. Returns its site code.
export mutation load(staff: Staff, edit db: State, edit tx: Tx) -> Text {
  (code, site) = (cheap_street.code, cheap_street.site)
  if db.sites.has(code) { fail calls.invalid("The sample excavation is already here.") }

  db.sites.insert(code, Excavation(site, tx.now))
  record = cheap_street.working_record()
  working = WorkingRecord {
    record,
    last_find: record.finds.size,
    last_conclusion: record.conclusions.size,
  }

  user = User.of_staff(staff)
  if not working.follows(access.working_record(db, user, code)) {
    panic("the sample is numbered from 1")
  }

  saving.save(edit db, edit tx, user, code, working, "Loaded the sample record")
  publish_editions(edit db, tx, working, cheap_street.editions())
  code
}

fn publish_editions(
  edit db: State,
  tx: Tx,
  working: WorkingRecord,
  earlier: [(Record, EditionNote)],
) {
  claim only_adds_editions(old db, db, working)
  claim if (old db).has_counted_all() and (old db).working_of(cheap_street.code) == working {
    db.has_counted_all()
  }

  for (record, note) in earlier {
    invariant only_adds_editions(old db, db, working)

    saving.check_sound(record, Record {})
    if not working.has_counted(record) { panic("the sample's editions have no other numbers") }
    _ = editions.append(edit db, tx, cheap_street.code, cheap_street.site, record, note)
  }
}

spec fn only_adds_editions(before: State, after: State, working: WorkingRecord) -> Bool {
  identical(after, State { ..before, editions: after.editions })
    and (if before.has_no_gap() { after.has_no_gap() })
    and every key: (Text, Int) {
      identical(after.editions.row(key), before.editions.row(key))
        or (before.editions.row(key) is none
          and key.0 == cheap_street.code
          and 1 <= key.1 <= after.editions.count_in(:under(key.0))
          and after.editions.row(key) is some(new)
          and new.record.is_sound()
          and working.has_counted(new.record))
    }
}
