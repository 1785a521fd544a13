// Recording finds, dating them anew, and marking those that slipped in later.
import calls { Edit, Seen }
import time
import server/backend { Tx, User }
import ../share/departures { Known }
import ../share/phrases
import ../share/record { Find, Record }
import ./access
import ./layer_numbers
import ./saving
import ./state { State }

pub data NumberedFind { number: Int, find: Find }

export mutation add(
  user: User,
  edit db: State,
  edit tx: Tx,
  code: Text,
  find: Find,
  known: Known = Known {},
) {
  // A new find never takes the place of another.
  claim if succeeds and (old db).has_counted_all() {
    every number, other in (old db).record_of(code).finds {
      db.record_of(code).finds.get(number) == other
    }
  }

  var working = access.working_record(db, user, code)
  layer_numbers.check_same_layers(working, [find.layer], known)
  check_not_future(find, tx.now)
  working.last_find += 1
  working.record.finds[working.last_find] = find
  text = "Recorded find {working.last_find}, {find.in_full()}"
  saving.save(edit db, edit tx, user, code, working, text)
}

export mutation update(
  user: User,
  edit db: State,
  edit tx: Tx,
  code: Text,
  number: Int,
  change: Edit<Find>,
  known: Known = Known {},
) -> Find {
  var working = access.working_record(db, user, code)
  saved = saved_find(working.record, number)
  find = change.over(saved)
  layer_numbers.check_same_layers(working, [find.layer], known)
  check_not_future(find, tx.now)
  working.record.finds[number] = find
  text = phrases.edited_find(number, saved, find)
  saving.save(edit db, edit tx, user, code, working, text)
  find
}

export mutation remove(
  user: User,
  edit db: State,
  edit tx: Tx,
  code: Text,
  seen: Seen<NumberedFind>,
  known: Known = Known {},
) {
  number = seen.value.number
  var working = access.working_record(db, user, code)
  find = saved_find(working.record, number)
  seen.check_unchanged(NumberedFind { number, find })
  layer_numbers.check_same_layers(working, [find.layer], known)
  working.record.finds.swap_remove(number)
  text = phrases.removed_find(number, find)
  saving.save(edit db, edit tx, user, code, working, text)
}

fn saved_find(record: Record, number: Int) -> Find {
  record.finds.get(number) else fail calls.not_found("Find {number} has been removed.")
}

// One slip such as 2700 for 270 would redate every layer above the find. The new year reaches some
// cities 14 hours before it reaches the server's clock.
fn check_not_future(find: Find, now: Moment) {
  if find.year.number > time.date(now + 14h).year {
    fail calls.invalid("{find.year} hasn't happened yet.", field: "year")
  }
}
