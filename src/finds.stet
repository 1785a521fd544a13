// Recording finds, dating them anew, and marking those that slipped in later.
import calls { Edit, Seen }
import time
import server/backend { Tx, User }
import ../share/record { Find, Record }
import ./access
import ./records { revise }
import ./state { State }

pub data NumberedFind { number: Int, find: Find }

export mutation add(user: User, edit db: State, edit tx: Tx, code: Text, find: Find) {
  now = tx.now
  revise(edit db, edit tx, user, code, working => {
    check_not_future(find, now)
    working.last_find += 1
    working.record.finds[working.last_find] = find
    "Recorded find {working.last_find}, {find.in_full()}"
  })
}

export mutation update(
  user: User,
  edit db: State,
  edit tx: Tx,
  code: Text,
  number: Int,
  change: Edit<Find>,
) -> Find {
  saved = saved_find(access.working_record(db, user, code).record, number)
  find = change.over(saved)
  check_not_future(find, tx.now)
  revise(edit db, edit tx, user, code, working => {
    working.record.finds[number] = find
    "Edited find {number}, {find.title}: {find.edits_since(saved)}"
  })

  find
}

export mutation remove(
  user: User,
  edit db: State,
  edit tx: Tx,
  code: Text,
  seen: Seen<NumberedFind>,
) {
  number = seen.value.number
  revise(edit db, edit tx, user, code, working => {
    find = saved_find(working.record, number)
    seen.check_unchanged(NumberedFind { number, find })
    working.record.finds.swap_remove(number)
    "Removed find {number}, {find.in_full()}"
  })
}

fn saved_find(record: Record, number: Int) -> Find {
  record.finds.get(number) else fail calls.not_found("Find {number} has been removed.")
}

// One slip such as 2700 for 270 would redate every layer above the find. The new year reaches some
// cities 14 hours before it reaches the server's clock.
fn check_not_future(find: Find, now: Moment) {
  if find.year.number > time.date(now + 14h).year {
    fail calls.invalid("{find.year} hasn't happened yet.", field: "year")
  }
}
