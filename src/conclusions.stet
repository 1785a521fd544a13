// What the team has concluded. One that the finds already overturn can still be recorded, since it
// may be in print.
import calls { Edit, Seen }
import server/backend { Tx, User }
import ../share/departures { Known }
import ../share/phrases
import ../share/record { Conclusion, Record }
import ./access
import ./layer_numbers
import ./saving
import ./state { State }

pub data NumberedConclusion { number: Int, conclusion: Conclusion }

export mutation add(
  user: User,
  edit db: State,
  edit tx: Tx,
  code: Text,
  conclusion: Conclusion,
  known: Known = Known {},
) {
  // A new conclusion never takes the place of another.
  claim if succeeds and (old db).has_counted_all() {
    every number, other in (old db).record_of(code).conclusions {
      db.record_of(code).conclusions.get(number) == other
    }
  }

  var working = access.working_record(db, user, code)
  layer_numbers.check_same_layers(working, [conclusion.layer], known)
  working.last_conclusion += 1
  working.record.conclusions[working.last_conclusion] = conclusion
  text = phrases.concluded(conclusion)
  saving.save(edit db, edit tx, user, code, working, text)
}

export mutation update(
  user: User,
  edit db: State,
  edit tx: Tx,
  code: Text,
  number: Int,
  change: Edit<Conclusion>,
  known: Known = Known {},
) -> Conclusion {
  var working = access.working_record(db, user, code)
  saved = saved_conclusion(working.record, number)
  conclusion = change.over(saved)
  layer_numbers.check_same_layers(working, [conclusion.layer], known)
  working.record.conclusions[number] = conclusion
  text = phrases.revised(saved, conclusion)
  saving.save(edit db, edit tx, user, code, working, text)
  conclusion
}

export mutation withdraw(
  user: User,
  edit db: State,
  edit tx: Tx,
  code: Text,
  seen: Seen<NumberedConclusion>,
  known: Known = Known {},
) {
  number = seen.value.number
  var working = access.working_record(db, user, code)
  conclusion = saved_conclusion(working.record, number)
  seen.check_unchanged(NumberedConclusion { number, conclusion })
  layer_numbers.check_same_layers(working, [conclusion.layer], known)
  working.record.conclusions.swap_remove(number)
  text = phrases.withdrew_conclusion(conclusion)
  saving.save(edit db, edit tx, user, code, working, text)
}

fn saved_conclusion(record: Record, number: Int) -> Conclusion {
  record.conclusions.get(number) else fail calls.not_found("That conclusion has been withdrawn.")
}
