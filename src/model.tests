// Runs generated work on the server and on a plain model of the rules, and compares them.
import calls { Edit }
import server/scenarios { TestClient, anonymous, kill, start }
import ../share/record { Conclusion, Find, Layer, Record, coin, laid_by }
import ../share/sequence { either_way, in_or_beneath, is_in_order, sequence_of }
import ./conclusions
import ./editions
import ./finds
import ./helpers/excavations { mill_lane }
import ./helpers/users { signed_in }
import ./helpers/work {
  known_now, publish_now, saved_record, seen_conclusion, seen_find, seen_layer,
}
import ./layers
import ./main { play }

// So few layers, numbers and years that steps often meet.
type Few = Int where 1 <= it <= 4

// One more, so that a correction often has a free number to go to.
type FewOrSpare = Int where 1 <= it <= 5

type Step =
  | add_layer(Few)
  | correct_number(from: FewOrSpare, to: FewOrSpare)
  | remove_layer(Few)
  | relate(upper: Few, lower: Few)
  | unrelate(upper: Few, lower: Few)
  | correlate(layer: Few, other: Few)
  | uncorrelate(layer: Few, other: Few)
  | add_find(layer: Few, year: Few)
  | edit_find(number: Few, layer: Few, year: Few, is_intrusive: Bool)
  | remove_find(Few)
  | conclude(layer: Few, year: Few)
  | revise(number: Few, layer: Few, year: Few)
  | withdraw(Few)
  | publish
  | crash

type Steps = List<Step> where it.size <= 24

// Finds and conclusions keep their places once they're removed, so a place is a number.
data Model {
  titles: Map<Int, Text>,
  pairs: List<(Int, Int)>,
  same: List<(Int, Int)> = [],
  finds: List<Find?> = [],
  conclusions: List<Conclusion?> = [],
  published_layers: List<Int> = [],
}

fn by_number<T: Copy>(places: [T?]) -> Map<Int, T> {
  var found = Map<Int, T>()
  for i, place in places {
    if place is some(item) { found[i + 1] = item }
  }

  found
}

fn Model.record(self) -> Record {
  var record = Record {
    sequence: sequence_of(@pairs, same: @same),
    finds: by_number(@finds),
    conclusions: by_number(@conclusions),
  }

  for number, title in @titles { record.layers[number] = Layer { title } }
  record
}

fn Model.is_allowed(self) -> Bool {
  is_in_order(@pairs, @same)
    and (@pairs + @same).all(pair => @titles.has(pair.0) and @titles.has(pair.1))
    and by_number(@finds).all((_, find) => @titles.has(find.layer))
    and by_number(@conclusions).all((_, conclusion) => @titles.has(conclusion.layer))
}

// Every year here is AD, so 0 stands for no date.
fn Model.date(self, layer: Int) -> Int {
  beneath = in_or_beneath(@pairs + either_way(@same), layer)
  sealed = by_number(@finds).values().filter(it => beneath.has(it.layer) and not it.is_intrusive)
  sealed.map(find => find.year.number).max() else 0
}

// The dates that have changed since `older`, and the conclusions that have been overturned.
fn Model.counts(self, older: Model) -> (Int, Int) {
  moved =
    @titles.keys().count(layer => older.titles.has(layer) and older.date(layer) != @date(layer))
  var fallen = Set<Int>()
  for version in [by_number(older.conclusions), by_number(@conclusions)] {
    for number, it in version {
      if older.titles.has(it.layer)
          and older.date(it.layer) <= it.by_year.number < @date(it.layer) {
        fallen.add(number)
      }
    }
  }

  for number, now in by_number(@conclusions) {
    was_overturned = by_number(older.conclusions).get(number) is some(was)
      and was.by_year.number < older.date(was.layer)
    if now.by_year.number < @date(now.layer) and not was_overturned { fallen.add(number) }
  }

  (moved, fallen.size)
}

fn Model.correct_number(edit self, from: Int, to: Int) {
  @titles[to] = @titles.swap_remove(from) else never
  for edit pair in @pairs { pair = corrected(pair, from, to) }
  for edit pair in @same { pair = corrected(pair, from, to) }
  for edit place in @finds {
    if edit place is some(find) and find.layer == from { find.layer = to }
  }

  for edit place in @conclusions {
    if edit place is some(conclusion) and conclusion.layer == from { conclusion.layer = to }
  }
}

fn corrected(pair: (Int, Int), from: Int, to: Int) -> (Int, Int) {
  (if pair.0 == from { to } else { pair.0 }, if pair.1 == from { to } else { pair.1 })
}

// Takes a step in the model, and sends it. Returns whether it applies, as removing a find that
// isn't there doesn't, and whether the server accepted it.
fn Model.take_step(edit self, step: Step, ann: TestClient) -> (Bool, Bool) {
  (finds, conclusions) = (by_number(@finds), by_number(@conclusions))
  known = known_now(ann)
  var applies = true
  reply = match step {
    :add_layer(number) => {
      applies = @titles.put(number, "Pit") is none
      ann.post_call(Server.layers.add("MIL27", number, Layer { title: "Pit" }, known: known))
    }
    :correct_number(from, to) => {
      seen = seen_layer(from, Layer { title: @titles.get(from) else "Pit" })
      applies =
        @titles.has(from) and (to == from or not (@titles.has(to) or @published_layers.has(from)))
      if applies { @correct_number(from, to) }
      ann.post_call(Server.layers.correct_number("MIL27", seen, to, known: known))
    }
    :remove_layer(number) => {
      applies = @titles.has(number)
      layer = Layer { title: @titles.swap_remove(number) else "Pit" }
      ann.post_call(Server.layers.remove("MIL27", seen_layer(number, layer), known: known))
    }
    :relate(upper, lower) => {
      @pairs.push((upper, lower))
      ann.post_call(Server.layers.relate("MIL27", upper, lower, known: known))
    }
    :unrelate(upper, lower) => {
      applies = @titles.has(upper) and @titles.has(lower)
      @pairs.retain(pair => pair != (Int(upper), Int(lower)))
      ann.post_call(Server.layers.unrelate("MIL27", upper, lower, known: known))
    }
    :correlate(layer, other) => {
      @same.push((layer, other))
      ann.post_call(Server.layers.correlate("MIL27", layer, other, known: known))
    }
    :uncorrelate(layer, other) => {
      applies = @titles.has(layer) and @titles.has(other)
      @same.retain(pair => not either_way([pair]).has((Int(layer), Int(other))))
      ann.post_call(Server.layers.uncorrelate("MIL27", layer, other, known: known))
    }
    :add_find(layer, year) => {
      @finds.push(coin(layer, year))
      ann.post_call(Server.finds.add("MIL27", coin(layer, year), known: known))
    }
    :edit_find(number, layer, year, is_intrusive) => {
      find = coin(layer, year, is_intrusive: is_intrusive)
      applies = finds.has(number)
      if applies { @finds[number - 1] = find }
      ann.post_call(
        Server.finds.update(
          "MIL27",
          number,
          Edit.of(finds.get(number) else find, find),
          known: known,
        )
      )
    }
    :remove_find(number) => {
      applies = finds.has(number)
      if applies { @finds[number - 1] = none }
      seen = seen_find(number, finds.get(number) else coin(1, 1))
      ann.post_call(Server.finds.remove("MIL27", seen, known: known))
    }
    :conclude(layer, year) => {
      @conclusions.push(laid_by(layer, year))
      ann.post_call(Server.conclusions.add("MIL27", laid_by(layer, year), known: known))
    }
    :revise(number, layer, year) => {
      revised = laid_by(layer, year)
      applies = conclusions.has(number)
      if applies { @conclusions[number - 1] = revised }
      change = Edit.of(conclusions.get(number) else revised, revised)
      ann.post_call(Server.conclusions.update("MIL27", number, change, known: known))
    }
    :withdraw(number) => {
      applies = conclusions.has(number)
      if applies { @conclusions[number - 1] = none }
      seen = seen_conclusion(number, conclusions.get(number) else laid_by(1, 1))
      ann.post_call(Server.conclusions.withdraw("MIL27", seen, known: known))
    }
    :publish | :crash => never
  }

  (applies, reply.status() == 200)
}

// Each run begins with an edition, so that the next has something to be compared with.
const opening: List<Step> = [
  :add_find(3, 1), :add_find(2, 2), :conclude(1, 2), :conclude(3, 1), :conclude(2, 1), :publish,
]

// Layer 4 gets one of everything, and is corrected to 5.
const mistyping: List<Step> = [
  :add_layer(4), :relate(1, 4), :relate(4, 3), :correlate(4, 2), :add_find(4, 3), :conclude(4, 2),
  :correct_number(4, 5),
]

test "the server accepts, saves and publishes just what a plain model does" (steps: Steps)
    with scenarios {
  set_time_limit(5m)
  play(() => {
    (ann, admin) = (mill_lane(), signed_in("admin"))
    titles = Map<Int, Text>.of_pairs([(1, "Floor"), (2, "Gravel"), (3, "Clay")])
    var model = Model { titles, pairs: [(1, 2), (2, 3)] }, published = List<Model>()

    // In one column, every correlation would be refused.
    for step in opening
        + each<List<Step>>([], [:add_layer(4), :correlate(4, 2)], mistyping)
        + steps
        + [Step.publish] {
      match step {
        :crash => {
          kill()
          start([])
        }
        :publish => if model.titles.is_empty() or published.last()?.record() == model.record() {
          expect publish_now(admin) fails e and e.kind is :invalid
        } else {
          model.published_layers = model.titles.keys()
          published.push(model)
          expect publish_now(admin) == published.size
        }
        else => {
          var next = copy model
          (applies, is_accepted) = next.take_step(step, ann)
          expect is_accepted == (applies and next.is_allowed())
          if is_accepted { model = next }
        }
      }

      expect saved_record(ann) == model.record()
    }

    for i, expected in published {
      edition = anonymous().send(Server.editions.one("MIL27", i + 1))
      expect edition.record == expected.record()
      expect (edition.summary.changed_dates, edition.summary.overturned)
        == expected.counts(published.get(i - 1) else Model { titles: Map(), pairs: [] })
    }
  })
}
