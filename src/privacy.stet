// Proves that no reply to a reader or a visitor depends on unpublished work. Nothing calls this.
import calls { CallError, Edit, Seen }
import server/backend { Tx, User }
import ../share/departures { Known }
import ../share/record { Conclusion, Find, Layer }
import ../share/sequence { LayerNumber }
import ./account { UserName }
import ./citations
import ./conclusions { NumberedConclusion }
import ./editions
import ./finds { NumberedFind }
import ./journal
import ./layers { NumberedLayer }
import ./records
import ./roles { Role }
import ./sites
import ./state { State }

type Outcome<T, E> = replied(T) | refused(E)

fn outcome<T, E>(call: fn() -> T fails E) -> Outcome<T, E> {
  :replied(call() catch failure { return :refused(failure) })
}

fn same<T>(first: T, second: T) -> ProofOnly<Bool> { proof_only(identical(first, second)) }

// Any other excavations, names, working records and journals at all, or none.
fn with_work_of(take db: State, take other: State) -> State {
  State { ..db, sites: other.sites, records: other.records, journal: other.journal }
}

// This doesn't ask access.stet, or a mistake there would change the proof along with the code.
fn is_outsider(user: User?) -> Bool {
  if user is some(member) { member.role < Role.excavator.rank() } else { true }
}

// Add a case for each new query that anyone may make.
pub type Query = me | sites | editions(code: Text) | edition(code: Text, number: Int) | citations

pub fn public_queries_ignore_unpublished_work(
  db: State,
  other: State,
  user: User?,
  query: Query,
) -> ProofOnly<Bool> fails nothing {
  claim result

  if not is_outsider(user) { return proof_only(true) }
  changed = with_work_of(copy db, copy other)
  match query {
    :me => same(outcome(() => account.me(user, db)), outcome(() => account.me(user, changed)))
    :sites => same(outcome(() => sites.list(user, db)), outcome(() => sites.list(user, changed)))
    :editions(code) =>
      same(outcome(() => editions.list(db, code)), outcome(() => editions.list(changed, code)))
    :edition(code, number) => same(
      outcome(() => editions.one(db, code, number)),
      outcome(() => editions.one(changed, code, number)),
    )
    :citations =>
      same(outcome(() => citations.mine(user, db)), outcome(() => citations.mine(user, changed)))
  }
}

// What a reader may do to the store. Add a case for each new export of that kind.
pub type ReaderCall =
  | my_name
  | rename(Edit<UserName>)
  | cite(code: Text, number: Int)
  | forget(code: Text)

fn make(user: User, edit db: State, edit tx: Tx, call: ReaderCall) -> Text? {
  match call {
    :my_name => return account.my_name(user, db)
    :rename(change) => return account.rename(user, edit db, edit tx, change)
    :cite(code, number) => citations.cite(user, edit db, edit tx, code, number)
    :forget(code) => citations.forget(user, edit db, edit tx, code)
  }

  none
}

// Neither the reply nor what's saved depends on it, so no later query can tell either.
pub fn readers_changes_ignore_unpublished_work(
  edit db: State,
  other: State,
  edit tx: Tx,
  user: User,
  call: ReaderCall,
) -> ProofOnly<Bool> fails nothing {
  claim result

  var changed = with_work_of(copy db, copy other)
  first = outcome(() => make(user, edit db, edit tx, call))

  // allow(lost-edit): the second run is only compared with the first.
  second = outcome(() => make(user, edit changed, edit tx, call))
  proof_only(identical(first, second) and identical(changed, with_work_of(copy db, copy other)))
}

// Add a case for each new export of the team's.
pub type TeamCall =
  | workbench
  | journal_page(before: Text?)
  | add_layer(number: LayerNumber, layer: Layer, above: List<LayerNumber>, below: List<LayerNumber>)
  | update_layer(number: LayerNumber, change: Edit<Layer>)
  | correct_number(seen: Seen<NumberedLayer>, number: LayerNumber)
  | remove_layer(Seen<NumberedLayer>)
  | relate(upper: LayerNumber, lower: LayerNumber)
  | unrelate(upper: LayerNumber, lower: LayerNumber)
  | correlate(layer: LayerNumber, other: LayerNumber)
  | uncorrelate(layer: LayerNumber, other: LayerNumber)
  | add_find(Find)
  | update_find(number: Int, change: Edit<Find>)
  | remove_find(Seen<NumberedFind>)
  | add_conclusion(Conclusion)
  | update_conclusion(number: Int, change: Edit<Conclusion>)
  | withdraw_conclusion(Seen<NumberedConclusion>)

fn attempt(user: User, edit db: State, edit tx: Tx, code: Text, call: TeamCall, known: Known) {
  match call {
    :workbench => _ = records.workbench(user, db, code)
    :journal_page(before) => _ = journal.page(user, db, code, before)
    :add_layer(number, layer, above, below) => layers.add(
      user,
      edit db,
      edit tx,
      code,
      number,
      layer,
      above: above,
      below: below,
      known: known,
    )
    :update_layer(number, change) =>
      _ = layers.update(user, edit db, edit tx, code, number, change, known: known)
    :correct_number(seen, number) =>
      layers.correct_number(user, edit db, edit tx, code, seen, number, known: known)
    :remove_layer(seen) => layers.remove(user, edit db, edit tx, code, seen, known: known)
    :relate(upper, lower) => layers.relate(user, edit db, edit tx, code, upper, lower, known: known)
    :unrelate(upper, lower) =>
      layers.unrelate(user, edit db, edit tx, code, upper, lower, known: known)
    :correlate(layer, other) =>
      layers.correlate(user, edit db, edit tx, code, layer, other, known: known)
    :uncorrelate(layer, other) =>
      layers.uncorrelate(user, edit db, edit tx, code, layer, other, known: known)
    :add_find(find) => finds.add(user, edit db, edit tx, code, find, known: known)
    :update_find(number, change) =>
      _ = finds.update(user, edit db, edit tx, code, number, change, known: known)
    :remove_find(seen) => finds.remove(user, edit db, edit tx, code, seen, known: known)
    :add_conclusion(conclusion) =>
      conclusions.add(user, edit db, edit tx, code, conclusion, known: known)
    :update_conclusion(number, change) =>
      _ = conclusions.update(user, edit db, edit tx, code, number, change, known: known)
    :withdraw_conclusion(seen) =>
      conclusions.withdraw(user, edit db, edit tx, code, seen, known: known)
  }
}

// The refusal is the same whatever is saved, and whether or not there's such an excavation.
pub fn the_teams_calls_give_readers_one_refusal(
  user: User,
  edit db: State,
  edit tx: Tx,
  code: Text,
  call: TeamCall,
  known: Known,
) -> ProofOnly<Bool> fails nothing {
  claim result

  if user.role >= Role.excavator.rank() { return proof_only(true) }
  refusal = calls.forbidden("Only the excavation team can see or change unpublished work.")
  attempt(user, edit db, edit tx, code, call, known) catch e {
    return proof_only(e is CallError(given) and identical(given, refusal))
  }

  proof_only(false)
}
