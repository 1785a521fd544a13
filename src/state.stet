// What the server saves, and the rules that it follows. Rows are held in memory, and each change is
// synced to a log on disk before the reply is sent.
part valid_state

import server/members
import server/private_rows { Private }
import server/saved_state
import server/store
import ../share/departures { Departure }
import ../share/excavation { Site }
import ../share/record { Record }
import ./cheap_street
import ./roles { Role }

// A form shows the message that follows each `where`.
pub type UserName = Text
  where not it.is_blank() and it.char_count() <= 100, "Enter a name of up to 100 characters."

// The name and summary are unpublished work. Readers get theirs from an edition. `rewordings`
// counts the changes to them.
pub data Excavation { site: Private<Site>, opened: Moment, rewordings: Int = 0 }

pub fn Excavation.new(site: Site, opened: Moment) -> Excavation {
  Excavation { site: Private("team", site), opened }
}

pub Excavation is store.Row {
  version = 2
  fn upgrade(take old: ExcavationV1) -> Excavation { Excavation(old.site, old.opened) }
}

// As it was saved before the name and summary were private.
data ExcavationV1 { site: Site, opened: Moment }
pub ExcavationV1 is store.Row

// The team's own copy of a record. It counts finds and conclusions, so that a number which an
// edition has used is never given to another. A layer's may be, so `departures` has each correction
// and removal of a layer, oldest first.
pub data WorkingRecord {
  record: Record = Record {},
  last_find: Int = 0,
  last_conclusion: Int = 0,
  departures: List<Departure> = [],
}

// None of the record's numbers is still to be given out.
pub fn WorkingRecord.has_counted(self, record: Record) -> Bool {
  record.finds.all((number, _) => number <= @last_find)
    and record.conclusions.all((number, _) => number <= @last_conclusion)
}

// The counts haven't gone back, and whatever is new has a number that's been counted since.
pub fn WorkingRecord.follows(self, earlier: WorkingRecord) -> Bool {
  @last_find >= earlier.last_find
    and @last_conclusion >= earlier.last_conclusion
    and @record.finds.all((number, _) => {
      earlier.record.finds.has(number) or earlier.last_find < number <= @last_find
    })
    and @record.conclusions.all((number, _) => {
      earlier.record.conclusions.has(number) or earlier.last_conclusion < number <= @last_conclusion
    })
}

// `author_name` is the one that they had at the time. Entries from before names were kept have
// none.
pub data JournalEntry { author_id: Text, author_name: Text? = none, at: Moment, text: Text }

pub fn JournalEntry.is_signed_by(self, id: Str, name: Str) -> Bool {
  @author_id == id and @author_name == name
}

pub type EditionNote = Text
  where not it.is_blank() and it.char_count() <= 2_000,
    "Tell readers what's new, in up to 2,000 characters."

// All that readers are shown is copied in here, so that nothing done later can alter it. The two
// counts are of changes since the edition before.
pub data Edition {
  site: Site,
  record: Record,
  note: EditionNote,
  published: Moment,
  publisher: Text,
  changed_dates: Int,
  overturned: Int,
}

pub type State {
  // By user id. Show these to others, and not email addresses.
  pub names: store.Table<Text, UserName> = store.Table(),
  pub sites: store.Table<Text, Excavation> = store.Table(),  // by site code

  // Unpublished work is private, and belongs to its site code. A record is one row, since its dates
  // and the rule against loops depend on all of it. It has no row until it's first changed.
  pub records: store.Table<Text, Private<WorkingRecord>> = store.Table(),
  pub journal: store.Table<(Text, Text), Private<JournalEntry>> = store.Table(),  // by code and id

  // By site code and number, counting from 1.
  pub editions: store.Table<(Text, Int), Edition> = store.Table(),

  // The number of the edition that someone cites, by their id and the site code.
  pub citations: store.Table<(Text, Text), Int> = store.Table(),
}

pub State is store.Tables

pub const database = saved_state.Database<State>.new()

// Users sign in with an email address that they've shown is theirs. Their session is in a cookie.
pub const store_options: saved_state.Options = saved_state.Options {
  members: members.Options {
    token_transport: :cookie,
    names: :confirmed_emails,
    // So that a city archaeologist who leaves can be removed by another.
    top_role: Role.archaeologist.rank(),
  },
}

pub State is saved_state.Stored {
  keeps_members = true
  keeps_jobs = true
  staff_role = Role.archaeologist.rank()  // The lowest rank for an export that takes `Staff`.

  // This runs after every change. If a rule is broken, nothing is saved.
  fn rules(before: State, after: State, edit tx: saved_state.Tx) {
    State { names, sites, records, journal, editions, citations } = after
    is_archaeologist = tx.role >= Role.archaeologist.rank()

    only_own_name = names.all_changes(before.names, (member_id, _, _) => member_id == tx.user_id)
    tx.guard_rule(
      "only a city archaeologist can set someone else's name",
      only_own_name or is_archaeologist,
    )

    sites_are_theirs =
      sites.all_changes(before.sites, (_, _, site) => is_archaeologist and site is not none)
    kept_sites = tx.keeps_rule(
      "only a city archaeologist opens or renames an excavation, and none is removed",
      sites_are_theirs,
    )
    proved require kept_sites

    is_by_team = records.all_changes(before.records, (_, _, _) => tx.role >= Role.excavator.rank())
    kept_by_team = tx.keeps_rule("only the team changes a working record", is_by_team)
    proved require kept_by_team

    is_journaled = records.all_changes(before.records, (code, _, _) => {
      journal.count_under(code) > before.journal.count_under(code)
    })

    kept_journaled = tx.keeps_rule("every change to a record is in its journal", is_journaled)
    proved require kept_journaled

    is_signed = journal.all_changes(before.journal, (_, old_entry, new_entry) => {
      old_entry is none
        and new_entry is some(entry)
        and inside(entry).is_signed_by(tx.user_id, before.names.get(tx.user_id) else "")
    })

    kept_signed = tx.keeps_rule("the journal is only added to, in one's own name", is_signed)
    proved require kept_signed

    are_fresh = records.all_changes(before.records, (_, old_row, new_row) => {
      working_in(new_row).follows(working_in(old_row))
    })

    kept_fresh = tx.keeps_rule("no find's or conclusion's number is used twice", are_fresh)
    proved require kept_fresh

    editions_are_fixed = editions.all_old_rows(before.editions, _ => false)
    kept_editions = tx.keeps_rule("a published edition never changes", editions_are_fixed)
    proved require kept_editions

    is_by_publisher = editions.all_changes(before.editions, (_, _, _) => is_archaeologist)
    kept_publisher = tx.keeps_rule("only a city archaeologist publishes", is_by_publisher)
    proved require kept_publisher

    // The sample is made up, and brings its earlier editions with it.
    holds_the_work = editions.all_changes(before.editions, ((code, _), _, edition) => {
      (code == cheap_street.code and not before.sites.has(code))
        or (edition?.record == record_in(before.records.get(code))
          and edition?.site == site_in(before.sites.get(code)))
    })

    kept_the_work = tx.keeps_rule("a new edition holds the team's work as it stood", holds_the_work)
    proved require kept_the_work

    only_own_citations = citations.all_changes(before.citations, (key, _, _) => key.0 == tx.user_id)
    kept_citations = tx.keeps_rule("nobody changes what someone else cites", only_own_citations)
    proved require kept_citations

    // The invariants below test each row that changes. This says what those tests are for: what
    // valid_state.stet says of all the rows stays true.
    if not tx.skips_proof {
      proved require if before.has_no_loop() { after.has_no_loop() }
      proved require if before.has_sound_records() { after.has_sound_records() }
      proved require if before.has_sound_records() and before.has_sound_editions() {
        after.has_sound_editions()
      }

      proved require if before.has_no_gap() { after.has_no_gap() }
      proved require every code: Text { after.rewordings_of(code) >= before.rewordings_of(code) }
      proved require if before.has_counted_all() {
        after.has_counted_all() and after.revives_no_number(before)
      }
    }
  }

  // These also hold for the rows that a release starts with.
  fn invariants(before: State, after: State, edit checks: saved_state.Checks) {
    adds_no_loop = after.records.all_changes(before.records, (_, old_row, new_row) => {
      record_in(new_row).sequence.new_loop(record_in(old_row).sequence) is none
    })

    kept_no_loop = checks.keeps_rule("no layer lies above itself", adds_no_loop)
    proved require kept_no_loop

    is_whole = after.records.all_changes(before.records, (_, _, row) => {
      record_in(row).missing_layer() is none
    })

    kept_whole = checks.keeps_rule("whatever refers to a layer finds it in the record", is_whole)
    proved require kept_whole

    // The working record has no loop, so only the relations and correlations that it lacks have to
    // be searched. For a new edition, that's none.
    has_no_loop = after.editions.all_changes(before.editions, ((code, _), _, edition) => {
      edition?.record.sequence.new_loop(record_in(after.records.get(code)).sequence) is none
    })

    checks.guard_rule("no layer of an edition lies above itself", has_no_loop)

    has_layers = after.editions.all_changes(before.editions, (_, _, edition) => {
      edition?.record.missing_layer() is none
    })

    checks.guard_rule("whatever refers to a layer finds it in the edition", has_layers)

    // If no number is above the count of an excavation's editions, none can have been skipped.
    is_in_turn = after.editions.all_changes(before.editions, ((code, number), _, _) => {
      1 <= number <= after.latest_edition(code)
    })

    kept_in_turn = checks.keeps_rule("editions are numbered from 1 without a gap", is_in_turn)
    proved require kept_in_turn

    // Otherwise the next find or conclusion could take the number of another.
    counts_own = after.records.all_changes(before.records, (_, _, row) => {
      working = working_in(row)
      working.has_counted(working.record)
    })

    counts_published = after.editions.all_changes(before.editions, ((code, _), _, edition) => {
      if edition is some(new) {
        working_in(after.records.get(code)).has_counted(new.record)
      } else {
        true
      }
    })

    checks.guard_rule(
      "every number that's in use has been counted",
      counts_own and counts_published,
    )

    is_published = after.citations.all_changes(before.citations, ((_, code), _, cited) => {
      if cited is some(number) { after.editions.has((code, number)) } else { true }
    })

    kept_published = checks.keeps_rule("what's cited has been published", is_published)
    proved require kept_published
  }
}

// Returns 0 if there's none.
pub fn State.latest_edition(self, code: Str) -> Int { @editions.count_under(code) }

// The rules look inside every row. This is private, so no query can use it.
fn inside<T>(stored: Private<T>) -> read T {
  from stored

  stored.read(private_rows.read_as(stored.owner)) else panic("an owner can read their own row")
}

fn site_in(row: Excavation?) -> Site? { inside((try row).site) }

fn record_in(row: Private<WorkingRecord>?) -> Record {
  if row is some(stored) { inside(stored).record } else { Record {} }
}

fn working_in(row: Private<WorkingRecord>?) -> WorkingRecord {
  if row is some(stored) { inside(stored) } else { WorkingRecord {} }
}
