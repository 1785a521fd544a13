// Publishing editions, and reading them.
import calls { Seen }
import server/backend { Staff, Tx, User }
import ../share/changes
import ../share/dating { DatedRecord }
import ../share/excavation { Site }
import ../share/record { Record }
import ./access
import ./account
import ./review { Review }
import ./state { Edition, State }

pub type EditionNote = state.EditionNote

// The two counts are of changes since the edition before.
pub data Summary {
  key number: Int,
  note: Text,
  published: Moment,
  publisher: Text,
  layer_count: Int,
  find_count: Int,
  changed_dates: Int,
  overturned: Int,
}

pub data Published { site: Site, summary: Summary, record: Record }

export query one(db: State, code: Text, number: Int) -> Published by anyone {
  claim succeeds == db.editions.has((code, number))
  claim if succeeds {
    db.editions.row((code, number)) is some(saved)
      and identical(result.record, saved.record)
      and result.site == saved.site
      and result.summary.number == number
      and result.summary.note == saved.note
  }

  edition = access.edition(db, code, number)
  Published { site: edition.site, summary: summary_of(number, edition), record: edition.record }
}

// Newest first. An excavation that isn't published looks like one that doesn't exist.
export query list(db: State, code: Text) -> List<Summary> by anyone {
  claim if db.has_no_gap() {
    succeeds and result.size == db.editions.count_in(:under(code))
  }

  claim if succeeds {
    every i, summary in result { summary.number == result.size - i }
  }

  var summaries = List<Summary>()
  for number in reverse 1..=db.latest_edition(code) {
    summaries.push(summary_of(number, access.edition(db, code, number)))
  }

  summaries
}

pub fn summary_of(number: Int, edition: Edition) -> Summary {
  Summary {
    number,
    note: edition.note,
    published: edition.published,
    publisher: edition.publisher,
    layer_count: edition.record.layers.size,
    find_count: edition.record.finds.size,
    changed_dates: edition.changed_dates,
    overturned: edition.overturned,
  }
}

// This is refused if anything has been saved since the review began, so that nothing is published
// unread, or with a note that was written about something else. Returns the edition's number.
export mutation publish(
  staff: Staff,
  edit db: State,
  edit tx: Tx,
  code: Text,
  seen: Seen<Review>,
  note: EditionNote,
) -> Int {
  // Each change to a record raises its revision, so an equal one means that there's been none.
  claim if succeeds {
    seen.value.shown.revision == (old db).revision_of(code)
      and seen.value.begun_at == seen.value.shown.revision
      and db.editions.row((code, result)) is some(new)
      and new.record == (old db).record_of(code)
      and new.site == seen.value.shown.site
      and new.note == note
  }

  user = User.of_staff(staff)
  if review.publishing_refusal(db, user, code) is some(reason) { fail calls.invalid(reason) }
  version = review.version_of(db, user, code)
  message =
    "The record has changed since you reviewed it. Look over the changes, and publish again."
  seen.check_unchanged(Review.of(version), message: message)
  record = access.working_record(db, user, code).record
  append(edit db, tx, code, version.site, record, note)
}

pub fn append(
  edit db: State,
  tx: Tx,
  code: Str,
  site: Site,
  record: Record,
  note: EditionNote,
) -> Int {
  claim result == (old db).latest_edition(code) + 1 and db.latest_edition(code) == result
  claim identical(db, State { ..old db, editions: db.editions })
  claim db.editions.differs_only_at((old db).editions, (code, result))
  claim (old db).editions.row((code, result)) is none
  claim db.editions.row((code, result)) is some(new)
    and identical(new.record, record)
    and new.site == site
    and new.note == note
  claim if (old db).has_no_gap() { db.has_no_gap() }

  latest = db.latest_edition(code)
  before = DatedRecord(db.editions.get((code, latest))?.record else Record {})
  after = DatedRecord(record)
  db.editions.insert((code, latest + 1), Edition {
    site,
    record,
    note,
    published: tx.now,
    publisher: account.name_of(db, tx.user_id),
    changed_dates: changes.date_changes(before, after).size,
    overturned: changes.overturned(before, after).size,
  })

  latest + 1
}
