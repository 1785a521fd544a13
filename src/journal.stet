// Who changed what in a working record.
import server/backend { User }
import ./access
import ./account
import ./state { JournalEntry, State }

pub data Entry { key id: Text, author: Text, at: Moment, text: Text }

// `older` is what to pass as `before` for the following page, if there is one.
pub data JournalPage { entries: List<Entry>, older: Text? }

const page_size = 50

// Newest first.
export query page(user: User, db: State, code: Text, before: Text?) -> JournalPage {
  _ = access.site_to_work_on(db, user, code)
  found = db.journal.all().under(code).reversed().page(before else "", page_size, (key, stored) => {
    entry = access.for_team(user, stored)
    some(Entry { id: key.1, author: author_of(db, entry), at: entry.at, text: entry.text })
  })

  JournalPage { entries: found.items, older: found.next }
}

fn author_of(db: State, entry: JournalEntry) -> Text {
  entry.author_name else account.name_of(db, entry.author_id)
}
