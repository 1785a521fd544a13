// A reader marks the edition that their own work cites, and is told what has changed since.
import server/backend { Tx, User }
import ../share/changes
import ../share/dating { DatedRecord }
import ./access
import ./state { State }

// The two counts compare the cited edition with the latest.
pub data Citation { key code: Text, number: Int, latest: Int, changed_dates: Int, overturned: Int }

export query mine(user: User?, db: State) -> List<Citation> by anyone {
  claim if succeeds {
    every citation in result {
      user is some(member) and db.citations.row((member.id, citation.code)) == citation.number
    }
  }

  access.citations(db, user).map((code, number) => {
    latest = db.latest_edition(code)
    before = DatedRecord(access.edition(db, code, number).record)
    after = DatedRecord(access.edition(db, code, latest).record)
    compared(code, number, latest, before, after)
  })
}

fn compared(
  code: Str,
  number: Int,
  latest: Int,
  before: DatedRecord,
  after: DatedRecord,
) -> Citation {
  // A reader whose counts are all zero still has every layer, date and conclusion that they cite.
  claim if result.changed_dates == 0 and result.overturned == 0 {
    (every layer, _ in before.record.layers {
      after.record.layers.has(layer) and after.year_of(layer) == before.year_of(layer)
    }) and every cited, _ in before.record.conclusions { after.record.conclusions.has(cited) }
  }

  Citation {
    code,
    number,
    latest,
    changed_dates: changes.date_changes(before, after).size,
    overturned: changes.overturned(before, after).size,
  }
}

// This takes the place of any other edition of the same excavation.
export mutation cite(_: User, edit db: State, edit tx: Tx, code: Text, number: Int) {
  _ = access.edition(db, code, number)
  db.citations.put((tx.user_id, code), number)
}

export mutation forget(_: User, edit db: State, edit tx: Tx, code: Text) {
  db.citations.remove((tx.user_id, code))
}
